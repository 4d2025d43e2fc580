# Reviews

## 2027-01-07, at 647811d (after the flat minimum)
**No bug found.** All of this ran against the built server.

- **Prices.** 12,000 random additions, moves and removals on 300 policies, against a separate model that
  prices day by day, with new tables in between and flat amounts from 0 to the largest. Every amount,
  minimum and refusal agreed, as did each fleet and spreadsheet.
- **Input.** Odd, misspelled and repeated fields in tables, misspelled and null ones in a move, dates from
  year 0 to 9999, another list's `next`, and codes that Excel would take for numbers or formulas.
- **Callers.** Strangers, each role on the others' routes, a revoked key, a disabled actuary, and one
  idempotency key across bodies, policies, brokers and a restart.
- **Races and crashes.** Seven callers quoted and accepted on one policy while an eighth published, through
  eight kills. None of 5,500 acceptances was lost or doubled, and no quote had another version's rate.
  The server won't start on data that's in use or cut short.
- **Upgrades.** Data from the first release and from the last one read back the same, their open quotes
  could be accepted, and their vehicles got no flat amount by moving.
- **Limits.** 2 MiB tables, 1,000 different ratings in a quote, a spreadsheet of 100,000 endorsements, the
  day's allowance, dropping old quotes, and a full 128 MB server. The largest requests each took under
  half a second alone.

### For the owner to decide
Each follows NOTES.md, but could hurt a user. The rates are $365 for a trailer and $3,650 for a van, the
minimum is 25% or $250, and the policy is for 2027.

1. **A late joiner pays to move, even to a cheaper territory** (open question 2). A van that joins on
   December 22 pays $100. Moving it on December 27 to a territory at half the rate charges $150 more.
   Removing it and adding it there on that day charges $25, which brings back the detour that moves were
   meant to end. A trailer that joins on December 31 for $1 pays $249 to move at the same rate.
2. **A late joiner that doesn't move earns less than the flat amount** (open question 1). That trailer's
   minimum is $1, where the policy's wording says $250. Settle this with 1, since two like vehicles now
   pay $1 and $250 for the same day.
3. **A move that's booked ahead blocks an earlier sale.** A van joins on January 1, and its move on
   December 1 is accepted. Removing it as of February 1 then gets `before_last_change`. The earliest removal
   returns $310, where February 1 would have returned $2,737.50, and nothing can withdraw the move.
4. **An addition to a term that ended over 60 days ago can't be taken back at all.** A van that's added by
   mistake to the 2025 policy is charged $3,650, and removing it gets `too_far_back`.
5. **One vehicle can be charged on two of a broker's policies for the same days,** with no warning, since a
   VIN is only compared within a policy.

The owner left accepted changes uncorrectable "for now", before there were moves or the 60 days. Items 3 and
4 are what that costs today.

## 2027-01-07, at b9ad753 (a second look at the same code)
**No bug found.** This looked where the review above didn't. The clock was moved in scenes that aren't
committed, and the rest ran against the built server.

- **Time.** A move's quote lapsing at midnight, a clock that's set back or is years ahead, retries before
  and after an idempotency key's day, the allowance coming back, a broker's key left idle for three years,
  and terms that begin or end on February 29 or a month's last day.
- **Accounts.** Odd and clashing names, password changes, a second admin, a broker's 101st key (refused),
  a retry under another of its keys, and revoking a key or disabling an actuary on a full server.
- **Input.** Factors with exponents or five places, an empty table, a shown table published again, policy
  numbers such as `-` and `quotes`, and a page of the fleet that skips 49,000 departed vehicles.
- **Load.** 48 brokers quoted and accepted 1,000 changes at a time, under 1,000 factor tables that were
  republished meanwhile, and no request took half a second. Also 32 downloads of a 27 MB spreadsheet at
  once, 32 copies of one keyed request at once, and one allowance shared by 16 keys.
- **Storage.** A journal that can't grow and then can, five kills (two while it was being rewritten), a
  linked data folder, and files replaced while in use. No acceptance was lost. With its files replaced or
  deleted, the server refuses writes with 503, though `/healthz` still says `ok`. If its whole folder is
  swapped for a copy, it took up to 10 ms to notice, and what it accepted meanwhile is only in the old one.

### For the owner to decide
None breaks SPEC.md or NOTES.md, but each could hurt a user. The rates are as above, with $7,300 for a truck.

6. **A mistaken move costs money even if it's undone on its own date.** A $365 trailer is moved to the class
   truck as of January 1, and straight back. It then pays $1,825 for the year, with no day as a truck, since
   its minimum rose to 25% of a truck's premium. One wrong class costs $1,460, and nothing can return it.
7. **A broker can take a rate cut mid-term, which `no_change` otherwise refuses.** After a van's rate falls
   from $3,650 to $2,920, moving it to another territory and back, both as of January 1, returns $730. It
   works on an ended term too: on January 7, the same two moves as of November 8 returned $108 from 2026's
   policy. A broker would never do this after a rise, so only the insurer loses.
8. **An admin can't be removed.** Restarting with a new `ADMIN_NAME` adds a second admin, whose attempt to
   disable the first gets 403 `outranked`. The first can still log in and make a key to any broker's
   policies. Restarting with a new `ADMIN_PASSWORD` silently leaves the old one in force. So an admin who
   leaves can only be shut out by someone who knows their password. README.md says none of this.
9. **Rate tables can fill the server, and README.md's section on memory leaves them out.** Every version is
   kept, at about six times the size of its JSON. On an empty 512 MB server, after 225 versions of a 280 KB
   table, a broker's quote for one van got 507. A 1.8 MB table could be published only 30 times.
10. **README.md's memory figures are low for a broker who sends idempotency keys, as it advises.** It says
    that they're kept for a day, but not what they take. With keys, 200,000 one-change quotes and their
    acceptances took about 340 MB, against 80 MB without, and a 512 MB server refused keyed writes from
    206,000. Long codes cost more too: with 64 letters, a broker's unaccepted additions took 86 MB, where
    README.md says up to about 60.

## What the owner decided
Items 1, 3, 6, 8, 9 and 10 are fixed. Item 2 stays as built, and is NOTES.md's open question. Items 4, 5 and 7
stay as built, and README.md gives them as limits.
