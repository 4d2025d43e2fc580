# Reviews

## 2027-01-07, at 647811d (after the flat minimum)
**No bug found.** All of this ran against the built server.

- **Prices.** 12,000 random additions, moves and removals on 300 policies, against a separate model that
  prices day by day, with new tables in between and flat amounts from 0 to the largest. Every amount,
  minimum and refusal agreed, as did each fleet and spreadsheet.
- **Input.** Odd, misspelled and repeated fields in tables, misspelled and null ones in a move, dates from
  year 0 to 9999, another list's `next`, and codes that Excel would take for numbers or formulas.
- **Callers.** Strangers, each role on the others' routes, a revoked key, a disabled actuary, and one
  idempotency key across bodies, policies, brokers and a restart.
- **Races and crashes.** Seven callers quoted and accepted on one policy while an eighth published, through
  eight kills. None of 5,500 acceptances was lost or doubled, and no quote had another version's rate.
  The server won't start on data that's in use or cut short.
- **Upgrades.** Data from the first release and from the last one read back the same, their open quotes
  could be accepted, and their vehicles got no flat amount by moving.
- **Limits.** 2 MiB tables, 1,000 different ratings in a quote, a spreadsheet of 100,000 endorsements, the
  day's allowance, dropping old quotes, and a full 128 MB server. The largest requests each took under
  half a second alone.

### For the owner to decide
Each follows NOTES.md, but could hurt a user. The rates are $365 for a trailer and $3,650 for a van, the
minimum is 25% or $250, and the policy is for 2027.

1. **A late joiner pays to move, even to a cheaper territory** (open question 2). A van that joins on
   December 22 pays $100. Moving it on December 27 to a territory at half the rate charges $150 more.
   Removing it and adding it there on that day charges $25, which brings back the detour that moves were
   meant to end. A trailer that joins on December 31 for $1 pays $249 to move at the same rate.
2. **A late joiner that doesn't move earns less than the flat amount** (open question 1). That trailer's
   minimum is $1, where the policy's wording says $250. Settle this with 1, since two like vehicles now
   pay $1 and $250 for the same day.
3. **A move that's booked ahead blocks an earlier sale.** A van joins on January 1, and its move on
   December 1 is accepted. Removing it as of February 1 then gets `before_last_change`. The earliest removal
   returns $310, where February 1 would have returned $2,737.50, and nothing can withdraw the move.
4. **An addition to a term that ended over 60 days ago can't be taken back at all.** A van that's added by
   mistake to the 2025 policy is charged $3,650, and removing it gets `too_far_back`.
5. **One vehicle can be charged on two of a broker's policies for the same days,** with no warning, since a
   VIN is only compared within a policy.

The owner left accepted changes uncorrectable "for now", before there were moves or the 60 days. Items 3 and
4 are what that costs today.
