# Notes

## Rules that must always hold
1. An added vehicle's prorated premium, in whole cents, never exceeds its full-term premium.
2. A removal's return premium is never negative, and never leaves the vehicle's earned premium below
   the minimum earned premium. That's always at least the minimum that it joined with.
3. A quote never uses a class rating from any table version but the one in force when it was quoted.
   Additions and moves are rated, and removals aren't.
4. The per-vehicle amounts on a quote add up exactly to its total.
5. No policy is charged twice, or refunded twice, for the same vehicle and days, apart from a minimum
   that's kept. A policy's fleet is just what its endorsements made it.
6. A published rate table, a quote and an endorsement are never altered. None is ever lost, apart
   from an unaccepted quote that's dropped under rule 9. A policy is never removed, and its term never
   changes.
7. A broker never sees or changes another broker's policies, and what it asks for never drops
   another broker's quote.
8. No removal or move is accepted that's dated more than 60 days before the day it's accepted.
9. Each broker keeps unaccepted quotes, open or lapsed, of up to 200,000 changes in all, across its
   policies. When a new quote takes it past that, the new one is given, and its oldest are dropped,
   whole, until it's within the limit. No more are dropped than that takes.
10. However often a vehicle moves, its amounts from joining onward, through any removal, add up to no
    more than its highest full-term premium in that time, and no less than its minimum, which never falls.
    A move that's undone or replaced covers no day, so it counts toward neither bound. README.md has the one
    exception under Upgrading, which is for moves that an earlier release priced.
11. A vehicle keeps the percentage and the flat amount that it joined under, whatever is published later.
    One that joined with no flat amount never gets one, even by moving.
12. A replaced admin can't log in, and one admin always remains.

## Other rules

### Rating
- A rating is the class's annual base rate times each table's factor in turn, rounded to a cent after
  each. A factor is over 0 and at most 1,000, with up to four decimal places.
- A factor table with no entry for a vehicle, and no `otherwise`, leaves it unrated, and the quote is
  refused. So is a vehicle whose rating passes $100 million at any step.
- A rate table is refused if a factor table names a class or a territory that it doesn't list.
- The full-term premium is the annual rating times the term's months over 12.
- Half a cent rounds up. The minimum earned premium always rounds up.
- A rating is worked out again after a restart, or if it's the least recently used when the cache is
  full. The cache takes a 32nd of the memory limit, and keeps nothing for an unrated vehicle.

### Dates
- A change takes effect at the start of its day. So an addition pays for that day and a removal gets it
  back, and a policy's `ends` is the first day after its term.
- A term that would end on a day that its month lacks ends on that month's last day.
- An addition may be dated to any day of the term, even after the term has ended. A policy's starting
  fleet is added as of the term's first day.
- A removal or a move may be dated at most 60 calendar days, in UTC, before the day that it's quoted, even
  after the term has ended. An earlier one gets 422 `too_far_back`, unless that change has another error.
- A move or an addition can't be dated before the vehicle's last change on that policy, nor a removal before
  its joining. Those get `before_last_change`.

### The minimum earned premium
- A vehicle's pro rata premium is the sum of each day's full-term premium, from its latest joining to the
  term's end, over the term's days, rounded once.
- Its minimum is its percentage of that premium or its flat amount, whichever is greater, but no more than
  that premium. So with a flat $250, a $365 trailer that joins on October 1 pays $92, has a minimum of $92,
  and gets nothing back if it leaves. A move works the minimum out again, and keeps the old one if that's higher.
- The flat amount is for each vehicle, and isn't scaled by the term's length or the days left.
- A vehicle that rejoins is rated afresh and has a new minimum, from the table then in force. It still earns
  the old one, so at 25%, a $3,650 van that's removed and added again on its second day pays $4,552.50 for
  the year.

### Moves
- A move gives a vehicle a new full-term premium from its date on, and earlier days keep theirs. A class or a
  territory that it leaves out is rated too, so it has to be in the table in force.
- After a move, the premium is the greater of the pro rata premium and the minimum. The move's amount is
  that less the premium before it, so it may be a charge, a return or zero.
- A move that replaces another has the minimum and the premium that it would if no earlier move had that date.
  Its amount, `no_change`, what it leaves out, and its previous class and territory still go by the latest move.
- A move is refused with the first that applies of `not_on_policy`, 409 `no_change`, an addition's errors
  for a vehicle that can't be rated, `outside_term`, `before_last_change` and `too_far_back`. It gets
  `no_change` if its class and territory would both stay the same, even under newer rates.

### Removals
- A removal is checked and priced as if the moves that it undoes had never been accepted, and its line shows
  the vehicle as it would then be. It gets 409 `vehicle_differs` if it gives another class or territory.
- That vehicle earns its premium less the days left at its full-term premium, or its minimum if that's more.
  So its figures go back to the version that it joined or last moved under, though its quote names the one
  in force.
- A removal returns all that the vehicle has paid since joining, less what it earns. If rounding would make
  that negative, it returns nothing, and what was paid is earned.

### Quotes
- A quote changes each vehicle at most once, and one refused change refuses the whole quote.
- A quote lapses if the policy gets another endorsement, or new rates are published, before it's accepted. It
  also lapses as soon as any removal or move on it is more than 60 days back, but time alone never lapses one
  that has only additions.
- An accepted change can't be corrected, except that a move can be replaced or undone.
- A dropped quote gets 404, as an id that never existed does. A refused request drops nothing. Nor does
  a retry under an idempotency key, which gets its first reply even if that quote has been dropped.

### Names, lists and the spreadsheet
- A VIN is 1 to 17 capital letters or digits.
- A class, a territory and a policy number are 1 to 64 letters, digits, hyphens or underscores, and
  their case matters. A policy number only has to be unique for its broker.
- The fleet is listed as all its endorsements leave it, including those with dates still to come. A
  vehicle that has moved is listed once, by its latest move's line.
- The spreadsheet has a row for each accepted change, oldest first. Its `accepted_on` is in UTC.
  A code that Excel would take for a number or a formula, such as `007`, has a `'` before it. One
  that it would take for a date, such as `MAR12`, doesn't.

### Access
- A broker's key works until it's revoked. Staff can't read a broker's policies, unless an admin makes
  and uses one of its keys. Brokers can't read rate tables.

### Limits
- A rate table can take 2 MiB, with 1,000 factor tables. A broker can have 100,000 policies, and a policy
  100,000 accepted changes. A quote that would pass that is still given, but can't be accepted.
- A broker can ask for 200,000 changes to be quoted in any 24 hours, and then gets 429. Refused and
  repeated requests count, unless they're malformed or get that 429. So at the limit, even a retry under
  its idempotency key gets 429. A restart clears the count.
