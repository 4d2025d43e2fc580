# Notes

## Open question
It has the answer that the service gives today.

1. **What's the minimum when the flat amount is more than the vehicle is charged?** It's the whole
   premium, so a removal returns nothing. The addition's charge can't change, and a higher minimum would
   break rules 2 and 10. With a flat $250, a $365 trailer that joins on October 1 pays $92, and its
   minimum is $92.

## Rules that must always hold
1. An added vehicle's prorated premium, in whole cents, never exceeds its full-term premium.
2. A removal's return premium is never negative, and never leaves the vehicle's earned premium below
   the minimum earned premium.
3. A quote never uses a class rating from any table version but the one in force when it was quoted.
   That goes for a move as for an addition. A removal isn't rated.
4. The per-vehicle amounts on a quote add up exactly to its total.
5. No policy is charged twice, or refunded twice, for the same vehicle and days, apart from a minimum
   that's kept. A policy's fleet is just what its endorsements made it.
6. A published rate table, a quote and an endorsement are never altered. None is ever lost, apart
   from an unaccepted quote that's dropped under rule 9. A policy is never removed, and its term never
   changes.
7. A broker never sees or changes another broker's policies, and what it asks for never drops
   another broker's quote.
8. No removal or move is accepted that's dated more than 60 days before the day it's accepted. Removals
   that an earlier release accepted stand.
9. Each broker keeps unaccepted quotes, open or lapsed, of up to 200,000 changes in all, across its
   policies. When a new quote takes it past that, the new one is given, and its oldest are dropped,
   whole, until it's within the limit. No more are dropped than that takes. Quotes that the first
   release saved count like any others.
10. However often a vehicle moves, its amounts from joining onward, through any removal, add up to no
    more than its highest full-term premium in that time, and no less than its minimum, which never falls.
    This leaves out the moves that no longer count, so only their part of a minimum can fall away.
11. A vehicle keeps the flat amount that it joined under, whatever is published later.
12. A vehicle that joined with no flat amount has a minimum from its percentage alone, even after a move.
    That includes every vehicle that was saved before tables had one.
13. A replaced admin can't log in, and one admin always remains.
14. A move that ends up covering no day adds nothing to a minimum. README.md has the one exception, which is
    for moves that an earlier release saved.
15. A removal never charges, and a vehicle always earns the minimum that it joined with.

## Other rules
- The minimum earned premium is a percentage of the premium that the vehicle was charged, or a flat
  amount, whichever is greater, but never more than that premium. Both are set in the rate table, and are
  fixed when the vehicle joins. Only a move can raise the minimum.
- The flat amount is for each vehicle, and isn't scaled by the term's length or the days left. It doesn't
  change what an addition is charged.
- A move gives a vehicle a new full-term premium from its date on, and earlier days keep theirs. Its pro
  rata premium is the sum of each day's, from its latest joining to the term's end, over the term's
  days, rounded once.
- After a move, the minimum is the greatest of what it was, the vehicle's percentage of that pro rata
  premium, and its flat amount. The flat amount counts only up to that pro rata premium, as on joining.
- After a move, the premium is the greater of the pro rata premium and the minimum. The move's amount is
  that less the premium before it, so it may be a charge, a return or zero.
- A move that's dated the same day as the vehicle's latest move replaces it, so its minimum and premium are
  as if no earlier move had that date. Its amount, `no_change`, what it leaves out, and its previous class
  and territory still go by the latest move. The replaced move no longer counts, though its endorsement and
  row stay.
- Every move is rated afresh, even one that takes a vehicle straight back.
- A move is refused with the first that applies of `not_on_policy`, 409 `no_change`, an addition's errors
  for a vehicle that can't be rated, `outside_term`, `before_last_change` and `too_far_back`. It gets
  `no_change` if its class and territory would both stay the same, even under newer rates.
- A class or a territory that a move leaves out is rated too, so it has to be in the table in force.
- A removal is checked and priced as if the vehicle's moves dated on or after it had never been accepted.
  Those no longer count, though their endorsements and rows stay. Its line shows the vehicle as it would
  then be.
- That vehicle earns its premium less the days left at its full-term premium, or its minimum if that's more.
  So its figures go back to the version that it joined or last moved under, though its quote names the one
  in force.
- A removal returns all that the vehicle has paid since joining, less what it earns. If rounding would make
  that negative, it returns nothing, and what was paid is earned.
- A quote changes the policy only once the broker accepts it. It lapses if the policy gets another
  endorsement, or new rates are published, first. It also lapses as soon as any removal or move on it is
  more than 60 days back. Time alone never lapses a quote that has only additions.
- A policy's starting fleet is added by a quote that takes effect on the term's first day.
- The minimum applies even to a vehicle that comes straight back. So at 25%, a $3,650 van that's removed
  and added again on its second day pays $4,552.50 for the year.
- An accepted change can't be corrected, except that a move can be replaced or undone.
- A change takes effect at the start of its day. So an addition pays for that day and a removal gets it
  back, and a policy's `ends` is the first day after its term.
- A removal or a move may be dated at most 60 calendar days, in UTC, before the day that it's quoted, even
  after the term has ended. An earlier one gets 422 `too_far_back`, unless that change has another error.
- An addition may be dated to any day of the term, even after the term has ended. It's still rated
  from the version in force when it's quoted.
- A term that would end on a day that its month lacks ends on that month's last day.
- A rating is the class's annual base rate times each table's factor in turn, rounded to a cent after
  each. A factor is over 0 and at most 1,000, with up to four decimal places.
- A factor table with no entry for a vehicle, and no `otherwise`, leaves it unrated, and the quote is
  refused. So is a vehicle whose rating passes $100 million at any step.
- A rating is worked out again after a restart, or if it's the least recently used when the cache is
  full. The cache takes a 32nd of the memory limit, and keeps nothing for an unrated vehicle.
- Brokers share the cache, so timing can show that a class and territory were rated before, though not
  for whom.
- A rate table is refused if a factor table names a class or a territory that it doesn't list.
- The full-term premium is the annual rating times the term's months over 12.
- Half a cent rounds up. The minimum earned premium always rounds up.
- A removal may give the vehicle's class and territory, or leave them out. It gets 409
  `vehicle_differs` if either isn't the one that its line would show.
- One refused change refuses its whole quote.
- A quote changes each vehicle at most once. A move counts as one change toward every limit.
- A move or an addition can't be dated before the vehicle's last change on that policy, nor a removal before
  its joining. Those get `before_last_change`.
- A vehicle that rejoins is rated afresh, and has a new minimum, from the percentage and the flat amount
  that are then in force.
- The fleet is listed as all its endorsements leave it, including those with dates still to come. A
  vehicle that has moved is listed once, by its latest move's line.
- A VIN is 1 to 17 capital letters or digits. It's only compared within one policy.
- A class, a territory and a policy number are 1 to 64 letters, digits, hyphens or underscores, and
  their case matters. A policy number only has to be unique for its broker.
- The spreadsheet has a row for each accepted change, oldest first. Its `accepted_on` is in UTC.
  A code that Excel would take for a number or a formula, such as `007`, has a `'` before it. One
  that it would take for a date, such as `MAR12`, doesn't.
- A broker's key works until it's revoked. Staff can't read a broker's policies, unless an admin makes
  and uses one of its keys. Brokers can't read rate tables.
- A rate table can take 2 MiB, with 1,000 factor tables. A broker can have 100,000 policies, and a policy
  100,000 accepted changes. A quote that would pass that is still given, but can't be accepted.
- A dropped quote gets 404, as an id that never existed does. A refused request drops nothing. Nor does
  a retry under an idempotency key, which gets its first reply even if that quote has been dropped.
- A broker that the first release left over 200,000 unaccepted changes is cut back at its next quote, so
  an upgrade deletes nothing by itself, and a server that's already full stays full until then.
- There's no limit on the unaccepted quotes of all brokers together.
- A quote spends at most 8 s dropping what the first release saved, which is enough for about 600,000
  quotes. If there's more, or the server stops meanwhile, the broker's next quote carries on.
- A broker can ask for 200,000 changes to be quoted in any 24 hours, and then gets 429. Refused and
  repeated requests count, unless they're malformed or get that 429. So at the limit, even a retry under
  its idempotency key gets 429. A restart clears the count.
