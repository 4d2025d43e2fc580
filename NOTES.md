# Notes

## Open questions
SPEC.md is silent on these. Each has the answer that the service gives today.

1. **What is the minimum earned premium?** It's a percentage, set in the rate table, of the premium
   that the vehicle was charged, and it's fixed when the vehicle joins. A flat amount could be more
   than a late joiner ever paid, and then no return could be both non-negative and leave the minimum.
2. **Is a removal rated again?** No. It uses no class rating, and returns part of what the vehicle
   was charged. Rating it from a newer, dearer table could return more than was paid.
3. **Does a quote change the policy?** Only once the broker accepts it, which makes it an
   endorsement. It lapses if the policy gets another endorsement, or new rates are published, first.
4. **How far back may a change be dated?** To any day of the term, even after the term has ended.
   It's still rated from the version in force when it's quoted. The insurer may want a limit, since
   a broker can backdate a removal to get a larger return.
5. **Where does a policy's starting fleet come from?** The broker adds it with a quote that takes
   effect on the term's first day, so it's rated like any other addition.

## Rules that must always hold
1. An added vehicle's prorated premium, in whole cents, never exceeds its full-term premium.
2. A removal's return premium is never negative, and never leaves the vehicle's earned premium below
   the minimum earned premium.
3. A quote never uses a class rating from any table version but the one in force when it was quoted.
4. The per-vehicle amounts on a quote add up exactly to its total.
5. Nobody is charged twice, or refunded twice, for the same vehicle and days.
6. A published rate table, a quote and an endorsement are never altered or lost.
7. A broker never sees or changes another broker's policies.
