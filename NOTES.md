# Notes

## Open questions
- **Does a stage's target change with the season?** SPEC.md says "the target for each stage", so each stage has one target, in kilowatts, for all profiles. Every feeder that can be shed is in some stage, so the swing in total demand between profiles puts a floor under the score that no assignment can get below. If targets are really a share of each profile's demand, the input and the score have to change.
- **What if the current plan breaks the rules?** It may shed a feeder that's now protected, or leave a new feeder out. Such a plan is accepted, since that's when a planner needs a new one. Each of those feeders counts as a change, and is listed.

## Rules that must always hold
1. A protected feeder is never shed, and every other feeder is in exactly one stage.
2. The score that I'm shown is true. It's the largest absolute difference between shed load and target, in whole kilowatts, over all profiles and stages, and it occurs at the profile and stage that are named.
3. The shared best is replaced only by a plan with a strictly lower worst deviation, or an equal one with fewer changes. So it never gets worse, and a better plan is never lost, however many tasks offer theirs at once.
4. If my current plan keeps rule 1, I'm never given a worse one, or asked to move feeders for no gain.
5. The list of changes has every feeder whose stage would change, and no other.
6. The command stops at its time limit, and prints the best plan that it has.
