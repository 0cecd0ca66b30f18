# Notes

## Open questions
- **Does a stage's target change with the season?** SPEC.md says "the target for each stage", so each stage has one target, in kilowatts, for all profiles. Every feeder that can be shed is in some stage, so the swing in total demand between profiles puts a floor under the score that no assignment can get below. If targets are really a share of each profile's demand, the input and the score have to change.
- **What if the current plan breaks the rules?** It may shed a feeder that's now protected, or leave a new feeder out. Such a plan is accepted, since that's when a planner needs a new one. Each of those feeders counts as a change, and is listed.
- **Is one kilowatt worth any number of changes?** SPEC.md says so, and the program follows it. On generated studies the best plan moves about half of the feeders. In one with 2,000 feeders, moving about 1,000 gave 81,780 kW, where about 30 gave 83,100 kW. Planners may want a cap on changes.
- **Should moves that cancel out be undone too?** Moves are undone one at a time, so a plan can keep two that are only needed because of each other. With 10,000 feeders and uneven targets, 970 of 3,481 moves could be left out in pairs. Trying every pair would take longer after the time limit, as the square of the number of moves.
- **Should Ctrl-C print the best plan so far?** It prints nothing, so all of a long search is lost. SPEC.md only speaks of stopping at the time limit.
- **Should the demand file be checked more strictly?** Every column but `feeder` is a profile, so a column of totals or ids is scored as one. And the last line needn't end in a newline, so a file that's cut off inside its last number is read with the shorter number. Neither gets a warning.
- **Should a stage be allowed the name `(protected)` or `(none)`?** It is, and its feeders then look in the report like those that are in no stage.

## Rules that must always hold
1. A protected feeder is never shed, and every other feeder is in exactly one stage.
2. The score that I'm shown is true. It's the largest absolute difference between shed load and target, in whole kilowatts, over all profiles and stages, and it occurs at the profile and stage that are named.
3. The shared best is replaced only by a plan with a strictly lower worst deviation, or an equal one with fewer changes. So it never gets worse, and a better plan is never lost, however many tasks offer theirs at once.
4. If my current plan keeps rule 1, I'm never given a worse one. I'm never asked to move a feeder from one stage to another for no gain: leaving out any one such move would raise the worst deviation.
5. The list of changes has every feeder whose stage would change, and no other.
6. The command stops at its time limit, and prints the best plan that it has.

## Other rules
- The time limit starts once the files are read. Each core finishes its batch of moves before it stops, and then the useless moves are undone, which together take a fraction of a second. Ctrl-C ends the command with no plan.
- The tasks on a core take turns, so a short search of a large study may end before all of them have begun. Each one that has begun keeps its own copy of the assignment, so with 80,000 feeders, 10,000 tasks take about another gigabyte of memory each minute.
- The search uses all of its time, unless there's just one stage or no feeder can be shed. Then it answers at once.
- Before the search, even with `0s`, a protected feeder is taken out of its stage, and an unprotected one that has no stage is put in one.
- If several outcomes are equally bad, the worst is the first of their stages, and that stage's first profile, in the files' order.
- Demand is from -2,147,483,648 to 2,147,483,647 kW, and is negative where a feeder exports. A target is from 0 to that maximum. A fraction or a blank is refused, and never rounded or taken as 0.
- `protected` may be in capitals, but may not be blank.
- The feeders and demand files must list the same feeders, protected ones too, once each. There has to be at least one feeder, stage and profile.
- Names are compared exactly, apart from spaces around them. Rows and columns may be in any order, and other columns in the stages and feeders files are ignored.
- A stage may end up with no feeders.
