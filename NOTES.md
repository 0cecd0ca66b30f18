# Notes

## Open questions
None.

## Rules that must always hold
With `--max-changes`, each cap has its own shared best and its own plan, and rules 1 to 6 hold for each.

1. A protected feeder is never shed, and every other feeder is in exactly one stage.
2. The score that I'm shown is true. It's the largest absolute difference between shed load and target, in whole kilowatts, over all profiles and stages, and it occurs at the profile and stage that are named.
3. The shared best is replaced only by a plan with a strictly lower worst deviation, or an equal one with fewer changes. So it never gets worse, and a better plan is never lost, however many tasks offer theirs at once.
4. If my current plan keeps rule 1, I'm never given a worse one. I'm never asked to move a feeder from one stage to another for no gain: leaving out any one such move would raise the worst deviation.
5. The list of changes has every feeder whose stage would change, and no other.
6. The command stops at its time limit, and prints the best plan that it has.
7. No plan has more changes than its cap, repairs included.
8. No plan in the report is better than the one shown for a cap that it fits, so a larger cap never shows a worse plan. However many tasks offer plans at once, each cap's best never gets worse, and a better plan that fits is never lost.
9. Every figure in the report is true of its plan, and no allowed plan has a deviation below the floor.
10. No plan that I'm shown changes a pinned feeder, with or without `--max-changes`, and under every cap.
11. If no feeder is pinned, the `pinned` column makes no difference.
12. A heading whose letters spell just `pinned` is never ignored.
13. No plan, under any cap, has a stage both lose an unprotected feeder and gain one with the same demand in every profile, even one that's getting its first stage. Other moves are undone only singly.

## Other rules
- The time limit starts once the files are read. Each core finishes its batch of moves before it stops, and then the trades of identical feeders and the useless moves are undone, which together take a fraction of a second. Ctrl-C ends the command with no plan.
- The tasks on a core take turns, so a short search of a large study may end before all of them have begun.
- However many tasks there are, and however long the search, it takes at most 1 GB more memory than with 16 tasks. If there isn't room for all of their attempts at once, the rest wait their turn, even if that leaves cores idle on a machine with more than 16.
- The search uses all of its time, unless only one plan is allowed. Then it answers at once. That's when there's just one stage, or every feeder is protected or pinned, or the repairs use up the largest cap and none of them gives a feeder its first stage.
- All caps share the one time limit, and a plan found for one counts for every cap that it fits. On 300 to 1,500 feeders, in the default time, a cap of 20 should do at least as well as making the best swap of unpinned feeders ten times over. Where swaps tie, that means some way of breaking the ties, and not every way. Repairs count against the 20, so they leave room for fewer swaps.
- On up to 300 feeders and four stages, where the current plan keeps rule 1 and up to five feeders are far larger than the rest, each plan should in the default time be at least as good as the best that moves only those and fits its cap. A feeder's size is the most that it draws or exports in any profile.
- A cap is written in digits alone, so a sign or a space is refused. `05` is 5. A comma always separates caps, so `1,000` means the two caps 0 and 1. If `--max-changes` is repeated, the last one counts.
- Before the search, even with `0s`, a protected feeder is taken out of its stage, and an unprotected one that has no stage is put in one. Each of those repairs counts as a change. With `0s`, that's every cap's plan.
- If several outcomes are equally bad, the worst is the first of their stages, and that stage's first profile, in the files' order.
- Demand is from -2,147,483,648 to 2,147,483,647 kW, and is negative where a feeder exports. A target is from 0 to that maximum. A fraction or a blank is refused, and never rounded or taken as 0.
- `protected` may be in capitals, but may not be blank. `pinned` may be either.
- A pinned feeder that needs a repair is refused. A protected feeder that's in no stage may be pinned, which changes nothing.
- The feeders and demand files must list the same feeders, protected ones too, once each. There has to be at least one feeder, stage and profile.
- Names are compared exactly, apart from spaces around them. Rows and columns may be in any order, and other columns in the stages and feeders files are ignored.
- Tabs and line breaks around a name or a heading count as ordinary spaces, and a no-break space doesn't. A letter of any alphabet counts as a letter, so a column headed `pinnedé` is ignored.
- Two columns with the same heading are refused, even if neither is read.
- A file's last line needs no newline.
- A stage may end up with no feeders.
