# Notes

## Rules that must always hold
With `--max-changes`, each cap has its own shared best and its own plan, and these rules hold for each.

1. A protected feeder is never shed, and every other feeder is in exactly one stage.
2. No plan that I'm shown changes a pinned feeder, and a heading whose letters spell just `pinned` is never ignored.
3. No plan has more changes than its cap, repairs included.
4. Everything that the report says of a plan is true. Its score is the largest absolute difference between shed load and target, in whole kilowatts, over all profiles and stages, and occurs at the profile and stage that are named. Its list of changes has every feeder whose stage would change, and no other. No allowed plan has a deviation below the floor.
5. A shared best is replaced only by a plan with a strictly lower worst deviation, or an equal one with fewer changes. So it never gets worse, and a better plan that fits is never lost, however many tasks offer theirs at once. No plan in the report is better than the one shown for a cap that it fits, so a larger cap never shows a worse plan.
6. If my current plan keeps rule 1, I'm never given a worse one.
7. I'm never asked to move a feeder from one stage to another for no gain: leaving out any one such move would raise the worst deviation. Nor does a stage both lose an unprotected feeder and gain one with the same demand in every profile, even one that's getting its first stage.
8. The command stops at its time limit, and prints the best plan that it has.

## Other rules
### The files
- The feeders and demand files must list the same feeders, protected ones too, once each. There has to be at least one feeder, stage and profile.
- Rows and columns may be in any order, and other columns in the stages and feeders files are ignored. Two columns with the same heading are refused, even if neither is read. A file's last line needs no newline.
- Names are compared exactly, apart from spaces around them. Tabs and line breaks around a name or a heading count as ordinary spaces, and a no-break space doesn't.
- Demand is from -2,147,483,648 to 2,147,483,647 kW, and is negative where a feeder exports. A target is from 0 to that maximum. A fraction or a blank is refused, and never rounded or taken as 0.
- `protected` may be in capitals, but may not be blank.
- A protected feeder that's in no stage may be pinned, which changes nothing.
- In a heading, a letter of any alphabet counts as a letter, so a column headed `pinnedé` is ignored.

### The options
- A cap is written in digits alone, so a sign or a space is refused. `05` is 5. A comma always separates caps, so `1,000` means the two caps 0 and 1. If `--max-changes` is repeated, the last one counts.
- With `0s`, every cap gets the same plan, which is the current one with its repairs.

### Time and memory
- The time limit starts once the files are read. Each core finishes its batch of moves before it stops, and then the trades of identical feeders and the useless moves are undone, which together take a fraction of a second. Ctrl-C ends the command with no plan.
- The search uses all of its time, unless only one plan is allowed. Then it answers at once. That's when there's just one stage, or every feeder is protected or pinned, or the repairs use up the largest cap and none of them gives a feeder its first stage.
- The tasks on a core take turns, so a short search of a large study may end before all of them have begun.
- The limit of 1 GB more memory than with 16 tasks holds however long the search is, even if that leaves cores idle on a machine with more than 16.

### The plan
- On 300 to 1,500 feeders, in the default time, a cap of 20 should do at least as well as making the best swap of unpinned feeders ten times over. Where swaps tie, that means some way of breaking the ties, and not every way. Repairs count against the 20, so they leave room for fewer swaps.
- On up to 300 feeders and four stages, where the current plan keeps rule 1 and up to five feeders are far larger than the rest, each plan should in the default time be at least as good as the best that moves only those and fits its cap. A feeder's size is the most that it draws or exports in any profile.
- If several outcomes are equally bad, the worst is the first of their stages, and that stage's first profile, in the files' order.
- A stage may end up with no feeders.
