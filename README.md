# Parallel Block Search

When a power grid is short of supply, its operator switches customers off in groups. This command helps a distribution planner to choose those groups, so that each sheds close to the load that it's meant to in every season. It searches on all cores until a time limit, and then prints the best plan that it found and what would have to change.

These words are used throughout:
- A *feeder* is a line that supplies some customers, and is switched off as a whole. A *protected* feeder, such as a hospital's, must never be switched off.
- A *stage* is a group of feeders that are switched off, or *shed*, together. Its *target* is the load that it should shed, in kilowatts.
- A *profile* is one pattern of load, such as a winter evening's. It gives each feeder's demand at that time.
- A *plan* puts each unprotected feeder in exactly one stage. The *current plan* is the one in use today, and a *change* is a feeder whose stage differs from that.
- A plan's *deviation* is the furthest that any stage is from its target, over or under, in any profile. One plan is better than another if it has a lower deviation, or an equal one with fewer changes.

## Finding a plan
The command reads three CSV files, which together are a *study*. The folder example/ has one for a small town.

example/stages.csv gives each stage's target.

```
stage,target_kw
first,100
second,200
```

example/feeders.csv gives each feeder's current stage, which is blank if it has none, and says `yes` or `no` to whether it's protected.

```
feeder,stage,protected
hospital,,yes
mill,first,no
school,first,no
farm,second,no
estate,second,no
```

example/demand.csv gives each feeder's demand in whole kilowatts, with a column for each profile.

```
feeder,summer,winter
hospital,500,600
mill,70,80
school,45,50
farm,52,55
estate,128,122
```

Build the command and run it, from the top of the project.

    stet build -o tmp/block-search
    tmp/block-search --stages example/stages.csv --feeders example/feeders.csv \
      --demand example/demand.csv --time-limit 1s

```
Worst deviation:  5 kW
Worst profile:    winter
Worst stage:      first (sheds 105 kW, target 100 kW)
Changes:          2

FEEDER  FROM    TO
mill    first   second
farm    second  first

FEEDER    STAGE
hospital  (protected)
mill      second
school    first
farm      first
estate    second
```

Today the stage `first` sheds 130 kW in winter, which is 30 kW over its target. Once the mill and the farm change places, no stage is ever more than 5 kW off. The report says where that happens, lists the changes, and ends with the whole new plan.

The current plan may shed a protected feeder, or leave an unprotected one out. Taking a protected feeder out of its stage, or giving an unprotected one its first stage, is a *repair*. Repairs are always made, and each counts as a change.

Leave totals out of the files. Every column of the demand file but `feeder` is scored as a profile, and every row of the stages file is a stage. The stage names `Total`, `(protected)` and `(none)` are refused in any capitals, but a row called `Sum` or `Total east` would be given feeders. NOTES.md has the finer rules about the files.

| Option | What it does |
|-|-|
| `--stages`, `--feeders`, `--demand` | These name the three files, and are required. |
| `--time-limit` | This is how long to search, and is 10s by default. `0s` makes the repairs and scores the result, with no search. |
| `--max-changes` | This takes one to twenty different caps on the number of changes, each from 0 to 1,000,000, as in `0,10,25`. Each cap gets its own plan. |
| `--tasks` | This is how many tasks search side by side, from 1 to 10,000, and is 16 by default. On a large study some wait their turn, so that they take at most 1 GB more memory than 16 do. |
| `--seed` | Each task's random numbers are made from this number, which is 1 by default. |

The command exits with 2 for a mistake in an option or a file, and with 3 if the output is lost.

## Pinning a feeder
To have a feeder left alone, *pin* it. Add a column `pinned` to the feeders file, and write `yes` in its row. `no` or a blank doesn't pin it. Capitals, and spaces around the word, make no difference, and anything else is refused. Without the column, no feeder is pinned.

```
feeder,stage,protected,pinned
hospital,,yes,
mill,first,no,yes
school,first,no,no
farm,second,no,
estate,second,no,
```

With this feeders file the town keeps its current plan, since nothing does better unless the mill moves.

The heading has to be `pinned`, apart from ordinary spaces around it. Any other heading whose letters spell just that word, such as `Pinned` or `pinned?`, is refused with exit 2, even beside a proper one. Headings such as `pin` and `pinned_by` are ignored, and pin nothing.

A pinned feeder stays as the current plan has it, with or without `--max-changes`, and its demand still counts. The search changes only the other feeders, and answers at once if that leaves just one plan. The report doesn't mark pinned feeders.

A feeder that needs a repair can't be left alone. If one is pinned, the command names it and its line, prints no plan and exits with 2.

## Capping the changes
Each change is field work. `--max-changes` finds a plan for each *cap* on the number of changes, all within the one time limit, and shows what a larger cap buys.

    tmp/block-search --stages example/stages.csv --feeders example/feeders.csv \
      --demand example/demand.csv --time-limit 1s --max-changes 0,2

```
Current plan:  30 kW
Floor:         4 kW

MAX  CHANGES  DEVIATION
0    0        30 kW
2    2        5 kW

Max changes:      0
Worst deviation:  30 kW
Worst profile:    winter
Worst stage:      first (sheds 130 kW, target 100 kW)
Changes:          0

No feeder changes stage.

Max changes:      2
Worst deviation:  5 kW
Worst profile:    winter
Worst stage:      first (sheds 105 kW, target 100 kW)
Changes:          2

FEEDER  FROM    TO
mill    first   second
farm    second  first

FEEDER    MAX 0        MAX 2
hospital  (protected)  (protected)
mill      first        second
school    first        first
farm      second       first
estate    second       second
```

No plan can get below the *floor*, however many changes it has. In each profile, take the difference between the unprotected feeders' total demand and the total of the targets. The floor is the largest of those, divided by the number of stages and rounded up. It takes no account of pins, and it may be out of reach, as it is here.

Repairs count against each cap. If any cap is too low for them, the command says how many there are, prints no plan and exits with 2.

## How it searches
The search may miss the very best plan, and since timing matters, two runs with one seed may differ.

Each task makes one attempt after another by simulated annealing. It moves one feeder or swaps two, and grows less and less willing to accept a move that makes things worse. The tasks take the caps in turn, and *offer* what they find to each other. Each cap keeps the best offer that fits it as its *shared best*, whichever cap that was found for. Without `--max-changes` there's one cap, which every plan fits.

Annealing can't exchange one very large feeder for two, so one task begins by trying every way to place the five largest feeders that may move. With more than four stages it takes fewer, so that there are at most 1,024 ways. If there's a cap below the number of feeders, that task then makes the best swap again and again, for at most a quarter of the time limit.

When the time is up, needless changes are taken out. A stage that would lose a feeder and gain one with the same demand in every profile, which is a *trade*, keeps its own, and the other takes that one's place. Then each moved feeder is put back if that doesn't raise the deviation.

## What's proved and what's tested
What's *proved* holds for every study. The proofs begin after the files are read, and end before the report is written. They don't rule out a crash, or show that the search finds a good plan.

Some things are only *proved given checks at run time*, because the proofs can't follow what other cores do to a shared best. So the command checks, on every offer, that it's right to take it or turn it down, and at the end, that the result belongs to this search. If a check failed, the command would crash and print no plan. That none fails is only tested.

### The plan keeps the rules
A plan is *allowed* if protected feeders are in no stage, every other feeder is in exactly one, and each pinned feeder is where the current plan has it.
- **Proved.** Every plan that's shared or reported is allowed, and so is every step of the search. No plan has more changes than its cap, repairs included. The number of repairs is the fewest changes that an allowed plan can have, and is 0 only if the current plan is allowed.
- **Only tested.** A cap with just enough room for the repairs is accepted. A pin that blocks a repair is refused.

### The figures are true
- **Proved.** A plan's deviation is the largest absolute difference between shed load and target over all profiles and stages, and it occurs at the plan's worst profile and stage. Its changes are exactly the feeders whose stage differs from the current plan, so a pinned feeder is never among them. The floor is as defined above, and no allowed plan has a lower deviation.
- **Only tested.** The report puts each name and figure in its place. On generated studies, a script works out the whole output again.

### The answer is for your files and options
- **Proved.** The search is given the stages, feeders, demand and options as they were read, and the report is given its result. Each task is given random numbers made from `--seed`.
- **Proved given checks at run time.** Each reported plan is for the stages, feeders and demand that were read.
- **Only tested.** The files and the caps are read correctly, including which feeders are protected or pinned. A heading that's nearly `pinned` is refused, and so is a name that isn't a stage. A `pinned` column that pins nothing makes no difference.

### No change is needless
- **Proved.** Leaving out any one of a reported plan's moves from a stage to another would raise its deviation, though several of them might still be left out together. In no reported plan does a stage both lose an unprotected feeder and gain one with the same demand in every profile. Taking such trades out changes no stage's load, and adds no change.
- **Proved given checks at run time.** If the current plan is allowed, each reported plan is that plan, or has a strictly lower deviation.

### The best plan that's found is never lost
- **Proved.** Each cap's plan is at least as good as every other plan in the report that fits that cap, so a larger cap never has a worse plan.
- **Proved given checks at run time.** An offer replaces a cap's shared best if, and only if, it fits that cap and is better. Nothing else in the search replaces it, so it never gets worse. Each cap's reported plan is at least as good as every offer that fits that cap.
- **Only tested.** Comparing an offer with the shared best and replacing it happen as one step, so offers that are made at once leave what they would one at a time. The running score, by which a task judges its moves and decides what to offer, agrees with a slow model.

### The search finds a good plan
- **Proved.** The search begins from the current plan, with the repairs and no other change. It's skipped only if no other allowed plan fits the largest cap.
- **Only tested.** Everything else about how good the plan is rests on these tests.
  - Small studies get the best of all their plans, and each cap gets the best that fits it.
  - Generated studies of up to 2,000 feeders and 900 profiles get a deviation within 5% of the floor.
  - On 300 and 1,500 feeders, a cap of 20 does at least as well in 2 s as making the best swap ten times over. This and the 5% are also checked on 1,500 feeders with half of them pinned, where the swaps leave those alone.
  - Each cap's plan is as good as the best that fits it and moves only up to five far larger feeders. Drawn studies of up to four stages are compared with every such plan, and a script does the same with 300 feeders.
  - About three in four of a task's attempts build on the shared best, and the rest begin again from the repaired current plan.

### It keeps to its time and memory
All of this is only tested.
- The command stops at the time limit. On studies of up to 80,000 feeders, a script allows half a second over, apart from reading and printing. With twenty caps, it does so on 10,000 feeders.
- It answers at once if the pins or the largest cap allow only one plan.
- There are as many tasks as `--tasks` says, each with a different seed, and they run on several cores, at once or in turn.
- 10,000 tasks take at most 1 GB more memory than 16. Scripts measure that for up to 30 s, on studies with many feeders, stages or profiles.

## Running the checks
`stet prove` proves the claims. `stet test --scripts` runs the tests, and then test/real_size.py on the built program. The checks in slow/long_runs.py take about three minutes, so run that by hand, in an empty folder and with the built program's path in `PROGRAM`. Either script runs just some of its checks if you pass `-k` and a word from their names.
