# Parallel Block Search

Divides feeders among load-shedding stages so that each stage sheds close to its target in every load profile. Many tasks search from different seeds, on all cores, and share one best plan. At the time limit the command prints that plan, its worst profile and stage, and each feeder that would change stage.

    stet build -o tmp/block-search
    tmp/block-search --stages example/stages.csv --feeders example/feeders.csv \
      --demand example/demand.csv --time-limit 1s

```
Worst deviation:  5 kW
Worst profile:    winter
Worst stage:      first (sheds 105 kW, target 100 kW)
Changes:          2

FEEDER  FROM    TO
mill    first   second
farm    second  first

FEEDER    STAGE
hospital  (protected)
mill      second
school    first
farm      first
estate    second
```

| Option | |
|-|-|
| `--stages` | CSV with the columns `stage` and `target_kw` |
| `--feeders` | CSV with the columns `feeder`, `stage` (the current one, or blank) and `protected` (`yes` or `no`) |
| `--demand` | CSV with the column `feeder`, and a column of whole kilowatts for each profile |
| `--time-limit` | How long to search, 10s by default. `0s` just scores the current plan, once protected feeders are out of it and all others are in it |
| `--tasks` | How many tasks search, from 1 to 10,000, and 16 by default |
| `--seed` | The number that each task's seed is made from, 1 by default |

It exits with 2 for a mistake in an option or a file, and with 3 if the output is lost.

The search is simulated annealing, by moving one feeder or swapping two. It may miss the very best plan, and since timing matters, two runs with one seed may differ. When it stops, each moved feeder is put back if that doesn't raise the worst deviation.

## What's proved
The proofs begin at the study that was read, and end at the plan that's turned into text. They don't rule out a crash, except as a move is picked.
- In every plan that's shared or reported, and after every move of the search, protected feeders are in no stage and every other feeder is in exactly one.
- A plan's score is the largest absolute difference between shed load and target over all profiles and stages, and it occurs at the plan's worst profile and stage.
- A plan's changes are exactly the feeders whose stage differs from the current plan.
- Leaving out any one of the reported plan's moves from a stage to another would raise its deviation. Several of them might still be left out together.
- An offer replaces the shared best if, and only if, it has a lower deviation than the best that it just read, or an equal one with fewer changes. Nothing else in the search replaces it.
- The starting assignment keeps the first rule, and changes only the feeders that break it in the current plan. The search is skipped only if no other assignment is allowed.
- The search is given the study, `--time-limit`, `--tasks` and `--seed` as they were read, and its result is the plan that's reported. Each task's random numbers come from that seed.

## What's proved, given checks at run time
- The plan that's reported is a plan of the study that was read.
- If the current plan keeps the first rule, the reported plan is that plan, or has a strictly lower deviation.
- The shared best never gets worse, and no plan that was offered beats the one that's reported.

A proof can't follow a value that cores share from one call to the next. So these rest on checks that run on every call: a replacement is of the same study and beats the shared best, an offer that's turned down doesn't beat it, and the result is read from the shared best that this search began with. Each attempt also checks that its study allows more than one assignment. If a check failed, the command would crash and print no plan. That none fails is only tested.

## What's only tested
- That no other core gets in between an offer's reading and replacing. Concurrent offers are checked against a sequential model.
- That there are as many tasks as `--tasks` says, that they run at once and on several cores, and that each has a different seed.
- That about three attempts in four build on the shared best, and the rest begin from the starting assignment.
- The running score by which a task judges its moves, and decides what to offer. It's compared with a slow model.
- Reading the files, and turning the plan into text.
- Stopping at the time limit. On studies of up to 80,000 feeders, a script allows half a second over, apart from reading and printing.
- How good the plan is. Small studies are compared with the best of all their assignments. On generated studies of up to 2,000 feeders and 900 profiles, a script works out the whole output again, and expects a deviation within 5% of a lower bound.
