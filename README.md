# Parallel Block Search

Divides feeders among load-shedding stages so that each stage sheds close to its target in every load profile. Many tasks search from different seeds, on all cores, and share one best plan. At the time limit the command prints that plan, its worst profile and stage, and each feeder that would change stage.

    stet build -o tmp/block-search
    tmp/block-search --stages example/stages.csv --feeders example/feeders.csv \
      --demand example/demand.csv --time-limit 1s

```
Worst deviation:  5 kW
Worst profile:    winter
Worst stage:      first (sheds 105 kW, target 100 kW)
Changes:          2

FEEDER  FROM    TO
mill    first   second
farm    second  first

FEEDER    STAGE
hospital  (protected)
mill      second
school    first
farm      first
estate    second
```

| Option | |
|-|-|
| `--stages` | CSV with the columns `stage` and `target_kw` |
| `--feeders` | CSV with the columns `feeder`, `stage` (the current one, or blank) and `protected` (`yes` or `no`) |
| `--demand` | CSV with the column `feeder`, and a column of whole kilowatts for each profile |
| `--time-limit` | How long to search, 10s by default. `0s` just scores the current plan |
| `--tasks` | How many tasks search, from 1 to 10,000, and 16 by default |
| `--seed` | The number that each task's seed is made from, 1 by default |

It exits with 2 for a mistake in an option or a file, and with 3 if the output is lost.

The search is simulated annealing, by moving one feeder or swapping two. It may miss the very best plan, and since timing matters, two runs with one seed may differ.

## What's proved
- In every plan that's shared or reported, protected feeders are in no stage and every other feeder is in exactly one. The search's own candidates aren't proved to keep this rule. Each is checked at run time before it becomes a plan.
- A plan's score is the largest absolute difference between shed load and target over all profiles and stages, and it occurs at the plan's worst profile and stage.
- A plan's changes are exactly the feeders whose stage differs from the current plan.
- An offer replaces the shared best if, and only if, it has a lower deviation than the best that it just read, or an equal one with fewer changes. Nothing else in the search replaces it.
- The starting assignment is the current one, whenever that keeps the first rule.

## What's only tested
- That no other core gets in between an offer's reading and replacing. Concurrent offers are checked against a sequential model. So it's also only tested that the final plan is no worse than the current one.
- Reading the files, and turning the plan into text.
- Stopping at the time limit.
- How good the plan is. Small studies are compared with the best of all their assignments. On generated studies of up to 2,000 feeders and 900 profiles, a script works out the whole output again, and expects a deviation within 5% of a lower bound.
