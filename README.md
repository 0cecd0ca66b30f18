# Parallel Block Search

Divides feeders among load-shedding stages so that each stage sheds close to its target in every load profile. Many tasks search from different seeds, on all cores, and share one best plan. At the time limit the command prints that plan, its worst profile and stage, and each feeder that would change stage.

    stet build -o tmp/block-search
    tmp/block-search --stages example/stages.csv --feeders example/feeders.csv \
      --demand example/demand.csv --time-limit 1s

```
Worst deviation:  5 kW
Worst profile:    winter
Worst stage:      first (sheds 105 kW, target 100 kW)
Changes:          2

FEEDER  FROM    TO
mill    first   second
farm    second  first

FEEDER    STAGE
hospital  (protected)
mill      second
school    first
farm      first
estate    second
```

| Option | |
|-|-|
| `--stages` | CSV with the columns `stage` and `target_kw`. Every row is a stage, so leave out any row of totals. The names `Total`, `(protected)` and `(none)` are refused in any capitals, but a row called `Sum` or `Total east` would be given feeders |
| `--feeders` | CSV with the columns `feeder`, `stage` (the current one, or blank), `protected` (`yes` or `no`) and optionally `pinned` (`yes`, `no` or blank) |
| `--demand` | CSV with the column `feeder`, and a column of whole kilowatts for each profile. Every column but `feeder` is scored as a profile, so leave out any column of totals |
| `--max-changes` | One to twenty different caps on the number of changes, each from 0 to 1,000,000, as in `0,10,25`. Each cap gets its own plan |
| `--time-limit` | How long to search, 10s by default. `0s` just scores the current plan, once protected feeders are out of it and all others are in it |
| `--tasks` | How many tasks search, from 1 to 10,000, and 16 by default. On a large study, some wait their turn, so that they take at most 1 GB more than 16 do |
| `--seed` | The number that each task's seed is made from, 1 by default |

It exits with 2 for a mistake in an option or a file, and with 3 if the output is lost.

The search is simulated annealing, by moving one feeder or swapping two. That can't exchange one very large feeder for two, so one task begins by trying every way to place the five largest feeders that may move. With more than four stages it takes fewer, so that there are at most 1,024 ways. The search may miss the very best plan, and since timing matters, two runs with one seed may differ. When it stops, any stage that would lose a feeder and gain one with the same demand in every profile keeps its own, and the other takes that one's place. Then each moved feeder is put back if that doesn't raise the worst deviation.

## Pinning a feeder
To have a feeder left alone, add a column `pinned` to the feeders file, and write `yes` in its row. `no` or a blank doesn't pin it. Capitals, and spaces around the word, make no difference, and anything else is refused. Without the column, no feeder is pinned.

```
feeder,stage,protected,pinned
hospital,,yes,
mill,first,no,yes
school,first,no,no
```

The heading has to be `pinned`, apart from ordinary spaces around it. Any other heading whose letters spell just that word, such as `Pinned` or `pinned?`, is refused with exit 2, even beside a proper one. Headings such as `pin` and `pinned_by` are ignored, and pin nothing.

A pinned feeder stays as the current plan has it, with or without `--max-changes`, and its demand still counts. The search changes only the other feeders, and answers at once if that leaves just one plan. The report doesn't mark pinned feeders, and the floor takes no account of pins.

A protected feeder that's in a stage has to leave it, and an unprotected one that's in none has to get one. If such a feeder is pinned, the command names it and its line, prints no plan and exits with 2.

## Capping the changes
Each change is field work. `--max-changes` finds a plan for each cap, all within the one time limit, and shows what a larger cap buys.

    tmp/block-search --stages example/stages.csv --feeders example/feeders.csv \
      --demand example/demand.csv --time-limit 1s --max-changes 0,2

```
Current plan:  30 kW
Floor:         4 kW

MAX  CHANGES  DEVIATION
0    0        30 kW
2    2        5 kW

Max changes:      0
Worst deviation:  30 kW
Worst profile:    winter
Worst stage:      first (sheds 130 kW, target 100 kW)
Changes:          0

No feeder changes stage.

Max changes:      2
Worst deviation:  5 kW
Worst profile:    winter
Worst stage:      first (sheds 105 kW, target 100 kW)
Changes:          2

FEEDER  FROM    TO
mill    first   second
farm    second  first

FEEDER    MAX 0        MAX 2
hospital  (protected)  (protected)
mill      first        second
school    first        first
farm      second       first
estate    second       second
```

No plan can get below the floor, however many changes it has. In each profile, take the difference between the unprotected feeders' total demand and the total of the targets. The floor is the largest of those, divided by the number of stages and rounded up. It may be out of reach, as it is here.

Taking a protected feeder out of its stage, or giving an unprotected one its first stage, is a repair, and counts as a change. If any cap is too low for the repairs, the command says how many there are, prints no plan and exits with 2.

The tasks take the caps in turn, and a plan found for one cap counts for every cap that it fits. Once it has tried the largest feeders, one task makes the best swap again and again, for at most a quarter of the time limit.

## What's proved
A plan is *allowed* if protected feeders are in no stage, every other feeder is in exactly one, and each pinned feeder is where the current plan has it.

The proofs begin after the files are read, and end before the report is written. They don't rule out a crash, or show that the search finds a good plan.
- Every plan that's shared or reported is allowed, and so is every step of the search.
- A plan's deviation is the largest absolute difference between shed load and target over all profiles and stages, and it occurs at the plan's worst profile and stage.
- A plan's changes are exactly the feeders whose stage differs from the current plan, so a pinned feeder is never among them.
- Leaving out any one of a reported plan's moves from a stage to another would raise its deviation. Several of them might still be left out together.
- In no reported plan does a stage both lose an unprotected feeder and gain one with the same demand in every profile. Taking such trades out changes no stage's load, and adds no change.
- No plan has more changes than its cap, repairs included. Each cap's plan is at least as good as every other plan in the report that fits that cap, so a larger cap never has a worse plan.
- The floor is as defined above, and no allowed plan has a lower deviation.
- The number of repairs is the fewest changes that an allowed plan can have. It's 0 only if the current plan is allowed.
- The search begins from the current plan, with the repairs and no other change. It's skipped only if no other allowed plan fits the largest cap.
- The search is given the stages, feeders, demand and options as they were read, and the report is given its result. Each task is given random numbers made from `--seed`.

## What's proved, given checks at run time
As it searches, a task offers its plans to the others, and each cap keeps one as its *shared best*. Without `--max-changes` there's one cap, which every plan fits.
- An offer replaces a cap's shared best if, and only if, it fits that cap and has a lower deviation, or an equal one with fewer changes. Nothing else in the search replaces it, so it never gets worse.
- Each cap's reported plan is at least as good as every offer that fits that cap.
- If the current plan is allowed, each reported plan is that plan, or has a strictly lower deviation.
- Each reported plan is for the stages, feeders and demand that were read.

The proofs can't follow what other cores do to a shared best. So the command checks, on every offer, that it's right to take it or turn it down, and at the end, that the result belongs to this search. If a check failed, the command would crash and print no plan. That none fails is only tested.

## What's only tested
- That comparing an offer with the shared best and replacing it happen as one step. Offers that are made at once must leave what they would one at a time.
- That there are as many tasks as `--tasks` says, that they run on several cores, at once or in turn, and that each has a different seed.
- That 10,000 tasks take at most 1 GB more memory than 16. Scripts measure it for up to 30 s, on studies with many feeders, stages or profiles.
- That about three in four of a task's attempts at a better plan build on the shared best, and the rest begin again from the repaired current plan.
- The running score by which a task judges its moves, and decides what to offer. It's compared with a slow model.
- Reading the files and the caps, and writing the report. That includes which feeders are protected or pinned, refusing a pin that blocks a repair, a heading that's nearly `pinned` or a name that isn't a stage, and putting each name and figure in its place.
- That a cap with just enough room for the repairs is accepted.
- That the command answers at once if the pins or the largest cap allow only one plan.
- That a `pinned` column that pins nothing makes no difference.
- Stopping at the time limit. On studies of up to 80,000 feeders, a script allows half a second over, apart from reading and printing. With twenty caps, it does so on 10,000 feeders.
- How good the plan is. Small studies are compared with the best of all their assignments, and each cap's plan with the best that fit it. On generated studies of up to 2,000 feeders and 900 profiles, a script works out the whole output again, and expects a deviation within 5% of a lower bound. On 300 and 1,500 feeders, it expects a cap of 20 to do at least as well in 2 s as making the best swap ten times over. It also checks both on 1,500 feeders with half of them pinned, where the swaps leave those alone.
- That each cap's plan is as good as the best that fits it and moves only up to five far larger feeders. Drawn studies of up to four stages are compared with every such plan, and a script does the same with 300 feeders.

`stet test --scripts` runs test/real_size.py. The checks in slow/long_runs.py take about three minutes, so run that by hand, in an empty folder and with the built program's path in `PROGRAM`.
