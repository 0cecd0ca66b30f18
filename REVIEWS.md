# Reviews
The owner has since answered all of the questions below. NOTES.md and README.md have the rules that hold now.

## 2027-01-07, at a6acae6
No bug found.

### What was tried
- The 16 given cases, which all match.
- 2,300 random studies of up to 8 feeders, with pins, repairs, caps, ties, exports and the largest demands, against every assignment. Every figure was true, no pin or cap was broken, and a study with one plan was answered at once. In 0.1 s, all but seven got the very best plans.
- About 250 studies of 300 to 1,500 feeders, with up to 97% pinned and 1 to 10,000 tasks. A cap of 20 never did worse than ten best swaps.
- Up to 80,000 feeders, 8,760 profiles, 1,000 stages, twenty caps and 10,000 tasks. Each run ended within a second of its limit, reading and printing included.
- Byte-order marks, CR LF, quotes, control characters, ragged rows, repeated columns, files that are doubled, cut short or given in another's place, links, pipes, a full disk, and the edges of each option.

### For the owner to decide
README.md or NOTES.md allows or touches on each of these, but they could hurt a planner. The worst is first.

1. **Should a heading such as `Pinned` be accepted or refused?** Now it's ignored, so every pin is dropped without a warning. With the files below, the command moves `x` to `b` and exits with 0. Headed `pinned`, it leaves `x` alone. `PINNED`, and `pinned` with a no-break space after it, are ignored too. The report doesn't mark pins, so it gives no hint. A wrong capital in any other heading that the command reads is refused.

   ```
   stage,target_kw    feeder,stage,protected,Pinned    feeder,w,s
   a,10               x,a,no,yes                       x,20,20
   b,20               y,a,no,                          y,10,10
                      z,b,no,no                        z,1,2
   ```

2. **Should the search cope with a few very large feeders among small ones?** README.md says that it may miss the very best plan, but it can miss by a long way on a tiny study, and more time didn't help. Take one profile, and targets of 18,100 kW for `a` and 20,100 kW for `b`. Stage `a` has a feeder of 20,000 kW, `b` has two of 9,000 kW, and each has ten of 10 kW. The current plan scores 2,000 kW, and exchanging the one large feeder for the two scores 0 kW with 3 changes. The command gave 1,900 kW with 10 changes, with each of three seeds, with 10,000 tasks and in 60 s. `--max-changes 3` gave 1,970 kW. With the twenty small feeders pinned, it finds the plan of 0 kW.

3. **Should many tasks be held to a limit on memory?** NOTES.md warns of a gigabyte a minute, with 80,000 feeders. But memory also grows with stages and profiles, and much faster. With `--tasks 10000` on four cores, 30 s took 1.7 GB for 1,500 feeders, 12 stages and 900 profiles, and 10.7 GB for 300 feeders, 20 stages and a year of hourly profiles (8,760). Running out would lose the whole search. With the default 16 tasks, the second study took 40 MB in 10 s.

4. **Should the feeders file have to end in a newline?** You settled that a last line needs none, before there were pins. Now a file that's cut off after the comma in a last row of `x,a,no,yes` is read as having a blank there, and `x` is moved without a warning.

5. **Should columns that aren't read be allowed to share a name?** NOTES.md says that other columns are ignored, but a feeders file with two columns headed `note` is refused with exit 2. The message says why, though it doesn't name the column.

## 2027-01-07, at 9039968
No bug found. This review looked where the one above didn't, and that one's five questions still stand.

### What was tried
- Files as spreadsheets and scripts save them: Windows-1252, UTF-16, semicolons, lone CRs, empty rows and columns, index columns, rows of totals, notes of several lines, and numbers such as `1,200`, `1e3` and `(5)`. Each was read as written, or refused with exit 2. Three feeders with 525,600 profiles took 0.4 s.
- A cap of 20 against ten best swaps, on about 260 studies with 2 to 60 stages and up to 8,760 profiles. They had noisy, spiky, flat, identical and exporting feeders, and some had a current plan that was already balanced. It kept up, except where best swaps tie (question 3).
- Studies built from a known answer, with up to 10,000 feeders. Four feeders put in wrong stages were made good with four changes. Up to 1,500 new feeders were placed at least as well as in the known plan, under a cap with just room for the repairs. Where a pinned feeder fixed the deviation, and about 20 changes were known to reach it, the command asked for 18 to 23.
- Undoing moves after the time limit, with up to 63,000 changes or twenty caps. It ran over by about half a second at most, apart from reading and printing.
- Signals, being suspended past the limit, one core, 64 threads on four cores, closed input and output, a pipe that stalls for 40 s on either side, a file replaced during the search, and searches of two minutes.

### For the owner to decide
None of these clearly breaks a rule, but they could hurt a planner. The worst is first.

1. **Should exchanges of identical feeders be undone?** You settled that useless moves are undone only singly, with a cap as the remedy. But where feeders share standard load profiles, most of a plan can be such exchanges, and it's a matter of luck. Take 10,000 feeders, each with one of 20 rows of demand, in 12 stages with 200 profiles. With the default time and tasks, nine runs asked for 350 to 690 changes. A tenth asked for 7,371, of which 5,060 were pairs of feeders with identical demand trading places, which alters no load at all. On 1,500 feeders with 5 rows of demand, one of five runs of 1 s had 78 such changes among 276.

2. **Should README.md warn against a row of totals in the stages file?** It warns only of a column of totals in the demand file. A row `Total` is taken for an empty stage, and feeders are moved into it with exit 0. With the files below, the current plan meets both real targets exactly, but the command moves `y` and `z` to `Total`. The report does show that name.

   ```
   stage,target_kw    feeder,stage,protected    feeder,w
   a,20               x,a,no                    x,10
   b,10               y,a,no                    y,10
   Total,30           z,b,no                    z,10
   ```

3. **Does "the best swap ten times over" mean any way of breaking ties?** If so, NOTES.md promises a little too much. It showed on two studies of 1,500 feeders with nearly flat demand, in the default time. On one with 2 stages, ten best swaps give 1,344 to 1,386 kW, depending on the ties, and the cap of 20 gave up to 1,345 kW alone, and 1,362 kW among the caps 1 to 20. On one with 20 stages, they give 5,511 to 5,540 kW, and it gave up to 5,515 kW and 5,535 kW. It was never worse than the unluckiest way of breaking them.

4. **Should two slips in `--max-changes` be refused?** `--max-changes 1,000` is read as the caps 0 and 1, and not as a thousand. `--max-changes 0 --max-changes 2` drops the first cap without a warning. In both cases the report shows the caps that were used.
