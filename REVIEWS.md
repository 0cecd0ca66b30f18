# Reviews

## 2027-01-07, at a6acae6
No bug found.

### What was tried
- The 16 given cases, which all match.
- 2,300 random studies of up to 8 feeders, with pins, repairs, caps, ties, exports and the largest demands, against every assignment. Every figure was true, no pin or cap was broken, and a study with one plan was answered at once. In 0.1 s, all but seven got the very best plans.
- About 250 studies of 300 to 1,500 feeders, with up to 97% pinned and 1 to 10,000 tasks. A cap of 20 never did worse than ten best swaps.
- Up to 80,000 feeders, 8,760 profiles, 1,000 stages, twenty caps and 10,000 tasks. Each run ended within a second of its limit, reading and printing included.
- Byte-order marks, CR LF, quotes, control characters, ragged rows, repeated columns, files that are doubled, cut short or given in another's place, links, pipes, a full disk, and the edges of each option.

### For the owner to decide
README.md or NOTES.md allows or touches on each of these, but they could hurt a planner. The worst is first.

1. **Should a heading such as `Pinned` be accepted or refused?** Now it's ignored, so every pin is dropped without a warning. With the files below, the command moves `x` to `b` and exits with 0. Headed `pinned`, it leaves `x` alone. `PINNED`, and `pinned` with a no-break space after it, are ignored too. The report doesn't mark pins, so it gives no hint. A wrong capital in any other heading that the command reads is refused.

   ```
   stage,target_kw    feeder,stage,protected,Pinned    feeder,w,s
   a,10               x,a,no,yes                       x,20,20
   b,20               y,a,no,                          y,10,10
                      z,b,no,no                        z,1,2
   ```

2. **Should the search cope with a few very large feeders among small ones?** README.md says that it may miss the very best plan, but it can miss by a long way on a tiny study, and more time didn't help. Take one profile, and targets of 18,100 kW for `a` and 20,100 kW for `b`. Stage `a` has a feeder of 20,000 kW, `b` has two of 9,000 kW, and each has ten of 10 kW. The current plan scores 2,000 kW, and exchanging the one large feeder for the two scores 0 kW with 3 changes. The command gave 1,900 kW with 10 changes, with each of three seeds, with 10,000 tasks and in 60 s. `--max-changes 3` gave 1,970 kW. With the twenty small feeders pinned, it finds the plan of 0 kW.

3. **Should many tasks be held to a limit on memory?** NOTES.md warns of a gigabyte a minute, with 80,000 feeders. But memory also grows with stages and profiles, and much faster. With `--tasks 10000` on four cores, 30 s took 1.7 GB for 1,500 feeders, 12 stages and 900 profiles, and 10.7 GB for 300 feeders, 20 stages and a year of hourly profiles (8,760). Running out would lose the whole search. With the default 16 tasks, the second study took 40 MB in 10 s.

4. **Should the feeders file have to end in a newline?** You settled that a last line needs none, before there were pins. Now a file that's cut off after the comma in a last row of `x,a,no,yes` is read as having a blank there, and `x` is moved without a warning.

5. **Should columns that aren't read be allowed to share a name?** NOTES.md says that other columns are ignored, but a feeders file with two columns headed `note` is refused with exit 2. The message says why, though it doesn't name the column.
