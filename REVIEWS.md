# Reviews

## 2027-01-09, at 155c042
**No bug found.** Runs are written as clients: requests/s. Unless given, the pause is zero, the response time is the one that Little's law gives, and the options are the defaults.

### What was tried
All of it went through a separate program that imports the package. README.md's example prints what it says.
- 12,000 generated tests: lawful curves, plateaus and collapses, with and without noise. Each fit and each refusal as too steep matched an exact solver. Each capacity matched exact arithmetic, but for 16 (see 5 below). Shuffling the runs changed no conclusion, and each headline's peak had the report's digits.
- 60,000 reports on extreme rates, client counts, goals and tolerances. None panicked, and no headline had a NaN or an infinity.
- By hand: hangs, repeats, failures timed apart, resources measured at only some loads, and names that are empty or have control characters.
- 300,000 loads, 300,000 repeats, and 100,000 resources in a run. The slowest took 1.1 s to examine and print.

### For the owner to decide
Each of these follows README.md or NOTES.md, but could mislead a user. The worst is first.

1. **Should a confirmed peak be doubtful when its throughput is far from the measurements?** Confirming checks only where the peak is, and nothing overshoots once there's a decline. So the headline has no remark, though the full report calls some runs off the curve.
   - 1: 100, 8: 800, 16: 1550, 32: 1600, 1024: 1000, with the db at 6%, 50%, 97%, 100% and 100%, gives `peak: 2668/s at a load of 106; limit: db`. The same report says that the db allows 1598/s.
   - 1: 100, 2: 200, 4: 400, 8: 120 gives `peak: 294/s at a load of 4.2`, though 400/s was measured at 4.
2. **Should a bound ignore a decline, and a limit that was found at a lighter load?** It uses just the heaviest load's ceilings, and the headline gives it as the capacity. Both of these have a goal of 100 ms.
   - 1: 100, 8: 700, 16: 800, 32: 400, with the cpu at 1%, 7%, 8% and 4%, gives `capacity: 1,000 clients (extrapolation)`. But 32 clients already take 80 ms, and throughput is falling, so about 40 is the most to expect.
   - 1: 100, 8: 700, 16: 950, with the cpu at 10%, 70% and 95%, and 32: 1000 with just the net, at 1%, gives `capacity: 10,000 clients (extrapolation); limit: cpu`. That cpu's 1000/s allows 100 clients.
3. **Should a peak be given that the pause makes impossible?** 200: 100, 400: 99, 800: 98, with a pause of 1 s, gives `peak: 101/s at a load of 1 (extrapolation)`, and a curve of "101/s for one client". One client that pauses for a second can't exceed 1/s, and the package would exclude a run that said so. This comes of a test that starts in saturation.
4. **Should a hang's pause be allowed to be NaN?** If nothing finished then nobody paused, so a tool may write NaN there, as it does for the response time. 1: 100, 8: 700, 16: 1230, 32: 1975, and such a hang at 64, with a goal of 50 ms, gives `runs: 4 used, 1 excluded; peak: none; capacity: 32 clients (at least)`. The hang is excluded by name, but the collapse is gone from the conclusions.
5. **Does it matter that an estimate can be one client low?** 8: 450, 16: 450, with a goal of 20 ms, gives 8 clients, where the line reaches the goal at just 9. It happened in 16 of 513 such plateaus whose line lands on a whole number. NOTES.md says only that such an estimate *may* be rounded up.

## 2027-01-09, at 46c09d4
**No bug found.** This review looked where the one above didn't. Runs are written the same way, with any failures/s in brackets.

### What was tried
All of it went through a separate program that imports the package.
- 20,000 generated tests of queueing networks, with uneven pauses, repeats, hangs, failures timed apart, gaps in the readings and wrong runs, under varied options. The printed table, doubts, limit, passed over resources and curve's shares all matched a separate model.
- The same tests, changed in three ways. Dropping the excluded runs changed no conclusion. Giving every run twice changed only the headline's counts, and a system 1,000 times as fast or as slow changed only its rates.
- By hand: the gaps that README.md and NOTES.md name, paced tests, negative zero, the extreme client counts, and names with line separators, direction marks or wide characters.
- 200,000 different pauses, 200,000 loads that are multiples of 2³², a new resource in each of 200,000 runs, and 500 resources at each of 1,000 loads. The slowest took 0.5 s to examine and print.
- `stet release` of a copy passes.

### For the owner to decide
These follow the written rules too, and are numbered on from those above. The worst is first.

6. **Should a run that was excluded at a heavier load put a remark on the capacity?** A collapse often breaks Little's law, as when a tool doesn't time its timeouts. 32: 1975 with the cpu at 40%, and 64: 40 (38) with a response time of 500 ms, with a goal of 50 ms, gives `capacity: 246 clients (extrapolation)`. But 95% of requests failed at 64. The run is excluded by name, and the headline shows only `1 excluded`.
7. **Should a repeat that all but hung miss the goal?** 32: 1975 and 32: 0.5, with a goal of 50 ms, gives `capacity: 32 clients (at least)`. The second run's responses took 64 s, but they have so little weight that the level has 32.4 ms, and neither run is suspect. With 0/s in place of 0.5/s, it's `capacity: none`.
8. **Should a bound count the clients that wait for failures?** 32: 100 (1), with a response time of 20 ms, a failure time of 30 s and the db at 10%, with a goal of 50 ms, "can't be expected to hold beyond 49 clients". But most of those clients are waiting for timeouts, and the db wouldn't fill until about 320. A run at 256: 800 (8), with the same times and the same demand, meets the goal.
9. **Should a hang far beyond a plateau confirm a peak on it?** 1: 100, and 800/s at each of 8, 32, 128 and 256, gives `peak: 1035/s at a load of 53.5 (doubtful)`. Add a hang at 512, which may be just a broken load generator, and the remark goes. The report then says "More clients appear to hurt", though 256 clients delivered as much as any load. Unlike 1, it's the peak's load that misleads, as well as its throughput.
10. **Should the report warn that a long pause leaves the response time unchecked?** With a pause of 10 s, the 5% tolerance is 500 ms. 100: 9.9, 500: 49, 1000: 96.2, at 100, 200 and 400 ms, with a goal of 250 ms, gives `capacity: 625 clients`. If those times are divided by 1,000 once too often, no run is excluded or suspect, and it gives `capacity: 1,000 clients (at least)`.
11. **Should a hang be averaged into a resource's readings?**
    - 32: 1975 with the cpu at 99%, and a hang at 32 with it idle, gives `limit: not found`, and a cpu that's 49.5% busy.
    - 32: 1129 twice with no readings, and a hang at 32 with the db at 100%, says that the db "allows 0 useful requests/s", below a table with 753/s at that load.
