# Reviews

## 2027-01-09, at 155c042
**No bug found.** Runs are written as clients: requests/s. Unless given, the pause is zero, the response time is the one that Little's law gives, and the options are the defaults.

### What was tried
All of it went through a separate program that imports the package. README.md's example prints what it says.
- 12,000 generated tests: lawful curves, plateaus and collapses, with and without noise. Each fit and each refusal as too steep matched an exact solver. Each capacity matched exact arithmetic, but for 16 (see 5 below). Shuffling the runs changed no conclusion, and each headline's peak had the report's digits.
- 60,000 reports on extreme rates, client counts, goals and tolerances. None panicked, and no headline had a NaN or an infinity.
- By hand: hangs, repeats, failures timed apart, resources measured at only some loads, and names that are empty or have control characters.
- 300,000 loads, 300,000 repeats, and 100,000 resources in a run. The slowest took 1.1 s to examine and print.

### For the owner to decide
Each of these follows README.md or NOTES.md, but could mislead a user. The worst is first.

1. **Should a confirmed peak be doubtful when its throughput is far from the measurements?** Confirming checks only where the peak is, and nothing overshoots once there's a decline. So the headline has no remark, though the full report calls some runs off the curve.
   - 1: 100, 8: 800, 16: 1550, 32: 1600, 1024: 1000, with the db at 6%, 50%, 97%, 100% and 100%, gives `peak: 2668/s at a load of 106; limit: db`. The same report says that the db allows 1598/s.
   - 1: 100, 2: 200, 4: 400, 8: 120 gives `peak: 294/s at a load of 4.2`, though 400/s was measured at 4.
2. **Should a bound ignore a decline, and a limit that was found at a lighter load?** It uses just the heaviest load's ceilings, and the headline gives it as the capacity. Both of these have a goal of 100 ms.
   - 1: 100, 8: 700, 16: 800, 32: 400, with the cpu at 1%, 7%, 8% and 4%, gives `capacity: 1,000 clients (extrapolation)`. But 32 clients already take 80 ms, and throughput is falling, so about 40 is the most to expect.
   - 1: 100, 8: 700, 16: 950, with the cpu at 10%, 70% and 95%, and 32: 1000 with just the net, at 1%, gives `capacity: 10,000 clients (extrapolation); limit: cpu`. That cpu's 1000/s allows 100 clients.
3. **Should a peak be given that the pause makes impossible?** 200: 100, 400: 99, 800: 98, with a pause of 1 s, gives `peak: 101/s at a load of 1 (extrapolation)`, and a curve of "101/s for one client". One client that pauses for a second can't exceed 1/s, and the package would exclude a run that said so. This comes of a test that starts in saturation.
4. **Should a hang's pause be allowed to be NaN?** If nothing finished then nobody paused, so a tool may write NaN there, as it does for the response time. 1: 100, 8: 700, 16: 1230, 32: 1975, and such a hang at 64, with a goal of 50 ms, gives `runs: 4 used, 1 excluded; peak: none; capacity: 32 clients (at least)`. The hang is excluded by name, but the collapse is gone from the conclusions.
5. **Does it matter that an estimate can be one client low?** 8: 450, 16: 450, with a goal of 20 ms, gives 8 clients, where the line reaches the goal at just 9. It happened in 16 of 513 such plateaus whose line lands on a whole number. NOTES.md says only that such an estimate *may* be rounded up.
