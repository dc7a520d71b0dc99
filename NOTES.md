# Notes

## Rules that must always hold
1. None of my runs goes missing. Each is either used, or excluded with a named inconsistency.
2. A run is used only if its numbers can all be true, and an excluded run has no say in the conclusions, but for the warning on an estimate or a bound that reaches its load.
3. Failed requests never count as useful throughput.
4. A load at which nothing finished counts as zero useful throughput, unless its other numbers exclude it by name.
5. No curve is fitted from fewer than three distinct loads, however often each was repeated.
6. A peak outside the loads that I measured, or a number of clients beyond them, is labeled as extrapolation, in the headline too.
7. Once useful throughput was measured to fall and stay down, any peak that I'm told is before the fall and above any rise, and I'm never told that there's none.
8. A confirmed peak's throughput is within the tolerance of the best that I measured.
9. I'm told that a resource is the limit only if it was measured to be saturated, and never if it allows less than a heavier load delivered, beyond the tolerance.
10. My goal is never met, estimated or bounded at or beyond a load that was measured to miss it, or where any one used run missed it by more than the tolerance.
11. I'm never given a bound after useful throughput was measured to fall and stay down.
12. Giving a goal changes nothing else in the report.
13. The headline is one line, whatever my runs and resources are called.
14. Every number in the headline is one that the full report gives.

## Other rules
**Runs**
- Each identity is checked by itself, so 110 requests in progress with 100 clients is used if throughput × response time is about 105.
- On the very edge of the tolerance, one client with a 10 ms response is used at 95/s, and excluded at 105/s.
- Each inconsistency that a run lists is true of it, but it may have others that aren't listed.
- A run in which every request failed is used if its numbers agree, with a useful throughput of zero, since leaving it out would hide a collapse.
- A hang is always suspect. It also has the doubt that a demand exceeds the response time if more of a resource's cores, disks or connections were busy than it had clients.
- The prevailing pause is the own pause of a run whose numbers can all be true, and never a hang's. It's the one that the most such runs fit, and the shortest in a tie, however few really had it. So if any run's numbers can be true, some run is used.
- A run fits a pause that's off by no more than the tolerance times the interval between a client's requests. A hang fits any.
- The report has no pause if no run is used but hangs, or if mixed pauses are allowed. With mixed pauses, runs that have the same client count are one load.

**Levels and resources**
- A level's response time is the mean of its runs', each weighted by the requests/s that it covers. Its failed share is their total failures/s over their total requests/s.
- A level has no response time if its runs' cover no requests, no failed share or demand per request if nothing finished, and no demand per success if nothing succeeded. The table prints a dash for each.
- A resource's utilization, demands and ceiling come from just the repeats that measured it, so the cap can be below its load's useful throughput. Only successes count toward a ceiling, and an idle resource has none.
- A level's useful throughput, response time, failed share, utilizations and ceilings have twelve significant digits, so repeats at 85% and 95% come to just 90%.
- A resource is saturated only if its mean utilization at a load is. The busiest that isn't passed over there is the limit, and the rest of those are named as also saturated.
- Among equally busy resources, the one that's named is at the lighter load, and then first by name.
- Resources that were passed over are listed in order of name, even if that happened at a heavier load than the limit's.
- A tie for the cap goes to the first by name. A resource with no ceiling at the heaviest load that measured it is left out, and there's no cap if none is left.
- A number is beyond the tolerance of a ceiling, the cap, the goal or the best throughput if it's off by more than the tolerance times that one.

**The curve and its peak**
- Each load has the same weight in the fit, however often it was repeated. A run that's off the curve is still fitted, so a large outlier can make its neighbors suspect too.
- A load with no successes counts toward neither the three loads nor the measured range. It does count toward the rise, the decline and the fall.
- Contention is from 0 to 1, and coordination is never negative.
- The curve's peak is at √((1 − contention) / coordination) clients, but never below one client. One that's exactly at the rise or the fall gives way to the measured peak.
- The best load is the one with the most useful throughput, and the lightest in a tie.

**The goal**
- A level's number equals the goal if they're the same to twelve digits, so two failures in three meet a share of 2/3. A load at which everything failed misses every goal.
- An estimate is rounded down. It's at least the load that met the goal, and below the one that missed. One that should be exactly 9 clients can come out as 8.
- A bound is rounded down, but is never below the heaviest load. It's left out if it's then above 1e18.
- An estimate or a bound that's short of the nearest whole number by no more than one part in 10¹¹ may be rounded up to it, so 100/s × 1.15 s is 115 clients, though floating point makes it 114.99….

**Printing**
- The report calls an unnamed run by its position, from 1, and replaces control characters and line separators in names.
- The table gives a response time and a failed share to three significant digits, so a rare failure doesn't print as 0%. The goal is printed to twelve.
- A number may print as the edge of a rule, so an unsaturated 89.96% prints as 90%, and a peak at 32.02 clients prints as 32, even if that's the heaviest load or the rise.
- A peak's load is rounded down where rounding up would reach the fall, so 39.98 prints as 39.9 if the fall is at 40.
- The headline has no line break at its end. Its capacity has commas from 1,000 clients, as in the full report. Its other numbers have none, not even a measured peak's load.
