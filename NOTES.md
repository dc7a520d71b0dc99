# Notes

## Rules that must always hold
1. None of my runs goes missing. Each is either used, or excluded with a named inconsistency.
2. A run is used only if its numbers can all be true, and an excluded run has no say in the conclusions, but for the warning on an estimate or a bound that reaches its load.
3. Failed requests never count as useful throughput.
4. A load at which nothing finished counts as zero useful throughput, unless its other numbers exclude it by name.
5. No curve is fitted from fewer than three distinct loads, however often each was repeated.
6. A peak outside the loads that I measured, or a number of clients beyond them, is labeled as extrapolation, in the headline too.
7. Once useful throughput was measured to fall and stay down, any peak that I'm told is before the fall and above any rise, and I'm never told that there's none.
8. A confirmed peak's throughput is within the tolerance of the best that I measured.
9. I'm told that a resource is the limit only if it was measured to be saturated, and never if it allows less than a heavier load delivered, beyond the tolerance.
10. My goal is never met, estimated or bounded at or beyond a load that was measured to miss it, or where any one used run missed it by more than the tolerance.
11. I'm never given a bound after useful throughput was measured to fall and stay down.
12. Giving a goal changes nothing else in the report.
13. The headline is one line, whatever my runs and resources are called.
14. Every number in the headline is one that the full report gives.

## Other rules
- A test that sends at a fixed rate, with no set number of clients, isn't covered.
- Each identity is checked by itself, so 110 requests in progress with 100 clients is used if throughput × response time is about 105.
- A number on the very edge of a rule may go either way: one client with a 10 ms response is used at 95/s, and excluded at 105/s. It may also print as the edge, so an unsaturated 89.96% prints as 90%, and a peak at 32.02 clients prints as 32, even if that's the heaviest load or the rise.
- A run in which every request failed is used if its numbers agree, with a useful throughput of zero, since leaving it out would hide a collapse.
- A hang has the doubt that a demand exceeds the response time if more of a resource's cores, disks or connections were busy than it had clients.
- With mixed pauses allowed, runs that have the same client count are one load, whatever their pauses.
- Repeats of a load are averaged before anything is concluded, so a resource is saturated only if its mean utilization at a load is.
- A ceiling comes from just the repeats that measured its resource, so the cap can be below its load's useful throughput.
- Among equally busy resources, the one that's named is at the lighter load, and then first by name.
- A resource is listed as passed over even if that happened at a heavier load than the limit's.
- Each load has the same weight in the fit, however often it was repeated.
- A run that's off the curve is still fitted, so a large outlier can make its neighbors suspect too.
- A level's number equals the goal if they're the same to twelve digits, so two failures in three meet a share of 2/3. A load at which everything failed misses every goal.
- An estimate or a bound that's short of the nearest whole number by no more than one part in 10¹¹ may be rounded up to it, so 100/s × 1.15 s is 115 clients, though floating point makes it 114.99….
- A bound is left out if it's above 1e18 after it was raised to the heaviest load.
- The printed report calls an unnamed run by its position, from 1, and replaces control characters in names.
- The table gives a response time and a failed share to three significant digits, so a rare failure doesn't print as 0%. The goal is printed to twelve.
- A printed peak's load is rounded down where rounding up would reach the fall, so 39.98 prints as 39.9 if the fall is at 40.
- The headline's capacity has commas from 1,000 clients, as in the full report. Its other numbers have none, not even a measured peak's load.
