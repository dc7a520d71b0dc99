# Notes

## Open questions
- Should a `Mismatch` say that it's a hang's? The printed report and `text_for(run)` have a hang's own words, but an inconsistency that's printed without its run still says "throughput x response implies". Mending that takes a new field, which could break callers that match or compare a `Mismatch`, so it's left as it was.

## Rules that must always hold
1. None of my runs goes missing. Each is either used, or excluded with a named inconsistency.
2. A run is used only if its numbers can all be true, and an excluded run has no say in the conclusions, but for the warning on an estimate or a bound that reaches its load.
3. Failed requests never count as useful throughput.
4. A peak outside the loads that I measured is labeled as extrapolation.
5. No curve is fitted from fewer than three distinct loads, however often each was repeated.
6. I'm told that a resource is the limit only if it was measured to be saturated.
7. Once useful throughput was measured to fall and stay down, I'm never told that the peak is at or beyond that load, or that there's none.
8. A load at which nothing finished counts as zero useful throughput, unless its other numbers exclude it by name.
9. When useful throughput was measured to rise and then fall, any peak that I'm told is above the rise and before the fall.
10. I'm never told that the limiting resource allows less than a heavier load delivered, beyond the tolerance.
11. I'm never told that my goal is met, estimated or bounded at or beyond a load that was measured to miss it.
12. A number of clients beyond those that I measured is labeled as extrapolation.
13. Giving a goal changes nothing else in the report.
14. The headline is one line, whatever my runs and resources are called.
15. Every number in the headline is one that the full report gives.
16. I'm never given a bound after useful throughput was measured to fall and stay down.
17. A confirmed peak's throughput is within the tolerance of the best that I measured.
18. My goal is never met, estimated or bounded at or beyond a load where a used run missed it by more than the tolerance.

## Other rules
- The curve is the Universal Scalability Law, whose three parameters are one client's throughput, contention and coordination.
- A load is a client count, in a closed test: each client sends a request, waits for the answer and pauses. A test that sends at a fixed rate, with no set number of clients, isn't covered.
- Numbers have to agree within 5%, unless the caller chooses otherwise.
- Each identity is checked by itself, so 110 requests in progress with 100 clients is used if throughput × response time is about 105.
- A number on the very edge of a rule may go either way: one client with a 10 ms response is used at 95/s, and excluded at 105/s. It may also print as the edge, so an unsaturated 89.96% prints as 90%, and a peak at 32.02 clients prints as 32, even if that's the heaviest load or the rise.
- Runs that differ from the prevailing pause are excluded, since their client counts would be a different kind of load. An option allows them.
- A run in which every request failed is used if its numbers agree, with a useful throughput of zero, since leaving it out would hide a collapse.
- A hang is a run that finished no requests. It counts wherever one in which everything failed does.
- A hang has the doubt that a demand exceeds the response time if more of a resource's cores, disks or connections were busy than it had clients.
- The prevailing pause is one of the consistent runs' own, and never a hang's: the one that the most of them fit, and the shortest in a tie, however few runs really had it. A run fits a pause that's off by no more than the tolerance times the interval between a client's requests.
- Repeats of a load are averaged before anything is concluded, so a resource is saturated only if its mean utilization at a load is. A goal also judges each run by itself.
- Among equally busy resources, the one that's named is at the lighter load, and then first by name.
- A resource is listed as passed over even if that happened at a heavier load than the limit's.
- Each load has the same weight in the fit, however often it was repeated. A load at which everything failed isn't fitted, and counts toward neither the three loads nor the measured range. It does count toward the rise, the decline and the fall.
- Contention is from 0 to 1, and coordination is never negative. A peak below the lightest load is extrapolation too, and no peak is put below one client.
- The best load is the one with the most useful throughput, and the lightest in a tie.
- A curve's peak that the rise and the fall don't rule out is confirmed if it's in the measured range, its throughput is within the tolerance of the best, and one of the two fitted loads around it doesn't fall short of the best by more than the tolerance.
- A run that's off the curve is still fitted, so a large outlier can make its neighbors suspect too.
- With mixed pauses allowed, runs that have the same client count are one load, whatever their pauses.
- A printed peak's load is rounded down where rounding up would reach the fall, so 39.98 prints as 39.9 if the fall is at 40.
- The printed report calls an unnamed run by its position, from 1, and replaces control characters in names.
- A level's number equals the goal if they're the same to twelve digits, so two failures in three meet a share of 2/3. A load at which everything failed misses every goal.
- An estimate or a bound that's short of the nearest whole number by no more than one part in 10¹¹ may be rounded up to it, so 100/s × 1.15 s is 115 clients, though floating point makes it 114.99….
- A bound is left out if it's above 1e18 after it was raised to the heaviest load.
- A ceiling comes from just the repeats that measured its resource, so the cap can be below its load's useful throughput.
- The table gives a response time and a failed share to three significant digits, so a rare failure doesn't print as 0%. The goal is printed to twelve.
- Rules 4 and 12 hold in the headline too, so an extrapolated peak and a bound have the remark `(extrapolation)`. A bound has it even at the heaviest load, as in the full report. A peak that's also doubtful ends with `(extrapolation) (doubtful)`.
- The headline's capacity has commas from 1,000 clients, as in the full report. Its other numbers have none, not even a measured peak's load.
