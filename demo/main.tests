import system { FakeStdout }

test "the demo prints its report" {
  var stdout = FakeStdout.new()
  with Console = edit stdout { main() }
  expect stdout.out.utf8_lossy() == """
    Runs: 7 used, 2 excluded
      Excluded: Tuesday's p99 (32 clients): throughput x (response + pause) implies 77.7 clients; look for a percentile in place of the mean, or a time that isn't in seconds
      Excluded: run 7 (96 clients): cpu can't be 3800% busy

    Clients  Runs  Useful/s  Response  Failed  Resource  Busy  Per request  Per success
          1     1      33.5   19.9 ms      0%  cpu       1.7%      4.06 ms      4.06 ms
                                               pool      2.2%      13.1 ms      13.1 ms
          8     1       232   24.4 ms      0%  cpu        12%      4.14 ms      4.14 ms
                                               pool       16%      13.8 ms      13.8 ms
         16     1       404   29.8 ms      0%  cpu        21%      4.16 ms      4.16 ms
                                               pool       30%      14.9 ms      14.9 ms
         32     1       601   43.1 ms      0%  cpu        31%      4.13 ms      4.13 ms
                                               pool       52%      17.3 ms      17.3 ms
         64     1       699   81.5 ms  0.427%  cpu        37%      4.22 ms      4.23 ms
                                               pool       93%      26.5 ms      26.6 ms
        128     1       617    176 ms   10.3%  cpu        38%      4.42 ms      4.93 ms
                                               pool      100%      29.1 ms      32.4 ms
        256     1       421    355 ms     40%  cpu        39%      4.44 ms      7.41 ms
                                               pool      100%      28.5 ms      47.5 ms

    Limiting resource: pool, 93% busy at 64 clients
      At that demand it allows 752 useful requests/s.

    Curve: 33.3/s for one client, contention 0.018, coordination 0.000224
      At 256 clients, contention takes 22.7% of linear scaling, and coordination 72.3%.

    Peak: about 702/s at a load of 66.2. More clients appear to hurt.

    Measured decline: from 699/s at 64 clients to 421/s at 256 clients

    """
}
