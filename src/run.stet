// What an engineer supplies. The numbers have no ranges here, because a run with a bad one has to
// get far enough to be excluded by name.

// The averages of one load test at a steady load, in which each client sends a request, waits for
// the answer and then pauses.
pub data Run {
  name: Text = "",
  clients: Int,
  // All the requests that finished, including those that failed.
  requests_per_second: F64,
  // This has no default, so that failures can't pass as successes by being forgotten.
  failures_per_second: F64,
  // The mean, and not a percentile. It's over all requests, unless failure_seconds is given.
  // Either time is ignored if it covers no requests.
  response_seconds: F64,
  // The mean time from an answer to the same client's next request. It's ignored in a hang.
  pause_seconds: F64,
  // The mean response time of failures, for a tool whose response_seconds covers only successes.
  failure_seconds: F64? = none,
  // The mean number of unanswered requests, if it was measured where the response time was.
  in_progress: F64? = none,
  resources: List<Usage> = [],
}

// How busy one resource was during a run. Runs are matched up by the resource's exact name.
pub data Usage {
  resource: Text,
  // The fraction of the whole capacity that was busy. Four busy cores out of eight is 0.5.
  utilization: F64,
  // How many cores, disks or connections there are. A CPU quota can make it fractional.
  capacity: F64 = 1.0,
}

// The mean number of cores, disks or connections that were busy.
pub fn Usage.busy(self) -> F64 { @utilization * @capacity }

// The requests that succeeded, per second.
pub fn Run.useful_throughput(self) -> F64 { @requests_per_second - @failures_per_second }

// Says whether no request finished, not even as a failure.
internal fn Run.is_hang(self) -> Bool { @requests_per_second == 0.0 }

// The requests that response_seconds covers, per second.
internal fn Run.response_rate(self) -> F64 {
  if @failure_seconds is none { @requests_per_second } else { @useful_throughput() }
}

// The mean number of those requests that were unanswered.
internal fn Run.responding(self) -> F64 { waiting(@response_rate(), @response_seconds) }

// The mean number of unanswered requests by Little's law, which is rate multiplied by time.
// Failures count here, since a client waits for those too. In a hang, every client is waiting.
pub fn Run.implied_in_progress(self) -> F64 {
  if @is_hang() { return F64(@clients) }
  failure_seconds = @failure_seconds else return @responding()
  @responding() + waiting(@failures_per_second, failure_seconds)
}

// The clients that are waiting for one kind of answer. A time that covers no requests is ignored,
// since a tool may write NaN for it, and zero times that isn't zero.
fn waiting(per_second: F64, seconds: F64) -> F64 {
  if per_second == 0.0 { 0.0 } else { per_second * seconds }
}

// The number of clients by Little's law, since each one is either waiting or pausing.
pub fn Run.implied_clients(self) -> F64 { @implied_in_progress() + @pausing_clients() }

// Nobody pauses in a hang, so its pause is ignored, whatever it is.
fn Run.pausing_clients(self) -> F64 {
  if @is_hang() { 0.0 } else { @requests_per_second * @pause_seconds }
}
