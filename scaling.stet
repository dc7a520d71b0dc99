// Cross-checks load test results against queueing identities.

pub module

must only panic explicitly

import ./src/audit
import ./src/run as input

pub type Run = input.Run
pub type Usage = input.Usage
pub type Tolerance = audit.Tolerance
pub type Inconsistency = audit.Inconsistency
pub type Field = audit.Field
pub type Mismatch = audit.Mismatch

pub data Options {
  // How far apart two numbers that should be equal may be, as a fraction.
  tolerance: Tolerance = 0.05,
}

pub type Verdict = used | excluded(List<Inconsistency>)
pub data Finding { run: Run, verdict: Verdict }

pub data Report {
  // One for each run, in the order that they were given.
  findings: List<Finding>,
}

// Examines the runs of one system under one workload. They may be in any order, and may repeat a
// load.
pub fn examine(runs: [Run], options: Options = Options {}) -> Report {
  findings = runs.map(run => {
    found = audit.inconsistencies(run, options.tolerance)
    Finding { run, verdict: if found.is_empty() { :used } else { :excluded(found) } }
  })

  Report { findings }
}
