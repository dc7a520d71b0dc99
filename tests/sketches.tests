// Helpers that draw runs which are mostly consistent, and which often share a load.

import scaling { Goal, Report, Run, Usage }

pub type Doublings = Int where 0 <= it <= 5
pub type Flaw = sound | all_failed | hang | slow | overfull | not_a_number | other_pause
pub data Sketch { doublings: Doublings, speed: u8, failed: u8, busy: u8, flaw: Flaw }

pub fn Sketch.run(self) -> Run {
  clients = 1 << @doublings
  rate = F64(@speed) + 1.0
  cycle = F64(clients) / rate
  pause_seconds = if @flaw is :other_pause { cycle / 2.0 } else { 0.0 }
  Run {
    clients,
    requests_per_second: if @flaw is :hang { 0.0 } else { rate },
    failures_per_second: match @flaw {
      :all_failed => rate
      :hang => 0.0
      :not_a_number => F64.nan()
      else => rate * F64(@failed) / 256.0
    },
    response_seconds: if @flaw is :slow { cycle * 2.0 } else { cycle - pause_seconds },
    pause_seconds,
    resources: [
      Usage {
        resource: "cpu",
        utilization: if @flaw is :overfull { 2.0 } else { F64(@busy) / 256.0 },
      },
    ],
  }
}

pub fn used_runs(report: Report) -> List<Run> {
  report.findings.filter(finding => finding.verdict is :used(_)).map(finding => finding.run)
}

// The sketches' response times go from 4 ms to 32 s, so these goals get every kind of answer.
pub fn any_goal() -> Goal {
  Goal { response_seconds: each(0.0625, 0.5, 64.0), failed_share: each(0.0, 0.5, 0.999) }
}
