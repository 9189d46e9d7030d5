// Short ways to write the values that several modules' tests need.
import ./answers { Answer }
import ./grid { Axis, Grid, Number, Point }
import ./history { Criteria }
import ./ledger { Attempt, Ledger, Reason, RunId }
import ./monitor { Monitor }
import ./outcomes { Outcome }

pub fn at(speed: Number, angle: Number) -> Point { Point { speed, angle } }

pub fn grid_of(speeds: Str, angles: Str) -> Grid {
  Grid {
    speeds: Axis.read(speeds) else panic("the speeds are valid"),
    angles: Axis.read(angles) else panic("the angles are valid"),
  }
}

pub fn lift_of(lift: Number) -> Outcome { :settled(Answer { lift, drag: 0.01 }) }

pub fn add_run(edit ledger: Ledger, point: Point, seed: RunId?, outcome: Outcome) -> RunId {
  attempt = Attempt { point, seed }
  if not ledger.may_start(attempt) { panic("the seed doesn't stand") }
  id = ledger.start(attempt)
  ledger.end(id, outcome)
  id
}

pub fn set_mark(edit ledger: Ledger, id: RunId, reason: Reason?) {
  if not ledger.has_settled(id) { panic("the run hasn't settled") }
  ledger.set_mark(id, reason)
}

// What a solver prints at the end of a run.
pub const answer_lines = "lift 0.5\ndrag 1e-2\n"

pub const settled_outcome = Outcome.settled(Answer { lift: 0.5, drag: 0.01 })

// The output of a run that prints these residuals, and then its answer.
pub fn output_of(residuals: Str) -> Text {
  residuals.words().map(value => "residual {value}\n").join("") + answer_lines
}

pub const impatient = Criteria { target: 1e-6, blow_up: 1000.0, patience: 3, warm_up: 0 }

// A monitor that has read this output.
pub fn after(output: Str, warm_up: Size = 0) -> Monitor {
  var monitor = Monitor(Criteria { ..impatient, warm_up })
  for line in output.lines() { monitor.read(line) }
  monitor
}
