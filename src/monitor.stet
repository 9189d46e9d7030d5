// Reads a run's error history, to tell whether the run is hopeless, and whether it has settled.
import ./answers { Answer }
import ./grid { Number }
import ./outcomes { Failure, Outcome }

pub data Criteria {
  // A run has converged while its residual is at most this.
  target: F64,
  // A run has diverged once its residual is over this many times its lowest.
  blow_up: F64,
  // A run has stalled after this many residuals with no progress.
  patience: Int,
  // This many residuals aren't judged, since the error often rises as a seed's flow readjusts.
  warm_up: Size,
}

// A residual counts as progress if it's below this share of the last one that did.
const progress_ratio = 0.99

// How a solver ended: by itself with exit code 0, in some way that fails the run, or because the
// sweep was interrupted.
pub type Ending = clean | failed(Failure) | interrupted

pub type Monitor {
  criteria: Criteria,
  steps: Int = 0,
  latest: F64? = none,
  lowest: F64 = F64.infinity(),
  milestone: F64 = F64.infinity(),
  milestone_step: Int = 0,
  lift: Number? = none,
  drag: Number? = none,
  pub readonly hopeless: Failure? = none,
}
  // The verdict stands whatever comes later, so it doesn't depend on how soon the run is stopped.
  claim every method {
    if old @hopeless is not none { @hopeless == old @hopeless }
  }

pub fn Monitor.new(criteria: Criteria) -> Monitor { Monitor { criteria } }

// Takes in one line of the solver's output.
pub fn Monitor.read(edit self, line: [u8]) {
  if @hopeless is not none { return }
  text = line.utf8_lossy()
  match text.words().list() {
    ["residual", value] => @hopeless = @read_residual(value)
    ["lift", value] => @lift = read_coefficient(value)
    ["drag", value] => @drag = read_coefficient(value)
    else => {}
  }
}

fn read_coefficient(text: Str) -> Number? {
  Number.read(text) else Number.from_float(try text.to_float(), :half_even)
}

// Returns why the run is now hopeless, if it is.
fn Monitor.read_residual(edit self, text: Str) -> Failure? {
  if text.bytes.to_inf_or_nan() is not none { return :diverged }
  residual = text.to_float() else return :bad_residual

  // Some solvers print the logarithm, which would pass for convergence.
  if residual < 0.0 { return :bad_residual }

  @steps += 1
  @latest = residual

  // Values from before the flow converged aren't the answer.
  if residual > @criteria.target { (@lift, @drag) = (none, none) }
  if @steps <= @criteria.warm_up { none } else { @judge(residual) }
}

fn Monitor.judge(edit self, residual: F64) -> Failure? {
  if residual > max(@lowest, @criteria.target) * @criteria.blow_up { return :diverged }
  @lowest = min(@lowest, residual)
  if residual <= @criteria.target or residual < @milestone * progress_ratio {
    (@milestone, @milestone_step) = (residual, @steps)
  }

  if @steps - @milestone_step >= @criteria.patience { :stalled } else { none }
}

// Judges a run that has ended, and whose output has all been read.
pub fn Monitor.outcome(self, ending: Ending) -> Outcome {
  claim (result is :settled(_))
    == (ending is :clean
      and @hopeless is none
      and (@latest is some(residual) and residual <= @criteria.target)
      and @lift is not none
      and @drag is not none)
  claim if result is :settled(answer) { @lift == answer.lift and @drag == answer.drag }

  if @hopeless is some(failure) { return :failed(failure) }
  match ending {
    :failed(failure) => :failed(failure)
    :interrupted => :interrupted
    :clean => {
      has_converged = @latest is some(residual) and residual <= @criteria.target
      if not has_converged { return :failed(:not_converged) }
      (some(lift), some(drag)) = (@lift, @drag) else return :failed(:no_answer)
      :settled(Answer { lift, drag })
    }
  }
}
