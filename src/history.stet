// Judges a run's residuals as they come, to tell whether the run is hopeless. There are three ways
// to be: it can diverge, relapse too often, or make no progress and not be spared.
import ./outcomes { Failure }

pub data Criteria {
  // A run has converged while its residual is at most this.
  target: F64,
  // A run has diverged once its residual is over this many times its lowest.
  blow_up: F64,
  // A run has stalled after this many residuals with no progress, unless it's recovering. It has
  // also stalled after this many relapses in all.
  patience: Int,
  // This many residuals aren't judged, since the error often rises as a seed's flow readjusts.
  warm_up: Size,
}

pub type History {
  steps: Int = 0,
  // The lowest residual since the warm-up.
  lowest: F64 = F64.infinity(),
  relapses: Relapses = Relapses {},
  progress: Progress = Progress {},
  sparing: Sparing = Sparing {},
}

pub fn History.new() -> History { History {} }

// Takes in the next residual, and returns why the run is now hopeless, if it is.
pub fn History.add(edit self, residual: F64, criteria: Criteria) -> Failure? {
  has_converged = residual <= criteria.target
  @steps += 1
  if @steps <= criteria.warm_up {
    @relapses.add_in_warm_up(has_converged)
    return none
  }

  if has_diverged(residual, @lowest, criteria) { return :diverged }
  @lowest = min(@lowest, residual)

  @relapses.add(has_converged)
  if @relapses.count >= criteria.patience { return :stalled }

  @progress.add(residual, has_converged)
  if @progress.steps_without >= criteria.patience {
    if not @sparing.grant(residual, @progress.highest, @lowest) { return :stalled }
    @progress = Progress.at(residual)
  }

  none
}

// A run may wander below the target, so growth is measured from no lower than that.
fn has_diverged(residual: F64, lowest: F64, criteria: Criteria) -> Bool {
  residual > max(lowest, criteria.target) * criteria.blow_up
}

// A relapse is an unconverged residual straight after a converged one.
type Relapses { count: Int = 0, is_converged: Bool = false }

fn Relapses.add(edit self, has_converged: Bool) {
  if @is_converged and not has_converged { @count += 1 }
  @is_converged = has_converged
}

// Those in the warm-up don't count, but the first residual after it can be one.
fn Relapses.add_in_warm_up(edit self, has_converged: Bool) { @is_converged = has_converged }

// A residual is progress if it has converged, or has fallen from the last that was progress.
type Progress {
  // The last residual that was progress.
  milestone: F64 = F64.infinity(),
  // How many residuals have come since, and the highest from the milestone on.
  steps_without: Int = 0,
  highest: F64 = 0.0,
}

fn Progress.at(milestone: F64) -> Progress { Progress { milestone, highest: milestone } }

fn Progress.add(edit self, residual: F64, has_converged: Bool) {
  if has_converged or has_fallen(@milestone, residual) {
    self = Progress.at(residual)
  } else {
    @steps_without += 1
    @highest = max(@highest, residual)
  }
}

// A run that has gone too long without progress is spared if it's recovering from its highest
// residual. That's only granted once for each new low, so that a cycle ends.
type Sparing { lowest_when_granted: F64 = F64.infinity() }

// Returns whether the run is spared.
fn Sparing.grant(edit self, residual: F64, highest: F64, lowest: F64) -> Bool {
  is_recovering = has_fallen(highest, residual)
  has_new_low = has_fallen(@lowest_when_granted, lowest)
  if not (is_recovering and has_new_low) { return false }
  @lowest_when_granted = lowest
  true
}

// A residual has only fallen if it's over 1% below an earlier one.
fn has_fallen(from: F64, to: F64) -> Bool { to < from * 0.99 }
