// Getting from a run that stands to a nearby case, through halfway cases where the step is too
// large.
import ./grid { Point, halfway }
import ./ledger { Attempt, Ledger, RunId }
import ./outcomes { Failure }

pub data Gap { seed: RunId, target: Point }

pub type Progress = needs(Attempt) | waiting | crossed(RunId) | impassable

// Which failures get another try. None of a sweep's own do, or it might never end.
pub data Retries { earlier_runs: Size = 0, any_failure: Bool = false }

fn Retries.cover(self, id: RunId, failure: Failure) -> Bool {
  id < @earlier_runs and (@any_failure or not failure.is_due_to_case())
}

// How far a single step has got, with no halfway cases.
pub fn step(ledger: Ledger, attempt: Attempt, retries: Retries) -> Progress {
  proved require ledger.may_start(attempt)

  id = ledger.latest_run(attempt) else return :needs(attempt)
  if ledger.standing_run(attempt) is some(standing) { return :crossed(standing) }

  failure: Failure = match ledger.runs[id].outcome {
    none => return :waiting
    some(:interrupted) => return :needs(attempt)
    some(:failed(found)) => found
    // Its seed stands and it doesn't, so it's marked. Repeating it would likely repeat its error.
    some(:settled(_)) => :diverged
  }

  if retries.cover(id, failure) { :needs(attempt) } else { :impassable }
}

// Works out from the ledger alone how far the crossing of this gap has got.
pub fn Gap.progress(
  self,
  ledger: Ledger,
  halvings: Size,
  retries: Retries = Retries {},
) -> Progress {
  require ledger.stands(@seed)
  claim if result is :needs(attempt) { ledger.may_start(attempt) }
  claim if result is :crossed(id) { ledger.stands(id) }

  attempt = Attempt { point: @target, seed: @seed }
  direct = step(ledger, attempt, retries)
  if direct is :waiting | :crossed(_) or ledger.latest_run(attempt) is none { return direct }

  // A step isn't tried again if halfway cases have already got past it.
  halved = @progress_by_halves(ledger, halvings, retries)
  if direct is :impassable or halved is :crossed(_) { halved } else { direct }
}

fn Gap.progress_by_halves(self, ledger: Ledger, halvings: Size, retries: Retries) -> Progress {
  require ledger.stands(@seed)
  claim if result is :needs(attempt) { ledger.may_start(attempt) }
  claim if result is :crossed(id) { ledger.stands(id) }

  if halvings == 0 { return :impassable }
  middle = halfway(ledger.point(@seed), @target) else return :impassable
  first_half = Gap { seed: @seed, target: middle }.progress(ledger, halvings - 1, retries)
  :crossed(seed) = first_half else return first_half
  Gap { seed, target: @target }.progress(ledger, halvings - 1, retries)
}
