// Getting from a settled run to a nearby case, through halfway cases where the step is too large.
import ./grid { Point, halfway }
import ./ledger { Attempt, Ledger, RunId }

pub data Gap { seed: RunId, target: Point }

pub type Progress = needs(Attempt) | waiting | crossed(RunId) | impassable

// How far a single step has got, with no halfway cases.
pub fn step(ledger: Ledger, attempt: Attempt) -> Progress {
  id = ledger.latest_run(attempt) else return :needs(attempt)
  match ledger.runs[id].outcome {
    none => :waiting
    some(:settled(_)) => :crossed(id)
    some(:interrupted) => :needs(attempt)
    some(:failed(_)) => :impassable
  }
}

// Works out from the ledger alone how far the crossing of this gap has got.
pub fn Gap.progress(self, ledger: Ledger, halvings: Size) -> Progress {
  require ledger.has_settled(@seed)
  claim if result is :needs(attempt) { ledger.may_start(attempt) }
  claim if result is :crossed(id) { ledger.has_settled(id) }

  direct = step(ledger, Attempt { point: @target, seed: @seed })
  if direct is :impassable { @progress_by_halves(ledger, halvings) } else { direct }
}

fn Gap.progress_by_halves(self, ledger: Ledger, halvings: Size) -> Progress {
  require ledger.has_settled(@seed)
  claim if result is :needs(attempt) { ledger.may_start(attempt) }
  claim if result is :crossed(id) { ledger.has_settled(id) }

  if halvings == 0 { return :impassable }
  middle = halfway(ledger.point(@seed), @target) else return :impassable
  first_half = Gap { seed: @seed, target: middle }.progress(ledger, halvings - 1)
  :crossed(seed) = first_half else return first_half
  Gap { seed, target: @target }.progress(ledger, halvings - 1)
}
