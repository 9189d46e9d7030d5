import server/scenarios { CommandResult }
import ./helpers { after, impatient, output_of, settled_outcome }
import ./machine { with_machine }
import ./monitor { Monitor }
import ./single_case { failed_with, settled_in, solve_printing }

with scenarios

test "a run that blows up is hopeless, even if it would have recovered" {
  monitor = after(output_of("1 0.01 {each("10.1", "nan", "-NaN", "Infinity")} 1e-9"))
  expect monitor.hopeless == :diverged and monitor.outcome(:clean) == :failed(:diverged)
  expect after(output_of("1 0.01 9.9")).hopeless is none
}

test "a run that's flat, creeping or cycling has stalled" {
  expect after(output_of(each("1 1 1 1", "1 .999 .998 .997", "1 2 1 2"))).hopeless == :stalled
  expect after(output_of("1 1 1")).hopeless is none
}

test "slow progress adds up" {
  expect after(output_of("1 .994 .988 .982 .976 .97 .964")).hopeless is none
}

test "a run may wander below the target for as long as it likes" {
  expect after(output_of("1 0 1e-14 1e-7 1e-7 1e-7 1e-7")).outcome(:clean) == settled_outcome
}

test "the error may rise during the warm-up" {
  expect after(output_of("1e-7 1e-3 1 0.1 1e-7"), warm_up: 2).outcome(:clean) == settled_outcome
  expect after(output_of("nan"), warm_up: 2).hopeless == :diverged
}

fn solve_impatiently(residuals: Str, warm_up: Int = 0) -> CommandResult {
  solve_printing(output_of(residuals), "--warm-up {warm_up} --patience 3")
}

test "a run that's falling steadily after its flow readjusts goes on to settle" {
  var residuals = "", residual = 1e-4, step = 0
  while residual > 1e-7 {
    residuals.add("{residual} ")
    residual *= if step < 30 { 1.2 } else { 0.985 }
    step += 1
  }

  with_machine(() => {
    result = solve_printing(output_of(residuals))
    expect result.exit_code == 0 and result.stdout == settled_in("1 run")
  })
}

test "a run is spared again once it has reached a new low" {
  with_machine(() => {
    result = solve_impatiently("1 8 6 4 0.5 9 7 5 1e-7")
    expect result.exit_code == 0 and result.stdout == settled_in("1 run")
  })
}

test "a run isn't spared twice with no new low, nor for a fall of under 1%" {
  residuals = each("1 8 6 4 3 9 7 5 1e-7", "1 2 4 3.97 1e-7")
  with_machine(() => {
    expect solve_impatiently(residuals) == failed_with("stalled")
  })
}

test "a run that keeps relapsing has stalled" {
  with_machine(() => {
    expect solve_impatiently("1e-3 9e-7 1e-3 9e-7 1e-3 1e-7 1e-3 9e-7") == failed_with("stalled")
  })
}

test "a relapse in the warm-up doesn't count, and nor does staying unconverged after one" {
  with_machine(() => {
    result = solve_impatiently("9e-7 1e-3 9e-7 1e-3 9e-7 1e-3 1e-4 9e-7 9e-7 9e-7 9e-7", warm_up: 2)
    expect result.exit_code == 0 and result.stdout == settled_in("1 run")
  })
}

type Power = Int where -6 <= it <= 4
type Few = Int where 0 <= it <= 4

// A residual is a power of two, less some steps of 0.6%, so that falls lie on both sides of 1%.
data Drawn { power: Power, nudges: Few }

fn Drawn.residual(self) -> F64 { F64(2).powi(@power) * F64(0.994).powi(@nudges) }

fn after_residuals(residuals: [F64], rules: Criteria) -> Monitor {
  var monitor = Monitor(rules)
  for residual in residuals { monitor.read("residual {residual}") }
  monitor
}

fn is_well_below(residual: F64, other: F64) -> Bool { residual < other * 0.99 }

fn relapses_in(residuals: [F64], rules: Criteria) -> Int {
  List.filled_by(residuals.size, at => at).count(at => {
    at >= max(rules.warm_up, 1)
      and residuals[at] > rules.target
      and residuals[at - 1] <= rules.target
  })
}

// The rules for a hopeless history, which look back over the whole of it at each step.
fn plain_verdict(residuals: [F64], rules: Criteria) -> Failure? {
  judged = residuals[min(rules.warm_up, residuals.size)..]
  var progress_at = 0, spared_at: Int? = none
  for step, residual in judged {
    if judged[..step].any(earlier => residual > max(earlier, rules.target) * rules.blow_up) {
      return :diverged
    }

    if relapses_in(residuals[..rules.warm_up + step + 1], rules) >= rules.patience {
      return :stalled
    }

    if residual <= rules.target or is_well_below(residual, judged[progress_at]) {
      progress_at = step
    }

    if step - progress_at < rules.patience { continue }
    if not judged[progress_at..step].any(high => is_well_below(residual, high)) { return :stalled }
    if spared_at is some(at) {
      (then, since) = (judged[..at + 1], judged[at + 1..step + 1])
      if not since.any(low => then.all(earlier => is_well_below(low, earlier))) { return :stalled }
    }

    (progress_at, spared_at) = (step, step)
  }

  none
}

test "a history is hopeless just when the plain rules say so" (
  drawn: List<Drawn>,
  patience: Few,
  warm_up: Few,
) {
  // Under the second pair, no run converges or diverges, so more of them are spared. Under the
  // third, many relapse.
  (target, blow_up) = each((0.03125, 16.0), (1e-6, 1e4), (0.5, 16.0))
  rules = Criteria { target, blow_up, patience: patience + 1, warm_up }
  residuals = drawn.map(value => value.residual())
  expect after_residuals(residuals, rules).hopeless == plain_verdict(residuals, rules)
}

type Steps = Int where 0 <= it <= 30
type Percent = Int where 2 <= it <= 20

test "a run that turns in time, and then falls at every step, isn't stopped" (
  rises: Steps,
  rise: Percent,
  fall: Percent,
  slack: Steps,
  warm_up: Few,
) {
  var residuals: List<F64> = [], residual = 1e-4
  while residual > 1e-7 {
    residuals.push(residual)
    residual *= F64(if residuals.size <= rises { 100 + rise } else { 100 - fall }) / 100.0
  }

  rules = Criteria { ..impatient, patience: rises + 1 + slack, warm_up }
  expect after_residuals(residuals, rules).hopeless is none
}

type Cycle = List<Drawn> where 1 <= it.size <= 6

test "a run that keeps cycling is stopped in the end, unless it stays converged, whatever came before" (
  start: List<Drawn>,
  cycle: Cycle,
  patience: Few,
  warm_up: Few,
) {
  var residuals = start.map(value => value.residual())
  for _ in 0..30 { residuals += cycle.map(value => value.residual()) }

  // Under the second target, about half of the residuals have converged.
  rules = Criteria { target: each(1e-6, 0.5), blow_up: 1e4, patience: patience + 1, warm_up }
  if cycle.any(value => value.residual() > rules.target) {
    expect after_residuals(residuals, rules).hopeless == :stalled
  }
}
