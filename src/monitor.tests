import ./helpers { output_of }

const criteria = Criteria { target: 1e-6, blow_up: 1000.0, patience: 3, warm_up: 0 }
const settled = Outcome.settled(Answer { lift: 0.5, drag: 0.01 })

fn after(output: Str, warm_up: Size = 0) -> Monitor {
  var monitor = Monitor(Criteria { ..criteria, warm_up })
  for line in output.lines() { monitor.read(line) }
  monitor
}

test "a run that converges and exits cleanly is settled" {
  expect after("starting up\nlift is computed last\n" + output_of("1 1e-3 1e-6")).outcome(:clean)
    == settled
}

test "a converged run isn't settled if it then crashes or is stopped" {
  monitor = after(output_of("1 1e-7"))
  expect monitor.outcome(:failed(:exited(1))) == :failed(:exited(1))
  expect monitor.outcome(:interrupted) == :interrupted
}

test "it's the last residual that has to meet the target" {
  expect after(output_of(each("1 0.1", "1 1e-7 1e-5"))).outcome(:clean) == :failed(:not_converged)
  expect after(output_of("1"), warm_up: 2).outcome(:clean) == :failed(:not_converged)
}

test "a run with no residual is said to have none, unless it crashed or was stopped" {
  monitor = after(each("", output_of("")))
  expect monitor.outcome(:clean) == :failed(:no_residual)
  expect monitor.outcome(:failed(:exited(1))) == :failed(:exited(1))
  expect monitor.outcome(:interrupted) == :interrupted
}

test "a run that blows up is hopeless, even if it would have recovered" {
  monitor = after(output_of("1 0.01 {each("10.1", "nan", "-NaN", "Infinity")} 1e-9"))
  expect monitor.hopeless == :diverged and monitor.outcome(:clean) == :failed(:diverged)
  expect after(output_of("1 0.01 9.9")).hopeless is none
}

test "a run that's flat, creeping or cycling has stalled" {
  expect after(output_of(each("1 1 1 1", "1 .999 .998 .997", "1 2 1 2"))).hopeless == :stalled
  expect after(output_of("1 1 1")).hopeless is none
}

test "slow progress adds up" {
  expect after(output_of("1 .994 .988 .982 .976 .97 .964")).hopeless is none
}

test "a run may wander below the target for as long as it likes" {
  expect after(output_of("1 0 1e-14 1e-7 1e-7 1e-7 1e-7")).outcome(:clean) == settled
}

test "the error may rise during the warm-up" {
  expect after(output_of("1e-7 1e-3 1 0.1 1e-7"), warm_up: 2).outcome(:clean) == settled
  expect after(output_of("nan"), warm_up: 2).hopeless == :diverged
}

test "a logarithm or an overflowed field isn't a residual" {
  expect after(output_of(each("-2.5", "******"))).outcome(:clean) == :failed(:bad_residual)
}

test "a residual line has just its number, even in the warm-up" {
  line = each("residual", " residual\t", "residual 0.1 at step 4", "residual norms follow")
  monitor = after("{line}\n{output_of("1e-7")}", warm_up: each(0, 5))
  expect monitor.outcome(:clean) == :failed(:bad_residual)
}

test "other lines with more words or fewer are ignored" {
  line = each("residuals follow", "residual: nan", "Residual nan", "lift", "drag 7 at step 4", "")
  expect after("{output_of("1e-7")}{line}\n").outcome(:clean) == settled
}

test "lift and drag have to be final, and be numbers" {
  output = each(
    "residual 0\nlift 1",
    "lift 1\ndrag 1\nresidual 1\nresidual 0",
    "residual 0\nlift 1\ndrag 1\nlift nan",
    "residual 0\nlift 1e30\ndrag 1",
  )
  expect after(output).outcome(:clean) == :failed(:no_answer)
}

test "an answer is rounded to nine places" {
  expect after("lift 0.50000000004\ndrag 9.99999999999E-3\nresidual 0").outcome(:clean) == settled
}

test "no output can crash the monitor" (lines: List<(Bool, List<u8>)>) {
  var monitor = Monitor(criteria)
  for (is_residual, bytes) in lines {
    monitor.read(concat([if is_residual { "residual " } else { "lift " }, bytes]))
  }

  expect monitor.outcome(:clean) is :failed(_)  // It has no drag.
}

type Power = Int where -6 <= it <= 4
type Few = Int where 0 <= it <= 4

// A residual is a power of two, less some steps of 0.6%, so that falls lie on both sides of 1%.
data Drawn { power: Power, nudges: Few }

fn Drawn.residual(self) -> F64 { F64(2).powi(@power) * F64(0.994).powi(@nudges) }

fn after_residuals(residuals: [F64], rules: Criteria) -> Monitor {
  var monitor = Monitor(rules)
  for residual in residuals { monitor.read("residual {residual}") }
  monitor
}

fn is_well_below(residual: F64, other: F64) -> Bool { residual < other * 0.99 }

fn relapses_in(residuals: [F64], rules: Criteria) -> Int {
  List.filled_by(residuals.size, at => at).count(at => {
    at >= max(rules.warm_up, 1)
      and residuals[at] > rules.target
      and residuals[at - 1] <= rules.target
  })
}

// The rules for a hopeless history, which look back over the whole of it at each step.
fn plain_verdict(residuals: [F64], rules: Criteria) -> Failure? {
  judged = residuals[min(rules.warm_up, residuals.size)..]
  var progress_at = 0, spared_at: Int? = none
  for step, residual in judged {
    if judged[..step].any(earlier => residual > max(earlier, rules.target) * rules.blow_up) {
      return :diverged
    }

    if relapses_in(residuals[..rules.warm_up + step + 1], rules) >= rules.patience {
      return :stalled
    }

    if residual <= rules.target or is_well_below(residual, judged[progress_at]) {
      progress_at = step
    }

    if step - progress_at < rules.patience { continue }
    if not judged[progress_at..step].any(high => is_well_below(residual, high)) { return :stalled }
    if spared_at is some(at) {
      (then, since) = (judged[..at + 1], judged[at + 1..step + 1])
      if not since.any(low => then.all(earlier => is_well_below(low, earlier))) { return :stalled }
    }

    (progress_at, spared_at) = (step, step)
  }

  none
}

test "a history is hopeless just when the plain rules say so" (
  drawn: List<Drawn>,
  patience: Few,
  warm_up: Few,
) {
  // Under the second pair, no run converges or diverges, so more of them are spared. Under the
  // third, many relapse.
  (target, blow_up) = each((0.03125, 16.0), (1e-6, 1e4), (0.5, 16.0))
  rules = Criteria { target, blow_up, patience: patience + 1, warm_up }
  residuals = drawn.map(value => value.residual())
  expect after_residuals(residuals, rules).hopeless == plain_verdict(residuals, rules)
}

type Steps = Int where 0 <= it <= 30
type Percent = Int where 2 <= it <= 20

test "a run that turns in time, and then falls at every step, isn't stopped" (
  rises: Steps,
  rise: Percent,
  fall: Percent,
  slack: Steps,
  warm_up: Few,
) {
  var residuals: List<F64> = [], residual = 1e-4
  while residual > 1e-7 {
    residuals.push(residual)
    residual *= F64(if residuals.size <= rises { 100 + rise } else { 100 - fall }) / 100.0
  }

  rules = Criteria { ..criteria, patience: rises + 1 + slack, warm_up }
  expect after_residuals(residuals, rules).hopeless is none
}

type Cycle = List<Drawn> where 1 <= it.size <= 6

test "a run that keeps cycling is stopped in the end, unless it stays converged, whatever came before" (
  start: List<Drawn>,
  cycle: Cycle,
  patience: Few,
  warm_up: Few,
) {
  var residuals = start.map(value => value.residual())
  for _ in 0..30 { residuals += cycle.map(value => value.residual()) }

  // Under the second target, about half of the residuals have converged.
  rules = Criteria { target: each(1e-6, 0.5), blow_up: 1e4, patience: patience + 1, warm_up }
  if cycle.any(value => value.residual() > rules.target) {
    expect after_residuals(residuals, rules).hopeless == :stalled
  }
}

test "a line is read whatever space is around its words, and whatever bytes are in others" {
  var monitor = Monitor(criteria)
  for line in [" residual\t0 ", "lift   0.5\r", "\tdrag 0.01"] { monitor.read(line) }
  monitor.read(concat(["the residual at 20", [u8(0xb0)], " is next"]))
  expect monitor.outcome(:clean) == settled

  monitor.read(concat(["lift 0.5", [u8(0xb0)]]))
  expect monitor.outcome(:clean) == :failed(:no_answer)
}
