const criteria = Criteria { target: 1e-6, blow_up: 1000.0, patience: 3, warm_up: 0 }
const settled = Outcome.settled(Answer { lift: 0.5, drag: 0.01 })

fn after(output: Str, warm_up: Size = 0) -> Monitor {
  var monitor = Monitor(Criteria { ..criteria, warm_up })
  for line in output.lines() { monitor.read(line) }
  monitor
}

// The output of a run that prints these residuals, and then its answer.
fn history(residuals: Str) -> Text {
  residuals.words().map(value => "residual {value}\n").join("") + "lift 0.5\ndrag 1e-2"
}

test "a run that converges and exits cleanly is settled" {
  expect after("starting up\nlift is computed last\n" + history("1 1e-3 1e-6")).outcome(:clean)
    == settled
}

test "a converged run isn't settled if it then crashes or is stopped" {
  monitor = after(history("1 1e-7"))
  expect monitor.outcome(:failed(:exited(1))) == :failed(:exited(1))
  expect monitor.outcome(:interrupted) == :interrupted
}

test "it's the last residual that has to meet the target" {
  expect after(history(each("", "1 0.1", "1 1e-7 1e-5"))).outcome(:clean) == :failed(:not_converged)
}

test "a run that blows up is hopeless, even if it would have recovered" {
  monitor = after(history("1 0.01 {each("10.1", "nan", "-NaN", "Infinity")} 1e-9"))
  expect monitor.hopeless == :diverged and monitor.outcome(:clean) == :failed(:diverged)
  expect after(history("1 0.01 9.9")).hopeless is none
}

test "a run that's flat, creeping or cycling has stalled" {
  expect after(history(each("1 1 1 1", "1 .999 .998 .997", "1 2 1 2"))).hopeless == :stalled
  expect after(history("1 1 1")).hopeless is none
}

test "slow progress adds up" {
  expect after(history("1 .994 .988 .982 .976 .97 .964")).hopeless is none
}

test "a run may wander below the target for as long as it likes" {
  expect after(history("1 0 1e-14 1e-7 1e-7 1e-7 1e-7")).outcome(:clean) == settled
}

test "the error may rise during the warm-up" {
  expect after(history("1e-7 1e-3 1 0.1 1e-7"), warm_up: 2).outcome(:clean) == settled
  expect after(history("nan"), warm_up: 2).hopeless == :diverged
}

test "a logarithm or an overflowed field isn't a residual" {
  expect after(history(each("-2.5", "******"))).outcome(:clean) == :failed(:bad_residual)
}

test "a residual line has just its number, even in the warm-up" {
  line = each("residual", " residual\t", "residual 0.1 at step 4", "residual norms follow")
  monitor = after("{line}\n{history("1e-7")}", warm_up: each(0, 5))
  expect monitor.outcome(:clean) == :failed(:bad_residual)
}

test "other lines with more words or fewer are ignored" {
  line = each("residuals follow", "residual: nan", "Residual nan", "lift", "drag 7 at step 4", "")
  expect after("{history("1e-7")}\n{line}\n").outcome(:clean) == settled
}

test "lift and drag have to be final, and be numbers" {
  output = each(
    "residual 0\nlift 1",
    "lift 1\ndrag 1\nresidual 1\nresidual 0",
    "residual 0\nlift 1\ndrag 1\nlift nan",
    "residual 0\nlift 1e30\ndrag 1",
  )
  expect after(output).outcome(:clean) == :failed(:no_answer)
}

test "an answer is rounded to nine places" {
  expect after("lift 0.50000000004\ndrag 9.99999999999E-3\nresidual 0").outcome(:clean) == settled
}

test "no output can crash the monitor" (lines: List<(Bool, List<u8>)>) {
  var monitor = Monitor(criteria)
  for (is_residual, bytes) in lines {
    monitor.read(concat([if is_residual { "residual " } else { "lift " }, bytes]))
  }

  expect monitor.outcome(:clean) is :failed(_)  // It has no drag.
}

// The residuals are powers of two, so that each is exact, and any fall is more than 1%.
type Power = Int where -6 <= it <= 4
type Few = Int where 0 <= it <= 4

// The rules for a hopeless history, which look at the whole of it afresh at each step.
fn plain_verdict(residuals: [F64], rules: Criteria) -> Failure? {
  judged = residuals[min(rules.warm_up, residuals.size)..]
  for step, residual in judged {
    if judged[..step].any(earlier => residual > max(earlier, rules.target) * rules.blow_up) {
      return :diverged
    }

    progress = List.filled_by(step + 1, at => at).filter(at => {
      judged[at] <= rules.target or judged[..at].all(earlier => judged[at] < earlier)
    })

    if progress.all(at => step - at >= rules.patience) { return :stalled }
  }

  none
}

test "a history is hopeless just when the plain rules say so" (
  powers: List<Power>,
  patience: Few,
  warm_up: Few,
) {
  rules = Criteria { target: 0.03125, blow_up: 16.0, patience: patience + 1, warm_up }
  residuals = powers.map(power => F64(2).powi(power))
  var monitor = Monitor(rules)
  for residual in residuals { monitor.read("residual {residual}") }
  expect monitor.hopeless == plain_verdict(residuals, rules)
}

test "a line is read whatever space is around its words, and whatever bytes are in others" {
  var monitor = Monitor(criteria)
  for line in [" residual\t0 ", "lift   0.5\r", "\tdrag 0.01"] { monitor.read(line) }
  monitor.read(concat(["the residual at 20", [u8(0xb0)], " is next"]))
  expect monitor.outcome(:clean) == settled

  monitor.read(concat(["lift 0.5", [u8(0xb0)]]))
  expect monitor.outcome(:clean) == :failed(:no_answer)
}
