const criteria = Criteria { target: 1e-6, blow_up: 1000.0, patience: 3, warm_up: 0 }
const settled = Outcome.settled(Answer { lift: 0.5, drag: 0.01 })

fn after(output: Str, warm_up: Size = 0) -> Monitor {
  var monitor = Monitor(Criteria { ..criteria, warm_up })
  for line in output.lines() { monitor.read(line) }
  monitor
}

// The output of a run that prints these residuals, and then its answer.
fn history(residuals: Str) -> Text {
  residuals.words().map(value => "residual {value}\n").join("") + "lift 0.5\ndrag 1e-2"
}

test "a run that converges and exits cleanly is settled" {
  expect after("starting up\nlift is computed last\n" + history("1 1e-3 1e-6")).outcome(:clean)
    == settled
}

test "a converged run isn't settled if it then crashes or is stopped" {
  monitor = after(history("1 1e-7"))
  expect monitor.outcome(:failed(:exited(1))) == :failed(:exited(1))
  expect monitor.outcome(:interrupted) == :interrupted
}

test "it's the last residual that has to meet the target" {
  expect after(history(each("", "1 0.1", "1 1e-7 1e-5"))).outcome(:clean) == :failed(:not_converged)
}

test "a run that blows up is hopeless, even if it would have recovered" {
  monitor = after(history("1 0.01 {each("10.1", "nan", "-NaN", "Infinity")} 1e-9"))
  expect monitor.hopeless == :diverged and monitor.outcome(:clean) == :failed(:diverged)
  expect after(history("1 0.01 9.9")).hopeless is none
}

test "a run that's flat, creeping or cycling has stalled" {
  expect after(history(each("1 1 1 1", "1 .999 .998 .997", "1 2 1 2"))).hopeless == :stalled
  expect after(history("1 1 1")).hopeless is none
}

test "slow progress adds up" {
  expect after(history("1 .994 .988 .982 .976 .97 .964")).hopeless is none
}

test "a run may wander below the target for as long as it likes" {
  expect after(history("1 0 1e-14 1e-7 1e-7 1e-7 1e-7")).outcome(:clean) == settled
}

test "the error may rise during the warm-up" {
  expect after(history("1e-7 1e-3 1 0.1 1e-7"), warm_up: 2).outcome(:clean) == settled
  expect after(history("nan"), warm_up: 2).hopeless == :diverged
}

test "a logarithm or an overflowed field isn't a residual" {
  expect after(history(each("-2.5", "******"))).outcome(:clean) == :failed(:bad_residual)
}

test "lift and drag have to be final, and be numbers" {
  output = each(
    "residual 0\nlift 1",
    "lift 1\ndrag 1\nresidual 1\nresidual 0",
    "residual 0\nlift 1\ndrag 1\nlift nan",
    "residual 0\nlift 1e30\ndrag 1",
  )
  expect after(output).outcome(:clean) == :failed(:no_answer)
}

test "an answer is rounded to nine places" {
  expect after("lift 0.50000000004\ndrag 9.99999999999E-3\nresidual 0").outcome(:clean) == settled
}

test "no output can crash the monitor" (lines: List<(Bool, List<u8>)>) {
  var monitor = Monitor(criteria)
  for (is_residual, bytes) in lines {
    monitor.read(concat([if is_residual { "residual " } else { "lift " }, bytes]))
  }

  expect monitor.outcome(:clean) is :failed(_)  // It has no drag.
}
