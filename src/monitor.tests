import server/scenarios
import ./helpers { after, answer_lines, impatient, output_of, settled_outcome }
import ./machine { with_machine }
import ./single_case { failed_with, solve_printing }

with scenarios

test "a run that converges and exits cleanly is settled" {
  expect after("starting up\nlift is computed last\n" + output_of("1 1e-3 1e-6")).outcome(:clean)
    == settled_outcome
}

test "a converged run isn't settled if it then crashes or is stopped" {
  monitor = after(output_of("1 1e-7"))
  expect monitor.outcome(:failed(:exited(1))) == :failed(:exited(1))
  expect monitor.outcome(:interrupted) == :interrupted
}

test "it's the last residual that has to meet the target" {
  expect after(output_of(each("1 0.1", "1 1e-7 1e-5"))).outcome(:clean) == :failed(:not_converged)
  expect after(output_of("1"), warm_up: 2).outcome(:clean) == :failed(:not_converged)
}

test "a run with no residual is said to have none, unless it crashed or was stopped" {
  monitor = after(each("", output_of("")))
  expect monitor.outcome(:clean) == :failed(:no_residual)
  expect monitor.outcome(:failed(:exited(1))) == :failed(:exited(1))
  expect monitor.outcome(:interrupted) == :interrupted
}

test "a logarithm or an overflowed field isn't a residual" {
  expect after(output_of(each("-2.5", "******"))).outcome(:clean) == :failed(:bad_residual)
}

test "a residual line has just its number, even in the warm-up" {
  line = each("residual", " residual\t", "residual 0.1 at step 4", "residual norms follow")
  monitor = after("{line}\n{output_of("1e-7")}", warm_up: each(0, 5))
  expect monitor.outcome(:clean) == :failed(:bad_residual)
}

test "a residual line with more words or fewer fails its run" {
  output = each(
    "residual 1e-7\n{answer_lines}residual nan at step 4\n",
    "residual\nresidual 1e-7\n{answer_lines}",
  )
  with_machine(() => {
    expect solve_printing(output) == failed_with("printed a negative or unreadable residual")
  })
}

test "other lines with more words or fewer are ignored" {
  line = each("residuals follow", "residual: nan", "Residual nan", "lift", "drag 7 at step 4", "")
  expect after("{output_of("1e-7")}{line}\n").outcome(:clean) == settled_outcome
}

test "a line is read whatever space is around its words, and whatever bytes are in others" {
  var monitor = Monitor(impatient)
  for line in [" residual\t0 ", "lift   0.5\r", "\tdrag 0.01"] { monitor.read(line) }
  monitor.read(concat(["the residual at 20", [u8(0xb0)], " is next"]))
  expect monitor.outcome(:clean) == settled_outcome

  monitor.read(concat(["lift 0.5", [u8(0xb0)]]))
  expect monitor.outcome(:clean) == :failed(:no_answer)
}

test "lift and drag have to be final, and be numbers" {
  output = each(
    "residual 0\nlift 1",
    "lift 1\ndrag 1\nresidual 1\nresidual 0",
    "residual 0\nlift 1\ndrag 1\nlift nan",
    "residual 0\nlift 1e30\ndrag 1",
  )
  expect after(output).outcome(:clean) == :failed(:no_answer)
}

test "an answer is rounded to nine places" {
  expect after("lift 0.50000000004\ndrag 9.99999999999E-3\nresidual 0").outcome(:clean)
    == settled_outcome
}

test "no output can crash the monitor" (lines: List<(Bool, List<u8>)>) {
  var monitor = Monitor(impatient)
  for (is_residual, bytes) in lines {
    monitor.read(concat([if is_residual { "residual " } else { "lift " }, bytes]))
  }

  expect monitor.outcome(:clean) is :failed(_)  // It has no drag.
}
