import ./grid { Number, show }
import ./helpers { add_run, at, lift_of, set_mark }

// Crosses from angle 0 to `angle`, and lists each step that was tried, with ! if it failed.
fn steps(angle: Number, halvings: Size, settles: fn(Number, Number) -> Bool) -> Text {
  var ledger = Ledger(), tried = ""
  gap = Gap { seed: add_run(edit ledger, at(1, 0), none, lift_of(0)), target: at(1, angle) }
  while gap.progress(ledger, halvings) is :needs(Attempt { point, seed }) {
    from = ledger.point(seed else panic("a step has a seed")).angle
    works = settles(from, point.angle)
    _ = add_run(edit ledger, point, seed, if works { lift_of(0) } else { :failed(:diverged) })
    tried.add("{show(from)}>{show(point.angle)}{if works { "" } else { "!" }} ")
  }

  tried + if gap.progress(ledger, halvings) is :crossed(_) { "crossed" } else { "impassable" }
}

test "an easy gap takes one step" { expect steps(4, 3, (_, _) => true) == "0>4 crossed" }

test "a failed step is halved" {
  expect steps(4, 3, (from, to) => to - from <= 2) == "0>4! 0>2 2>4 crossed"
}

test "only the difficult part is halved again" {
  expect steps(8, 3, (from, to) => to <= 4 or from >= 5 or to - from <= 1)
    == "0>8! 0>4 4>8! 4>6! 4>5 5>6 6>8 crossed"
}

test "a gap is given up once the halvings are spent" {
  expect steps(4, 2, (_, to) => to < 4) == "0>4! 0>2 2>4! 2>3 3>4! impassable"
  expect steps(4, 0, (_, _) => false) == "0>4! impassable"
}

test "halving ends where the numbers do" {
  expect steps(0.000000002, 1000, (_, _) => false) == "0>0.000000002! 0>0.000000001! impassable"
}

test "a running step is waited for, and an interrupted one is repeated" {
  var ledger = Ledger()
  gap = Gap { seed: add_run(edit ledger, at(1, 0), none, lift_of(0)), target: at(1, 4) }
  attempt = Attempt { point: gap.target, seed: gap.seed }
  id = ledger.start(attempt)
  expect gap.progress(ledger, 3) == :waiting

  ledger.end(id, :interrupted)
  expect gap.progress(ledger, 3) == :needs(attempt)
}

test "a step that was killed is repeated by the next sweep, unless it has been bridged" {
  var ledger = Ledger()
  gap = Gap { seed: add_run(edit ledger, at(1, 0), none, lift_of(0)), target: at(1, 4) }
  _ = add_run(edit ledger, at(1, 4), gap.seed, :failed(:killed(9)))
  later = Retries { earlier_runs: 2 }
  expect gap.progress(ledger, 1) == :needs(Attempt { point: at(1, 2), seed: gap.seed })
  expect gap.progress(ledger, 1, later) == :needs(Attempt { point: at(1, 4), seed: gap.seed })

  middle = add_run(edit ledger, at(1, 2), gap.seed, lift_of(0))
  end = add_run(edit ledger, at(1, 4), middle, lift_of(0))
  expect gap.progress(ledger, 1, later) == :crossed(end)
}

test "a later sweep repeats a crash or bad output by itself, and other failures when it's asked" {
  (failure, is_repeated) = each(
    (Failure.exited(1), true),
    (Failure.killed(9), true),
    (Failure.left_processes, true),
    (Failure.bad_residual, true),
    (Failure.no_answer, true),
    (Failure.no_residual, true),
    (Failure.diverged, false),
    (Failure.stalled, false),
    (Failure.timed_out, false),
    (Failure.not_converged, false),
  )
  var ledger = Ledger()
  attempt = Attempt { point: at(1, 0), seed: none }
  _ = add_run(edit ledger, attempt.point, none, :failed(failure))

  expect (step(ledger, attempt, Retries { earlier_runs: 1 }) is :needs(_)) == is_repeated
  expect step(ledger, attempt, Retries { earlier_runs: 1, any_failure: true }) == :needs(attempt)
  expect step(ledger, attempt, Retries { earlier_runs: 0, any_failure: true }) == :impassable
}

test "a marked run's step is halved, and only repeated when that's asked" {
  var ledger = Ledger()
  gap = Gap { seed: add_run(edit ledger, at(1, 0), none, lift_of(0)), target: at(1, 4) }
  set_mark(edit ledger, add_run(edit ledger, at(1, 4), gap.seed, lift_of(9)), "wrong mesh")

  later = Retries { earlier_runs: 2 }
  expect gap.progress(ledger, 0, later) == :impassable
  expect gap.progress(ledger, 1, later) == :needs(Attempt { point: at(1, 2), seed: gap.seed })
  expect gap.progress(ledger, 1, Retries { ..later, any_failure: true })
    == :needs(Attempt { point: at(1, 4), seed: gap.seed })
}

test "a marked halfway case seeds nothing, and its own step is halved" {
  var ledger = Ledger()
  gap = Gap { seed: add_run(edit ledger, at(1, 0), none, lift_of(0)), target: at(1, 4) }
  _ = add_run(edit ledger, at(1, 4), gap.seed, :failed(:diverged))
  middle = add_run(edit ledger, at(1, 2), gap.seed, lift_of(9))
  _ = add_run(edit ledger, at(1, 4), middle, lift_of(9))

  set_mark(edit ledger, middle, "wrong mesh")
  expect gap.progress(ledger, 2) == :needs(Attempt { point: at(1, 1), seed: gap.seed })
}

test "a restored run crosses its gap again, whatever came of repeating it" {
  var ledger = Ledger()
  gap = Gap { seed: add_run(edit ledger, at(1, 0), none, lift_of(0)), target: at(1, 4) }
  first = add_run(edit ledger, at(1, 4), gap.seed, lift_of(9))
  set_mark(edit ledger, first, "wrong mesh")

  outcome = each(lift_of(8), :interrupted, :failed(:diverged), :failed(:exited(1)))
  repeat = add_run(edit ledger, at(1, 4), gap.seed, outcome)
  if outcome is :settled(_) { set_mark(edit ledger, repeat, "worse") }

  set_mark(edit ledger, first, none)
  expect gap.progress(ledger, 1, Retries { earlier_runs: 3, any_failure: each(false, true) })
    == :crossed(first)
}
