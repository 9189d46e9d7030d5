import ./helpers { add_run, at, lift_of }

test "a run can't seed another while it runs, or unless it settled" {
  var ledger = Ledger()
  next = Attempt { point: at(1, 2), seed: 0 }
  expect not ledger.may_start(next)

  id = ledger.start(Attempt { point: at(1, 0), seed: none })
  expect not ledger.may_start(next)

  outcome = each(lift_of(1), Outcome.failed(:stalled), Outcome.interrupted)
  ledger.end(id, outcome)
  expect ledger.may_start(next) == (outcome is :settled(_))
  expect ledger.is_solved(at(1, 0)) == (outcome is :settled(_))
}

test "two answers to one case each keep their own chain" {
  var ledger = Ledger()
  root = add_run(edit ledger, at(1, 0), none, lift_of(0))
  rising = add_run(edit ledger, at(1, 2), root, lift_of(1.4))
  top = add_run(edit ledger, at(1, 4), rising, lift_of(0.8))
  falling = add_run(edit ledger, at(1, 2), top, lift_of(0.9))

  expect ledger.answers_at(at(1, 2)).map(answer => answer.lift) == [1.4, 0.9]
  expect ledger.chain(root) == [root]
  expect ledger.chain(rising) == [root, rising]
  expect ledger.chain(falling) == [root, rising, top, falling]
}

test "a repeated attempt is found by its latest run" {
  var ledger = Ledger()
  _ = add_run(edit ledger, at(1, 0), none, :interrupted)
  again = add_run(edit ledger, at(1, 0), none, lift_of(0))
  expect ledger.latest_run(Attempt { point: at(1, 0), seed: none }) == again
}
