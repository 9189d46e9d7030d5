import ./helpers { add_run, at, lift_of, set_mark }

test "a run can't seed another while it runs, or unless it settled" {
  var ledger = Ledger()
  next = Attempt { point: at(1, 2), seed: 0 }
  expect not ledger.may_start(next)

  id = ledger.start(Attempt { point: at(1, 0), seed: none })
  expect not ledger.may_start(next)

  outcome = each(lift_of(1), Outcome.failed(:stalled), Outcome.interrupted)
  ledger.end(id, outcome)
  expect ledger.may_start(next) == (outcome is :settled(_))
  expect ledger.is_solved(at(1, 0)) == (outcome is :settled(_))
}

test "two answers to one case each keep their own chain" {
  var ledger = Ledger()
  root = add_run(edit ledger, at(1, 0), none, lift_of(0))
  rising = add_run(edit ledger, at(1, 2), root, lift_of(1.4))
  top = add_run(edit ledger, at(1, 4), rising, lift_of(0.8))
  falling = add_run(edit ledger, at(1, 2), top, lift_of(0.9))

  expect ledger.answers_at(at(1, 2)).map(answer => answer.lift) == [1.4, 0.9]
  expect ledger.chain(root) == [root]
  expect ledger.chain(rising) == [root, rising]
  expect ledger.chain(falling) == [root, rising, top, falling]
}

test "a repeated attempt is found by its latest run" {
  var ledger = Ledger()
  _ = add_run(edit ledger, at(1, 0), none, :interrupted)
  again = add_run(edit ledger, at(1, 0), none, lift_of(0))
  expect ledger.latest_run(Attempt { point: at(1, 0), seed: none }) == again
}

test "a mark withdraws all that grew from its run, and not an answer that only agrees with it" {
  var ledger = Ledger()
  root = add_run(edit ledger, at(1, 0), none, lift_of(0))
  bad = add_run(edit ledger, at(1, 2), root, lift_of(2))
  grown = add_run(edit ledger, at(1, 4), bad, lift_of(4))
  other = add_run(edit ledger, at(1, 2), none, lift_of(2))

  set_mark(edit ledger, bad, "wrong mesh")
  expect ledger.standing_at(at(1, 2)) == [other] and not ledger.is_solved(at(1, 4))
  expect not ledger.may_start(Attempt { point: at(1, 6), seed: each(bad, grown) })
  expect ledger.may_start(Attempt { point: at(1, 6), seed: each(root, other) })

  set_mark(edit ledger, bad, none)
  expect ledger.standing_at(at(1, 2)) == [bad, other] and ledger.is_solved(at(1, 4))
}

test "restored answers come back in the order that they settled, and not that they started" {
  var ledger = Ledger()
  slow = ledger.start(Attempt { point: at(1, 0), seed: none })
  quick = add_run(edit ledger, at(1, 0), none, lift_of(1))
  ledger.end(slow, lift_of(2))

  set_mark(edit ledger, quick, "wrong mesh")
  set_mark(edit ledger, quick, none)
  expect ledger.standing_at(at(1, 0)) == [quick, slow]
}

type Pick = Int where 0 <= it <= 7
type Step = cold | grow(Pick) | mark(Pick) | lift(Pick)

test "a run's nearest mark is the last in its chain, whatever is marked and lifted" (
  steps: List<Step>,
) {
  var ledger = Ledger(), is_marked: List<Bool> = [false]
  _ = add_run(edit ledger, at(1, 0), none, lift_of(0))
  for step in steps {
    match step {
      :cold => _ = add_run(edit ledger, at(1, 0), none, lift_of(0))
      :grow(pick) => if ledger.stands(pick) { _ = add_run(edit ledger, at(1, 0), pick, lift_of(0)) }
      :mark(pick) | :lift(pick) => {
        id = pick % ledger.runs.size
        is_marked[id] = step is :mark(_)
        set_mark(edit ledger, id, if is_marked[id] { "wrong" } else { none })
      }
    }

    is_marked.grow_to(ledger.runs.size, false)
    for id, run in ledger.runs {
      expect run.nearest_mark == ledger.chain(id).last_where(link => is_marked[link])
    }
  }
}
