import sim
import ./grid { Number }
import ./helpers { add_run, at, grid_of, lift_of, set_mark }
import ./outcomes { Outcome }

fn plan_of(speeds: Str, angles: Str, check: Check = :all) -> Plan {
  grid = grid_of(speeds, angles)
  tolerance = Tolerance { lift: 0.01, drag: 0.001 }
  Plan { grid, cold_starts: [grid.easiest_first()[0]], halvings: 2, check, branches: 2, tolerance }
}

// Runs a plan to its end. `pick` chooses which of the running solvers ends next.
fn carry_out(
  edit ledger: Ledger,
  take planner: Planner,
  licenses: Int,
  pick: fn(Int) -> Int,
  solve: fn(Ledger, Attempt) -> Outcome,
) {
  var running = List<RunId>()
  loop {
    while running.size < licenses and planner.next(ledger) is some(attempt) {
      running.push(ledger.start(attempt))
    }

    if running.is_empty() { return }
    id = running.remove(pick(running.size))
    ledger.end(id, solve(ledger, ledger.runs[id].attempt))
  }
}

fn swept(plan: Plan, licenses: Int, solve: fn(Ledger, Attempt) -> Outcome) -> Ledger {
  var ledger = Ledger()
  carry_out(edit ledger, Planner(plan), licenses, _ => 0, solve)
  ledger
}

fn angles_run(ledger: Ledger) -> List<Number> { ledger.runs.map(run => run.attempt.point.angle) }

test "the table grows outward from one cold start" {
  ledger = swept(plan_of("1", "-2:2:1", :off), each(1, 3), (_, _) => lift_of(0))
  expect angles_run(ledger) == [0, 1, -1, 2, -2]
  expect ledger.runs.map(run => run.attempt.seed) == [none, 0, 0, 1, 2]
}

test "empty cells are filled before any is checked" {
  ledger = swept(plan_of("1", "0:2:1"), 1, (_, _) => lift_of(0))
  expect angles_run(ledger) == [0, 1, 2, 0, 1]
}

test "a case is approached once from each side that was asked for" {
  (check, runs) = each((Check.off, 9), (Check.angles, 15), (Check.all, 25))
  expect swept(plan_of("1:3:1", "0:2:1", check), 1, (_, _) => lift_of(0)).runs.size == runs
}

test "the whole of a hysteresis loop is found" {
  // The flow separates above 14 degrees, and stays so until it's below 10.
  plan = plan_of("1", "6:18:2")
  ledger = swept(plan, each(1, 4), (so_far, attempt) => {
    was_stalled = attempt.seed is some(seed) and so_far.runs[seed].outcome == lift_of(0.5)
    angle = attempt.point.angle
    lift_of(if angle > 14 or (was_stalled and angle >= 10) { 0.5 } else { 1 })
  })

  disputed =
    plan.grid.points().filter(point => plan.tolerance.to_show(ledger.answers_at(point)).size > 1)
  expect disputed == [at(1, 10), at(1, 12), at(1, 14)]
}

test "cases beyond a wall are started cold, and the table grows from there" {
  ledger = swept(plan_of("1", "0:3:1", :off), 1, (_, attempt) => {
    if 0 < attempt.point.angle < 2 { :failed(:stalled) } else { lift_of(0) }
  })

  colds = ledger.runs.filter(run => run.attempt.seed is none).map(run => run.attempt.point.angle)
  expect colds == [0, 1, 2] and ledger.is_solved(at(1, 3))
}

test "a larger grid reuses what's solved" {
  var ledger = swept(plan_of("1", "0,2", :off), 1, (_, _) => lift_of(0))
  carry_out(edit ledger, Planner(plan_of("1", "0:3:1", :off)), 1, _ => 0, (_, _) => lift_of(0))
  expect angles_run(ledger) == [0, 2, 1, 3]
}

test "a marked cold start is only repeated when that's asked, and others grow back to its case" {
  plan = plan_of("1", "0:2:1", :off)
  var ledger = swept(plan, 1, (_, _) => lift_of(0))
  set_mark(edit ledger, 0, "wrong mesh")

  (any_failure, angles) = each((false, [Number(1), 2, 0]), (true, [Number(0), 1, 2]))
  planner = Planner(plan, Retries { earlier_runs: 3, any_failure })
  carry_out(edit ledger, planner, 1, _ => 0, (_, _) => lift_of(0))
  expect angles_run(ledger)[3..] == angles and ledger.runs[3].attempt.seed is none
}

test "an answer seeds once the one that it agreed with, or that took its place, is withdrawn" {
  (branches, lift) = each((2, Number(2)), (1, Number(7)))
  var ledger = Ledger()
  root = add_run(edit ledger, at(1, 0), none, lift_of(0))
  first = add_run(edit ledger, at(1, 2), root, lift_of(2))
  second = add_run(edit ledger, at(1, 2), none, lift_of(lift))
  _ = add_run(edit ledger, at(1, 4), first, lift_of(4))

  plan = Plan { ..plan_of("1", "0,2,4", :off), branches }
  set_mark(edit ledger, first, "wrong mesh")
  var planner = Planner(plan)
  expect planner.next(ledger) == Attempt { point: at(1, 4), seed: second }
}

type Licenses = Int where 1 <= it <= 5
type Percent = Int where 0 <= it <= 100

fn drawn_outcome(failing: Percent) -> Outcome {
  if Sim.below(100) < failing { :failed(:diverged) } else { lift_of(Number(Sim.below(1000))) }
}

// Each unsolved case has had a cold start and a step from each solved neighbor, and a new planner
// finds nothing more to run.
fn expect_nothing_untried(plan: Plan, ledger: Ledger) {
  for point in plan.grid.points().filter(point => not ledger.is_solved(point)) {
    seeds = ledger.runs.filter(run => run.attempt.point == point).map(run => run.attempt.seed)
    expect seeds.has(none)
    for neighbor in plan.grid.neighbors(point) {
      if ledger.standing_at(neighbor).first() is some(seed) { expect seeds.has(seed) }
    }
  }

  var resumed = Planner(plan)
  expect resumed.next(ledger) is none
}

test "whatever the solver does, the sweep ends with every case tried" (
  licenses: Licenses,
  check: Check,
  failing: Percent,
) {
  plan = plan_of("1:3:1", "0:2:1", check)
  var ledger = Ledger()
  carry_out(
    edit ledger,
    Planner(plan),
    licenses,
    count => Sim.below(count),
    (_, _) => drawn_outcome(failing),
  )

  expect_nothing_untried(plan, ledger)
  expect Set.of(ledger.runs.map(run => run.attempt)).size == ledger.runs.size
}

type Steps = Int where 0 <= it <= 30

test "every case is approached from every side, even after an interruption on a coarser grid" (
  licenses: Licenses,
  failing: Percent,
  steps: Steps,
) {
  var ledger = Ledger(), first = Planner(plan_of("1,3", "0,2"))
  while ledger.runs.size < steps and first.next(ledger) is some(attempt) {
    id = ledger.start(attempt)
    ledger.end(id, if id == steps - 1 { :interrupted } else { drawn_outcome(failing) })
  }

  plan = plan_of("1:3:1", "0:2:1")
  retries = Retries { earlier_runs: ledger.runs.size }
  carry_out(
    edit ledger,
    Planner(plan, retries),
    licenses,
    count => Sim.below(count),
    (_, _) => drawn_outcome(failing),
  )

  for from in plan.grid.points() {
    seed = ledger.standing_at(from).first() else continue
    for point in plan.grid.neighbors(from) {
      expect ledger.runs.any(
        run => run.attempt == Attempt { point, seed } and run.outcome != Outcome.interrupted
      )
    }
  }
}

data Round { toggled: List<Steps>, retries: Bool }
type Rounds = List<Round> where it.size <= 3

fn has_mark_in_chain(ledger: Ledger, id: RunId) -> Bool {
  ledger.chain(id).any(link => ledger.runs[link].mark is not none)
}

test "whatever is marked between sweeps, each fills the grid from the answers that stand" (
  licenses: Licenses,
  check: Check,
  rounds: Rounds,
) {
  plan = plan_of("1,2", "0:2:1", check)
  var ledger = swept(plan, licenses, (_, _) => drawn_outcome(20))
  for round in rounds {
    for id in round.toggled {
      if not ledger.has_settled(id) { continue }
      set_mark(edit ledger, id, if ledger.runs[id].mark is none { "wrong" } else { none })
    }

    earlier_runs = ledger.runs.size
    carry_out(
      edit ledger,
      Planner(plan, Retries { earlier_runs, any_failure: round.retries }),
      licenses,
      count => Sim.below(count),
      (_, _) => drawn_outcome(20),
    )

    for id in earlier_runs..ledger.runs.size {
      expect not has_mark_in_chain(ledger, id)
      repeated = ledger.runs[..id].filter(run => run.attempt == ledger.runs[id].attempt)
      expect repeated.is_empty() or (round.retries and not repeated.any(run => run.stands()))
    }

    expect_nothing_untried(plan, ledger)
  }
}
