import ./helpers { add_run, at, grid_of, lift_of, set_mark }
import ./ledger { Attempt, Reason }

// A wing that's pitched up through a stall and back, and that can't be solved at its higher speed.
fn with_report(check: fn(Report)) { with_marks([], check) }

fn with_marks(marks: [(RunId, Reason)], check: fn(Report)) {
  var ledger = Ledger()
  root = add_run(edit ledger, at(0.3, 12), none, lift_of(1.4))
  _ = add_run(edit ledger, at(0.3, 16), root, :failed(:diverged))
  middle = add_run(edit ledger, at(0.3, 14), root, lift_of(1.5))
  top = add_run(edit ledger, at(0.3, 16), middle, lift_of(0.8))
  _ = add_run(edit ledger, at(0.3, 12), top, lift_of(0.9))
  _ = ledger.start(Attempt { point: at(0.8, 12), seed: root })
  for (id, reason) in marks { set_mark(edit ledger, id, reason) }

  grid = grid_of("0.3,0.8", "12,16")
  check(Report { ledger, grid, tolerance: Tolerance { lift: 0.01, drag: 0.001 } })
}

test "a cell has both of two answers, in the same order in each table" {
  with_report(report => {
    expect report.csv(:lift) == "angle\\speed,0.3,0.8\n12,1.4 | 0.9,\n16,0.8,\n"
    expect report.csv(:drag) == "angle\\speed,0.3,0.8\n12,0.01 | 0.01,\n16,0.01,\n"
  })
}

test "every run is listed with its chain of seeds" {
  with_report(report => {
    expect report.csv(:runs) == """
      run,speed,angle,on_grid,approach,outcome,lift,drag,chain
      0,0.3,12,yes,from a cold start,settled,1.4,0.01,0
      1,0.3,16,yes,up from angle 12,diverged,,,0 > 1
      2,0.3,14,no,up from angle 12,settled,1.5,0.01,0 > 2
      3,0.3,16,yes,up from angle 14,settled,0.8,0.01,0 > 2 > 3
      4,0.3,12,yes,down from angle 16,settled,0.9,0.01,0 > 2 > 3 > 4
      5,0.8,12,yes,up from speed 0.3,hasn't finished,,,0 > 5

      """
  })
}

test "the disagreements are the settled runs of each disputed case" {
  with_report(report => {
    runs = report.csv(:runs)
    lines = runs.lines()
    expect report.csv(:disagreements).lines() == [lines[0], lines[1], lines[5]]
  })
}

test "the summary has the tables, the disagreements and what's unsolved" {
  with_report(report => {
    expect report.summary() == """
      Lift
      angle\\speed  0.3        0.8
      12           1.4 | 0.9
      16           0.8

      Drag
      angle\\speed  0.3          0.8
      12           0.01 | 0.01
      16           0.01

      Disagreements
      run  speed  angle  lift  drag  approach
      0    0.3    12     1.4   0.01  from a cold start
      4    0.3    12     0.9   0.01  down from angle 16

      Unsolved (speed,angle): 0.8,12 0.8,16
      Solved 2 of 4 cases in 6 runs, with 1 disagreement.

      """
  })
}

test "a halfway case is among the disagreements, and so is one that differs in drag alone" {
  var ledger = Ledger()
  low = add_run(edit ledger, at(1, 0), none, :settled(Answer { lift: 1, drag: 0.02 }))
  rising = add_run(edit ledger, at(1, 1), low, lift_of(1.2))
  high = add_run(edit ledger, at(1, 2), rising, lift_of(0.8))
  falling = add_run(edit ledger, at(1, 1), high, lift_of(0.9))
  _ = add_run(edit ledger, at(1, 0), falling, :settled(Answer { lift: 1, drag: 0.03 }))

  grid = grid_of("1", "0,2")
  report = Report { ledger, grid, tolerance: Tolerance { lift: 0.01, drag: 0.001 } }
  expect report.csv(:lift) == "angle\\speed,1\n0,1 | 1\n2,0.8\n"
  expect report.csv(:drag) == "angle\\speed,1\n0,0.02 | 0.03\n2,0.01\n"
  expect report.csv(:disagreements) == """
    run,speed,angle,on_grid,approach,outcome,lift,drag,chain
    0,1,0,yes,from a cold start,settled,1,0.02,0
    4,1,0,yes,down from angle 1,settled,1,0.03,0 > 1 > 2 > 3 > 4
    1,1,1,no,up from angle 0,settled,1.2,0.01,0 > 1
    3,1,1,no,down from angle 2,settled,0.9,0.01,0 > 1 > 2 > 3

    """
  expect report.summary().ends_with("with 2 disagreements.\n")
}

test "a withdrawn run names its nearest mark, and one that never settled keeps its outcome" {
  with_marks([(3, `too low, see "notes"`), (0, "wrong mesh")], report => {
    expect report.csv(:runs) == """
      run,speed,angle,on_grid,approach,outcome,lift,drag,chain
      0,0.3,12,yes,from a cold start,withdrawn: wrong mesh,,,0
      1,0.3,16,yes,up from angle 12,diverged,,,0 > 1
      2,0.3,14,no,up from angle 12,withdrawn with run 0,,,0 > 2
      3,0.3,16,yes,up from angle 14,"withdrawn: too low, see ""notes\"\"\",,,0 > 2 > 3
      4,0.3,12,yes,down from angle 16,withdrawn with run 3,,,0 > 2 > 3 > 4
      5,0.8,12,yes,up from speed 0.3,hasn't finished,,,0 > 5

      """
  })
}

test "withdrawn runs are in no cell or disagreement, and the summary lists the marks by number" {
  with_marks([(4, "too low"), (2, "wrong mesh")], report => {
    expect report.csv(:lift) == "angle\\speed,0.3,0.8\n12,1.4,\n16,,\n"
    expect report.csv(:disagreements).count("\n") == 1
    expect report.summary().ends_with("""
      16

      Withdrawn run 2 at 0.3,14: wrong mesh
      Withdrawn run 4 at 0.3,12: too low
      Unsolved (speed,angle): 0.3,16 0.8,12 0.8,16
      Solved 1 of 4 cases in 6 runs, with 0 disagreements.

      """)
  })
}

test "a withdrawn run's ancestry still has its chain and its values" {
  with_marks([(3, "wrong mesh")], report => {
    expect report.ancestry(at(0.3, 16)) == """
      Run 1, up from angle 12, diverged.

      Run 3, up from angle 14, withdrawn: wrong mesh.
      run  speed  angle  lift  drag  approach
      0    0.3    12     1.4   0.01  from a cold start
      2    0.3    14     1.5   0.01  up from angle 12
      3    0.3    16     0.8   0.01  up from angle 14

      """
  })
}
