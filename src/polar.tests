import io
import system
import tasks
import server/scenarios { CommandResult, read_file, run_command, start_command, wait, write_file }
import ./answers { Tolerance }
import ./helpers { add_run, at, grid_of, lift_of, set_mark }
import ./ledger { Attempt, Ledger }
import ./machine { saved, with_machine }
import ./outcomes { Outcome }

with scenarios

const heading = "speed,angle,lift,drag,run\n"

fn polar_of(ledger: Ledger, speeds: Str, angles: Str) -> Text {
  grid = grid_of(speeds, angles)
  report = Report { ledger, grid, tolerance: Tolerance { lift: 0.01, drag: 0.001 } }
  Polar { report, speed: none }.csv()
}

test "lines rise by speed and then by angle, as numbers and not as text" {
  var ledger = Ledger()
  for point in [at(10, 10), at(9, 10), at(10, -2), at(9, -10), at(9, 9), at(9, -2)] {
    _ = add_run(edit ledger, point, none, lift_of(1))
  }

  expect polar_of(ledger, "10,9", "10,9,-2,-10") == """
    speed,angle,lift,drag,run
    9,-10,1,0.01,3
    9,-2,1,0.01,5
    9,9,1,0.01,4
    9,10,1,0.01,1
    10,-2,1,0.01,2
    10,10,1,0.01,0

    """
}

test "each answer's line is from the first to settle of the standing runs that gave it" {
  var ledger = Ledger()
  slow = ledger.start(Attempt { point: at(1, 0), seed: none })
  quick = add_run(edit ledger, at(1, 0), none, lift_of(1.4))
  _ = add_run(edit ledger, at(1, 0), quick, lift_of(1.4))
  ledger.end(slow, :settled(Answer { lift: 0.9, drag: 0.2 }))
  expect polar_of(ledger, "1", "0") == "{heading}1,0,1.4,0.01,1\n1,0,0.9,0.2,0\n"

  set_mark(edit ledger, quick, "wrong mesh")
  expect polar_of(ledger, "1", "0") == "{heading}1,0,0.9,0.2,0\n"

  set_mark(edit ledger, quick, none)
  expect polar_of(ledger, "1", "0") == "{heading}1,0,1.4,0.01,1\n1,0,0.9,0.2,0\n"
}

test "a case that's unsolved or off the grid has no line" {
  var ledger = Ledger()
  _ = add_run(edit ledger, at(1, 0), none, each(Outcome.failed(:diverged), Outcome.interrupted))
  _ = ledger.start(Attempt { point: at(1, 2), seed: none })
  _ = add_run(edit ledger, each(at(1, 1), at(2, 0)), none, lift_of(1))
  expect polar_of(ledger, "1", "0,2,4") == heading
}

test "the largest and smallest numbers are written out in full" {
  var ledger = Ledger()
  _ = add_run(edit ledger, at(9e9, -1e-9), none, :settled(Answer { lift: -9e9, drag: 1e-9 }))
  expect polar_of(ledger, "9e9", "-1e-9")
    == "{heading}9000000000,-0.000000001,-9000000000,0.000000001,0\n"
}

// The rest run the real main. A lift's last digit is that of its run's number. At speed 0.6, a run
// diverges at angle 2, or if its seed is from speed 0.4.
fn solver() -> u8 {
  arguments = Env.args()
  angle = arguments[1].to_int() else panic("the angles are whole")
  lift = "{angle + 1}.00{arguments[2].last_bytes(1)}"
  _ = tasks.sleep(10s)
  {
    if arguments[0] == "0.4" { io.save("{arguments[2]}/slow", "", durable: false) }
    has_slow_seed = arguments.size > 3 and io.exists("{arguments[3]}/slow")
    io.write_stdout(match arguments[0].text() {
      "0.4" => "residual 1e-7\nlift {lift}\ndrag 0.020\n"
      "0.5" => "residual 1e-7\nlift {lift}\ndrag 0.025\n"
      _ if angle == 2 or has_slow_seed => "residual nan\n"
      else => "residual 1e-7\nlift {lift}\ndrag 3e-2\n"
    })
  } catch _ {
    return 1
  }

  0
}

const sweep = "run wing --solver cfd --speeds 0.6,0.4 --angles 2,0,-2 --halvings 1"
const slow_lines = "0.4,-2,-1.005,0.02,5\n0.4,0,1,0.02,0\n0.4,2,3.004,0.02,4\n"
const fast_lines = "0.6,-2,-1.009,0.03,9\n0.6,0,1.003,0.03,3\n"

fn with_swept_wing(scene: fn()) {
  with_machine(solver: solver, () => {
    result = run_command(sweep)
    expect result.exit_code == 3 and result.stdout == """
      Lift
      angle\\speed  0.4     0.6
      -2           -1.005  -1.009
      0            1       1.003
      2            3.004

      Drag
      angle\\speed  0.4   0.6
      -2           0.02  0.03
      0            0.02  0.03
      2            0.02

      Unsolved (speed,angle): 0.6,2
      Solved 5 of 6 cases in 22 runs, with 0 disagreements.

      """
    scene()
  })
}

fn listing(lines: Str) -> CommandResult { CommandResult { stdout: "{heading}{lines}" } }

test "the polar has the solved cases of a sweep, and not its halfway cases" {
  with_swept_wing(() => {
    expect run_command("polar wing") == listing(slow_lines + fast_lines)
  })
}

test "--speed keeps one speed's lines, however it's spelled" {
  with_swept_wing(() => {
    for speed in ["0.6", "0.60", ".6", "+0.6", "6e-1", "0.600000000000000"] {
      expect run_command("polar wing --speed {speed}") == listing(fast_lines)
    }
  })
}

test "a speed that isn't on the grid is named, even if it has halfway cases or no grid could have it" {
  with_swept_wing(() => {
    for speed in ["0.5", "0.50", "-0.4", "0.4000000001", "1e10", "1e999", "1e-999"] {
      expect run_command("polar wing --speed {speed}")
        == CommandResult { exit_code: 1, stderr: "neighbor: speed {speed} isn't on the grid\n" }
    }
  })
}

test "a speed that isn't a number is a wrong option, with a sweep or without" {
  folder = each("wing", "missing")
  with_swept_wing(() => {
    for speed in ["fast", "''", "nan", "inf", "0.4,0.6", "0.4:0.6:0.2", "0.4x", "1e", "."] {
      expect run_command("polar {folder} --speed {speed}") == CommandResult {
        exit_code: 2,
        stderr: "neighbor: --speed must be a number (see --help)\n",
      }
    }
  })
}

test "a withdrawn run's line goes to the next run that stands, and comes back when it's restored" {
  with_swept_wing(() => {
    expect run_command(`withdraw wing 5 --reason "wrong mesh"`).stdout == """
      Withdrew 4 answers.

      Lift
      angle\\speed  0.4    0.6
      -2           -1     -1.009
      0            1      1.003
      2            3.004

      Drag
      angle\\speed  0.4   0.6
      -2           0.02  0.03
      0            0.02  0.03
      2            0.02

      Withdrawn run 5 at 0.4,-2: wrong mesh
      Unsolved (speed,angle): 0.6,2
      Solved 5 of 6 cases in 22 runs, with 0 disagreements.

      """
    expect run_command("polar wing --speed 0.4")
      == listing("0.4,-2,-1,0.02,20\n0.4,0,1,0.02,0\n0.4,2,3.004,0.02,4\n")

    _ = run_command("restore wing 5")
    expect run_command("polar wing --speed 0.4") == listing(slow_lines)
  })
}

test "the polar uses the latest sweep's grid" {
  with_swept_wing(() => {
    _ = run_command("run wing --solver cfd --speeds 0.5,0.6 --angles 0 --check off")
    expect run_command("polar wing") == listing("0.5,0,1.002,0.025,2\n0.6,0,1.003,0.03,3\n")
    expect run_command("polar wing --speed 0.5") == listing("0.5,0,1.002,0.025,2\n")
    expect run_command("polar wing --speed 0.4").exit_code == 1
  })
}

test "during a sweep, the polar has the results so far, which may be none" {
  with_machine(solver: solver, () => {
    process = start_command(sweep)
    wait(5s)
    expect run_command("polar wing") == listing("")
    wait(10s)
    expect run_command("polar wing") == listing("0.4,0,1,0.02,0\n")
    expect run_command("polar wing --speed 0.6") == listing("")
    expect process.wait_for_exit(1h) == 3
    expect run_command("polar wing") == listing(slow_lines + fast_lines)
  })
}

test "the polar is read from the journal, and mends neither a torn line nor an empty table" {
  with_swept_wing(() => {
    journal = saved("journal.jsonl") + `{"event":"mar`
    write_file("wing/journal.jsonl", journal)
    write_file("wing/lift.csv", "")
    expect run_command("polar wing") == listing(slow_lines + fast_lines)
    expect saved("journal.jsonl") == journal and saved("lift.csv") == ""
  })
}

test "a folder with no sweep has no polar" {
  with_machine(solver: solver, () => {
    write_file("unused/notes", "")
    write_file("empty/journal.jsonl", "")
    folder = each("missing", "unused", "empty")
    expect run_command("polar {folder} {each("", "--speed 0.4")}")
      == CommandResult { exit_code: 1, stderr: "neighbor: no sweep has begun in this folder\n" }
    expect (read_file("{folder}/journal.jsonl") is none) == (folder != "empty")
  })
}

// The wing stalls on its way down to angle 0, and stays stalled on its way back up.
fn stalling_solver() -> u8 {
  arguments = Env.args()
  {
    var lift = "1.4"
    if arguments.size > 3 and arguments[1] == "0" {
      lift = "0.9"
      io.save("{arguments[2]}/stalled", "", durable: false)
    }

    if arguments.size > 3 and io.exists("{arguments[3]}/stalled") { lift = "1.405" }
    io.write_stdout("residual 1e-7\nlift {lift}\ndrag 0.02\n")
  } catch _ {
    return 1
  }

  0
}

test "the polar keeps both sides of a disagreement, and leaves out an answer that only agrees" {
  with_machine(solver: stalling_solver, () => {
    result = run_command("run wing --solver cfd --speeds 0.4 --angles 0,2")
    expect result.exit_code == 0 and result.stdout == """
      Lift
      angle\\speed  0.4
      0            1.4 | 0.9
      2            1.4

      Drag
      angle\\speed  0.4
      0            0.02 | 0.02
      2            0.02

      Disagreements
      run  speed  angle  lift  drag  approach
      0    0.4    0      1.4   0.02  from a cold start
      2    0.4    0      0.9   0.02  down from angle 2

      Solved 2 of 2 cases in 4 runs, with 1 disagreement.

      """
    expect run_command("polar wing")
      == listing("0.4,0,1.4,0.02,0\n0.4,0,0.9,0.02,2\n0.4,2,1.4,0.02,1\n")
  })
}
