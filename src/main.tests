// These tests run the real main on a simulated machine, most of them with the solver in
// fake_solver.tests.
import exec
import io
import system
import server/scenarios { CommandResult, run_command, start_command, wait, write_file }
import ./fake_solver { LicenseServer, Seats, with_licenses }
import ./helpers { answer_lines, output_of }
import ./machine { saved, saved_column, solve, with_machine }
import ./single_case { failed_with, settled_in, solve_printing }

with scenarios, LicenseServer = Seats {}

// The folder that a run's solver was given, from wing/ on.
fn run_folder(id: Int) -> Text {
  words = Exec.calls.last_where(call => call[3].ends_with("/{id}")) else panic("the run started")
  words[3].cut_text("/wing/").1 else panic("it's in the sweep's folder")
}

// Every settled run's chain has to be the one that the solver itself saw.
fn expect_exact_chains() {
  chains = saved_column("runs.csv", "chain")
  for id, outcome in saved_column("runs.csv", "outcome") {
    if outcome != "settled" { continue }
    expect saved("{run_folder(id)}/solution").lines().last() == chains[id]
  }
}

// Filling the tables.

test "a sweep fills the tables, and keeps both sides of a hysteresis loop" {
  licenses = each(1, 3)
  with_licenses(licenses, () => {
    result = solve("--speeds 1,2 --angles 8:16:4 --licenses {licenses}")
    expect result.exit_code == 0 and result.stdout.ends_with("with 2 disagreements.\n")
    expect saved("lift.csv") == "angle\\speed,1,2\n8,1,1\n12,1 | 0.5,1 | 0.5\n16,0.5,0.5\n"
    expect saved("disagreements.csv").contains(",1,12,yes,down from angle 16,settled,0.5,0.02,")
    expect LicenseServer.peak() == licenses
    expect_exact_chains()
  })
}

test "a difficult gap is crossed by a halfway case, which is in the chain but not the table" {
  with_licenses(1, () => {
    expect solve("--speeds 2,3 --angles -2 --check off").stderr == """
      run 0 at 2,-2 from a cold start settled
      run 1 at 3,-2 from run 0 diverged
      run 2 at 2.5,-2 from run 0 settled
      run 3 at 3,-2 from run 2 settled

      """
    expect saved("lift.csv") == "angle\\speed,2,3\n-2,1,1\n"
    expect saved("runs.csv").ends_with(",0 > 2 > 3\n")
  })
}

// Its lift is the angle, and it diverges if its seed is over 2 degrees away.
fn short_step_solver() -> u8 {
  arguments = Env.args()
  angle = arguments[1].to_int() else panic("the angles are whole")
  {
    io.save("{arguments[2]}/angle", "{angle}", durable: false)
    from = if arguments.size > 3 { io.read_text("{arguments[3]}/angle").to_int() } else { none }
    if from is some(seed_angle) and (angle - seed_angle).abs() > 2 {
      io.write_stdout("residual nan\n")
    } else {
      io.write_stdout("residual 1e-7\nlift {angle}\ndrag 0.1\n")
    }
  } catch _ {
    return 1
  }

  0
}

test "a step down is halved too, and a sweep that's refused leaves its results as they were" {
  with_machine(solver: short_step_solver, () => {
    result = solve("--speeds 0.4 --angles 0,4 --from 0.4,4 --check off")
    expect result.exit_code == 0 and result.stderr.contains("diverged")
    expect result.stdout == """
      Lift
      angle\\speed  0.4
      0            0
      4            4

      Drag
      angle\\speed  0.4
      0            0.1
      4            0.1

      Solved 2 of 2 cases in 4 runs, with 0 disagreements.

      """

    refused = solve("--speeds 0.4 --angles 0,4,6 --residual 1e-9")
    expect refused.exit_code == 1 and refused.stdout == "" and refused.stderr.contains("--residual")
    expect run_command("report wing") == CommandResult { stdout: result.stdout }
    expect run_command("ancestry wing 0.40,0").stdout == """
      Run 1, down from angle 4, diverged.

      Run 3, down from angle 2, settled.
      run  speed  angle  lift  drag  approach
      0    0.4    4      4     0.1   from a cold start
      2    0.4    2      2     0.1   down from angle 4
      3    0.4    0      0     0.1   down from angle 2

      """
  })
}

test "a range whose step is too long is its first case alone, which a crash leaves unsolved" {
  with_machine(() => {
    Exec.register("cfd", exec.Script { steps: [:stdout(output_of("1e-7"))], code: 4 })
    expect solve("--speeds 0.4 --angles 0:2:10") == failed_with("exited with code 4")
  })
}

// Stopping solvers.

test "stopped runs that are slow to exit keep their licenses, in any order of events" {
  with_licenses(2, () => {
    result =
      simulate(only: [], () => solve("--speeds 2,3,9 --angles 0,2 --halvings 1 --licenses 2"))
    expect result.exit_code == 3 and result.stdout.contains("Unsolved (speed,angle): 9,0 9,2\n")
    expect LicenseServer.peak() == 2 and LicenseServer.in_use() == 0
    expect_exact_chains()
  })
}

test "a signal stops the solvers, waits for them, and saves what's known" {
  with_licenses(2, () => {
    process = start_command("run wing --solver cfd --speeds 1 --angles -2:2:2 --licenses 2")
    wait(15s)
    process.signal(:term)
    expect process.wait_for_exit(5s) is none and LicenseServer.in_use() == 2
    expect process.wait_for_exit(5s) == 143 and LicenseServer.in_use() == 0
    expect saved("lift.csv") == "angle\\speed,1\n-2,\n0,1\n2,\n"
    expect saved("runs.csv").count("was interrupted") == 2
  })
}

test "a second Ctrl-C doesn't wait for the solvers" {
  with_licenses(1, () => {
    process = start_command("run wing --solver cfd --speeds 1 --angles 0")
    wait(5s)
    process.signal(:int)
    expect process.wait_for_exit(1s) is none
    process.signal(:int)
    expect process.wait_for_exit(1s) == 130
    expect run_command("ancestry wing 1,0").stdout == "Run 0, from a cold start, hasn't finished.\n"
  })
}

// Faults that have nothing to do with a case.

test "a missing solver ends the sweep" {
  with_licenses(1, () => {
    Exec.only_scripts = true
    result = solve("--speeds 1,2 --angles 0")
    expect result.exit_code == 1
    expect result.stderr == "neighbor: run 0: can't run cfd: no such file or folder\n"
  })
}

test "a seed that has been deleted isn't passed to the solver" {
  with_licenses(1, () => {
    _ = solve("--speeds 1 --angles 0")
    write_file("copy/journal.jsonl", saved("journal.jsonl"))
    result = run_command("run copy --solver cfd --speeds 1,2 --angles 0")
    expect result.exit_code == 1 and LicenseServer.checkouts() == 1
    expect result.stderr == "neighbor: run 1: \"copy/{run_folder(0)}\": no such file or folder\n"
  })
}

test "after a fault nothing more is started, and the run in progress is still recorded" {
  with_licenses(2, () => {
    _ = solve("--speeds 1 --angles 0")
    write_file("copy/journal.jsonl", saved("journal.jsonl"))

    // The cold start takes one license, and the step from the missing seed takes the other.
    result = run_command("run copy --solver cfd --speeds 1 --angles 0:6:2 --from 1,6 --licenses 2")
    expect result.exit_code == 1 and LicenseServer.checkouts() == 2
    expect saved("lift.csv", "copy") == "angle\\speed,1\n0,1\n2,\n4,\n6,1\n"
  })
}

// More than one sweep in a folder.

test "an interrupted sweep carries on, and a finished one runs nothing" {
  with_licenses(2, () => {
    options = "--speeds 1 --angles -2:2:2 --licenses 2 --check off"
    process = start_command("run wing --solver cfd {options}")
    wait(15s)
    process.signal(:int)
    expect process.wait_for_exit(1m) == 130

    expect solve(options).stdout.contains("Solved 3 of 3 cases in 5 runs")
    expect solve(options).stderr == "" and LicenseServer.checkouts() == 5
    expect_exact_chains()
  })
}

test "no recorded result is lost to a kill, a power cut or a failing disk" {
  // A solver that's killed can't check its license in, so this test can't count them.
  with_licenses(100, () => {
    options = "--speeds 2,3 --angles 0 --licenses 2 --check off"
    first = simulate(() => solve(options))
    expect solve(options).exit_code == 0
    expect saved("lift.csv") == "angle\\speed,2,3\n0,1,1\n"
    expect_exact_chains()

    runs = saved("runs.csv")
    for line in first.stderr.lines() {
      if line.words().list() is ["run", id, ..] and line.ends_with(" settled") {
        expect runs.lines().any(row => row.starts_with("{id},") and row.contains(",settled,"))
      }
    }
  })
}

test "a case that failed is tried again with more halvings, or when asked" {
  with_licenses(1, () => {
    options = "--speeds 2,3 --angles 0"
    expect solve("{options} --time-limit 1s").exit_code == 3
    expect solve(options).exit_code == 3 and LicenseServer.checkouts() == 2
    expect solve("{options} --retry --halvings 0").stdout.contains("Solved 1 of 2")
    expect solve(options).exit_code == 0
  })
}

test "a wrapper that printed no residual is run again once it's mended, with no --retry" {
  with_machine(() => {
    first = solve_printing("Residual: 1e-7\n{answer_lines}")
    expect solve_printing(output_of("1e-7")) == CommandResult {
      stdout: settled_in("2 runs"),
      stderr: "run 1 at 0.4,0 from a cold start settled\n",
    }

    expect first == failed_with("printed no residual")
  })
}

test "results aren't mixed with those of another solver or another target" {
  with_licenses(1, () => {
    _ = solve("--speeds 1 --angles 0")
    result = solve("--speeds 1,2 --angles 0 {each("--solver other", "--residual 1e-9")}")
    expect result.exit_code == 1 and result.stderr.contains("--solver cfd --residual 0.000001")
  })
}

test "two sweeps can't share a folder" {
  with_licenses(1, () => {
    codes = simulate(
      only: [],
      () => tasks.map_index(2, _ => solve("--speeds 1 --angles 0:8:1").exit_code),
    )
    expect codes.sorted() == [0, 1]
  })
}

// Reading the results.

test "the results can be read during a sweep, and after it" {
  with_licenses(1, () => {
    expect run_command("report wing").exit_code == 1
    process = start_command("run wing --solver cfd --speeds 1 --angles 0,2")
    wait(15s)
    expect run_command("report wing").stdout.contains("Solved 1 of 2 cases in 2 runs")
    expect process.wait_for_exit(1m) == 0
    expect run_command("report wing") == CommandResult { stdout: process.stdout() }
  })
}

test "a case's ancestry shows its failures, and each step to its answer" {
  with_licenses(1, () => {
    _ = solve("--speeds 2,3 --angles -2")
    expect run_command("ancestry wing 3.0,-2").stdout == """
      Run 1, up from speed 2, diverged.

      Run 3, up from speed 2.5, settled.
      run  speed  angle  lift  drag  approach
      0    2      -2     1     0.02  from a cold start
      2    2.5    -2     1     0.02  up from speed 2
      3    3      -2     1     0.02  up from speed 2.5

      """
    expect run_command("ancestry wing 7,7").stdout == "Nothing has been run at 7,7.\n"
  })
}

test "report and ancestry name a journal that's missing, and refuse one that has no sweep" {
  arguments = each("report wing", "ancestry wing 1,0")
  with_machine(() => {
    write_file("wing/notes", "mine\n")
    expect run_command(arguments) == CommandResult {
      exit_code: 1,
      stderr: "neighbor: \"wing/journal.jsonl\": no such file or folder\n",
    }

    write_file("wing/journal.jsonl", "")
    expect run_command(arguments)
      == CommandResult { exit_code: 1, stderr: "neighbor: no sweep has begun in this folder\n" }
  })
}
