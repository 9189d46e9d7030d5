// These tests run the real main, on a wing whose step from angle 0 to angle 2 goes wrong.
import io
import system
import tasks
import server/scenarios {
  CommandResult, check_concurrent, power_loss, read_file, run_command, start_command, wait,
  write_file,
}
import ./machine { saved, with_machine }

with scenarios

// The lift is the angle, and 10 more if the step from 0 to 2 is in the run's chain.
fn solver() -> u8 {
  arguments = Env.args()
  angle = arguments[1].to_int() else panic("the angles are whole")
  _ = tasks.sleep(10s)
  {
    seed = if arguments.size > 3 { io.read_text("{arguments[3]}/state") } else { "" }
    is_bad = seed.ends_with("true") or (seed == "0 false" and angle == 2)
    io.save("{arguments[2]}/state", "{angle} {is_bad}", durable: false)
    io.write_stdout("residual 1e-7\nlift {angle + 10 * Int(is_bad)}\ndrag 0.1\n")
  } catch _ {
    return 1
  }

  0
}

const sweep = "run wing --solver cfd --speeds 0.4 --angles 0,2,4"
const withdraw_1 = `withdraw wing 1 --reason "wrong mesh"`

const first_summary = """
  Lift
  angle\\speed  0.4
  0            0 | 10
  2            12
  4            14

  Drag
  angle\\speed  0.4
  0            0.1 | 0.1
  2            0.1
  4            0.1

  Disagreements
  run  speed  angle  lift  drag  approach
  0    0.4    0      0     0.1   from a cold start
  3    0.4    0      10    0.1   down from angle 2

  Solved 3 of 3 cases in 6 runs, with 1 disagreement.

  """

fn with_swept_wing(scene: fn()) {
  with_machine(solver: solver, () => {
    expect run_command(sweep).stdout == first_summary
    scene()
  })
}

fn sheets() -> List<Text> {
  ["lift", "drag", "runs", "disagreements"].map(name => saved("{name}.csv"))
}

fn files() -> List<Text> { sheets() + [saved("journal.jsonl")] }

fn printing(stdout: Str) -> CommandResult { CommandResult { stdout } }

test "bad runs are withdrawn, the next sweep goes around them, and one is restored" {
  with_swept_wing(() => {
    expect run_command(`withdraw wing 2 --reason 'lift too high, see "notes"'`) == printing("""
      Withdrew 2 answers.

      Lift
      angle\\speed  0.4
      0            0 | 10
      2            12
      4

      Drag
      angle\\speed  0.4
      0            0.1 | 0.1
      2            0.1
      4

      Disagreements
      run  speed  angle  lift  drag  approach
      0    0.4    0      0     0.1   from a cold start
      3    0.4    0      10    0.1   down from angle 2

      Withdrawn run 2 at 0.4,4: lift too high, see "notes"
      Unsolved (speed,angle): 0.4,4
      Solved 2 of 3 cases in 6 runs, with 1 disagreement.

      """)

    expect run_command(withdraw_1) == printing("""
      Withdrew 3 answers.

      Lift
      angle\\speed  0.4
      0            0
      2
      4

      Drag
      angle\\speed  0.4
      0            0.1
      2
      4

      Withdrawn run 1 at 0.4,2: wrong mesh
      Withdrawn run 2 at 0.4,4: lift too high, see "notes"
      Unsolved (speed,angle): 0.4,2 0.4,4
      Solved 1 of 3 cases in 6 runs, with 0 disagreements.

      """)
    expect saved("lift.csv") == "angle\\speed,0.4\n0,0\n2,\n4,\n"

    again = run_command(sweep)
    expect again.exit_code == 0 and again.stderr.contains("settled")
    expect again.stdout == """
      Lift
      angle\\speed  0.4
      0            0
      2            2
      4            4

      Drag
      angle\\speed  0.4
      0            0.1
      2            0.1
      4            0.1

      Withdrawn run 1 at 0.4,2: wrong mesh
      Withdrawn run 2 at 0.4,4: lift too high, see "notes"
      Solved 3 of 3 cases in 11 runs, with 0 disagreements.

      """

    expect run_command("restore wing 1") == printing("""
      Restored 3 answers.

      Lift
      angle\\speed  0.4
      0            0 | 10
      2            12 | 2
      4            4

      Drag
      angle\\speed  0.4
      0            0.1 | 0.1
      2            0.1 | 0.1
      4            0.1

      Disagreements
      run  speed  angle  lift  drag  approach
      0    0.4    0      0     0.1   from a cold start
      3    0.4    0      10    0.1   down from angle 2
      1    0.4    2      12    0.1   up from angle 0
      7    0.4    2      2     0.1   up from angle 1

      Withdrawn run 2 at 0.4,4: lift too high, see "notes"
      Solved 3 of 3 cases in 11 runs, with 2 disagreements.

      """)
    expect saved("lift.csv") == "angle\\speed,0.4\n0,0 | 10\n2,12 | 2\n4,4\n"

    expect run_command("restore wing 4")
      == CommandResult { exit_code: 1, stderr: "neighbor: run 4 has no mark of its own\n" }
    expect run_command("ancestry wing 0.4,2") == printing("""
      Run 1, up from angle 0, settled.
      run  speed  angle  lift  drag  approach
      0    0.4    0      0     0.1   from a cold start
      1    0.4    2      12    0.1   up from angle 0

      Run 4, down from angle 4, withdrawn with run 2.
      run  speed  angle  lift  drag  approach
      0    0.4    0      0     0.1   from a cold start
      1    0.4    2      12    0.1   up from angle 0
      2    0.4    4      14    0.1   up from angle 2
      4    0.4    2      12    0.1   down from angle 4

      Run 5, up from angle 0, settled.
      run  speed  angle  lift  drag  approach
      0    0.4    0      0     0.1   from a cold start
      1    0.4    2      12    0.1   up from angle 0
      3    0.4    0      10    0.1   down from angle 2
      5    0.4    2      12    0.1   up from angle 0

      Run 7, up from angle 1, settled.
      run  speed  angle  lift  drag  approach
      0    0.4    0      0     0.1   from a cold start
      6    0.4    1      1     0.1   up from angle 0
      7    0.4    2      2     0.1   up from angle 1

      Run 10, down from angle 4, settled.
      run  speed  angle  lift  drag  approach
      0    0.4    0      0     0.1   from a cold start
      6    0.4    1      1     0.1   up from angle 0
      7    0.4    2      2     0.1   up from angle 1
      8    0.4    4      4     0.1   up from angle 2
      10   0.4    2      2     0.1   down from angle 4

      """)
  })
}

test "marking a run and restoring it at once gives back the same files" {
  (run, answers) = each((0, "6 answers"), (1, "5 answers"), (3, "2 answers"), (5, "1 answer"))
  with_swept_wing(() => {
    before = sheets()
    expect run_command("withdraw wing {run} --reason x").stdout.starts_with("Withdrew {answers}.\n")
    expect run_command("restore wing {run}") == printing("Restored {answers}.\n\n{first_summary}")
    expect sheets() == before and run_command(sweep).stderr == ""
  })
}

test "a withdrawn run can be marked, and marking it again replaces its reason" {
  with_swept_wing(() => {
    _ = run_command(withdraw_1)
    for reason in ["first", "second"] {
      result = run_command("withdraw wing 2 --reason {reason}")
      expect result.stdout == "Withdrew 0 answers.\n\n" + run_command("report wing").stdout
      expect result.stdout.contains("wrong mesh\nWithdrawn run 2 at 0.4,4: {reason}\nUnsolved")
    }

    expect run_command("restore wing 2").stdout.starts_with("Restored 0 answers.\n")
    expect saved("runs.csv").count("withdrawn with run 1") == 4
  })
}

test "withdrawn results still tie a folder to its solver and its residual" {
  with_swept_wing(() => {
    _ = run_command("withdraw wing 0 --reason x")
    result = run_command("{sweep} {each("--solver other", "--residual 1e-9")}")
    expect result.exit_code == 1 and result.stderr.contains("this folder has results from")
  })
}

test "a dry run prints what would happen, and changes nothing" {
  with_swept_wing(() => {
    before = files()
    expect run_command("{withdraw_1} --dry-run") == printing("""
      Would withdraw 5 answers.

      Lift
      angle\\speed  0.4
      0            0
      2
      4

      Drag
      angle\\speed  0.4
      0            0.1
      2
      4

      Withdrawn run 1 at 0.4,2: wrong mesh
      Unsolved (speed,angle): 0.4,2 0.4,4
      Solved 1 of 3 cases in 6 runs, with 0 disagreements.

      """)
    expect files() == before

    _ = run_command(withdraw_1)
    withdrawn = files()
    expect run_command("restore wing 1 --dry-run")
      == printing("Would restore 5 answers.\n\n{first_summary}")
    expect files() == withdrawn
  })
}

test "during a sweep, only a dry run works" {
  with_swept_wing(() => {
    _ = run_command("withdraw wing 2 --reason x")
    process = start_command(sweep)
    wait(5s)
    before = files()
    for arguments in [withdraw_1, "restore wing 2"] {
      expect run_command(arguments)
        == CommandResult { exit_code: 1, stderr: "neighbor: another sweep is using this folder\n" }
      expect run_command("{arguments} --dry-run").stdout.starts_with("Would ")
    }

    expect files() == before and process.wait_for_exit(1h) == 0
  })
}

test "a refusal changes nothing, not even a torn line, and prints nothing on standard output" {
  flag = each("", "--dry-run")
  with_swept_wing(() => {
    started = `{"event":"started","run":6,"attempt":{"point":"0.4,1"}}`
    write_file("wing/journal.jsonl", "{saved("journal.jsonl")}{started}\n{started[..9]}")
    before = files()
    for (arguments, exit_code, message) in [
      ("withdraw wing -1 --reason x", 2, "whole number"),
      ("withdraw wing 1.5 --reason x", 2, "whole number"),
      ("restore wing ''", 2, "whole number"),
      ("withdraw wing 1", 2, "--reason"),
      ("withdraw wing 1 --reason ''", 2, "--reason"),
      ("withdraw wing 1 --reason ' \u{a0}'", 2, "--reason"),
      ("withdraw wing 1 --reason 'a\nb'", 2, "--reason"),
      ("withdraw wing 1 --reason 'a\u{9b}b'", 2, "--reason"),
      ("withdraw wing 7 --reason x", 1, "there's no run 7"),
      ("restore wing 99999999999999999999", 1, "there's no run 99999999999999999999"),
      ("withdraw wing 6 --reason x", 1, "run 6 never settled"),
      ("restore wing 1", 1, "run 1 has no mark of its own"),
    ] {
      result = run_command("{arguments} {flag}")
      expect result.exit_code == exit_code and result.stdout == ""
      expect result.stderr.contains(message) and files() == before
    }

    expect run_command(withdraw_1).exit_code == 0
    expect run_command("report wing").stdout.contains("wrong mesh")
  })
}

test "a folder with no sweep is refused, and is left with no journal" {
  with_swept_wing(() => {
    write_file("unused/notes", "")
    write_file("empty/journal.jsonl", "")
    folder = each("missing", "unused", "empty")
    expect run_command(
      "{each("withdraw --reason x", "restore")} {folder} 0 {each("", "--dry-run")}"
    ) == CommandResult { exit_code: 1, stderr: "neighbor: no sweep has begun in this folder\n" }
    expect (read_file("{folder}/journal.jsonl") is none) == (folder != "empty")
  })
}

test "a change is whole or absent after a kill, a power cut or a failing disk, and no file denies it" {
  is_restore = each(false, true)
  with_swept_wing(() => {
    unmarked = sheets()
    _ = run_command(withdraw_1)
    marked = sheets()
    marked_summary = run_command("report wing").stdout
    if not is_restore { _ = run_command("restore wing 1") }

    result = simulate(() => run_command(if is_restore { "restore wing 1" } else { withdraw_1 }))
    power_loss()

    summary = run_command("report wing").stdout
    is_marked = summary == marked_summary
    expect is_marked or summary == first_summary
    expected = if is_marked { marked } else { unmarked }
    for at, sheet in sheets() { expect sheet == expected[at] or sheet == "" }
    if result.exit_code == 0 or result.stdout != "" {
      expect is_marked != is_restore and sheets() == expected
    }

    expect run_command(withdraw_1).exit_code == 0 and sheets() == marked
  })
}

test "commands that overlap have the effect of one and then the other" {
  other = each("withdraw wing 3 --reason x", "restore wing 2", "restore wing 1")
  with_swept_wing(() => {
    _ = run_command("withdraw wing 2 --reason x")
    check_concurrent(withdraw_1, other, busy: ["is using this folder"])
  })
}

test "a sweep that starts along with a withdrawal never grows from the marked run" {
  with_swept_wing(() => {
    commands = [withdraw_1, "run wing --solver cfd --speeds 0.4 --angles 0:6:2"]
    results = simulate(only: [], () => tasks.map_index(2, at => run_command(commands[at])))
    expect results.all(each => each.exit_code == 0 or each.stderr.contains("is using this folder"))

    is_marked = results[0].exit_code == 0
    expect run_command("report wing").stdout.contains("Withdrawn run 1") == is_marked
    expect saved("lift.csv").contains("12") != is_marked
  })
}
