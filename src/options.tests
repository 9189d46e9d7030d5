// Each test gives the real main an option, and looks for its effect on either side of its value.
import exec { Script, ScriptStep }
import io
import system
import server/scenarios { run_command }
import ./helpers { output_of }
import ./machine { saved_column, solve, with_machine }

with scenarios

// Runs a sweep whose solver prints `output(angle, folder, has_seed)`, and gives `check` its
// summary.
fn sweep_with(options: Str, output: concurrent fn(Str, Str, Bool) -> Text, check: fn(Str)) {
  with_machine(solver: () => print_output(output), () => {
    check(run_command("run wing --solver cfd {options}").stdout)
  })
}

fn print_output(output: fn(Str, Str, Bool) -> Text) -> u8 {
  arguments = Env.args()
  io.write_stdout(output(arguments[1], arguments[2], arguments.size > 3)) catch _ { return 1 }
  0
}

fn settling(lift: Str, drag: Str) -> Text { "residual 0\nlift {lift}\ndrag {drag}\n" }

// Sweeps a single case, and expects what came of it and how many seconds that took.
fn expect_outcome(options: Str, script: Script, outcome: Str, seconds: Int = 0) {
  with_machine(() => {
    Exec.register("cfd", script)
    started = Clock.monotonic()
    _ = run_command("run wing --solver cfd --speeds 1 --angles 0 {options}")
    expect saved_column("runs.csv", "outcome") == [outcome]
    expect (Clock.monotonic() - started).seconds() == seconds
  })
}

// Sweeps a single case whose solver prints these residuals, and then its answer.
fn expect_verdict(options: Str, residuals: Str, outcome: Str) {
  expect_outcome(options, Script { steps: [:stdout(output_of(residuals))] }, outcome)
}

test "lift and drag each have their own tolerance" {
  (options, lift, drag, agrees) = each(
    ("", "0.01", "0.001", true),
    ("", "0.011", "0.001", false),
    ("", "0.01", "0.0011", false),
    ("--lift-tolerance 0.2 --drag-tolerance 0.03", "0.2", "0.03", true),
    ("--lift-tolerance 0.2 --drag-tolerance 0.03", "0.21", "0.03", false),
    ("--lift-tolerance 0.2 --drag-tolerance 0.03", "0.2", "0.031", false),
  )
  sweep_with(
    "--speeds 1 --angles 0,1 {options}",
    (_, _, has_seed) => if has_seed { settling(lift, drag) } else { settling("0", "0") },
    summary => {
      expect summary.contains("Disagreements") == not agrees
      expect run_command("report wing").stdout == summary
    },
  )
}

test "every --from is started cold, in place of the easiest case" {
  (options, angles) = each(("", "0"), ("--from 1,2", "2"), ("--from 1,3 --from 1,1", "3 1"))
  sweep_with(
    "--speeds 1 --angles 0:3:1 {options}",
    (_, _, _) => settling("1", "1"),
    _ => {
      approaches = saved_column("runs.csv", "approach")
      all = saved_column("runs.csv", "angle")
      cold = List.filled_by(all.size, id => id).filter(id => approaches[id] == "from a cold start")
      expect cold.map(id => all[id]).join(" ") == angles
    },
  )
}

test "--check chooses the sides that a case is approached from" {
  (options, runs) = each(("", 9), ("--check all", 9), ("--check angles", 6), ("--check off", 4))
  sweep_with(
    "--speeds 1,2 --angles 0,1 {options}",
    (_, _, _) => settling("1", "1"),
    _ => { expect saved_column("runs.csv", "run").size == runs },
  )
}

test "--branches limits how many of a case's answers seed its neighbor" {
  (options, branches) = each(("", 2), ("--branches 1", 1), ("--branches 3", 3))

  // The lift is the run's own number, so no two answers agree.
  sweep_with(
    "--speeds 1 --angles 0,1 {options}",
    (_, folder, _) => settling(folder.cut_last('/').1 else folder, "1"),
    _ => {
      expect saved_column("runs.csv", "angle").count(angle => angle == "1") == branches
    },
  )
}

test "--halvings limits how often a failed step is halved" {
  (options, angles) = each(("", "8 4 2 1"), ("--halvings 0", "8"), ("--halvings 1", "8 4"))
  sweep_with(
    "--speeds 1 --angles 0,8 {options}",
    (angle, _, _) => if angle == "0" { settling("1", "1") } else { "residual nan\n" },
    _ => {
      expect saved_column("runs.csv", "angle").join(" ") == "0 {angles} 8"
    },
  )
}

test "--residual is what the last residual has to meet" {
  (options, residuals, outcome) = each(
    ("", "1e-6", "settled"),
    ("", "1.1e-6", "ended without converging"),
    ("--residual 0.5", "0.5", "settled"),
    ("--residual 0.5", "0.51", "ended without converging"),
  )
  expect_verdict(options, residuals, outcome)
}

test "--blow-up is how far a residual may grow" {
  (options, residuals, outcome) = each(
    ("", "1 10000 0", "settled"),
    ("", "1 10001 0", "diverged"),
    ("--blow-up 5", "1 5 0", "settled"),
    ("--blow-up 5", "1 5.1 0", "diverged"),
  )
  expect_verdict("--warm-up 0 {options}", residuals, outcome)
}

test "--patience is how long a residual may stay level" {
  (options, patience) = each(("", 200), ("--patience 4", 4))
  (extra, outcome) = each((0, "settled"), (1, "stalled"))
  expect_verdict("--warm-up 0 {options}", "1 ".repeat(patience + extra) + "0", outcome)
}

test "--warm-up is how many residuals aren't judged" {
  (options, warm_up) = each(("", 10), ("--warm-up 3", 3))
  (extra, outcome) = each((0, "settled"), (1, "diverged"))
  expect_verdict(options, "1 ".repeat(warm_up + extra) + "1e9 0", outcome)
}

test "--time-limit stops a run, and there's none without it" {
  steps: List<ScriptStep> = [:sleep(10m), :stdout(settling("1", "1"))]
  (options, outcome, seconds) =
    each(("", "settled", 600), ("--time-limit 7s", "ran out of time", 7))
  expect_outcome(options, Script { steps }, outcome, seconds)
}

test "--grace is how long a stopped run has to exit" {
  script = Script { steps: [:stdout("residual -1\n"), :sleep(1h)], ignores_signals: true }
  (options, seconds) = each(("", 30), ("--grace 4s", 4))
  expect_outcome(options, script, "printed a negative or unreadable residual", seconds)
}

test "a wrong option is refused before anything runs" {
  with_machine(() => {
    for option in [
      "--licenses 0",
      "--licenses 1001",
      "--from 1,5",
      "--from 1",
      "--lift-tolerance -1",
      "--residual 0",
      "--residual inf",
      "--blow-up 1",
      "--patience 0",
      "--branches 0",
      "--halvings -1",
      "--time-limit 0s",
      "--grace -1s",
      "--speeds 2:1:1",
    ] {
      expect solve("--speeds 1 --angles 0 {option}").exit_code == 2
    }
  })
}
