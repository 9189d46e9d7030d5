import exec { Script, ScriptStep }
import server/scenarios { power_loss, run_command, set_disk_fault, start_command, wait }
import ./helpers { impatient }
import ./ledger { Attempt }
import ./machine { saved, with_machine }
import ./study { Study, SweepFolder }

with scenarios

data Options is cli.Cli { solver: cli.Setting, cancel_after: Duration = 24h }

// Runs one case, and prints what came of it and how many seconds that took. The whole outcome goes
// to standard error.
fn run_one() -> u8 {
  options = cli.read<Options>("test") catch e { return cli.report(e) }
  solver = Solver { program: options.solver, criteria: impatient, time_limit: 1m, grace: 20s }
  attempt = Attempt { point: grid.Point { speed: 0.5, angle: -2 }, seed: none }
  job = Job(Study { top: "wing" }, [SweepFolder { first_run: 0, name: "sweep" }], 0, attempt)
  started = Clock.monotonic()
  outcome = tasks.cancel_when(
    () => solver.run(job),
    () => { _ = tasks.sleep(options.cancel_after) },
  ) catch e {
    Console.print("{e}")
    return 1
  }

  io.print_error("{outcome}")
  Console.print("{outcome.describe()} after {(Clock.monotonic() - started).seconds()}s")
  0
}

fn expect_run(script: Script, expected: Str, arguments: Str = "") {
  with_machine(program: run_one, () => {
    Exec.register("cfd", script)
    expect run_command("--solver cfd {arguments}").stdout == "{expected}\n"
  })
}

const converges: ScriptStep = :stdout("residual 1e-7\nlift 0.5\ndrag 0.01")
const blows_up: ScriptStep = :stdout("residual nan\n")

test "a line may arrive in pieces, and the last needs no newline" {
  steps: List<ScriptStep> = [:stdout("residual 1e"), :sleep(5s), :stdout("-7\nlift 1\ndrag 1")]
  expect_run(Script { steps }, "settled after 5s")
}

test "a solver that fails after converging hasn't settled" {
  expect_run(Script { steps: [converges], code: 4 }, "exited with code 4 after 0s")
}

test "a line that a crash cut short doesn't hide the crash" {
  expect_run(Script { steps: [:stdout("residual 1e")], code: 4 }, "exited with code 4 after 0s")
}

test "a stopped run hasn't settled, even if it goes on to exit cleanly" {
  script = Script { steps: [converges, :sleep(70s)], ignores_signals: true }
  expect_run(script, "ran out of time after 70s")
}

test "a hopeless run is stopped at once" {
  expect_run(Script { steps: [:sleep(2s), blows_up, :sleep(1h)] }, "diverged after 2s")
}

test "a run that ignores the stop isn't over until it has been killed" {
  expect_run(Script { steps: [blows_up, :sleep(1h)], ignores_signals: true }, "diverged after 20s")
}

test "a run that hangs is stopped at its time limit, even if it has converged" {
  expect_run(Script { steps: [converges, :sleep(1h)] }, "ran out of time after 60s")
}

test "an interrupted run still gets its time to exit" {
  script = Script { steps: [converges, :sleep(1h)], ignores_signals: true }
  expect_run(script, "was interrupted after 23s", "--cancel-after 3s")
}

test "a solver that can't start isn't a failed case" {
  expect_run(Script { runnable: false }, "can't run cfd: it isn't a program")
}

// More than a pipe holds.
fn flood() -> Text { "x".repeat(300_000) }

test "what a stopped run prints is logged, and neither holds it up nor changes its outcome" {
  steps: List<ScriptStep> = [:sleep(65s), :stdout("{flood()}\n"), blows_up]
  with_machine(program: run_one, () => {
    Exec.register("cfd", Script { steps, ignores_signals: true })
    expect run_command("--solver cfd").stdout == "ran out of time after 65s\n"
    expect saved("logs/0.out") == "{flood()}\nresidual nan\n"
  })
}

test "a full disk isn't a failed case, and the solver still gets its time to exit" {
  steps: List<ScriptStep> = [:sleep(2s), converges, :stdout(flood()), :sleep(5s)]
  with_machine(program: run_one, () => {
    Exec.register("cfd", Script { steps, ignores_signals: true })
    process = start_command("--solver cfd")
    wait(1s)
    set_disk_fault(:full)
    expect process.wait_for_exit(5s) is none and process.wait_for_exit(2s) == 1
    expect process.stdout() == "\"wing/logs/0.out\": the disk is full\n"
  })
}

// It does as `rm -r "$3"; cp -r "$4" "$3"` would.
fn replace_folder() -> u8 {
  folder: Path = "{Env.args()[2]}"
  {
    io.remove(folder, durable: false)
    io.make_folders(folder, durable: false)
    io.save("{folder}/solution", "solved", durable: false)
    io.write_stdout("residual 0\nlift 1\ndrag 1\n")
  } catch _ {
    return 1
  }

  0
}

test "a solution survives a power cut, even if the solver made its folder afresh" {
  with_machine(program: run_one, solver: replace_folder, () => {
    expect run_command("--solver cfd").stdout == "settled after 0s\n"
    power_loss()
    expect saved("runs/sweep/0/solution") == "solved"
  })
}

type Line = converged | unconverged | lift(u8) | drag(u8) | chatter
type Lines = List<Line> where it.size <= 6
type Cuts = List<u8> where it.size <= 4

fn Line.text(self) -> Text {
  match self {
    :converged => "residual 1e-7"
    :unconverged => "residual 1e-5"
    :lift(value) => "lift {value}"
    :drag(value) => "drag {value}"
    :chatter => "x".repeat(70_000)
  }
}

test "the monitor gets every line, however the output is cut into pieces" (
  lines: Lines,
  cuts: Cuts,
  has_carriage_returns: Bool,
) {
  // Most such runs settle, and the lines that follow these three change their answer.
  all = [Line.converged, :lift(1), :drag(1)] + lines
  var monitor = Monitor(impatient)
  for line in all { monitor.read(line.text()) }

  var rest = all.map(line => line.text()).join(if has_carriage_returns { "\r\n" } else { "\n" })
  var steps = List<ScriptStep>()
  for cut in cuts {
    size = min(cut % 32, rest.size)
    steps += [:stdout(rest[..size]), :sleep(150ms)]
    rest = rest[size..]
  }

  steps.push(:stdout(rest))
  with_machine(program: run_one, () => {
    Exec.register("cfd", Script { steps })
    expect run_command("--solver cfd").stderr == "{monitor.outcome(:clean)}\n"
  })
}
