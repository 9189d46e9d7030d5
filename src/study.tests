// These tests run the real main, in folders that it doesn't have to itself.
import exec { Script }
import json
import sockets
import tasks
import server/scenarios {
  CommandResult, HostProcess, main_host, read_file, remove_file, run_command, start_command, wait,
  write_file,
}
import ./fake_solver { LicenseServer, Seats, with_licenses }
import ./helpers { answer_lines, output_of }
import ./machine { saved, saved_column, solve, with_machine }
import ./single_case { settled_in, solve_printing }

with scenarios, LicenseServer = Seats {}

// A first sweep, and the files that it finds.

test "a first sweep refuses a folder where it would replace a table or a log" {
  (name, text) = each(("lift.csv", "angle,tunnel\n0,0.21\n"), ("logs/0.out", "tunnel log\n"))
  with_machine(() => {
    write_file("wing/{name}", text)
    result = solve_printing(output_of("1e-7"))
    expect saved(name) == text
    expect result.exit_code == 1 and result.stdout == "" and result.stderr.contains(name)
  })
}

test "other files are no obstacle to a first sweep" {
  with_machine(() => {
    write_file("wing/tunnel.csv", "angle,tunnel\n0,0.21\n")
    write_file("wing/mesh/lift.csv", "mine\n")
    result = solve_printing(output_of("1e-7"))
    expect result.exit_code == 0 and result.stdout == settled_in("1 run")
  })
}

table Belonging | path: Str           | is_obstacle: Bool {
  lift          | "lift.csv"          | true
  drag          | "drag.csv"          | true
  runs          | "runs.csv"          | true
  disagreements | "disagreements.csv" | true
  output_log    | "logs/0.out"        | true
  error_log     | "logs/1.err"        | true
  hidden_log    | "logs/.keep"        | true
  solution      | "runs/0/solution"   | true
  run_notes     | "runs/notes"        | true
  tunnel        | "tunnel.csv"        | false
  nested_table  | "mesh/lift.csv"     | false
  nested_log    | "mesh/logs/0.out"   | false
}

type Belongings = List<Belonging> where it.size <= 3

// A sweep that's killed as it begins may leave a journal with no event.
type Leftover = no_journal | empty_journal | torn_journal

fn whole_disk() -> (Map<Text, List<u8>>, Map<Text, Bool>) {
  main_host().edit_disk(disk => (disk.files, disk.folders))
}

test "a first sweep harms nothing that it finds, and is only refused for what's in its way" (
  belongings: Belongings,
  are_empty: Bool,
  has_empty_folders: Bool,
  leftover: Leftover,
) {
  with_machine(() => {
    Exec.register("cfd", Script { steps: [:stdout("residual 0\nlift 1\ndrag 1\n")] })
    text = if are_empty { "" } else { "mine" }
    for belonging in belongings { write_file("wing/{belonging.path}", text) }
    if has_empty_folders {
      main_host()
        .edit_disk(disk => for name in ["logs", "runs"] { disk.folders["wing/{name}"] = true })
    }

    if leftover is :empty_journal { write_file("wing/journal.jsonl", "") }
    if leftover is :torn_journal { write_file("wing/journal.jsonl", `{"event":"swe`) }

    before = whole_disk()
    result = run_command("run wing --solver cfd --speeds 1 --angles 0,1")
    for belonging in belongings { expect read_file("wing/{belonging.path}") == text }

    obstacles = belongings.filter(each => each.is_obstacle)
    if obstacles.is_empty() {
      expect result.exit_code == 0
    } else {
      expect result.exit_code == 1 and result.stdout == "" and whole_disk() == before
      expect obstacles.any(
        each => result.stderr.contains("wing/{each.path.trim_suffix("/solution")}")
      )
    }
  })
}

// A journal that has lost some runs.

test "a sweep whose journal has been lost is refused as a first one" {
  with_licenses(1, () => {
    _ = solve("--speeds 1 --angles 0")
    remove_file("wing/journal.jsonl")
    expect solve("--speeds 1 --angles 0") == CommandResult {
      exit_code: 1,
      stderr: "neighbor: \"wing/lift.csv\" is in the way of a first sweep, so move it or use a new folder\n",
    }
  })
}

test "a sweep is refused if its journal has been put back to before some runs" {
  with_licenses(1, () => {
    _ = solve("--speeds 1 --angles 0")
    earlier = saved("journal.jsonl")
    _ = solve("--speeds 1 --angles 0,2")
    write_file("wing/journal.jsonl", earlier)
    result = solve("--speeds 1 --angles 0,4")
    expect result.exit_code == 1 and result.stderr.ends_with("isn't in the journal\n")
    expect saved("journal.jsonl") == earlier
  })
}

// The folder that the latest sweep keeps its solutions in, from wing/ on.
fn latest_sweep_folder() -> Text {
  journal = saved("journal.jsonl")
  line = journal.lines().last_where(each => each.contains("batch")) else panic("a sweep has begun")
  "runs/{json.parse(line).at("batch").text()}"
}

test "a run isn't started if its log or its folder is already there" {
  is_log = each(true, false)
  with_licenses(1, () => {
    _ = solve("--speeds 1 --angles 0")

    // A sweep's folder has no name until it begins, so the file is planted during run 1.
    process = start_command("run wing --solver cfd --speeds 1 --angles 0,2")
    wait(5s)
    planted = if is_log { "logs/2.out" } else { "{latest_sweep_folder()}/2/solution" }
    write_file("wing/{planted}", "from another sweep")

    expect process.wait_for_exit(1m) == 1 and LicenseServer.checkouts() == 2
    expect process.stderr().ends_with("{planted.trim_suffix("/solution")}\" isn't in the journal\n")
    expect saved(planted) == "from another sweep"
  })
}

// A folder that's replaced while its solvers are still at work.

// Its lift and its solution are the time when it started, and its drag is its seed's solution.
fn stamping_solver(makes_folder: Bool = false) -> u8 {
  arguments = Env.args()
  stamp = Clock.now().seconds() % 1_000_000
  (exit_code, _) = sockets.until_signal([:term], 1h, () => tasks.uncanceled(1h, () => {
    {
      seed = if arguments.size > 3 { io.read_text("{arguments[3]}/solution") } else { "0" }
      _ = tasks.sleep(if io.exists("slow") { 10m } else { 2s })
      if makes_folder { io.make_folders("{arguments[2]}", durable: false) }

      // Like a shell script, it goes on if its folder has gone.
      io.save(
        "{arguments[2]}/solution",
        "{stamp}",
        durable: false,
      ) catch io.Error { reason: :missing, .. } {}
      io.write_stdout("residual 0\nlift {stamp}\ndrag {seed}\n")
      u8(0)
    } catch _ {
      1
    }
  }))

  exit_code
}

fn sweep_of(folder: Str, last_angle: Int) -> Text {
  "run {folder} --solver cfd --speeds 1 --angles 0:{last_angle}:1 --check off --grace 1h"
}

fn copy_folder(from: Str, to: Str) {
  for path, bytes in whole_disk().0 {
    if path.strip_prefix("{from}/") is some(below) { write_file("{to}/{below}", bytes) }
  }
}

fn move_wing(to: Str) {
  main_host().run_function(() => io.rename("wing", "./{to}") catch e { panic("{e}") })
}

fn delete_wing() {
  main_host().run_function(() => io.remove_tree("wing") catch e { panic("{e}") })
}

// Each angle has to have grown from the solution of the angle before it.
fn expect_true_seeds(folder: Str) {
  lifts = saved_column("lift.csv", "1", folder)
  expect saved_column("drag.csv", "1", folder) == ["0"] + lifts[..lifts.size - 1]
}

type Angle = Int where 0 <= it <= 2

// A slow sweep's folder is moved or deleted. A copy from before that sweep may then take its place.
data Replacement { is_killed: Bool, is_moved: Bool, is_copy: Bool, last_angle: Angle }
type Replacements = List<Replacement> where 1 <= it.size <= 2

// Returns the slow sweep, whose solver is still at work.
fn Replacement.carry_out(self, round: Int) -> HostProcess {
  copy_folder("wing", "copy{round}")
  write_file("slow", "")
  process = start_command(sweep_of("wing", 9))
  wait(2s)
  remove_file("slow")
  if @is_killed { process.signal(:kill) }

  if @is_moved { move_wing("old{round}") } else { delete_wing() }
  if @is_copy { copy_folder("copy{round}", "wing") }
  process
}

test "a folder's solutions and tables are safe from the sweeps that had its name before" (
  replacements: Replacements,
  makes_folder: Bool,
) {
  with_machine(solver: () => stamping_solver(makes_folder), () => {
    expect run_command(sweep_of("wing", 0)).exit_code == 0

    var old_sweeps = List<HostProcess>()
    for round, replacement in replacements {
      old_sweeps.push(replacement.carry_out(round))
      expect run_command(sweep_of("wing", replacement.last_angle)).exit_code == 0
    }

    lifts = saved_column("lift.csv", "1")
    wait(11m)
    expect old_sweeps.all(process => process.exit_code() is some(1 | 137))
    expect saved_column("lift.csv", "1") == lifts

    expect run_command(sweep_of("wing", 3)).exit_code == 0
    expect_true_seeds("wing")
  })
}

// Folders from older versions.

test "an older journal keeps its outcomes, even for a run that printed no residual" {
  with_machine(() => {
    write_file("wing/logs/0.out", "Residual: 1e-7\n{answer_lines}")
    write_file(
      "wing/journal.jsonl",
      [
        `{"event":"started","run":0,"attempt":{"point":"0.4,0"}}`,
        `{"event":"ended","run":0,"outcome":{"failed":"not_converged"}}`,
        "",
      ].join("\n"),
    )
    expect solve("--speeds 0.4 --angles 0").exit_code == 3
    expect run_command("ancestry wing 0.4,0").stdout
      == "Run 0, from a cold start, ended without converging.\n"
  })
}

test "a folder carries on from an older version's runs and its own, even if it's moved or copied" {
  is_moved = each(false, true)
  with_machine(solver: () => stamping_solver(), () => {
    write_file("wing/runs/0/solution", "7")
    write_file(
      "wing/journal.jsonl",
      [
        `{"event":"sweep","solver":"cfd","residual":0.000001,"grid":{"speeds":"1","angles":"0"},"tolerance":{"lift":0.01,"drag":0.001}}`,
        `{"event":"started","run":0,"attempt":{"point":"1,0"}}`,
        `{"event":"ended","run":0,"outcome":{"settled":{"lift":7,"drag":0}}}`,
        "",
      ].join("\n"),
    )

    // The second sweep has nothing to run.
    for last_angle in [1, 1, 2] {
      expect run_command(sweep_of("wing", last_angle)).exit_code == 0
    }

    if is_moved { move_wing("other") } else { copy_folder("wing", "other") }
    expect run_command(sweep_of("other", 3)).stderr == "run 3 at 1,3 from run 2 settled\n"
    expect_true_seeds("other")
  })
}

// Its lift is one more than its seed's solution.
fn counting_solver() -> u8 {
  {
    seed = io.read_text("{Env.args()[3]}/solution").to_int() else panic("a solution is a number")
    io.write_stdout("residual 1e-7\nlift {seed + 1}\ndrag 0.1\n")
  } catch _ {
    return 1
  }

  0
}

test "seeds are found in both layouts of runs/, and a new sweep's folder is recorded as before" {
  with_machine(solver: counting_solver, () => {
    write_file("wing/runs/0/solution", "10")
    write_file("wing/runs/sweep-00000000000000ab/1/solution", "20")
    write_file(
      "wing/journal.jsonl",
      [
        `{"event":"sweep","solver":"cfd","residual":0.000001,"grid":{"speeds":"0.4","angles":"0"},"tolerance":{"lift":0.01,"drag":0.001}}`,
        `{"event":"started","run":0,"attempt":{"point":"0.4,0"}}`,
        `{"event":"ended","run":0,"outcome":{"settled":{"lift":10,"drag":0.1}}}`,
        `{"event":"sweep","solver":"cfd","residual":0.000001,"grid":{"speeds":"0.4","angles":"0,2"},"tolerance":{"lift":0.01,"drag":0.001},"batch":"sweep-00000000000000ab"}`,
        `{"event":"started","run":1,"attempt":{"point":"0.4,2","seed":0}}`,
        `{"event":"ended","run":1,"outcome":{"settled":{"lift":20,"drag":0.1}}}`,
        "",
      ].join("\n"),
    )

    result = run_command("run wing --solver cfd --speeds 0.4 --angles -2:4:2 --check off")
    expect result.exit_code == 0 and result.stdout == """
      Lift
      angle\\speed  0.4
      -2           11
      0            10
      2            20
      4            21

      Drag
      angle\\speed  0.4
      -2           0.1
      0            0.1
      2            0.1
      4            0.1

      Solved 4 of 4 cases in 4 runs, with 0 disagreements.

      """
    expect saved("journal.jsonl").lines()[6].contains(`,"batch":"sweep-`)
  })
}
