// Whole sweeps, whose grids, solver, interruptions and withdrawals are all drawn.
import server/scenarios { HostProcess, power_loss, run_command, start_command, wait }
import ./drawn_solver { Behaviors, Levels, Seen, Testimony, Witness }
import ./machine { saved, saved_rows, with_machine }
import ./planner { Check }

with scenarios, Witness = Testimony {}

type Few = Int where 1 <= it <= 3
data Settings { speeds: Few, angles: Few, licenses: Few, check: Check, halves: Bool, retries: Bool }

// test/killed.sh has the second Ctrl-C, since a simulated one kills the solvers outright.
type Stop = signal | signal_then_kill | kill | power_cut
type Tenths = Int where 0 <= it <= 80
type Early = Int where 0 <= it <= 4

// Each of the `toggled` runs is then withdrawn, or restored if it's marked.
data Interrupted { settings: Settings, stop: Stop, after: Tenths, toggled: Toggled }
type Toggled = List<Early> where it.size <= 3
type Interruptions = List<Interrupted> where it.size <= 2

fn Settings.speed_list(self) -> List<Text> { List.filled_by(@speeds, index => "{index + 1}") }
fn Settings.angle_list(self) -> List<Text> { List.filled_by(@angles, index => "{2 * index - 2}") }

fn Settings.start(self) -> HostProcess {
  Witness.begin_sweep(@licenses)
  start_command(
    [
      "run wing --solver cfd --warm-up 0 --patience 3 --time-limit 4s",
      "--speeds {@speed_list().join(",")} --angles {@angle_list().join(",")}",
      "--licenses {@licenses} --check {@check.name} --halvings {Int(@halves)}",
      if @retries { "--retry" } else { "" },
    ].join(" ")
  )
}

// Returns what the sweep logged.
fn Interrupted.carry_out(self) -> Text {
  process = @settings.start()
  wait(100ms * @after)
  if process.exit_code() is none {
    match @stop {
      :signal => process.signal(:int)
      :signal_then_kill => {
        process.signal(:int)
        if process.wait_for_exit(500ms) is none { process.signal(:kill) }
      }
      :kill => process.signal(:kill)
      :power_cut => {
        power_loss()
        Witness.lose_power()
      }
    }
  }

  // A sweep that's killed leaves the next one to wait for its solvers.
  expect process.wait_for_exit(if @stop is :signal { 1m } else { 100ms }) is not none
  if @stop is :signal { expect Witness.in_use_by_latest_sweep() == 0 }
  process.stderr()
}

// This comes at once after a sweep's end, while any solvers that it left are still exiting.
fn toggle_mark(id: Int, log: Str) {
  was_marked = Witness.is_marked(id)
  result =
    run_command(if was_marked { "restore wing {id}" } else { "withdraw wing {id} --reason bad" })
  if result.exit_code == 0 {
    Witness.set_marked(id, not was_marked)
  } else {
    expect result.exit_code == 1 and not was_marked and not announced(log).has(id)
  }
}

// The runs that a sweep said had settled.
fn announced(log: Str) -> List<Int> {
  log.lines().filter(line => line.ends_with(" settled")).map(line => {
    line.words().get(1)?.to_int() else panic("the line names its run")
  })
}

data Solved { id: Int, speed: Text, angle: Text, levels: Levels }

// Each run that's listed as settled really did, with that case, that answer and that chain.
fn checked_results() -> List<Solved> {
  seen = Witness.runs()
  var results = List<Solved>()
  for id, row in saved_rows("runs.csv") {
    [run, speed, angle, _, _, outcome, lift, drag, chain] = row else panic("a run has nine cells")
    expect run == "{id}" and outcome != "hasn't finished"
    if seen.get(id) is some(real) {
      expect (speed, angle, chain) == (real.speed, real.angle, real.chain)
    }

    answer = seen.get(id)?.answer
    if outcome == "settled" {
      levels = answer else panic("run {id} didn't really settle")
      expect lift == levels.lift_text() and drag == levels.drag_text()
      expect Witness.nearest_mark(id) is none
      results.push(Solved { id, speed, angle, levels })
    } else if outcome.starts_with("withdrawn") {
      marked = Witness.nearest_mark(id) else panic("run {id} has no mark in its chain")
      expect outcome == if marked == id { "withdrawn: bad" } else { "withdrawn with run {marked}" }
      expect lift == "" and drag == "" and answer is not none
    } else {
      expect lift == "" and drag == "" and (answer is none or outcome == "was interrupted")
    }
  }

  results
}

fn disagree(a: Levels, b: Levels) -> Bool {
  (a.lift - b.lift).abs() > 1 or (a.drag - b.drag).abs() > 1
}

fn answers_at(results: [Solved], speed: Str, angle: Str) -> List<Levels> {
  results.filter(each => each.speed == speed and each.angle == angle).map(each => each.levels)
}

fn is_disputed(answers: [Levels]) -> Bool { answers.any(a => answers.any(b => disagree(a, b))) }

fn expect_cell(lift_cell: Str, drag_cell: Str, answers: [Levels]) {
  if answers.is_empty() {
    expect lift_cell == "" and drag_cell == ""
    return
  }

  lifts = lift_cell.split_text(" | ").list()
  drags = drag_cell.split_text(" | ").list()
  expect lifts.size == drags.size
  shown = List.filled_by(lifts.size, index => {
    answers.first_where(
      each => each.lift_text() == lifts[index] and each.drag_text() == drags[index]
    ) else panic("no run of this case gave that answer")
  })

  expect answers.all(answer => shown.any(each => not disagree(each, answer)))
  expect if is_disputed(answers) { is_disputed(shown) } else { shown.size == 1 }
}

// Returns whether every case has an answer.
fn check_tables(settings: Settings, results: [Solved], summary: Str) -> Bool {
  (lifts, drags) = (saved_rows("lift.csv"), saved_rows("drag.csv"))
  var unsolved = List<Text>()
  for column, speed in settings.speed_list() {
    for row, angle in settings.angle_list() {
      answers = answers_at(results, speed, angle)
      expect_cell(lifts[row][column + 1], drags[row][column + 1], answers)
      if not answers.is_empty() { continue }

      // A case isn't given up before it has had a cold start.
      unsolved.push("{speed},{angle}")
      expect Witness.runs()
        .any((id, run) => run.speed == speed and run.angle == angle and run.chain == "{id}")
    }
  }

  expect unsolved.is_empty() != summary.contains("Unsolved (speed,angle): {unsolved.join(" ")}\n")
  unsolved.is_empty()
}

// The polar has the answers that were saved in the tables. Which run each names goes by the order
// in which the journal's runs ended.
fn expected_polar(settings: Settings, results: [Solved]) -> Text {
  journal = saved("journal.jsonl")
  by_end = results.sorted_by(
    each => journal.find_bytes("\"ended\",\"run\":{each.id},") else panic("the run has ended")
  )

  (lift_table, drag_table) = (saved_rows("lift.csv"), saved_rows("drag.csv"))
  var text = "speed,angle,lift,drag,run\n"
  for column, speed in settings.speed_list() {
    for row, angle in settings.angle_list() {
      if lift_table[row][column + 1] == "" { continue }
      runs = by_end.filter(each => each.speed == speed and each.angle == angle)
      drags = drag_table[row][column + 1].split_text(" | ").list()
      for at, lift in lift_table[row][column + 1].split_text(" | ").list() {
        first = runs.first_where(
          each => each.levels.lift_text() == lift and each.levels.drag_text() == drags[at]
        ) else panic("no run of this case gave that answer")
        text.add("{speed},{angle},{lift},{drags[at]},{first.id}\n")
      }
    }
  }

  text
}

test "a sweep tells the truth, whatever its grid, its solver, its interruptions and its marks" (
  behaviors: Behaviors,
  interruptions: Interruptions,
  settings: Settings,
) {
  with_machine(solver: () => drawn_solver.run(behaviors), () => {
    var log = ""
    for interrupted in interruptions {
      log.add(interrupted.carry_out())
      for id in interrupted.toggled { toggle_mark(id, log) }
    }

    process = settings.start()
    exit_code = process.wait_for_exit(1h)
    expect Witness.in_use() == 0

    results = checked_results()
    is_complete = check_tables(settings, results, process.stdout())
    expect exit_code == if is_complete { 0 } else { 3 }
    expect run_command("report wing").stdout == process.stdout()
    expect run_command("polar wing").stdout == expected_polar(settings, results)

    disputed = results.filter(each => is_disputed(answers_at(results, each.speed, each.angle)))
    expect saved_rows("disagreements.csv").map(row => row[0]).sorted()
      == disputed.map(each => "{each.id}").sorted()

    // No result that was announced has been lost.
    runs = saved_rows("runs.csv")
    for id in announced(log) {
      expect results.any(each => each.id == id) or runs[id][5].starts_with("withdrawn")
    }
  })
}
