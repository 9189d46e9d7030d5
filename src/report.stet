// The results, as CSV files and as text for a terminal.
import csv
import unicode
import ./answers { Answer, Tolerance }
import ./grid { Grid, Point, show }
import ./ledger { Ledger, Run, RunId }
import ./outcomes { Outcome }

pub data Report { ledger: read Ledger, grid: read Grid, tolerance: Tolerance }

// Each is saved as NAME.csv.
pub type Sheet = lift | drag | runs | disagreements

type Coefficient = lift | drag
type Row = List<Text>

pub fn Report.csv(self, sheet: Sheet) -> Text {
  claim result == @rows(sheet).flat_map(row => csv.format_row(row, row.size, ',') + "\n")

  var writer = csv.Writer.for_programs(',', line_ending: :lf)
  for row in @rows(sheet) { writer.write_row(row) }
  writer.take_text()
}

fn Report.rows(self, sheet: Sheet) -> List<Row> {
  claim if sheet is :lift { result == @table_rows(:lift) }
  claim if sheet is :drag { result == @table_rows(:drag) }
  claim if sheet is :runs {
    result.size == @ledger.runs.size + 1
      and every id in 0..@ledger.runs.size { result[id + 1] == @run_row(id) }
  }

  claim if sheet is :disagreements { result == @run_rows(@disputed_runs()) }

  match sheet {
    :lift => @table_rows(:lift)
    :drag => @table_rows(:drag)
    :runs => @run_rows(List.filled_by(@ledger.runs.size, id => id))
    :disagreements => @run_rows(@disputed_runs())
  }
}

pub fn Report.unsolved(self) -> List<Point> {
  // These are the grid's cases at which no run stands.
  claim every point: Point {
    result.has(point)
      == (@grid.speeds.values.has(point.speed)
        and @grid.angles.values.has(point.angle)
        and not any run in @ledger.runs { run.stands_at(point) })
  }

  @grid.points().filter(point => not @ledger.is_solved(point))
}

fn Report.shown_at(self, point: Point) -> List<Answer> {
  // Each is the answer of a run of this very case, which has no marked run in its chain.
  claim every shown in result {
    any id, run in @ledger.runs {
      run.attempt.point == point
        and run.outcome == Outcome.settled(shown)
        and every link in @ledger.chain(id) { @ledger.runs[link].mark is none }
    }
  }

  // Each of the case's answers is within the tolerance of one of them.
  claim every run in @ledger.runs {
    if run.attempt.point == point and run.answer() is some(answer) {
      any shown in result { @tolerance.agree(shown, answer) }
    }
  }

  // Both sides of each disagreement are there, and there's only one answer if there's none.
  claim every one in @ledger.runs {
    every other in @ledger.runs {
      if @disagree_at(point, one, other) and one.answer() is some(a) and other.answer() is some(b) {
        @tolerance.shows_both(result, a, b)
      }
    }
  }

  claim (result.size > 1) == @is_disputed(point)

  @tolerance.to_show(@ledger.answers_at(point))
}

// Whether both runs stand at this case, with lifts or drags that differ beyond the tolerance.
spec fn Report.disagree_at(self, point: Point, one: Run, other: Run) -> Bool {
  one.stands_at(point)
    and other.stands_at(point)
    and one.outcome is some(:settled(a))
    and other.outcome is some(:settled(b))
    and ((a.lift.units - b.lift.units).abs() > @tolerance.lift.units
      or (a.drag.units - b.drag.units).abs() > @tolerance.drag.units)
}

spec fn Report.is_disputed(self, point: Point) -> Bool {
  any one in @ledger.runs {
    any other in @ledger.runs { @disagree_at(point, one, other) }
  }
}

fn Report.disputed(self) -> List<Point> {
  // Every disputed case is listed once, whether or not it's on the grid, and no other is.
  claim every point: Point { result.has(point) == @is_disputed(point) }
  claim result.all_distinct(point => point)

  solved = Set.of(@ledger.settled.map(id => @ledger.point(id))).keys()
  solved.filter(point => @shown_at(point).size > 1).sorted_by(point => (point.speed, point.angle))
}

fn Report.disputed_runs(self) -> List<RunId> {
  // These are all the runs that stand at the disputed cases, and no others.
  claim every id in result { id < @ledger.runs.size }
  claim every id, run in @ledger.runs {
    result.has(id) == (run.stands() and @is_disputed(run.attempt.point))
  }

  @disputed().flat_map(point => @ledger.standing_at(point))
}

fn Report.cell(self, point: Point, coefficient: Coefficient) -> Text {
  claim if coefficient is :lift {
    result == @shown_at(point).map(answer => show(answer.lift)).join(" | ")
  }

  claim if coefficient is :drag {
    result == @shown_at(point).map(answer => show(answer.drag)).join(" | ")
  }

  shown = @shown_at(point)
  match coefficient {
    :lift => shown.map(answer => show(answer.lift)).join(" | ")
    :drag => shown.map(answer => show(answer.drag)).join(" | ")
  }
}

fn Report.table_rows(self, coefficient: Coefficient) -> List<Row> {
  spec speeds = @grid.speeds.values
  spec angles = @grid.angles.values

  // There's a column for each speed and a row for each angle, and each is headed by its value.
  claim result.size == angles.size + 1 and every row in result { row.size == speeds.size + 1 }
  claim every column, speed in speeds { result[0][column + 1] == show(speed) }
  claim every row, angle in angles { result[row + 1][0] == show(angle) }

  // Where they cross is the cell for that speed and that angle.
  claim every row, angle in angles {
    every column, speed in speeds {
      result[row + 1][column + 1] == @cell(Point { speed, angle }, coefficient)
    }
  }

  var rows: List<Row> = [[`angle\speed`]]
  for speed in @grid.speeds.values { rows[0].push(show(speed)) }
  for angle in @grid.angles.values {
    var row: Row = [show(angle)]
    for speed in @grid.speeds.values { row.push(@cell(Point { speed, angle }, coefficient)) }
    rows.push(row)
  }

  rows
}

const run_headings: Row = [
  "run", "speed", "angle", "on_grid", "approach", "outcome", "lift", "drag", "chain",
]

fn Report.run_rows(self, ids: [RunId]) -> List<Row> {
  require every id in ids { id < @ledger.runs.size }
  claim result.size == ids.size + 1 and result[0] == run_headings
  claim every at, id in ids { result[at + 1] == @run_row(id) }

  var rows: List<Row> = [run_headings]
  for id in ids { rows.push(@run_row(id)) }
  rows
}

// What a row has under this heading.
spec fn under(row: Row, heading: Str) -> Text? {
  row.get(try run_headings.find_where(each => each == heading))
}

fn Report.run_row(self, id: RunId) -> Row {
  require id < @ledger.runs.size
  spec run = @ledger.runs[id]

  claim under(result, "run") == "{id}"
  claim under(result, "speed") == show(run.attempt.point.speed)
  claim under(result, "angle") == show(run.attempt.point.angle)
  claim under(result, "chain") == @ledger.chain(id).map(link => "{link}").join(" > ")

  // Only a run that stands is called settled, or has a lift and a drag.
  claim (under(result, "outcome") == "settled") == run.stands()
  claim if run.mark is some(reason) { under(result, "outcome") == "withdrawn: {reason}" }
  claim if run.outcome is some(:settled(answer)) and run.stands() {
    under(result, "lift") == show(answer.lift) and under(result, "drag") == show(answer.drag)
  } else {
    under(result, "lift") == "" and under(result, "drag") == ""
  }

  point = @ledger.point(id)
  answer = @ledger.runs[id].answer()
  [
    "{id}",
    show(point.speed),
    show(point.angle),
    if @grid.has(point) { "yes" } else { "no" },
    @approach(id),
    @status(id),
    answer.map(found => show(found.lift)) else "",
    answer.map(found => show(found.drag)) else "",
    @ledger.chain(id).map(link => "{link}").join(" > "),
  ]
}

fn Report.status(self, id: RunId) -> Text {
  run = @ledger.runs[id]
  if run.mark is some(reason) { return "withdrawn: {reason}" }
  if @ledger.has_settled(id) and run.nearest_mark is some(marked) {
    return "withdrawn with run {marked}"
  }

  run.outcome?.describe() else "hasn't finished"
}

fn Report.approach(self, id: RunId) -> Text {
  from = @ledger.point(@ledger.runs[id].attempt.seed else return "from a cold start")
  to = @ledger.point(id)
  direction = if from.speed < to.speed or from.angle < to.angle { "up" } else { "down" }
  if from.speed == to.speed {
    "{direction} from angle {show(from.angle)}"
  } else {
    "{direction} from speed {show(from.speed)}"
  }
}

// Lines up settled runs for a person to read, with their values even if they're withdrawn.
fn Report.listing(self, ids: [RunId]) -> Text {
  proved require every id in ids { @ledger.has_settled(id) }

  var rows: List<Row> = [["run", "speed", "angle", "lift", "drag", "approach"]]
  for id in ids {
    Point { speed, angle } = @ledger.point(id)
    some(:settled(Answer { lift, drag })) =
      @ledger.runs[id].outcome else panic("only settled runs are listed")
    rows.push(["{id}", show(speed), show(angle), show(lift), show(drag), @approach(id)])
  }

  unicode.format_table(rows, [])
}

// The first run to give each of the answers that a case's cell shows.
pub fn Report.runs_shown_at(self, point: Point) -> List<RunId> {
  claim result.size == @shown_at(point).size
  claim every at, id in result {
    id < @ledger.runs.size
      and @ledger.point(id) == point
      and @ledger.runs[id].answer() == @shown_at(point)[at]
  }

  // Each of the case's answers is within the tolerance of one of theirs.
  claim every run in @ledger.runs {
    if run.attempt.point == point and run.answer() is some(answer) {
      any id in result {
        @ledger.runs[id].answer() is some(shown) and @tolerance.agree(shown, answer)
      }
    }
  }

  // Each is the first to settle, of the case's standing runs with exactly that lift and drag.
  claim every id in result {
    id == @ledger.standing_at(point)
      .first_where(other => @ledger.runs[other].answer() == @ledger.runs[id].answer())
  }

  ids = @ledger.standing_at(point)
  @shown_at(point).map(answer => {
    ids.first_where(id => @ledger.runs[id].answer() == answer) else panic("a run gave this answer")
  })
}

fn Report.mark_lines(self) -> Text {
  var lines = ""
  for id, run in @ledger.runs {
    reason = run.mark else continue
    lines.add("Withdrawn run {id} at {run.attempt.point}: {reason}\n")
  }

  lines
}

pub fn Report.summary(self) -> Text {
  claim result.starts_with(
    "Lift\n{unicode.format_table(@table_rows(:lift), [])}\nDrag\n{unicode.format_table(@table_rows(:drag), [])}\n"
  )
  claim if not @disputed().is_empty() {
    result.contains(
      "Disagreements\n{@listing(@disputed().flat_map(point => @runs_shown_at(point)))}\n"
    )
  }

  claim if not @unsolved().is_empty() {
    result.contains("Unsolved (speed,angle): {@unsolved().map(point => "{point}").join(" ")}\n")
  }

  var text = "Lift\n{unicode.format_table(@table_rows(:lift), [])}\n"
  text.add("Drag\n{unicode.format_table(@table_rows(:drag), [])}\n")

  disputed = @disputed()
  if not disputed.is_empty() {
    text.add("Disagreements\n{@listing(disputed.flat_map(point => @runs_shown_at(point)))}\n")
  }

  text.add(@mark_lines())

  unsolved = @unsolved()
  if not unsolved.is_empty() {
    text.add("Unsolved (speed,angle): {unsolved.map(point => "{point}").join(" ")}\n")
  }

  cases = @grid.points().size
  text.add("Solved {(cases - unsolved.size).with_commas()} of {cases.with_noun("case", "cases")}")
  text.add(" in {@ledger.runs.size.with_noun("run", "runs")},")
  text + " with {disputed.size.with_noun("disagreement", "disagreements")}.\n"
}

// Every run of one case, with the whole chain behind each that settled.
pub fn Report.ancestry(self, point: Point) -> Text {
  var paragraphs = List<Text>()
  for id, run in @ledger.runs {
    if run.attempt.point != point { continue }
    chain = if @ledger.has_settled(id) { @listing(@ledger.chain(id)) } else { "" }
    paragraphs.push("Run {id}, {@approach(id)}, {@status(id)}.\n{chain}")
  }

  if paragraphs.is_empty() { "Nothing has been run at {point}.\n" } else { paragraphs.join("\n") }
}
