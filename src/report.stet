// The results, as CSV files and as text for a terminal.
import csv
import unicode
import ./answers { Answer, Tolerance }
import ./grid { Grid, Number, Point, show }
import ./ledger { Ledger, RunId }

pub data Report { ledger: read Ledger, grid: read Grid, tolerance: Tolerance }

// Each is saved as NAME.csv.
pub type Sheet = lift | drag | runs | disagreements

type Row = List<Text>

pub fn Report.csv(self, sheet: Sheet) -> Text {
  rows = match sheet {
    :lift => @table_rows(answer => answer.lift)
    :drag => @table_rows(answer => answer.drag)
    :runs => @run_rows(List.filled_by(@ledger.runs.size, id => id))
    :disagreements => @run_rows(@disputed().flat_map(point => @ledger.settled_at(point)))
  }

  var writer = csv.Writer.for_programs(',', line_ending: :lf)
  for row in rows { writer.write_row(row) }
  writer.take_text()
}

pub fn Report.unsolved(self) -> List<Point> {
  @grid.points().filter(point => not @ledger.is_solved(point))
}

fn Report.shown_at(self, point: Point) -> List<Answer> {
  @tolerance.to_show(@ledger.answers_at(point))
}

// These include halfway cases.
fn Report.disputed(self) -> List<Point> {
  solved = Set.of(@ledger.settled.map(id => @ledger.point(id))).keys()
  solved.filter(point => @shown_at(point).size > 1).sorted_by(point => (point.speed, point.angle))
}

fn Report.table_rows(self, value: fn(Answer) -> Number) -> List<Row> {
  var rows: List<Row> = [[`angle\speed`]]
  for speed in @grid.speeds.values { rows[0].push(show(speed)) }
  for angle in @grid.angles.values {
    var row: Row = [show(angle)]
    for speed in @grid.speeds.values {
      row.push(@shown_at(Point { speed, angle }).map(answer => show(value(answer))).join(" | "))
    }

    rows.push(row)
  }

  rows
}

fn Report.run_rows(self, ids: [RunId]) -> List<Row> {
  var rows: List<Row> = [
    ["run", "speed", "angle", "on_grid", "approach", "outcome", "lift", "drag", "chain"],
  ]
  for id in ids {
    point = @ledger.point(id)
    answer = @ledger.runs[id].answer()
    rows.push([
      "{id}",
      show(point.speed),
      show(point.angle),
      if @grid.has(point) { "yes" } else { "no" },
      @approach(id),
      @status(id),
      answer.map(found => show(found.lift)) else "",
      answer.map(found => show(found.drag)) else "",
      @ledger.chain(id).map(link => "{link}").join(" > "),
    ])
  }

  rows
}

fn Report.status(self, id: RunId) -> Text {
  @ledger.runs[id].outcome?.describe() else "hasn't finished"
}

fn Report.approach(self, id: RunId) -> Text {
  from = @ledger.point(@ledger.runs[id].attempt.seed else return "from a cold start")
  to = @ledger.point(id)
  direction = if from.speed < to.speed or from.angle < to.angle { "up" } else { "down" }
  if from.speed == to.speed {
    "{direction} from angle {show(from.angle)}"
  } else {
    "{direction} from speed {show(from.speed)}"
  }
}

// Lines up settled runs for a person to read.
fn Report.listing(self, ids: [RunId]) -> Text {
  var rows: List<Row> = [["run", "speed", "angle", "lift", "drag", "approach"]]
  for id in ids {
    Point { speed, angle } = @ledger.point(id)
    Answer { lift, drag } = @ledger.runs[id].answer() else panic("only settled runs are listed")
    rows.push(["{id}", show(speed), show(angle), show(lift), show(drag), @approach(id)])
  }

  unicode.format_table(rows, [])
}

// The first run to give each of the answers that a case's cell shows.
fn Report.runs_shown_at(self, point: Point) -> List<RunId> {
  ids = @ledger.settled_at(point)
  @shown_at(point).map(answer => {
    ids.first_where(id => @ledger.runs[id].answer() == answer) else panic("a run gave this answer")
  })
}

pub fn Report.summary(self) -> Text {
  var text = "Lift\n{unicode.format_table(@table_rows(answer => answer.lift), [])}\n"
  text.add("Drag\n{unicode.format_table(@table_rows(answer => answer.drag), [])}\n")

  disputed = @disputed()
  if not disputed.is_empty() {
    text.add("Disagreements\n{@listing(disputed.flat_map(point => @runs_shown_at(point)))}\n")
  }

  unsolved = @unsolved()
  if not unsolved.is_empty() {
    text.add("Unsolved (speed,angle): {unsolved.map(point => "{point}").join(" ")}\n")
  }

  cases = @grid.points().size
  text.add("Solved {(cases - unsolved.size).with_commas()} of {cases.with_noun("case", "cases")}")
  text.add(" in {@ledger.runs.size.with_noun("run", "runs")},")
  text + " with {disputed.size.with_noun("disagreement", "disagreements")}.\n"
}

// Every run of one case, with the whole chain behind each that settled.
pub fn Report.ancestry(self, point: Point) -> Text {
  var paragraphs = List<Text>()
  for id, run in @ledger.runs {
    if run.attempt.point != point { continue }
    chain = if @ledger.has_settled(id) { @listing(@ledger.chain(id)) } else { "" }
    paragraphs.push("Run {id}, {@approach(id)}, {@status(id)}.\n{chain}")
  }

  if paragraphs.is_empty() { "Nothing has been run at {point}.\n" } else { paragraphs.join("\n") }
}
