// The polar: lift against drag, as CSV for a plotting script.
import cli
import error
import ./answers { Answer }
import ./grid { Number, Point, show }
import ./ledger { RunId }
import ./report { Report }

// It's kept as it was typed, since a number that's too large or too fine for a Number is only a
// speed that isn't on the grid.
pub type Speed { pub readonly typed: Text }

pub Speed is Shown {
  fn text(self) -> Text { @typed }
}

pub Speed is FromText {
  misfit = "must be a number"

  fn read(text: Str) -> Speed? {
    _ = text.parse_float() catch e {
      if e is :malformed { return none }
    }

    Speed { typed: text }
  }
}

pub data PolarOptions {
  speed: Speed?,  // keep only this speed's lines
}

pub PolarOptions is cli.Cli { speed as "--speed N" }

// If there's a speed, only its cases are listed.
pub data Polar { report: read Report, speed: Number? }

// Fails if the speed that's asked for isn't on the grid.
pub fn PolarOptions.polar(self, report: Report) -> Polar {
  claim fails
    == (@speed is some(given)
      and not any each in report.grid.speeds.values { Number.read(given.typed) == each })
  claim if succeeds {
    identical(result.report, report) and match @speed {
      some(given) => result.speed is some(kept) and Number.read(given.typed) == kept
      none => result.speed is none
    }
  }

  wanted = @speed else return Polar { report, speed: none }
  speed = Number.read(wanted.typed)
  if not report.grid.speeds.values.any(each => each == speed) {
    fail error.other("speed {wanted} isn't on the grid")
  }

  Polar { report, speed }
}

spec fn Polar.covers(self, point: Point) -> Bool {
  @report.grid.speeds.values.has(point.speed)
    and @report.grid.angles.values.has(point.angle)
    and (@speed is none or @speed == point.speed)
}

fn Polar.points(self) -> List<Point> {
  claim every point: Point { result.has(point) == @covers(point) }
  claim every i in 0..result.size {
    every j in 0..i { result[j].precedes(result[i]) }
  }

  @report.grid.points().filter(point => @speed is none or point.speed == @speed)
}

// One run for each answer in the tables.
fn Polar.runs(self) -> List<RunId> {
  spec ledger = @report.ledger

  // A case's runs are exactly those behind its cell, in the cell's order.
  claim result == @points().flat_map(point => @report.runs_shown_at(point))

  // They rise by speed and then by angle.
  claim every i in 0..result.size {
    every j in 0..i {
      not ledger.point(result[i]).precedes(ledger.point(result[j]))
    }
  }

  points = @points()
  var ids = List<RunId>()
  for at, point in points {
    invariant every id in ids { ledger.stands(id) and points[..at].has(ledger.point(id)) }

    ids += @report.runs_shown_at(point)
  }

  ids
}

fn Polar.line(self, id: RunId) -> Text {
  proved require @report.ledger.stands(id)
  spec run = @report.ledger.runs[id]

  // All four values are those of the run that it names.
  claim run.outcome is some(:settled(answer))
    and result
      == "{show(run.attempt.point.speed)},{show(run.attempt.point.angle)},{show(answer.lift)},{show(answer.drag)},{id}\n"

  Point { speed, angle } = @report.ledger.point(id)
  Answer { lift, drag } = @report.ledger.runs[id].answer() else panic("the run stands")
  "{show(speed)},{show(angle)},{show(lift)},{show(drag)},{id}\n"
}

pub fn Polar.csv(self) -> Text {
  claim result == "speed,angle,lift,drag,run\n" + @runs().map(id => @line(id)).join("")

  "speed,angle,lift,drag,run\n" + @runs().map(id => @line(id)).join("")
}
