// The polar: lift against drag, as CSV for a plotting script.
import cli
import error
import ./answers { Answer }
import ./grid { Grid, Number, Point, show }
import ./ledger { Ledger, RunId }
import ./report { Report }

// It's kept as it was typed, since a number that's too large or too fine for a Number is only a
// speed that isn't on the grid.
pub type Speed { pub readonly typed: Text }

pub Speed is Shown {
  fn text(self) -> Text { @typed }
}

pub Speed is FromText {
  misfit = "must be a number"

  fn read(text: Str) -> Speed? {
    _ = text.parse_float() catch e {
      if e is :malformed { return none }
    }

    Speed { typed: text }
  }
}

pub data PolarOptions {
  speed: Speed?,  // keep only this speed's lines
}

pub PolarOptions is cli.Cli { speed as "--speed N" }

// If there's a speed, only its cases are listed.
pub data Polar { ledger: read Ledger, grid: read Grid, speed: Number? }

// Fails if the speed that's asked for isn't on the grid.
pub fn PolarOptions.polar(self, report: Report) -> Polar {
  claim fails
    == (@speed is some(given)
      and not any each in report.grid.speeds.values { Number.read(given.typed) == each })
  claim if succeeds {
    identical(result.ledger, report.ledger) and result.grid == report.grid and match @speed {
      some(given) => result.speed is some(kept) and Number.read(given.typed) == kept
      none => result.speed is none
    }
  }

  Report { ledger, grid, .. } = report
  wanted = @speed else return Polar { ledger, grid, speed: none }
  speed = Number.read(wanted.typed)
  if not grid.speeds.values.any(each => each == speed) {
    fail error.other("speed {wanted} isn't on the grid")
  }

  Polar { ledger, grid, speed }
}

spec fn Polar.covers(self, point: Point) -> Bool {
  @grid.speeds.values.has(point.speed)
    and @grid.angles.values.has(point.angle)
    and (@speed is none or @speed == point.speed)
}

fn Polar.points(self) -> List<Point> {
  claim every point: Point { result.has(point) == @covers(point) }
  claim every i in 0..result.size {
    every j in 0..i { result[j].precedes(result[i]) }
  }

  @grid.points().filter(point => @speed is none or point.speed == @speed)
}

// One run for each solved case.
fn Polar.runs(self) -> List<RunId> {
  // Each is at a case that was asked for, and settled with no marked run in its chain.
  claim every id in result {
    @ledger.has_settled(id)
      and @covers(@ledger.point(id))
      and every link in @ledger.chain(id) { @ledger.runs[link].mark is none }
  }

  // No solved case is left out.
  claim every run in @ledger.runs {
    if run.stands() and @covers(run.attempt.point) {
      any id in result { @ledger.point(id) == run.attempt.point }
    }
  }

  // Each is the first to settle, of its case's runs that stand.
  claim every id in result {
    @ledger.settled.first_where(other => @ledger.runs[other].stands_at(@ledger.point(id))) == id
  }

  // They rise by speed and then by angle, so no case comes twice.
  claim every i in 0..result.size {
    every j in 0..i { @ledger.point(result[j]).precedes(@ledger.point(result[i])) }
  }

  solved = @points().filter(point => @ledger.is_solved(point))
  solved.map(point => @ledger.standing_at(point)[0])
}

fn Polar.line(self, id: RunId) -> Text {
  proved require @ledger.stands(id)
  spec run = @ledger.runs[id]

  // All four values are those of the run that it names.
  claim run.outcome is some(:settled(answer))
    and result
      == "{show(run.attempt.point.speed)},{show(run.attempt.point.angle)},{show(answer.lift)},{show(answer.drag)},{id}\n"

  Point { speed, angle } = @ledger.point(id)
  Answer { lift, drag } = @ledger.runs[id].answer() else panic("the run stands")
  "{show(speed)},{show(angle)},{show(lift)},{show(drag)},{id}\n"
}

pub fn Polar.csv(self) -> Text {
  claim result == "speed,angle,lift,drag,run\n" + @runs().map(id => @line(id)).join("")

  "speed,angle,lift,drag,run\n" + @runs().map(id => @line(id)).join("")
}
