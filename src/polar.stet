// The polar: lift against drag, as CSV for a plotting script.
import cli
import error
import ./answers { Answer }
import ./grid { Grid, Number, Point, show }
import ./ledger { Ledger, RunId }
import ./report { Report }

// It's kept as it was typed, since a number that's too large or too fine for a Number is only a
// speed that isn't on the grid.
pub type Speed { pub readonly typed: Text }

pub Speed is Shown {
  fn text(self) -> Text { @typed }
}

pub Speed is FromText {
  misfit = "must be a number"

  fn read(text: Str) -> Speed? {
    _ = text.parse_float() catch e {
      if e is :malformed { return none }
    }

    Speed { typed: text }
  }
}

pub data PolarOptions {
  speed: Speed?,  // keep only this speed's lines
}

pub PolarOptions is cli.Cli { speed as "--speed N" }

// If there's a speed, only its cases are listed.
pub data Polar { ledger: read Ledger, grid: read Grid, speed: Number? }

// Fails if the speed that's asked for isn't on the grid.
pub fn PolarOptions.polar(self, report: Report) -> Polar {
  Report { ledger, grid, .. } = report
  wanted = @speed else return Polar { ledger, grid, speed: none }
  speed = Number.read(wanted.typed)
  if not grid.speeds.values.any(each => each == speed) {
    fail error.other("speed {wanted} isn't on the grid")
  }

  Polar { ledger, grid, speed }
}

// One run for each solved case.
fn Polar.runs(self) -> List<RunId> {
  points = @grid.points().filter(point => @speed is none or point.speed == @speed)
  points.filter_map(point => @ledger.standing_at(point).first())
}

fn Polar.line(self, id: RunId) -> Text {
  Point { speed, angle } = @ledger.point(id)
  Answer { lift, drag } = @ledger.runs[id].answer() else panic("the run stands")
  "{show(speed)},{show(angle)},{show(lift)},{show(drag)},{id}\n"
}

pub fn Polar.csv(self) -> Text {
  "speed,angle,lift,drag,run\n" + @runs().map(id => @line(id)).join("")
}
