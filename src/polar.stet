// The polar: lift against drag, as CSV for a plotting script.
import ./answers { Answer }
import ./grid { Grid, Point, show }
import ./ledger { Ledger, RunId }

pub data Polar { ledger: read Ledger, grid: read Grid }

// One run for each solved case.
fn Polar.runs(self) -> List<RunId> {
  @grid.points().filter_map(point => @ledger.standing_at(point).first())
}

fn Polar.line(self, id: RunId) -> Text {
  Point { speed, angle } = @ledger.point(id)
  Answer { lift, drag } = @ledger.runs[id].answer() else panic("the run stands")
  "{show(speed)},{show(angle)},{show(lift)},{show(drag)},{id}\n"
}

pub fn Polar.csv(self) -> Text {
  "speed,angle,lift,drag,run\n" + @runs().map(id => @line(id)).join("")
}
