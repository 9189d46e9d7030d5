// A solver for the simulated machine. It checks the rules from its own side: that it's never short
// of a license, and that every seed it's given holds a finished solution.
import io
import sockets
import system
import tasks
import ./grid { Number, Point, distance }
import ./machine { with_machine }

pub shared port LicenseServer = Seats { set_total, check_out, check_in, in_use, peak, checkouts }

pub data Seats { total: Int = 1, taken: Int = 0, most_taken: Int = 0, ever_taken: Int = 0 }

pub fn Seats.set_total(edit self, total: Int) { @total = total }

pub fn Seats.check_out(edit self) {
  @taken += 1
  @ever_taken += 1
  @most_taken = max(@most_taken, @taken)
  expect @taken <= @total
}

pub fn Seats.check_in(edit self) { @taken -= 1 }
pub fn Seats.in_use(self) -> Int { @taken }
pub fn Seats.peak(self) -> Int { @most_taken }
pub fn Seats.checkouts(self) -> Int { @ever_taken }

// `chain` is the solver's own account of the runs that led to this one.
data Solution { point: Point, is_stalled: Bool, chain: Text }

fn load(folder: Path) -> Solution {
  text = io.read_text("{folder}/solution")
  [point, flow, chain] = text.lines() else panic("a solution has three lines")
  Solution {
    point: Point.read(point) else panic("it has a point"),
    is_stalled: flow == "stalled",
    chain,
  }
}

// The flow separates above 14 degrees, and stays so until it's below 10. Above speed 2, a run needs
// a seed that's within 0.5 of its own speed, and above 5 nothing works.
fn solve(point: Point, folder: Path, seed: Solution?) {
  if tasks.sleep(10s) is not :woke { return }
  has_near_seed =
    seed is some(near) and distance(near.point.speed, point.speed) <= Number(0.5).units
  if point.speed > 5 or (point.speed > 2 and not has_near_seed) {
    io.write_stdout("residual nan\n")
    _ = tasks.sleep(1h)
    return
  }

  is_stalled = point.angle > 14 or (point.angle >= 10 and seed?.is_stalled == true)
  path = folder.display()
  chain = (seed.map(earlier => "{earlier.chain} > ") else "") + (path.cut_last('/').1 else path)
  io.save(
    "{folder}/solution",
    "{point}\n{if is_stalled { "stalled" } else { "attached" }}\n{chain}",
    durable: false,
  )
  io.write_stdout("residual 1e-7\nlift {if is_stalled { "0.5" } else { "1" }}\ndrag 0.02\n")
}

fn run() -> u8 {
  arguments = Env.args()
  point = Point.read("{arguments[0]},{arguments[1]}") else panic("it's given a case")
  (exit_code, _) = sockets.until_signal([:term], 1h, () => {
    LicenseServer.check_out()
    code: u8 = {
      solve(point, "{arguments[2]}", if arguments.size > 3 { load("{arguments[3]}") } else { none })
      0
    } catch e {
      expect e.reason is not :missing
      1
    }

    // It's slow to give up its license once it's stopped, and then claims to have succeeded.
    if tasks.is_canceled() { _ = tasks.uncanceled(1h, () => tasks.sleep(7s)) }
    LicenseServer.check_in()
    code
  })

  exit_code
}

// Runs a scene with this solver, which fails the test if it finds all of these licenses taken.
pub fn with_licenses(total: Int, scene: fn()) {
  LicenseServer.set_total(total)
  with_machine(solver: () => run(), scene)
}
