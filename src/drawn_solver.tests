// A solver whose behavior a test draws. It tells a witness what it was given and what it really
// did, so that a test can compare the sweep's account with one that owes nothing to the sweep's
// code.
import io
import sockets
import system
import tasks

// Lift is in hundredths and drag in thousandths, so that one step of either is the default
// tolerance.
pub type Level = Int where 0 <= it <= 3
pub data Levels { lift: Level, drag: Level }

pub fn Levels.lift_text(self) -> Text { "1.0{@lift + 1}" }
pub fn Levels.drag_text(self) -> Text { "0.02{@drag + 1}" }

pub type Flaw = diverges | stalls | hangs | crashes | relapses | forgets_drag
type Seconds = Int where 0 <= it <= 3

pub data Behavior {
  levels: Levels,
  flaw: Flaw?,
  work_time: Seconds,
  // How long it keeps its license once it's stopped.
  exit_time: Seconds,
}

// The runs take these in turn.
pub type Behaviors = List<Behavior> where 1 <= it.size <= 5

// `answer` is only set if the solver converged, and then exited cleanly without being stopped.
pub data Seen { speed: Text, angle: Text, chain: Text, answer: Levels? = none }

pub shared port Witness = Testimony {
  begin_sweep,
  check_out,
  check_in,
  lose_power,
  set_marked,
  is_marked,
  nearest_mark,
  in_use,
  in_use_by_latest_sweep,
  runs,
}

pub data Testimony {
  licenses: Int = 0,
  taken: Int = 0,
  // How many of those are held by the solvers of earlier sweeps.
  lingering: Int = 0,
  seen: Map<Int, Seen> = Map(),
  marked: Set<Int> = Set(),
}

pub fn Testimony.begin_sweep(edit self, licenses: Int) {
  (@licenses, @lingering) = (licenses, @taken)
}

pub fn Testimony.check_out(edit self, id: Int, speed: Str, angle: Str, seed: Int?) {
  @taken += 1
  expect @taken <= @licenses and @lingering == 0 and not @seen.has(id)

  var chain = "{id}"
  if seed is some(earlier) {
    expect @seen[earlier].answer is not none and @nearest_mark(earlier) is none
    expect (@seen[earlier].speed == speed) != (@seen[earlier].angle == angle)
    chain = "{@seen[earlier].chain} > {id}"
  }

  @seen[id] = Seen { speed, angle, chain }
}

pub fn Testimony.check_in(edit self, id: Int, answer: Levels?) {
  @taken -= 1
  if @lingering > 0 { @lingering -= 1 }
  @seen[id].answer = answer
}

// Only a power cut excuses a solver from checking its own license in.
pub fn Testimony.lose_power(edit self) { (@taken, @lingering) = (0, 0) }
pub fn Testimony.in_use(self) -> Int { @taken }
pub fn Testimony.in_use_by_latest_sweep(self) -> Int { @taken - @lingering }
pub fn Testimony.runs(self) -> Map<Int, Seen> { @seen }

pub fn Testimony.set_marked(edit self, id: Int, is_marked: Bool) {
  expect @seen[id].answer is not none
  if is_marked { @marked.add(id) } else { _ = @marked.swap_remove(id) }
}

pub fn Testimony.is_marked(self, id: Int) -> Bool { @marked.has(id) }

pub fn Testimony.nearest_mark(self, id: Int) -> Int? {
  links = @seen[id].chain.split_text(" > ").filter_map(link => link.to_int())
  links.last_where(link => @marked.has(link))
}

fn run_id(folder: Str) -> Int {
  folder.cut_last('/').1?.to_int() else panic("it's a run's folder")
}

// This works even after the solver is told to stop, and does nothing once its sweep is gone.
fn print(text: Str) {
  tasks.uncanceled(1h, () => io.write_stdout(text)) catch io.Error { reason: :closed, .. } {}
}

fn work(behavior: Behavior, folder: Path) {
  print("residual 1\n")
  _ = tasks.sleep(1s * behavior.work_time)
  if behavior.flaw is some(:diverges) { print("residual 1e9\n") }
  if behavior.flaw is some(:stalls) { print("residual 1\n".repeat(3)) }
  if behavior.flaw is some(:diverges | :stalls) { _ = tasks.sleep(1h) }

  // Whatever has gone wrong, it ends by looking as much like a success as it can.
  tasks.uncanceled(1h, () => io.save("{folder}/solution", "solved", durable: false))
  print("residual 0\nlift {behavior.levels.lift_text()}\ndrag {behavior.levels.drag_text()}\n")
  if behavior.flaw is some(:hangs) { _ = tasks.sleep(1h) }
  if behavior.flaw is some(:relapses) { print("residual 1e-5\n") }
  if behavior.flaw is some(:forgets_drag) { print("residual 1e-5\nresidual 0\nlift 1\n") }
}

pub fn run(behaviors: Behaviors) -> u8 {
  arguments = Env.args()
  id = run_id(arguments[2])
  behavior = behaviors[id % behaviors.size]

  // A real solver inherits this lock, but a simulated one doesn't.
  _lock = io.lock("wing/logs/{id}.lock")
  (exit_code, _) = sockets.until_signal([:term], 1h, () => {
    Witness.check_out(
      id,
      arguments[0],
      arguments[1],
      arguments.get(3).map(folder => run_id(folder)),
    )
    tasks.uncanceled(1h, () => if arguments.size > 3 {
      expect io.read_text("{arguments[3]}/solution") == "solved"
    })

    work(behavior, "{arguments[2]}")

    was_stopped = tasks.is_canceled()
    if was_stopped {
      _ = tasks.uncanceled(1h, () => tasks.sleep(1s * behavior.exit_time))
    }

    Witness.check_in(
      id,
      if behavior.flaw is none and not was_stopped { behavior.levels } else { none },
    )
    if behavior.flaw is some(:crashes) { u8(1) } else { 0 }
  })

  exit_code
}
