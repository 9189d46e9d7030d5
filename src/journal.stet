// The ledger as it's saved, with a line of JSON for each event. A line is on the disk before
// anything is done about it, so a sweep can carry on after a kill or a power cut.
import error
import io
import json { Json }
import system
import tasks
import ./answers { Tolerance }
import ./grid { Grid }
import ./ledger { Attempt, Ledger, Reason, Run, RunId }
import ./outcomes { Outcome }
import ./report { Report }
import ./study { SweepFolder }

// What a sweep was asked for, and the name of its folder in runs/.
pub data Setup {
  solver: Text,
  residual: F64,
  grid: Grid,
  tolerance: Tolerance,
  folder_name: Text? = none,
}

// Journals have always spelled it this way.
Setup is Json { folder_name as "batch" }

data Started { run: RunId, attempt: Attempt }
data Ended { run: RunId, outcome: Outcome }
data Marked { run: RunId, reason: Reason }
data Unmarked { run: RunId }
type Event = sweep(Setup) | started(Started) | ended(Ended) | marked(Marked) | unmarked(Unmarked)

Event is Json {
  is_saved = true
  tag = :member("event")
}

// What a journal says. `setup` is the latest sweep's.
pub data Contents {
  ledger: Ledger = Ledger(),
  setup: Setup? = none,
  sweep_folders: List<SweepFolder> = [],
}

// Returns false if the event can't follow those before it.
fn Contents.apply(edit self, event: Event) -> Bool {
  match event {
    :sweep(setup) => {
      @setup = setup
      @sweep_folders.push(SweepFolder { first_run: @ledger.runs.size, name: setup.folder_name })
    }
    :started(Started { run, attempt }) => {
      if run != @ledger.runs.size or not @ledger.may_start(attempt) { return false }
      _ = @ledger.start(attempt)
    }
    :ended(Ended { run, outcome }) => {
      if not @ledger.is_running(run) { return false }
      @ledger.end(run, outcome)
    }
    :marked(Marked { run, reason }) => {
      if not @ledger.has_settled(run) { return false }
      @ledger.set_mark(run, reason)
    }
    :unmarked(Unmarked { run }) => {
      if not @ledger.is_marked(run) { return false }
      @ledger.set_mark(run, none)
    }
  }

  true
}

// Leaves out a last line that a crash has cut short or left a hole in.
fn whole_lines(bytes: [u8]) -> [u8] {
  end = bytes.find_last('\n') else return []
  start = bytes[..end].find_last('\n').map(newline => newline + 1) else 0
  _ = json.parse(bytes[start..end]) catch _ { return bytes[..start] }
  bytes[..end + 1]
}

fn replay(lines: [u8]) -> Contents {
  var contents = Contents {}
  for index, line in lines.split('\n').list() {
    if line.is_empty() { continue }
    event = json.decode_saved<Event>(line) catch e {
      fail error.other("line {index + 1} of the journal can't be read: {e}")
    }

    if not contents.apply(event) {
      fail error.other("line {index + 1} of the journal contradicts those before it")
    }
  }

  contents
}

// This takes no lock, so it can be called during a sweep.
pub fn load(path: Path) -> Contents { replay(whole_lines(io.open(path).read_all())) }

fn no_sweep() -> error.Error { error.other("no sweep has begun in this folder") }

// Without this check, `load` fails by naming the missing file, and `Journal.open` makes one.
pub fn check_exists(path: Path) {
  if not io.exists(path) { fail no_sweep() }
}

// The results, on the latest sweep's grid and with its tolerances.
pub fn Contents.report(self) -> Report {
  setup = @setup else fail no_sweep()
  Report { ledger: @ledger, grid: setup.grid, tolerance: setup.tolerance }
}

// Whether nothing has been recorded, so that the folder's files can't be this program's. A damaged
// journal isn't blank. This takes no lock.
pub fn is_blank(path: Path) -> Bool {
  not io.exists(path) or whole_lines(io.open(path).read_all()).trim().is_empty()
}

// While a Journal is open, no other command can change its study.
pub type Journal {
  file: io.Appender,
  pub readonly contents: Contents,
  // Where a torn last line begins. It stays until there's an event, so a refusal changes nothing.
  torn_at: Size?,
}

pub fn Journal.open(path: Path) -> Journal {
  file = io.open_appender(path, wait: 0s) catch io.Error { reason: :busy, .. } {
    fail error.other("another sweep is using this folder")
  }

  bytes = file.file.read_all()
  lines = whole_lines(bytes)
  contents = replay(lines)
  Journal { file, contents, torn_at: if lines.size < bytes.size { lines.size } else { none } }
}

fn Journal.record(edit self, event: Event) {
  // The caller only goes on once the event is on the disk.
  claim if succeeds {
    any io.Appender.add(_, line) returned _ { line == "{json.encode(event)}\n" }
      and after io.Appender.add returned _ { io.Appender.sync returned _ }
  }

  if not @contents.apply(event) { panic("a command's own events are in order") }
  tasks.uncanceled(forever, () => {
    if @torn_at.take() is some(size) { @file.cut_to(size) }
    @file.add("{json.encode(event)}\n")
    @file.sync()
  })
}

// Fails if the journal has been moved or replaced, as recording an event would.
pub fn Journal.check_in_place(edit self) { tasks.uncanceled(forever, () => @file.sync()) }

pub fn Journal.begin_sweep(edit self, setup: Setup) {
  // Earlier results seed this sweep's runs, so they have to be settled by its standards too.
  // So do withdrawn ones, which may come back.
  if @contents.setup is some(earlier) and not @contents.ledger.settled.is_empty() {
    if earlier.solver != setup.solver or earlier.residual != setup.residual {
      fail error.other(
        "this folder has results from --solver {earlier.solver} --residual {earlier.residual}, so use those or a new folder"
      )
    }
  }

  @record(:sweep(setup))
}

pub fn Journal.start(edit self, attempt: Attempt) -> RunId {
  proved require @contents.ledger.may_start(attempt)
  claim if succeeds {
    result == old @contents.ledger.runs.size
      and @contents.ledger.runs == old @contents.ledger.runs + [Run { attempt }]
  }

  claim if succeeds {
    Journal.record(event: :started(Started { run: result, attempt })) returned _
  }

  run = @contents.ledger.runs.size
  @record(:started(Started { run, attempt }))
  run
}

pub fn Journal.end(edit self, run: RunId, outcome: Outcome) {
  spec runs = old @contents.ledger.runs
  claim if succeeds {
    run < runs.size
      and runs[run].outcome is none
      and @contents.ledger.runs == runs.with_item_at(run, Run { ..runs[run], outcome })
  }

  claim if succeeds {
    Journal.record(event: :ended(Ended { run, outcome })) returned _
  }

  @record(:ended(Ended { run, outcome }))
}

// Marks a run, or lifts its mark if there's no reason. One line does that to all that grew from it.
pub fn Journal.set_mark(edit self, run: RunId, reason: Reason?) {
  proved require @contents.ledger.has_settled(run)
  proved require reason is not none or @contents.ledger.is_marked(run)
  claim if succeeds { @contents.ledger.runs[run].mark == reason }
  claim if succeeds {
    match reason {
      some(given) => Journal.record(event: :marked(Marked { run, reason: given })) returned _
      none => Journal.record(event: :unmarked(Unmarked { run })) returned _
    }
  }

  match reason {
    some(given) => @record(:marked(Marked { run, reason: given }))
    none => @record(:unmarked(Unmarked { run }))
  }
}
