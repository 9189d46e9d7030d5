// Finds a solver's paused processes in /proc and wakes them, even those that have left its process
// group. Any of them may exit at any moment, and is then passed over.
import io
import unix { Process, ProcessControl }

// How long a process that's woken may take to pause itself again, if it does so at once.
const pause_delay = 2ms

type Pid = Int where it > 1

// `state` is a letter, such as T for paused, or Z for exited and not yet waited for.
data Status { state: u8, parent: Int }

// The line reads `PID (NAME) STATE PARENT …`, and a name may have any bytes.
fn read_status(line: [u8]) -> Status? {
  [[state], parent, ..] = (try line.cut_last(')').1).words().list() else return none
  Status { state, parent: try parent.to_int() }
}

fn status_of(pid: Int) -> Status? {
  read_status(io.read("/proc/{pid}/stat") catch _ { return none })
}

fn children_of(pid: Pid) -> List<Pid> {
  threads = io.list_names("/proc/{pid}/task") catch _ { return [] }
  threads.flat_map(thread => {
    listed = io.read("/proc/{pid}/task/{thread}/children") catch _ { return [] }
    listed.words().filter_map(word => Pid.of(try word.to_int()))
  })
}

// Whether the solver's own process has exited, though others that it started may not have.
pub fn has_exited(solver: Int) -> Bool { status_of(solver)?.state == 'Z' }

fn is_paused(pid: Pid) -> Bool { status_of(pid)?.state == 'T' }

fn find_paused(solver: Int) -> List<Pid> {
  // A solver's parent is the stet-exec that adopts its orphans. If that has been killed, it's some
  // process whose other children are none of this program's business.
  parent = status_of(solver)?.parent else return []
  if status_of(parent)?.parent != Process.pid() { return [] }
  family(Pid.of(parent) else return []).filter(pid => is_paused(pid))
}

fn family(pid: Pid) -> List<Pid> { [pid] + children_of(pid).flat_map(child => family(child)) }

// A paused process can't act on SIGTERM until it gets SIGCONT. Unlike SIGTERM, a SIGCONT for the
// solver's group misses those that have left it.
pub fn wake(solver: Int) {
  var readers = List<Pid>()
  for pid in find_paused(solver) {
    _ = ProcessControl.signal(pid, :cont)
    _ = Timer.sleep(pause_delay)
    if is_paused(pid) { readers.push(pid) }
  }

  // One that goes back to reading the terminal pauses its whole group, so wake the rest again.
  if readers.is_empty() { return }
  for pid in find_paused(solver) {
    if not readers.has(pid) { _ = ProcessControl.signal(pid, :cont) }
  }
}
