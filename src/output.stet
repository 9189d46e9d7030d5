// A solver's standard output, which goes to its log and its monitor.
import io
import net
import streams
import system
import ./monitor { Ending, Monitor }

const max_chunk_bytes = 65_536

pub type Output {
  pipe: net.ConnId,
  log: io.File,
  pub readonly monitor: Monitor,
  lines: streams.LineReader = streams.LineReader.new(system.no_limit),
}

pub fn Output.new(take pipe: net.ConnId, take log: io.File, take monitor: Monitor) -> Output {
  Output { pipe, log, monitor }
}

// Returns none if the pipe has closed, or if the wait is cut short.
pub fn Output.wait_for_chunk(self) -> List<u8>? {
  var chunk = List<u8>()
  if Net.read(@pipe, edit chunk, max_chunk_bytes) is :ok(_) { chunk } else { none }
}

// What's left in the pipe. This doesn't wait, since a process that couldn't be killed may hold it
// open.
pub fn Output.rest(self) -> List<u8> {
  var bytes = List<u8>()
  while Net.read_some(@pipe, edit bytes, max_chunk_bytes) is :ok(count) and count > 0 {}
  bytes
}

// This is for what a solver prints once it has been stopped, which can't change its outcome.
pub fn Output.log_only(self, chunk: [u8]) { @log.add(chunk) }

pub fn Output.record(edit self, take chunk: List<u8>) {
  if chunk.is_empty() { return }
  @log.add(chunk)
  @read_lines(chunk, is_last: false)
}

pub fn Output.read_to_end(edit self, ending: Ending) {
  @record(@rest())

  // A solver that crashed may have printed only part of its last line.
  if ending is :clean { @read_lines([], is_last: true) }
}

fn Output.read_lines(edit self, take chunk: List<u8>, is_last: Bool) {
  while @lines.next_from_buffer(edit chunk, is_last) { @monitor.read(@lines.line()) }
}
