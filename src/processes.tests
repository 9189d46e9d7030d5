// test/paused.sh has the tests with real processes.

test "a process's status is read whatever its name" (name: List<u8>) {
  line = concat(["71 (", each(name, copy ") S 1 (".bytes), ") T 70 71 12 0 -1\n"])
  expect read_status(line) == Status { state: 'T', parent: 70 }
}
