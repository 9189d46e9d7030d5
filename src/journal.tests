const cold = `{"event":"started","run":0,"attempt":{"point":"0.3,2"}}`
const settled = `{"event":"ended","run":0,"outcome":{"settled":{"lift":0.5,"drag":0.01}}}`
const failed = `{"event":"ended","run":0,"outcome":{"failed":"stalled"}}`
const seeded = `{"event":"started","run":1,"attempt":{"point":"0.3,4","seed":0}}`
const marked = `{"event":"marked","run":0,"reason":"wrong mesh"}`
const unmarked = `{"event":"unmarked","run":0}`

test "a journal is read back as a ledger" {
  ledger = replay("{cold}\n{settled}\n{seeded}\n").ledger
  expect ledger.settled == [0] and ledger.is_running(1) and ledger.chain(1) == [0, 1]
}

test "a mark is read back, and so is lifting it" {
  expect replay("{cold}\n{settled}\n{marked}\n").ledger.runs[0].mark == "wrong mesh"
  ledger = replay("{cold}\n{settled}\n{marked}\n{unmarked}\n{seeded}\n").ledger
  expect ledger.stands(0) and ledger.is_running(1)
}

test "a journal that's damaged or breaks a rule is refused" {
  lines = each(
    "{cold}\n{seeded}\n",
    "{cold}\n{failed}\n{seeded}\n",
    "{cold}\n{failed}\n{settled}\n",
    "{cold}\n{cold}\n",
    "{settled}\n",
    "{marked}\n",
    "{cold}\n{failed}\n{marked}\n",
    "{cold}\n{settled}\n{unmarked}\n",
    "{cold}\n{settled}\n{marked}\n{seeded}\n",
    "{cold}\nnoise\n{settled}\n",
  )
  expect replay(whole_lines(lines)) fails error.Error { .. }
}

test "a torn last line is left out" {
  cut = each(0..settled.size)
  expect whole_lines("{cold}\n{settled[..cut + 1]}") == "{cold}\n".bytes
  expect whole_lines("{cold}\n\0{settled[cut..]}\n") == "{cold}\n".bytes
}

test "a run's events read back as they were written" (
  started: Started,
  ended: Ended,
  mark: Marked,
) {
  event = each(Event.started(started), Event.ended(ended), Event.marked(mark))
  line = json.encode(event)
  expect not line.contains("\n") and json.decode_saved<Event>(line) == event
}
