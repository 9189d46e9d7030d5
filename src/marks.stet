// What `neighbor withdraw` and `neighbor restore` are asked to do.
import cli
import error
import ./ledger { Ledger, Reason, RunId }

// It's kept as digits, since a number that's too large for a RunId is only a run that isn't there.
pub type RunNumber { digits: Text }

pub RunNumber is Shown {
  fn text(self) -> Text { @digits }
}

pub RunNumber is FromText {
  misfit = "must be a whole number from 0 up"

  fn read(text: Str) -> RunNumber? {
    digits = text.trim_prefix("+")
    if digits.is_empty() or not digits.bytes.all(byte => byte.is_digit()) { return none }
    RunNumber { digits }
  }
}

pub data WithdrawOptions {
  reason: Reason,  // what's wrong with the run
}

pub WithdrawOptions is cli.Cli { reason as "--reason TEXT" }

// Marks a run, or lifts its mark if there's no reason.
pub data MarkChange { run: RunNumber, reason: Reason? }

// Returns the run to change, and fails if the change has to be refused.
pub fn MarkChange.target(self, ledger: Ledger) -> RunId {
  claim if succeeds {
    @run.digits.to_int() == result and ledger.has_settled(result)
  }

  claim if succeeds and @reason is none { ledger.is_marked(result) }

  id = @run.digits.to_int() else fail error.other("there's no run {@run}")
  if not (0 <= id < ledger.runs.size) { fail error.other("there's no run {@run}") }
  if not ledger.has_settled(id) { fail error.other("run {id} never settled") }
  if @reason is none and not ledger.is_marked(id) {
    fail error.other("run {id} has no mark of its own")
  }

  id
}

// Says how many answers went out or came back, given how many stood before and after.
pub fn MarkChange.headline(self, before: Size, after: Size) -> Text {
  verb = if @reason is none { "Restored" } else { "Withdrew" }
  "{verb} {(after - before).abs().with_noun("answer", "answers")}.\n\n"
}
