// What `neighbor withdraw` and `neighbor restore` are asked to do.
import cli
import error
import ./ledger { Ledger, Reason, RunId }
import ./report { Report }

// It's kept as digits, since a number that's too large for a RunId is only a run that isn't there.
pub type RunNumber { pub readonly digits: Text }

pub RunNumber is Shown {
  fn text(self) -> Text { @digits }
}

pub RunNumber is FromText {
  misfit = "must be a whole number from 0 up"

  fn read(text: Str) -> RunNumber? {
    digits = text.trim_prefix("+")
    if digits.is_empty() or not digits.bytes.all(byte => byte.is_digit()) { return none }
    RunNumber { digits }
  }
}

pub data WithdrawOptions {
  reason: Reason,  // what's wrong with the run
  dry_run: Bool,   // print what would happen, and change nothing
}

pub data RestoreOptions {
  dry_run: Bool,  // print what would happen, and change nothing
}

pub WithdrawOptions is cli.Cli { reason as "--reason TEXT" }
pub RestoreOptions is cli.Cli

// Marks a run, or lifts its mark if there's no reason.
pub data MarkChange { run: RunNumber, reason: Reason?, is_dry_run: Bool }

// Returns the run to change, and fails if the change has to be refused.
pub fn MarkChange.target(self, ledger: Ledger) -> RunId {
  claim if succeeds {
    @run.digits.to_int() == result and ledger.has_settled(result)
  }

  claim if succeeds and @reason is none { ledger.is_marked(result) }

  id = @run.digits.to_int() else fail error.other("there's no run {@run}")
  if not (0 <= id < ledger.runs.size) { fail error.other("there's no run {@run}") }
  if not ledger.has_settled(id) { fail error.other("run {id} never settled") }
  if @reason is none and not ledger.is_marked(id) {
    fail error.other("run {id} has no mark of its own")
  }

  id
}

// What to print, given how many answers stood before the change, and the report after it.
pub fn MarkChange.describe(self, stood: Size, report: Report) -> Text {
  verb = match @reason {
    some(_) => if @is_dry_run { "Would withdraw" } else { "Withdrew" }
    none => if @is_dry_run { "Would restore" } else { "Restored" }
  }

  moved = (report.ledger.standing_count() - stood).abs()
  "{verb} {moved.with_noun("answer", "answers")}.\n\n{report.summary()}"
}
