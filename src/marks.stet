// The commands `neighbor withdraw` and `neighbor restore`.
import cli
import error
import io
import tasks
import ./journal { Journal }
import ./ledger { Ledger, Reason, RunId }
import ./report { Report }
import ./study { Study }

// It's kept as digits, since a number that's too large for a RunId is only a run that isn't there.
pub type RunNumber { pub readonly digits: Text }

pub RunNumber is Shown {
  fn text(self) -> Text { @digits }
}

pub RunNumber is FromText {
  misfit = "must be a whole number from 0 up"

  fn read(text: Str) -> RunNumber? {
    digits = text.trim_prefix("+")
    if digits.is_empty() or not digits.bytes.all(byte => byte.is_digit()) { return none }
    RunNumber { digits }
  }
}

pub data WithdrawOptions {
  reason: Reason,  // what's wrong with the run
  dry_run: Bool,   // print what would happen, and change nothing
}

pub data RestoreOptions {
  dry_run: Bool,  // print what would happen, and change nothing
}

pub WithdrawOptions is cli.Cli { reason as "--reason TEXT" }
pub RestoreOptions is cli.Cli

// Marks a run, or lifts its mark if there's no reason.
data MarkChange { run: RunNumber, reason: Reason?, is_dry_run: Bool }

pub fn withdraw(study: Study, run: RunNumber, options: WithdrawOptions) {
  MarkChange { run, reason: options.reason, is_dry_run: options.dry_run }.perform(study)
}

pub fn restore(study: Study, run: RunNumber, options: RestoreOptions) {
  MarkChange { run, reason: none, is_dry_run: options.dry_run }.perform(study)
}

fn MarkChange.perform(self, study: Study) {
  claim if @is_dry_run { MarkChange.carry_out never called }
  claim never uses files except [files.read, MarkChange.carry_out]

  journal.check_exists(study.journal())
  if @is_dry_run { @preview(study) } else { @carry_out(study) }
}

fn MarkChange.preview(self, study: Study) {
  var contents = journal.load(study.journal())
  stood = contents.report().ledger.standing_count()
  id = @target(contents.ledger)
  contents.ledger.set_mark(id, @reason)
  io.write_stdout(@describe(stood, contents.report()))
}

fn MarkChange.carry_out(self, study: Study) {
  // Nothing is printed until the change is in the journal, and no file is saved for a refusal.
  claim before io.write_stdout(_) {
    any Journal.set_mark(_, run, reason) returned _ {
      @run.digits.to_int() == run and reason == @reason
    }
  }

  claim before io.save(_, _) { MarkChange.target returned _ }

  var opened = Journal.open(study.journal())
  stood = opened.contents.report().ledger.standing_count()
  id = @target(opened.contents.ledger)

  tasks.uncanceled(forever, () => {
    // The files can't all change at once. This way, none that a kill leaves contradicts the
    // journal.
    study.empty_sheets()
    opened.set_mark(id, @reason)

    report = opened.contents.report()
    study.save_sheets(report)
    io.write_stdout(@describe(stood, report))
  })
}

// Returns the run to change, and fails if the change has to be refused.
fn MarkChange.target(self, ledger: Ledger) -> RunId {
  claim if succeeds {
    @run.digits.to_int() == result and ledger.has_settled(result)
  }

  claim if succeeds and @reason is none { ledger.is_marked(result) }

  id = @run.digits.to_int() else fail error.other("there's no run {@run}")
  if not (0 <= id < ledger.runs.size) { fail error.other("there's no run {@run}") }
  if not ledger.has_settled(id) { fail error.other("run {id} never settled") }
  if @reason is none and not ledger.is_marked(id) {
    fail error.other("run {id} has no mark of its own")
  }

  id
}

// What to print, given how many answers stood before the change, and the report after it.
fn MarkChange.describe(self, stood: Size, report: Report) -> Text {
  verb = match @reason {
    some(_) => if @is_dry_run { "Would withdraw" } else { "Withdrew" }
    none => if @is_dry_run { "Would restore" } else { "Restored" }
  }

  moved = (report.ledger.standing_count() - stood).abs()
  "{verb} {moved.with_noun("answer", "answers")}.\n\n{report.summary()}"
}
