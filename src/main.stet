// The command `neighbor`.
import cli
import error
import io
import sockets
import system
import tasks
import ./grid { Point }
import ./journal { Contents, Journal }
import ./ledger { Ledger }
import ./marks { MarkChange, RestoreOptions, RunNumber, WithdrawOptions }
import ./options { RunOptions }
import ./polar { PolarOptions }
import ./report { Report, Sheet }
import ./study { Study }
import ./sweep { Sweep }

const exit_failed: u8 = 1
const exit_unsolved: u8 = 3

// Fills tables of lift and drag, starting each case from a solved neighbor.
type Action =
  | run(folder: cli.File, RunOptions)        // solve a grid of cases
  | report(folder: cli.File)                 // print the results so far
  | ancestry(folder: cli.File, case: Point)  // print how each answer at SPEED,ANGLE was reached
  | polar(folder: cli.File, PolarOptions)    // print each answer's lift and drag as CSV
  // take out a run and all that grew from it
  | withdraw(folder: cli.File, run: RunNumber, WithdrawOptions)
  | restore(folder: cli.File, run: RunNumber, RestoreOptions)  // lift a run's own mark

Action is cli.Cli

// Solvers are only run by one sweep, which is the one that the command line asks for.
claim never uses programs except [Sweep.run]

claim before Sweep.run(running, _) {
  Sweep.run never called
    and any RunOptions.sweep(options, _) returned made {
      identical(made, running) and any cli.read<Action>(_, _, _, _, _) returned action {
        action is :run(_, given) and identical(given, options)
      }
    }
}

fn run_sweep(sweep: Sweep) -> u8 {
  // What's published is this sweep's record, as the sweep left it.
  claim before publish(published, ledger) {
    identical(published, sweep)
      and any Sweep.run(_, left) returned _ { identical(left.contents.ledger, ledger) }
  }

  claim if succeeds { last publish returned code and code == result }

  var opened = sweep.open_journal()
  fault = sweep.run(edit opened)
  exit_code = tasks.uncanceled(forever, () => publish(sweep, opened.contents.ledger))
  if fault is some(message) { fail error.other("{system.unquoted_line(message)}") }
  exit_code
}

fn publish(sweep: Sweep, ledger: Ledger) -> u8 {
  spec results = Report { ledger, grid: sweep.plan.grid, tolerance: sweep.plan.tolerance }

  // Each sheet is saved under its own name, and nothing else is saved.
  claim if succeeds {
    every sheet in Sheet.all {
      any io.save(path, contents) returned _ {
        path == sweep.study.sheet(sheet.name) and contents == results.csv(sheet)
      }
    }
  }

  claim io.save.calls.size <= Sheet.all.size
  claim if succeeds { io.printed() == results.summary() }
  claim if succeeds {
    result == if results.unsolved().is_empty() { 0 } else { exit_unsolved }
  }

  report = Report { ledger, grid: sweep.plan.grid, tolerance: sweep.plan.tolerance }
  save_sheets(sweep.study, report)
  io.write_stdout(report.summary())
  if report.unsolved().is_empty() { 0 } else { exit_unsolved }
}

fn save_sheets(study: Study, report: Report) {
  for sheet in Sheet.all { io.save(study.sheet(sheet.name), report.csv(sheet)) }
}

fn no_sweep() -> error.Error { error.other("no sweep has begun in this folder") }

fn report_of(saved: Contents) -> Report {
  setup = saved.setup else fail no_sweep()
  Report { ledger: saved.ledger, grid: setup.grid, tolerance: setup.tolerance }
}

fn print_saved<E>(study: Study, text_of: fn(Report) -> Text fails E) -> u8 {
  saved = journal.load(study.journal())
  io.write_stdout(text_of(report_of(saved)))
  0
}

fn print_polar(study: Study, options: PolarOptions) -> u8 {
  claim never uses files except [files.read]
  claim if succeeds {
    result == 0 and any journal.load(path) returned saved {
      path == study.journal() and io.printed() == options.polar(report_of(saved)).csv()
    }
  }

  if not io.exists(study.journal()) { fail no_sweep() }
  print_saved(study, saved => options.polar(saved).csv())
}

fn change_mark(study: Study, change: MarkChange) -> u8 {
  claim if change.is_dry_run { carry_out never called }
  claim never uses files except [files.read, carry_out]

  // Opening a journal would make one.
  if not io.exists(study.journal()) { fail no_sweep() }
  if change.is_dry_run { preview(study, change) } else { carry_out(study, change) }
  0
}

fn preview(study: Study, change: MarkChange) {
  var saved = journal.load(study.journal())
  stood = report_of(saved).ledger.standing_count()
  id = change.target(saved.ledger)
  saved.ledger.set_mark(id, change.reason)
  io.write_stdout(change.describe(stood, report_of(saved)))
}

fn carry_out(study: Study, change: MarkChange) {
  // Nothing is printed until the change is in the journal, and no file is saved for a refusal.
  claim before io.write_stdout(_) {
    any Journal.set_mark(_, run, reason) returned _ {
      change.run.digits.to_int() == run and reason == change.reason
    }
  }

  claim before io.save(_, _) { MarkChange.target returned _ }

  var opened = Journal.open(study.journal())
  stood = report_of(opened.contents).ledger.standing_count()
  id = change.target(opened.contents.ledger)

  tasks.uncanceled(forever, () => {
    // The files can't all change at once. This way, none that a kill leaves contradicts the
    // journal.
    for sheet in Sheet.all { io.save(study.sheet(sheet.name), "") }
    opened.set_mark(id, change.reason)

    report = report_of(opened.contents)
    save_sheets(study, report)
    io.write_stdout(change.describe(stood, report))
  })
}

fn perform(action: Action) -> u8 {
  match action {
    :run(folder, options) => run_sweep(options.sweep(Study { top: folder.path() }))
    :report(folder) => print_saved(Study { top: folder.path() }, saved => saved.summary())
    :ancestry(folder, point) =>
      print_saved(Study { top: folder.path() }, saved => saved.ancestry(point))
    :polar(folder, options) => print_polar(Study { top: folder.path() }, options)
    :withdraw(folder, run, options) => change_mark(
      Study { top: folder.path() },
      MarkChange { run, reason: options.reason, is_dry_run: options.dry_run },
    )
    :restore(folder, run, options) => change_mark(
      Study { top: folder.path() },
      MarkChange { run, reason: none, is_dry_run: options.dry_run },
    )
  }
}

pub fn main() -> u8 {
  action = cli.read<Action>("neighbor") catch e { return cli.report(e) }

  // A signal stops the solvers, which get as long as they need to exit.
  (exit_code, received) = sockets.until_signal([:int, :term, :hup], forever, () => {
    perform(action) catch e {
      if e is cli.Error(usage) {
        cli.report(usage)
      } else {
        io.report(exit_failed, "neighbor: {e}")
      }
    }
  })

  if received is some(signal) { Signals.exit_with_signal(signal) }
  exit_code
}
