// The command `neighbor`.
import cli
import error
import io
import sockets
import system
import tasks
import ./grid { Point }
import ./journal
import ./ledger { Ledger }
import ./marks { RestoreOptions, RunNumber, WithdrawOptions }
import ./options { RunOptions }
import ./polar { PolarOptions }
import ./report { Report, Sheet }
import ./study { Study }
import ./sweep { Sweep }

const exit_failed: u8 = 1
const exit_unsolved: u8 = 3

// Fills tables of lift and drag, starting each case from a solved neighbor.
type Action =
  | run(folder: cli.File, RunOptions)        // solve a grid of cases
  | report(folder: cli.File)                 // print the results so far
  | ancestry(folder: cli.File, case: Point)  // print how each answer at SPEED,ANGLE was reached
  | polar(folder: cli.File, PolarOptions)    // print each answer's lift and drag as CSV
  // take out a run and all that grew from it
  | withdraw(folder: cli.File, run: RunNumber, WithdrawOptions)
  | restore(folder: cli.File, run: RunNumber, RestoreOptions)  // lift a run's own mark

Action is cli.Cli

// Solvers are only run by one sweep, which is the one that the command line asks for.
claim never uses programs except [Sweep.run]

claim before Sweep.run(running, _) {
  Sweep.run never called
    and any RunOptions.sweep(options, _) returned made {
      identical(made, running) and any cli.read<Action>(_, _, _, _, _) returned action {
        action is :run(_, given) and identical(given, options)
      }
    }
}

fn run_sweep(sweep: Sweep) -> u8 {
  // What's published is this sweep's record, as the sweep left it.
  claim before publish(published, ledger) {
    identical(published, sweep)
      and any Sweep.run(_, left) returned _ { identical(left.contents.ledger, ledger) }
  }

  claim if succeeds { last publish returned code and code == result }

  var opened = sweep.begin()
  fault = sweep.run(edit opened)
  exit_code = tasks.uncanceled(forever, () => publish(sweep, opened.contents.ledger))
  if fault is some(message) { fail error.other("{system.unquoted_line(message)}") }
  exit_code
}

fn publish(sweep: Sweep, ledger: Ledger) -> u8 {
  spec results = Report { ledger, grid: sweep.plan.grid, tolerance: sweep.plan.tolerance }

  // Each sheet is saved under its own name, and nothing else is saved.
  claim if succeeds {
    every sheet in Sheet.all {
      any io.save(path, contents) returned _ {
        path == sweep.study.sheet(sheet.name) and contents == results.csv(sheet)
      }
    }
  }

  claim io.save.calls.size <= Sheet.all.size
  claim if succeeds { io.printed() == results.summary() }
  claim if succeeds {
    result == if results.unsolved().is_empty() { 0 } else { exit_unsolved }
  }

  report = Report { ledger, grid: sweep.plan.grid, tolerance: sweep.plan.tolerance }
  sweep.study.save_sheets(report)
  io.write_stdout(report.summary())
  if report.unsolved().is_empty() { 0 } else { exit_unsolved }
}

fn print_summary(study: Study) {
  io.write_stdout(journal.load(study.journal()).report().summary())
}

fn print_ancestry(study: Study, point: Point) {
  io.write_stdout(journal.load(study.journal()).report().ancestry(point))
}

fn print_polar(study: Study, options: PolarOptions) {
  claim never uses files except [files.read]
  claim if succeeds {
    any journal.load(path) returned contents {
      path == study.journal() and io.printed() == options.polar(contents.report()).csv()
    }
  }

  journal.check_exists(study.journal())
  io.write_stdout(options.polar(journal.load(study.journal()).report()).csv())
}

fn study_in(folder: cli.File) -> Study { Study { top: folder.path() } }

fn perform(action: Action) -> u8 {
  // Only a sweep has more than one exit code for having done its work.
  claim if succeeds and action is not :run(_, _) { result == 0 }

  match action {
    :run(folder, options) => return run_sweep(options.sweep(study_in(folder)))
    :report(folder) => print_summary(study_in(folder))
    :ancestry(folder, point) => print_ancestry(study_in(folder), point)
    :polar(folder, options) => print_polar(study_in(folder), options)
    :withdraw(folder, run, options) => marks.withdraw(study_in(folder), run, options)
    :restore(folder, run, options) => marks.restore(study_in(folder), run, options)
  }

  0
}

pub fn main() -> u8 {
  action = cli.read<Action>("neighbor") catch e { return cli.report(e) }

  // A signal stops the solvers, which get as long as they need to exit.
  (exit_code, received) = sockets.until_signal([:int, :term, :hup], forever, () => {
    perform(action) catch e {
      if e is cli.Error(usage) {
        cli.report(usage)
      } else {
        io.report(exit_failed, "neighbor: {e}")
      }
    }
  })

  if received is some(signal) { Signals.exit_with_signal(signal) }
  exit_code
}
