// Keeps every license at work until the plan is done. Each license is a task that runs one solver
// at a time, and one more task owns the ledger and hands out the work.
import error
import exec
import io
import queue { Queue, Request, Response }
import system
import tasks
import ./gaps { Retries }
import ./job { Job }
import ./journal { Journal, Setup }
import ./ledger { Ledger, RunId }
import ./license
import ./outcomes { Outcome }
import ./planner { Plan, Planner }
import ./solver { Solver }
import ./study { Study, check_unused, new_sweep_name }

pub type Licenses = Int where 1 <= it <= 1000

pub data Sweep { study: Study, plan: Plan, solver: Solver, licenses: Licenses, retries_all: Bool }

// A fault is trouble that has nothing to do with the case, such as a solver that can't be started.
type Reply = ended(RunId, Outcome) | fault(Text)

// Takes over the folder, records this sweep there and clears up after any that was cut short. No
// other command can change the folder until the journal that's returned is dropped.
pub fn Sweep.begin(self) -> Journal {
  // No run of an earlier sweep is left going, and each was waited for before it was written off.
  claim if succeeds { result.contents.ledger.running_count() == 0 }
  claim before Journal.end(_, id, outcome) {
    outcome is :interrupted and license.wait_until_free(@study, id) returned _
  }

  @refuse_to_replace_files()
  io.make_folders(@study.logs())
  var opened = Journal.open(@study.journal())

  // If the journal has lost some runs, this usually says so before anything is added to it.
  check_unused(@study.output_log(opened.contents.ledger.runs.size))

  folder_name = new_sweep_name()
  opened.begin_sweep(@setup(folder_name))
  io.make_folders(@study.sweep_folder(folder_name))
  @write_off_unfinished_runs(edit opened)
  opened
}

// Fails if this is the folder's first sweep, and something is already where it would write.
fn Sweep.refuse_to_replace_files(self) {
  // The journal is read second, so that what a rival sweep has just made isn't taken for the
  // user's.
  if @study.find_occupant() is some(path) and journal.is_blank(@study.journal()) {
    fail error.other(
      "{path.display()} is in the way of a first sweep, so move it or use a new folder"
    )
  }
}

fn Sweep.setup(self, folder_name: Str) -> Setup {
  Setup {
    solver: @solver.program.text(),
    residual: @solver.criteria.target,
    grid: @plan.grid,
    tolerance: @plan.tolerance,
    folder_name,
  }
}

// Waits for the solvers that a killed sweep has left, and records their runs as interrupted.
fn Sweep.write_off_unfinished_runs(self, edit journal: Journal) {
  claim if succeeds { journal.contents.ledger.running_count() == 0 }

  for id in 0..journal.contents.ledger.runs.size {
    invariant every earlier in 0..id { not journal.contents.ledger.is_running(earlier) }

    if not journal.contents.ledger.is_running(id) { continue }
    license.wait_until_free(@study, id)
    journal.end(id, :interrupted)
  }
}

// Returns the fault that ended it early, if one did. If it's canceled, or can't write to the
// journal, it stops the solvers and waits for them to exit.
pub fn Sweep.run(self, edit journal: Journal) -> Text? {
  proved require journal.contents.ledger.running_count() == 0

  // There's one set of licenses, and no solver runs outside it.
  claim Sweep.use_licenses.calls.size <= 1
  claim before Sweep.use_licenses(sweep, _, _) { sweep.licenses == @licenses }
  claim never uses programs except [Sweep.use_licenses]

  Queue<Job>.new(@licenses).with_handle(jobs => Queue<Reply>.new(@licenses).with_handle(replies => {
    (fault, _) = tasks.all(
      () => {
        first_fault = @coordinate(edit journal, jobs, replies)
        queue.close(jobs)
        first_fault
      },
      () => {
        @use_licenses(jobs, replies)
        queue.close(replies)
      },
    )
    fault
  }))
}

fn Sweep.use_licenses(
  self,
  jobs: concurrent fn(take Request<Job>) -> Response<Job>,
  replies: concurrent fn(take Request<Reply>) -> Response<Reply>,
) {
  // There's at most one task for each license, and only those tasks run solvers.
  claim Sweep.use_license.calls.size <= @licenses
  claim never uses programs except [Sweep.use_license]

  tasks.each_index(@licenses, _ => @use_license(jobs, replies))
}

fn Sweep.use_license(
  self,
  jobs: fn(take Request<Job>) -> Response<Job>,
  replies: fn(take Request<Reply>) -> Response<Reply>,
) {
  // It doesn't start a solver until each that it started before has been seen to exit.
  claim before exec.start(_, _) {
    after exec.start(_, _) returned :started(_) {
      exec.wait_for_end returned :exited(_) | :killed(_)
    }
  }

  while queue.pop(jobs) is :ok(job) and not tasks.is_canceled() {
    reply = Reply.ended(job.id, @solver.run(job)) catch e { Reply.fault("run {job.id}: {e}") }

    if not queue.try_put(replies, reply) { panic("there's room for a reply from each license") }
  }
}

// After a fault, nothing more is started, but the runs in progress may finish.
fn Sweep.coordinate(
  self,
  edit journal: Journal,
  jobs: fn(take Request<Job>) -> Response<Job>,
  replies: fn(take Request<Reply>) -> Response<Reply>,
) -> Text? {
  proved require journal.contents.ledger.running_count() == 0

  // Each run with no outcome holds a license, even if it ended in a fault.
  claim before Journal.start(current, _) { current.contents.ledger.running_count() < @licenses }

  retries = Retries { earlier_runs: journal.contents.ledger.runs.size, any_failure: @retries_all }
  var planner = Planner(@plan, retries), in_use = 0, fault: Text? = none
  loop {
    invariant if fault is none { in_use == journal.contents.ledger.running_count() }

    while in_use < @licenses and fault is none and not tasks.is_canceled() {
      invariant if fault is none { in_use == journal.contents.ledger.running_count() }

      attempt = planner.next(journal.contents.ledger) else break
      id = journal.start(attempt)
      job = Job(@study, journal.contents.sweep_folders, id, attempt)
      if not queue.try_put(jobs, job) { panic("there's room for a job for each license") }
      in_use += 1
    }

    if in_use == 0 { break }

    // After a cancel, the queue closes with no reply to any job that hadn't begun.
    :ok(reply) = tasks.uncanceled(forever, () => queue.pop(replies)) else break
    in_use -= 1
    match reply {
      :ended(id, outcome) => {
        journal.end(id, outcome)
        log_end(journal.contents.ledger, id, outcome)
      }
      :fault(message) => {
        // If the folder has been replaced, the tables there aren't this sweep's to write.
        journal.check_in_place()
        fault = fault else message
      }
    }
  }

  fault
}

fn log_end(ledger: Ledger, id: RunId, outcome: Outcome) {
  origin = ledger.runs[id].attempt.seed.map(seed => "run {seed}") else "a cold start"
  Log.line(
    system.unquoted_line("run {id} at {ledger.point(id)} from {origin} {outcome.describe()}")
  )
}
