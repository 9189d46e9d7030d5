// Keeps every license at work until the plan is done. Each license is a task that runs one solver
// at a time, and one more task owns the ledger and hands out the work.
import error
import queue { Queue, Request, Response }
import system
import tasks
import ./ledger { Attempt, Ledger, RunId }
import ./outcomes { Outcome }
import ./planner { Plan, Planner }
import ./solver { Solver }
import ./study { Study }

pub type Licenses = Int where 1 <= it <= 1000

pub data Sweep { study: Study, plan: Plan, solver: Solver, licenses: Licenses }

data Job { id: RunId, attempt: Attempt }

// A fault is trouble that has nothing to do with the case, such as a solver that can't be started.
type Reply = ended(RunId, Outcome) | fault(Text)

// If it's canceled, it stops the solvers, and returns once they've exited.
pub fn Sweep.run(self, edit ledger: Ledger) {
  Queue<Job>.new(@licenses).with_handle(jobs => Queue<Reply>.new(@licenses).with_handle(replies => {
    _ = tasks.all(
      () => {
        @coordinate(edit ledger, jobs, replies)
        queue.close(jobs)
      },
      () => {
        tasks.each_index(@licenses, _ => @use_license(jobs, replies))
        queue.close(replies)
      },
    )
  }))
}

fn Sweep.use_license(
  self,
  jobs: fn(take Request<Job>) -> Response<Job>,
  replies: fn(take Request<Reply>) -> Response<Reply>,
) {
  while queue.pop(jobs) is :ok(job) and not tasks.is_canceled() {
    reply = Reply.ended(job.id, @solver.run(@study, job.id, job.attempt)) catch e {
      Reply.fault("run {job.id}: {e}")
    }

    if not queue.try_put(replies, reply) { panic("there's room for a reply from each license") }
  }
}

// After a fault, nothing more is started, but the runs in progress may finish.
fn Sweep.coordinate(
  self,
  edit ledger: Ledger,
  jobs: fn(take Request<Job>) -> Response<Job>,
  replies: fn(take Request<Reply>) -> Response<Reply>,
) {
  var planner = Planner(@plan), in_use = 0, fault: Text? = none
  loop {
    while in_use < @licenses and fault is none and not tasks.is_canceled() {
      attempt = planner.next(ledger) else break
      job = Job { id: ledger.start(attempt), attempt }
      if not queue.try_put(jobs, job) { panic("there's room for a job for each license") }
      in_use += 1
    }

    if in_use == 0 { break }

    // After a cancel, the queue closes with no reply to any job that hadn't begun.
    :ok(reply) = tasks.uncanceled(forever, () => queue.pop(replies)) else break
    in_use -= 1
    match reply {
      :ended(id, outcome) => {
        if not ledger.is_running(id) { panic("a job gets one reply") }
        ledger.end(id, outcome)
        log_end(ledger, id, outcome)
      }
      :fault(message) => fault = fault else message
    }
  }

  if fault is some(message) { fail error.other("{system.unquoted_line(message)}") }
}

fn log_end(ledger: Ledger, id: RunId, outcome: Outcome) {
  origin = ledger.runs[id].attempt.seed.map(seed => "run {seed}") else "a cold start"
  Log.line(
    system.unquoted_line("run {id} at {ledger.point(id)} from {origin} {outcome.describe()}")
  )
}
