// Runs the outside solver on one case, and stops it if it's hopeless.
import cli
import error
import exec
import io
import tasks
import ./grid { show }
import ./history { Criteria }
import ./job { Job }
import ./license
import ./monitor { Ending, Monitor }
import ./outcomes { Outcome }
import ./output { Output }
import ./processes

// How often a quiet solver is checked on, and paused processes are looked for.
const poll_interval = 100ms

// A cluster's scheduler signals a whole job at once, but the sweep may hear of a solver's exit
// before its own signal. This is how long it gives that signal to arrive.
const signal_delay = 10ms

pub data Solver {
  program: cli.Setting,
  criteria: Criteria,
  time_limit: Duration,
  // How long a stopped solver has to exit, between SIGTERM and SIGKILL.
  grace: Duration,
}

// Fails only for a reason that's no fault of the case, such as a missing solver or a full disk.
pub fn Solver.run(self, job: Job) -> Outcome {
  // Whether this returns, fails or is canceled, a solver that it started has been seen to exit.
  claim after exec.start(_, _) returned :started(_) {
    exec.wait_for_end returned :exited(_) | :killed(_)
  }

  // It starts one solver at most, and has no outcome until all that solver's processes are gone.
  claim exec.start.calls.size <= 1
  claim if succeeds {
    exec.start returned :started(_)
      and after exec.start returned _ { license.wait_until_free(job.study, job.id) returned _ }
  }

  // A run has settled only if its solver exited with 0, wasn't stopped and left nothing running.
  claim if succeeds and result is :settled(_) {
    exec.wait_for_end returned :exited(0)
      and Solver.watch returned none
      and exec.wait_and_kill_leftovers returned none | some(false)
  }

  // A solver that seems to exit by itself may have had the sweep's signal too. So its exit only
  // counts, for its case or against it, if the sweep still hasn't been interrupted a moment later.
  claim before Monitor.outcome(_, ending) {
    ending is :interrupted
      or last Solver.watch returned some(_)
      or after exec.wait_for_end returned _ { Timer.sleep returned :woke }
  }

  // Short of that, every run that exited with 0 by itself and left nothing running is judged as
  // clean.
  claim before Monitor.outcome(_, ending) {
    ending is :clean
      or last Solver.watch returned some(_)
      or last exec.wait_and_kill_leftovers returned some(true)
      or not last exec.wait_for_end returned :exited(0)
      or any Timer.sleep returned end { end is not :woke }
  }

  // The outcome is the monitor's, and a run is only judged clean after a last read of its output.
  claim if succeeds { last Monitor.outcome returned outcome and outcome == result }
  claim before Monitor.outcome(monitor, _) { identical(monitor.criteria, @criteria) }
  claim before Monitor.outcome(monitor, ending) {
    if ending is :clean {
      after exec.wait_for_end returned _ {
        any Output.read_to_end(output, how) returned _ {
          how is :clean and identical(output.monitor, monitor)
        }
      }
    }
  }

  // A solution is on the disk before it's fit to seed others. So is its folder's name, since the
  // solver may have made that afresh.
  claim if succeeds and result is :settled(_) {
    after exec.wait_for_end returned _ {
      io.sync_tree(job.folder) returned _ and io.sync_parent(job.folder) returned _
    }
  }

  // Its folder is new. A solver might restart from what it found there, and its chain would then be
  // wrong.
  claim before exec.start(_, _) { io.exists(job.folder) returned false }

  // The solver is given the job's case, its folder and its seed's folder.
  claim before exec.start(command, _) {
    last Solver.command(_, words) returned _
      and identical(command, exec.any_program(@program.setting(), words))
  }

  claim before Solver.command(_, words) {
    words.size == (if job.seed_folder is none { 3 } else { 4 })
      and words[0] == show(job.point.speed)
      and words[1] == show(job.point.angle)
      and is_real_path(words[2], job.folder)
      and (if job.seed_folder is some(seed_folder) { is_real_path(words[3], seed_folder) })
  }

  // A cancel only cuts short the waits in `watch` and `finish`, so no other step is left half done.
  log = tasks.uncanceled(forever, () => job.prepare())
  child = tasks.uncanceled(forever, () => @start(job))
  pipe = Exec.stream(child, :output) else panic("a solver prints to a pipe")
  var output = Output(pipe, log, Monitor(@criteria))
  stopped = @watch(child, edit output) catch e {
    _ = @finish(child, output)
    fail e
  }

  ending = @finish(child, output)
  tasks.uncanceled(forever, () => {
    if stopped is none { output.read_to_end(ending) } else { output.log_only(output.rest()) }
    Net.close(pipe)
    license.wait_until_free(job.study, job.id)
    outcome = output.monitor.outcome(stopped else ending)
    if outcome is :settled(_) {
      io.sync_tree(job.folder)
      io.sync_parent(job.folder)
    }

    outcome
  })
}

spec fn is_real_path(word: Text, path: Path) -> Bool {
  any io.real_path(asked) returned found { asked == path and found == word }
}

fn Solver.command(self, words: [Text]) -> exec.Command {
  exec.any_program(@program.setting(), words)
}

fn Solver.start(self, job: Job) -> exec.Child {
  var words: List<Text> = [show(job.point.speed), show(job.point.angle), io.real_path(job.folder)]
  if job.seed_folder is some(seed_folder) { words.push(io.real_path(seed_folder)) }

  lock = license.hold(job.study, job.id)
  inherited = match Exec.from_file(lock.handle, 0) {
    :ok(descriptor) => descriptor
    :failed(reason) => fail lock.error(reason)
  }

  options = exec.Start {
    // A file would lose lines if the disk filled up, or if the solver opened /dev/stdout.
    output: :pipe,
    error: :file(job.study.error_log(job.id), :truncate),
    extra_fds: [inherited.id()],
    // A solver is usually a script, and hasn't exited until all that it started has.
    group: :tree(@grace),
    // Even if this program is killed, a solver gets its time to cancel a job on a cluster.
    parent_death_signal: :term,
    ends_group: :after(@grace),
  }

  match exec.start(@command(words), options) {
    :started(child) => child
    :not_runnable => fail error.other("can't run {@program.text()}: it isn't a program")
    :failed(reason) => fail error.other("can't run {@program.text()}: {reason}")
  }
}

// Returns why the solver should be stopped, or none if it exits by itself.
fn Solver.watch(self, child: exec.Child, edit output: Output) -> Ending? {
  claim if succeeds { (result is none) == (last Exec.has_ended returned true) }

  // A run that has been found hopeless isn't left to go on.
  claim before wait_for_output(_, watched) { watched.monitor.hopeless is none }

  started = Clock.monotonic()

  // If a solver exits and leaves processes behind, `stop` isn't called. stet-exec sends them
  // SIGTERM `grace` later, and any that are paused then have to be woken from here. Looking in
  // /proc is costly, so that only begins once the run is old enough for this to have happened.
  var next_look = started + @grace + poll_interval
  while not Exec.has_ended(child) {
    if output.monitor.hopeless is some(failure) { return :failed(failure) }
    if tasks.is_canceled() { return :interrupted }
    if Clock.monotonic() - started >= @time_limit { return :failed(:timed_out) }

    if is_due(edit next_look) and processes.has_exited(Exec.pid(child)) {
      processes.wake(Exec.pid(child))
    }

    chunk = wait_for_output(child, output)
    tasks.uncanceled(forever, () => output.record(chunk))
  }

  none
}

fn Solver.stop(self, child: exec.Child, output: Output) {
  _ = Exec.signal(child, :term, group: true)
  _ = Exec.signal(child, :cont, group: true)
  processes.wake(Exec.pid(child))

  signaled = Clock.monotonic()
  var next_look = signaled + poll_interval
  while not Exec.has_ended(child) and Clock.monotonic() - signaled < @grace {
    // They may be paused again, as when ssh resets the terminal on its way out.
    if is_due(edit next_look) { processes.wake(Exec.pid(child)) }

    // The pipe has to be emptied even if the disk is full, or the solver might be unable to exit.
    output.log_only(wait_for_output(child, output)) catch _ {}
  }

  if not Exec.has_ended(child) { _ = Exec.signal(child, :kill, group: true) }
}

// The chunk is empty if the solver exits, or stays quiet for `poll_interval`.
fn wait_for_output(child: exec.Child, output: Output) -> List<u8> {
  _ = tasks.yield_now()
  tasks.limit_waits(poll_interval, () => output.wait_for_chunk() else {
    _ = Exec.wait_without_reaping(child)
    []
  })
}

// Returns true at most once in each `poll_interval`, however fast the solver prints.
fn is_due(edit next_look: MonotonicTime) -> Bool {
  now = Clock.monotonic()
  if now < next_look { return false }
  next_look = now + poll_interval
  true
}

// Stops the solver if it's still running, and waits for it to exit, however long that takes.
fn Solver.finish(self, child: exec.Child, output: Output) -> Ending {
  ending: Ending = tasks.uncanceled(forever, () => {
    if not Exec.has_ended(child) { @stop(child, output) }

    // What had to be killed may have been in the middle of writing the solution.
    killed_leftovers = exec.wait_and_kill_leftovers(child) == true
    match exec.wait_for_end(child) {
      :exited(0) => if killed_leftovers { Ending.failed(:left_processes) } else { Ending.clean }
      :exited(code) => Ending.failed(:exited(code))
      :killed(signal) => Ending.failed(:killed(signal))
      :gone | :timed_out => panic("this is the only wait for the solver, and it has no time limit")
    }
  })

  if Timer.sleep(signal_delay) is :woke { ending } else { :interrupted }
}
