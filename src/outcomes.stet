// What can come of one run of the solver.
import ./answers { Answer }

// An interrupted run was cut short through no fault of its case, so it's tried again.
pub type Outcome = settled(Answer) | failed(Failure) | interrupted

pub type Failure =
  | diverged
  | stalled
  | bad_residual
  | timed_out
  | exited(Int)
  | killed(Int)
  | left_processes
  | not_converged
  | no_answer
  | no_residual

// A crash may come from the machine or the license server, and bad output from the solver's script.
pub fn Failure.is_due_to_case(self) -> Bool {
  match self {
    :diverged | :stalled | :timed_out | :not_converged => true
    :exited(_) | :killed(_) | :left_processes | :bad_residual | :no_answer | :no_residual => false
  }
}

pub fn Failure.describe(self) -> Text {
  match self {
    :diverged => "diverged"
    :stalled => "stalled"
    :bad_residual => "printed a negative or unreadable residual"
    :timed_out => "ran out of time"
    :exited(code) => "exited with code {code}"
    :killed(signal) => "was killed by signal {signal}"
    :left_processes => "left processes running"
    :not_converged => "ended without converging"
    :no_answer => "gave no final lift and drag"
    :no_residual => "printed no residual"
  }
}

pub fn Outcome.describe(self) -> Text {
  match self {
    :settled(_) => "settled"
    :failed(failure) => failure.describe()
    :interrupted => "was interrupted"
  }
}
