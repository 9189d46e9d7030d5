// A sweep of a single case by the real main, and what it prints.
import exec
import server/scenarios { CommandResult }
import ./machine { solve }

with scenarios

// Sweeps one case with a solver that prints `output` and exits with 0.
pub fn solve_printing(output: Str, options: Str = "") -> CommandResult {
  Exec.register_once("cfd", exec.Script { steps: [:stdout(output)] })
  solve("--speeds 0.4 --angles 0 {options}")
}

// The summary, if the case has the answer in `answer_lines`.
pub fn settled_in(runs: Str) -> Text {
  """
    Lift
    angle\\speed  0.4
    0            0.5

    Drag
    angle\\speed  0.4
    0            0.01

    Solved 1 of 1 case in {runs}, with 0 disagreements.

    """
}

pub fn failed_with(outcome: Str) -> CommandResult {
  stdout = """
    Lift
    angle\\speed  0.4
    0

    Drag
    angle\\speed  0.4
    0

    Unsolved (speed,angle): 0.4,0
    Solved 0 of 1 case in 1 run, with 0 disagreements.

    """
  CommandResult { exit_code: 3, stdout, stderr: "run 0 at 0.4,0 from a cold start {outcome}\n" }
}
