// The options of `neighbor run`.
import cli
import ./answers { Margin, Tolerance }
import ./grid { Axis, Grid, Point }
import ./history { Criteria }
import ./planner { Check, Plan }
import ./solver { Solver }
import ./study { Study }
import ./sweep { Licenses, Sweep }

type Count = Int where it >= 1
type Residual = F64 where it > 0.0, "must be above 0"
type Factor = F64 where it > 1.0, "must be above 1"
type TimeLimit = Duration where it > 0s, "must be above 0s"

pub data RunOptions {
  solver: cli.Setting,             // is run with SPEED ANGLE FOLDER [SEED_FOLDER]
  speeds: Axis,                    // numbers and FIRST:LAST:STEP ranges, such as 0.3:0.7:0.2,0.75
  angles: Axis,                    // the same, for the wing's angles
  licenses: Licenses = 1,          // how many solvers may run at once
  from: List<Point>,               // start this case cold, and not the slowest, most level one
  check: Check = :all,             // which neighbors to approach a solved case from again
  lift_tolerance: Margin = 0.01,   // lifts that differ by more disagree
  drag_tolerance: Margin = 0.001,  // drags that differ by more disagree
  branches: Count = 2,             // how many of a case's disagreeing answers seed its neighbors
  halvings: Size = 3,              // how many times a failed step may be halved
  residual: Residual = 1e-6,       // a run has converged at this residual
  blow_up: Factor = 1e4,           // stop a run whose residual grows to this many times its lowest
  // stop a run after this many relapses, or residuals with no 1% fall or recovery
  patience: Count = 200,
  warm_up: Size = 10,      // how many residuals to let pass before judging a run
  time_limit: TimeLimit?,  // stop a run after this long
  grace: Duration = 30s,   // how long a stopped run has to exit before it's killed
  retry: Bool,             // try again whatever failed in earlier sweeps
}

pub RunOptions is cli.Cli {
  solver as "--solver PROGRAM"
  speeds as "--speeds LIST"
  angles as "--angles LIST"
  from as "--from SPEED,ANGLE"
  check as "--check"
}

pub fn RunOptions.sweep(self, study: Study) -> Sweep {
  // Each option goes to the setting that it names.
  claim if succeeds {
    result.plan.grid == Grid { speeds: @speeds, angles: @angles }
      and result.plan.check == @check
      and result.plan.tolerance.lift == @lift_tolerance
      and result.plan.tolerance.drag == @drag_tolerance
      and result.plan.branches == @branches
      and result.plan.halvings == @halvings
      and identical(result.solver.program, @solver)
      and identical(result.solver.criteria.target, @residual)
      and identical(result.solver.criteria.blow_up, @blow_up)
      and result.solver.criteria.patience == @patience
      and result.solver.criteria.warm_up == @warm_up
      and result.solver.time_limit == (@time_limit else forever)
      and result.solver.grace == @grace
      and result.licenses == @licenses
      and result.retries_all == @retry
      and result.study.top == study.top
  }

  claim if succeeds and not @from.is_empty() { result.plan.cold_starts == @from }
  claim fails == any point in @from { not Grid { speeds: @speeds, angles: @angles }.has(point) }

  grid = Grid { speeds: @speeds, angles: @angles }
  if not @from.all(point => grid.has(point)) {
    fail cli.invalid("neighbor", "--from has to be a case on the grid")
  }

  plan = Plan {
    grid,
    cold_starts: if @from.is_empty() { [grid.easiest_first()[0]] } else { @from },
    halvings: @halvings,
    check: @check,
    branches: @branches,
    tolerance: Tolerance { lift: @lift_tolerance, drag: @drag_tolerance },
  }

  criteria = Criteria {
    target: @residual,
    blow_up: @blow_up,
    patience: @patience,
    warm_up: @warm_up,
  }

  solver = Solver {
    program: @solver,
    criteria,
    time_limit: @time_limit else forever,
    grace: @grace,
  }

  Sweep { study, plan, solver, licenses: @licenses, retries_all: @retry }
}
