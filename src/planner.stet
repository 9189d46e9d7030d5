// Chooses what to run next. A planner learns everything from the ledger, so a new one can carry on
// from an earlier sweep's, even on a different grid.
import ./answers { Answer, Tolerance }
import ./gaps { Gap, Retries }
import ./grid { Grid, Point }
import ./ledger { Attempt, Ledger, RunId }

// Which neighbors a case is approached from again, once it has an answer.
pub type Check = all | angles | off

pub data Plan {
  grid: Grid,
  cold_starts: List<Point>,
  halvings: Size,
  check: Check,
  // How many of a case's disagreeing answers seed its neighbors. Without this limit, a solver that
  // never repeats itself would be run forever.
  branches: Int,
  tolerance: Tolerance,
}

pub type Planner {
  plan: Plan,
  retries: Retries,
  // How many of the ledger's settled runs have been considered as seeds.
  considered: Size = 0,
  seeding: Map<Point, List<Answer>> = Map(),
  // Gaps that lead to unsolved cases, oldest first, so that the table grows outward.
  frontier: List<Gap> = [],
  // Gaps that lead to solved cases.
  checks: Deque<Gap> = Deque(),
  // Cases that may yet need a cold start of their own, with the easiest last.
  fallbacks: List<Point>,
}

pub fn Planner.new(plan: Plan, retries: Retries = Retries {}) -> Planner {
  Planner { plan, retries, fallbacks: plan.grid.easiest_first().reversed() }
}

// Returns none if nothing more can be tried until a run ends.
pub fn Planner.next(edit self, ledger: Ledger) -> Attempt? {
  claim if result is some(attempt) { ledger.may_start(attempt) }

  for seed in ledger.settled[@considered..] { @grow_from(ledger, seed) }
  @considered = ledger.settled.size
  @prune_frontier(ledger)

  @next_cold_start(ledger)
    else @next_to_fill(ledger)
    else @next_fallback(ledger)
    else @next_check(ledger)
}

fn Planner.grow_from(edit self, ledger: Ledger, seed: RunId) {
  point = ledger.point(seed)
  answer = ledger.runs[seed].answer() else return  // A withdrawn run seeds nothing.
  edit known = @seeding.get_or_insert(point, [])
  if known.size >= @plan.branches { return }
  if known.any(other => @plan.tolerance.agree(other, answer)) { return }

  known.push(answer)
  for target in @plan.grid.neighbors(point) { @frontier.push(Gap { seed, target }) }
}

// Leaves only the gaps that might still fill an empty cell.
fn Planner.prune_frontier(edit self, ledger: Ledger) {
  for gap in replace(edit @frontier, []) {
    if ledger.is_solved(gap.target) {
      if @plan.check.covers(ledger.point(gap.seed), gap.target) { @checks.push_back(gap) }
    } else if gap.progress(ledger, @plan.halvings, @retries) is not :impassable {
      @frontier.push(gap)
    }
  }
}

fn Check.covers(self, from: Point, to: Point) -> Bool {
  match self {
    :all => true
    :angles => from.speed == to.speed
    :off => false
  }
}

fn cold(point: Point) -> Attempt { Attempt { point, seed: none } }

fn Planner.next_cold_start(self, ledger: Ledger) -> Attempt? {
  cold(
    try @plan.cold_starts.first_where(
      point => gaps.step(ledger, cold(point), @retries) is :needs(_)
    )
  )
}

// An empty cell is approached from one side at a time, which leaves licenses for the other cells.
fn Planner.next_to_fill(self, ledger: Ledger) -> Attempt? {
  var busy = Set<Point>()
  for gap in @frontier {
    if busy.add(gap.target) and gap.progress(ledger, @plan.halvings, @retries) is :needs(attempt) {
      return attempt
    }
  }

  none
}

// Once the table has stopped growing, the cases that it didn't reach are started cold.
fn Planner.next_fallback(edit self, ledger: Ledger) -> Attempt? {
  if not @frontier.is_empty() { return none }
  if @plan.cold_starts.any(point => gaps.step(ledger, cold(point), @retries) is :waiting) {
    return none
  }

  while @fallbacks.last() is some(point) {
    if not ledger.is_solved(point) and gaps.step(ledger, cold(point), @retries) is :needs(attempt) {
      return attempt
    }

    _ = @fallbacks.pop()
  }

  none
}

fn Planner.next_check(edit self, ledger: Ledger) -> Attempt? {
  var unfinished = List<Gap>(), found: Attempt? = none
  while found is none and @checks.pop_front() is some(gap) {
    invariant if found is some(attempt) { ledger.may_start(attempt) }

    progress = gap.progress(ledger, @plan.halvings, @retries)
    if progress is :needs(_) | :waiting { unfinished.push(gap) }
    if progress is :needs(attempt) { found = attempt }
  }

  for gap in reverse unfinished { @checks.push_front(gap) }
  found
}
