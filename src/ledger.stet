// The record of every run: its case, its seed and what came of it.
import ./answers { Answer }
import ./grid { Point }
import ./outcomes { Outcome }

// A run's position in the ledger, which is also the name of its folder.
pub type RunId = Size

// An attempt with no seed is a cold start.
pub data Attempt { point: Point, seed: RunId? }

// Why a run was marked as wrong.
pub type Reason = Text
  where not it.is_blank() and not it.has_controls(), "can't be blank or have a control character"

pub data Run {
  attempt: Attempt,
  // There's none until its solver has exited.
  outcome: Outcome? = none,
  mark: Reason? = none,
  // The nearest marked run in its chain, which may be this one.
  nearest_mark: RunId? = none,
}

// A settled run either stands or is withdrawn.
pub fn Run.stands(self) -> Bool { @outcome is some(:settled(_)) and @nearest_mark is none }

// A withdrawn run has none, though its outcome keeps the values.
pub fn Run.answer(self) -> Answer? {
  if @outcome is some(:settled(answer)) and @stands() { answer } else { none }
}

pub type Ledger {
  pub readonly runs: List<Run> = [],
  // In the order that they settled, whether or not they stand.
  pub readonly settled: List<RunId> = [],
  settled_by_point: Map<Point, List<RunId>> = Map(),
  latest: Map<Attempt, RunId> = Map(),
}
  // Only a settled case seeds another.
  claim every id, run in @runs {
    if run.attempt.seed is some(seed) { seed < id and @runs[seed].outcome is some(:settled(_)) }
  }

  // Only a settled run is marked, and a mark is handed down from seed to run until the next one.
  claim every run in @runs { run.mark is none or run.outcome is some(:settled(_)) }
  claim every id, run in @runs {
    if run.mark is not none {
      run.nearest_mark == id
    } else if run.attempt.seed is some(seed) {
      run.nearest_mark == @runs[seed].nearest_mark
    } else {
      run.nearest_mark is none
    }
  }

  // `settled` has every settled run once, and nothing else.
  claim every id, run in @runs {
    if run.outcome is some(:settled(_)) { @settled.has(id) }
  }
  claim every id in @settled { id < @runs.size and @runs[id].outcome is some(:settled(_)) }
  claim @settled.all_distinct(id => id)

  // The index has every settled run once, under its own case, and nothing else.
  claim every _, ids in @settled_by_point { ids.size > 0 and ids.all_distinct(id => id) }
  claim every id, run in @runs {
    if run.outcome is some(:settled(_)) {
      @settled_by_point.get(run.attempt.point) is some(ids) and ids.has(id)
    }
  }
  claim every point, ids in @settled_by_point {
    every id in ids {
      id < @runs.size
        and @runs[id].attempt.point == point
        and @runs[id].outcome is some(:settled(_))
    }
  }

  // It has them in the order that they settled.
  claim every _, ids in @settled_by_point { ids == @settled.filter(id => ids.has(id)) }

  // No run is forgotten or given another seed, and no outcome is changed.
  claim every method {
    @runs.size >= old @runs.size and every id, run in old @runs {
      @runs[id].attempt == run.attempt and (run.outcome is none or @runs[id].outcome == run.outcome)
    }
  }

// A run's nearest mark, given that of its seed.
fn find_mark(runs: [Run], id: RunId) -> RunId? {
  if runs[id].mark is not none { return id }
  runs[try runs[id].attempt.seed].nearest_mark
}

pub spec fn Run.stands_at(self, point: Point) -> Bool { @attempt.point == point and @stands() }

pub fn Ledger.new() -> Ledger { Ledger {} }

pub fn Ledger.has_settled(self, id: RunId) -> Bool {
  id < @runs.size and @runs[id].outcome is some(:settled(_))
}

pub fn Ledger.stands(self, id: RunId) -> Bool { id < @runs.size and @runs[id].stands() }

pub fn Ledger.may_start(self, attempt: Attempt) -> Bool {
  // Nothing grows from an answer that has a marked run in its chain.
  claim if result and attempt.seed is some(seed) {
    @has_settled(seed) and every link in @chain(seed) { @runs[link].mark is none }
  }

  @stands(attempt.seed else return true)
}

pub fn Ledger.start(edit self, attempt: Attempt) -> RunId {
  proved require @may_start(attempt)
  claim result == old @runs.size and @runs == old @runs + [Run { attempt }]

  id = @runs.size
  @runs.push(Run { attempt })
  @latest[attempt] = id
  id
}

pub fn Ledger.is_running(self, id: RunId) -> Bool { id < @runs.size and @runs[id].outcome is none }

pub spec fn Ledger.running_count(self) -> Int { @runs.count(run => run.outcome is none) }

pub fn Ledger.end(edit self, id: RunId, outcome: Outcome) {
  proved require @is_running(id)
  claim @runs == (old @runs).with_item_at(id, Run { ..old @runs[id], outcome })

  @runs[id].outcome = outcome
  if outcome is :settled(_) {
    spec earlier = @settled
    spec same_case = @settled_by_point.get(@runs[id].attempt.point) else []
    prove not earlier.has(id)
    prove same_case == earlier.filter(each => same_case.has(each))
    proof filter_same(earlier, each => same_case.has(each), each => (same_case + [id]).has(each))

    @settled.push(id)
    @settled_by_point.get_or_insert(@runs[id].attempt.point, []).push(id)
  }
}

pub fn Ledger.standing_count(self) -> Size { @runs.count(run => run.stands()) }

pub fn Ledger.is_marked(self, id: RunId) -> Bool { id < @runs.size and @runs[id].mark is not none }

// Marks a run, or lifts its mark if there's no reason.
pub fn Ledger.set_mark(edit self, id: RunId, reason: Reason?) {
  proved require @has_settled(id)
  claim @runs.size == old @runs.size and @settled == old @settled
  claim every at, run in old @runs {
    @runs[at].mark == if at == id { reason } else { run.mark }
  }

  @runs[id].mark = reason

  // A seed comes before its runs, so one pass reaches all that grew from this one.
  for later in id..@runs.size { @runs[later].nearest_mark = find_mark(@runs, later) }
}

// Withdrawing loses nothing. This is only here for its claim.
pub fn mark_and_restore(ledger: Ledger, id: RunId, reason: Reason) -> Ledger {
  proved require ledger.has_settled(id) and not ledger.is_marked(id)
  claim identical(result, ledger)

  var changed = ledger
  changed.set_mark(id, reason)
  changed.set_mark(id, none)

  // What's withdrawn depends only on the seeds and the marks, and not on how they came about.
  prove every at in 0..ledger.runs.size {
    changed.runs[at].nearest_mark == ledger.runs[at].nearest_mark
  }

  changed
}

pub fn Ledger.point(self, id: RunId) -> Point { @runs[id].attempt.point }

// The most recent run of this case from this seed.
pub fn Ledger.latest_run(self, attempt: Attempt) -> RunId? { @latest.get(attempt) }

// The last run of this case from this seed to settle, of those that stand. There may be several,
// since a marked run can be repeated and then restored.
pub fn Ledger.standing_run(self, attempt: Attempt) -> RunId? {
  ids = @settled_by_point.get(attempt.point) else return none
  ids.last_where(id => @stands(id) and @runs[id].attempt == attempt)
}

pub fn Ledger.is_solved(self, point: Point) -> Bool {
  claim result == any run in @runs { run.stands_at(point) }

  @settled_by_point.get(point) is some(ids) and ids.any(id => @stands(id))
}

// In the order that they settled.
pub fn Ledger.standing_at(self, point: Point) -> List<RunId> {
  claim every id, run in @runs { result.has(id) == run.stands_at(point) }
  claim every id in result { id < @runs.size }
  claim result.all_distinct(id => id)
  claim result == @settled.filter(id => @runs[id].stands_at(point))

  ids = @settled_by_point.get(point) else return []
  proof filter_twice(@settled, id => ids.has(id), id => @stands(id))
  proof filter_same(@settled, id => ids.has(id) and @stands(id), id => @runs[id].stands_at(point))
  ids.filter(id => @stands(id))
}

proof fn filter_twice(ids: [RunId], first: fn(RunId) -> Bool, second: fn(RunId) -> Bool) {
  claim ids.filter(first).filter(second) == ids.filter(id => first(id) and second(id))

  if not ids.is_empty() { filter_twice(ids[..ids.size - 1], first, second) }
}

pub fn Ledger.answers_at(self, point: Point) -> List<Answer> {
  // These are all of the case's answers that stand, each as its run gave it.
  claim every run in @runs {
    if run.stands_at(point) and run.outcome is some(:settled(answer)) { result.has(answer) }
  }

  claim every answer in result {
    any run in @runs {
      run.stands_at(point) and run.outcome == Outcome.settled(answer)
    }
  }

  @standing_at(point).map(id => @runs[id].answer() else panic("the run stands"))
}

// A run's ancestry, oldest first.
pub fn Ledger.chain(self, id: RunId) -> List<RunId> {
  require id < @runs.size

  // It leads from a cold start to this run, and each run in it is the seed of the next.
  claim result.size > 0 and result[result.size - 1] == id
  claim every link in result { link < @runs.size }
  claim @runs[result[0]].attempt.seed is none
  claim every i in 1..result.size { @runs[result[i]].attempt.seed == result[i - 1] }

  // The chain behind an answer has only settled runs.
  claim if @has_settled(id) {
    every link in result { @has_settled(link) }
  }

  // A settled run stands exactly when no run in its chain is marked, itself included.
  claim @stands(id) == (@has_settled(id) and every link in result { @runs[link].mark is none })

  var links: List<RunId> = [id], oldest = id
  while @runs[oldest].attempt.seed is some(seed) {
    invariant links.size > 0 and links[0] == id and links[links.size - 1] == oldest

    // So far the links are newest first, so each is followed by its seed.
    invariant every i in 1..links.size { @runs[links[i - 1]].attempt.seed == links[i] }

    invariant (@runs[id].nearest_mark is none)
      == (@runs[oldest].nearest_mark is none and every link in links { @runs[link].mark is none })

    links.push(seed)
    oldest = seed
  }

  links.reversed()
}
