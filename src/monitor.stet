// Reads the lines that a solver prints, and says what came of its run. Its residuals are judged in
// history.stet.
import ./answers { Answer }
import ./grid { Number }
import ./history { Criteria, History }
import ./outcomes { Failure, Outcome }

// How a solver ended: by itself with exit code 0, in some way that fails the run, or because the
// sweep was interrupted.
pub type Ending = clean | failed(Failure) | interrupted

pub type Monitor {
  pub readonly criteria: Criteria,
  history: History = History(),
  latest: F64? = none,
  lift: Number? = none,
  drag: Number? = none,
  pub readonly hopeless: Failure? = none,
  // Every line of the solver's output so far.
  pub readonly lines: ProofOnly<List<List<u8>>> = proof_only([]),
}
  // Unless the run is hopeless, these are what the solver printed.
  claim if @hopeless is none {
    identical(@latest, last_residual(@lines))
      and @lift == final_value(@lines, "lift", @criteria.target)
      and @drag == final_value(@lines, "drag", @criteria.target)
  }

  // A line that begins with the word `residual` is hopeless, even in the warm-up, unless the rest
  // of it is one finite number that isn't negative.
  claim every line in @lines {
    if has_bad_residual(line) { @hopeless is not none }
  }

  // The verdict stands whatever comes later, so it doesn't depend on how soon the run is stopped.
  claim every method {
    if old @hopeless is not none { @hopeless == old @hopeless }
  }

  claim every method { identical(@criteria, old @criteria) }

// The VALUE of a line that's just `NAME VALUE`.
spec fn value_in(line: [u8], name: Str) -> [u8]? {
  claim if result is some(value) { value.size <= Size.max_items() }

  if line.size > Size.max_items() { return none }  // No real line is that long.
  words = line.word_list()
  if words.size == 2 and words[0] == name { words[1] } else { none }
}

spec fn residual_in(line: [u8]) -> F64? { (try value_in(line, "residual")).to_float() }

spec fn is_residual_line(line: [u8]) -> Bool {
  if line.size > Size.max_items() { return false }  // No real line is that long.
  words = line.word_list()
  words.size > 0 and words[0] == "residual"
}

spec fn has_bad_residual(line: [u8]) -> Bool {
  is_residual_line(line) and not (residual_in(line) is some(residual) and residual >= 0.0)
}

spec fn last_residual(lines: [List<u8>]) -> F64? {
  last = try lines.last()
  residual_in(last) else last_residual(lines[..lines.size - 1])
}

// The last lift or drag that was printed, unless an unconverged residual follows it.
spec fn final_value(lines: [List<u8>], name: Str, target: F64) -> Number? {
  last = try lines.last()
  if value_in(last, name) is some(value) { return read_coefficient(value) }
  if residual_in(last) is some(residual) and residual > target { return none }
  final_value(lines[..lines.size - 1], name, target)
}

pub fn Monitor.new(criteria: Criteria) -> Monitor {
  claim result.lines.is_empty() and result.hopeless is none and identical(result.criteria, criteria)

  Monitor { criteria }
}

// Takes in one line of the solver's output.
pub fn Monitor.read(edit self, line: [u8]) {
  claim @lines == old @lines + [line]

  @lines = proof_only(@lines + [line])
  if @hopeless is not none { return }
  match line.words().list() {
    ["residual", value] => {
      residual = read_residual(value) catch failure {
        @hopeless = failure
        return
      }

      @latest = residual
      @hopeless = @history.add(residual, @criteria)

      // Values from before the flow converged aren't the answer.
      if residual > @criteria.target { (@lift, @drag) = (none, none) }
    }
    ["residual", ..] => @hopeless = :bad_residual
    ["lift", value] => @lift = read_coefficient(value)
    ["drag", value] => @drag = read_coefficient(value)
    else => {}
  }
}

fn read_residual(word: [u8]) -> F64 {
  if word.to_inf_or_nan() is not none { fail Failure.diverged }
  residual = word.to_float() else fail Failure.bad_residual

  // Some solvers print the logarithm, which would pass for convergence.
  if residual < 0.0 { fail Failure.bad_residual }
  residual
}

fn read_coefficient(word: [u8]) -> Number? {
  text = try word.utf8()
  Number.read(text) else Number.from_float(try text.to_float(), :half_even)
}

// Judges a run that has ended, and whose output has all been read.
pub fn Monitor.outcome(self, ending: Ending) -> Outcome {
  spec final_lift = final_value(@lines, "lift", @criteria.target)
  spec final_drag = final_value(@lines, "drag", @criteria.target)

  claim (result is :settled(_))
    == (ending is :clean
      and @hopeless is none
      and (last_residual(@lines) is some(residual) and residual <= @criteria.target)
      and final_lift is not none
      and final_drag is not none)
  claim if result is :settled(answer) { final_lift == answer.lift and final_drag == answer.drag }

  // A run that came to a clean end is only held against its case if it said it hadn't converged.
  claim if ending is :clean and @hopeless is none and result is :failed(failure) {
    failure.is_due_to_case()
      == (last_residual(@lines) is some(residual) and not (residual <= @criteria.target))
  }

  if @hopeless is some(failure) { return :failed(failure) }
  match ending {
    :failed(failure) => :failed(failure)
    :interrupted => :interrupted
    :clean => {
      residual = @latest else return :failed(:no_residual)
      has_converged = residual <= @criteria.target
      if not has_converged { return :failed(:not_converged) }
      (some(lift), some(drag)) = (@lift, @drag) else return :failed(:no_answer)
      :settled(Answer { lift, drag })
    }
  }
}
