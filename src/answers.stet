// Lift and drag, and what to show when the runs of one case give different values.
import ./grid { Number, distance }

pub data Answer { lift: Number, drag: Number }

pub type Margin = Number where it >= 0, "can't be negative"
pub data Tolerance { lift: Margin, drag: Margin }

pub fn Tolerance.agree(self, a: Answer, b: Answer) -> Bool {
  claim result
    == (-@lift.units <= a.lift.units - b.lift.units <= @lift.units
      and -@drag.units <= a.drag.units - b.drag.units <= @drag.units)

  distance(a.lift, b.lift) <= @lift.units and distance(a.drag, b.drag) <= @drag.units
}

// Whether showing `shown` makes `other` redundant. Agreeing with it isn't enough, since two answers
// can each agree with a third and still disagree with each other.
fn Tolerance.stands_for(self, shown: Answer, other: Answer, all: [Answer]) -> Bool {
  @agree(shown, other) and all.all(third => not @agree(shown, third) or @agree(other, third))
}

pub spec fn Tolerance.shows_both(self, shown: [Answer], a: Answer, b: Answer) -> Bool {
  any for_a in shown {
    any for_b in shown {
      @agree(for_a, a)
        and not @agree(for_a, b)
        and @agree(for_b, b)
        and not @agree(for_b, a)
        and not @agree(for_a, for_b)
    }
  }
}

// Chooses which of a case's answers go in its cell of a table.
pub fn Tolerance.to_show(self, all: [Answer]) -> List<Answer> {
  // Nothing is averaged or made up.
  claim every shown in result { all.has(shown) }

  // Every answer is shown, or is within the tolerance of one that is.
  claim every answer in all {
    any shown in result { @agree(shown, answer) }
  }

  // Both sides of a disagreement are kept: each has an answer that agrees with it and not with the
  // other side, and those two still disagree.
  claim every a in all {
    every b in all { @agree(a, b) or @shows_both(result, a, b) }
  }

  // No answer is shown twice, and the first to settle leads.
  claim every i in 0..result.size {
    every j in 0..i { result[i] != result[j] }
  }

  claim result.first() == all.first()

  // Agreement never looks like a dispute.
  claim if every a in all {
    every b in all { @agree(a, b) }
  } {
    result.size <= 1
  }

  var kept = List<Answer>()
  for answer in all {
    if not kept.any(shown => @stands_for(shown, answer, all)) { kept.push(answer) }
  }

  kept
}
