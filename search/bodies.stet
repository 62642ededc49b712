// Finds the body of a loop, and says whether the loop stands with it.

import ./alignments { Alignment }
import ./explanations { Explanation }
import ./goals { Goal }
import ./search { explain }

pub fn loop_body(alignment: Alignment, goal: Goal) -> Explanation? {
  body = try explain(alignment.body_goal(goal))
  if is_telling(alignment, body, goal) { return body }

  // A conversion may have taken the place of what reads the item.
  if body.converts() { loop_body(alignment, goal.within(:plain)) } else { none }
}

// A loop whose body ignores its item has only its shape to recommend it, so that has to be telling.
fn is_telling(alignment: Alignment, body: Explanation, goal: Goal) -> Bool {
  head = alignment.heads[0]
  if alignment.is_read_by(body.mapping) or head.is_keyed() { return true }
  if head.grouping is not none and not alignment.merges { return false }
  if alignment.may_be_read_by(body) { return true }

  length = goal.cases[0].output.part_count()
  lengths_vary = goal.cases.any(case => case.output.part_count() != length)
  alignment.is_evident() and lengths_vary
}
