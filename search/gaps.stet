// Says which parts of the output are to blame when a search finds nothing.

import /language/paths { Path }
import ./goals { Goal }
import ./search { explain }

pub data Gap { path: Path, reason: Reason }

pub table Reason | description: Str {
  no_mapping     | "nothing explains it"
  seen_once      | "it would have to be memorized, so give another example of it"
}

pub Gap is Shown {
  fn text(self) -> Text { "{@path}: {@reason.description}" }
}

// Returns the smallest parts of the goal's output that nothing explains.
pub fn find_gaps(goal: Goal, path: Path) -> List<Gap> {
  if explain(goal) is not none { return [] }

  parts = goal.field_goals() else []
  gaps = parts.flat_map(part => find_gaps(part, path.then(:field(part.name))))
  if gaps.is_empty() { [Gap { path, reason: reason_for(goal) }] } else { gaps }
}

fn reason_for(goal: Goal) -> Reason {
  if explain(Goal { ..goal, may_memorize: true }) is none { :no_mapping } else { :seen_once }
}
