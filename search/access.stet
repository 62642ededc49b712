// Which parts of the input an explanation may still pick, or loop over.

import ../language/mappings { Loop, Source }
import ../language/values { Value }

pub data Access {
  // Sources that are already used whole, so that picking their parts would only say the same again.
  spent: List<Source> = [],
  // Lists that are already used whole, and so aren't looped over.
  walked: List<Source> = [],
  // Inside a list of fixed length, picking records by position would just memorize the examples.
  is_in_fixed_list: Bool = false,
}

pub fn Access.use_up(edit self, source: Source) {
  @spent.push_unique(source)
  @walked.push_unique(source)
}

// A loop's body neither picks from the loop's list nor walks it again. It may walk a group's
// members.
pub fn Access.enter(edit self, head: Loop) {
  @use_up(head.over)
  if head.grouping is some(grouping) { @spent.push(Source { name: grouping.members }) }
}

// A loop's rival doesn't pick from its list by position. But fixed fields or positions that each
// loop over the list are a real rival. Inside a fixed list, that's only asked of a grouping, or a
// chain of one-item lists would take exponential time.
pub fn Access.stand_beside(edit self, head: Loop) {
  @spent.push_unique(head.over)
  if @is_in_fixed_list and head.grouping is none { @walked.push_unique(head.over) }
}

// Adds `here`, whose value is given, and each part of it that may be picked, if they pass a test.
pub fn Access.collect(
  self,
  value: Value,
  edit here: Source,
  edit found: List<Source>,
  passes: fn(Value) -> Bool,
) {
  if passes(value) { found.push(here) }
  if @spent.has(here) { return }

  match value {
    :record(fields) => for name, part in fields.value {
      here.path.steps.push(:field(name))
      @collect(part, edit here, edit found, passes)
      _ = here.path.steps.pop()
    }
    :list(items) => for at, item in items.value {
      // People pick the first of several records, or one of a row of plain values. Any other
      // position that fits is far likelier to be a coincidence.
      if not item.is_scalar() and (at > 0 or @is_in_fixed_list) { continue }
      here.path.steps.push(:index(at))
      @collect(item, edit here, edit found, passes)
      _ = here.path.steps.pop()
    }
    else => {}
  }
}
