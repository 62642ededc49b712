// Explains a record by its named fields, or a list by its positions.

import ../language/mappings { Field, Mapping }
import ./alignments { Alignment }
import ./bodies { loop_body }
import ./explanations { Doubt, Explanation }
import ./goals { Goal }
import ./search { explain_part }
import ./surveys { Surveys }

// A fixed field or position for each group takes a search through the whole list for each of them.
const most_fixed_groups = 50

// Explains the outputs a field or a position at a time. Past `most_fixed_groups`, that's no rival
// to a grouping, and is only wanted if it's simpler than every other candidate.
pub fn fixed_parts(
  goal: Goal,
  others: [Explanation],
  refused: [Alignment],
  surveys: Surveys,
) -> Explanation? {
  width = goal.width()
  has_many_groups = width > most_fixed_groups
    and others.any(other => other.mapping is :for_each(head, _) and head.grouping is not none)
  to_beat = if has_many_groups { others.map(other => other.mapping.size()).min() } else { none }

  // Each field or position has at least one part, so this seldom has to be searched for.
  if to_beat is some(size) and 1 + width >= size { return none }
  found = try (record(goal, surveys) else fixed_list(goal, surveys))
  if to_beat is some(size) and found.mapping.size() >= size { return none }
  if found.mapping is :list(_) and hides_lone_names(found.mapping, refused, goal) {
    // The loop that stands in its way may only be there because of a conversion.
    return if goal.reach is :plain {
      none
    } else {
      fixed_parts(goal.within(goal.reach.previous()), others, refused, surveys)
    }
  }

  found
}

fn record(goal: Goal, surveys: Surveys) -> Explanation? {
  if not goal.backs_names() { return none }

  var fields = List<Field>(), doubts = List<Doubt>()
  parts = try goal.field_goals()
  for at, found in try explain_each(parts, goal, surveys) {
    part = parts[at]
    doubts.append(found.doubts_under(:field(part.name)))
    fields.push(Field { name: part.name, mapping: found.mapping, is_optional: part.absence.is_own })
  }

  if fields.is_empty() { none } else { Explanation { mapping: :record(fields), doubts } }
}

fn fixed_list(goal: Goal, surveys: Surveys) -> Explanation? {
  var items = List<Mapping>(), doubts = List<Doubt>()
  for at, found in try explain_each(try goal.item_goals(), goal, surveys) {
    doubts.append(found.doubts_under(:index(at)))
    items.push(found.mapping)
  }

  if items.is_empty() { none } else { Explanation { mapping: :list(items), doubts } }
}

// Explains each field or position of `whole`. A search that may memorize only has to find some
// mapping, so once that reads all that it must, a part that never varies is just written out.
fn explain_each(parts: [Goal], whole: Goal, surveys: Surveys) -> List<Explanation>? {
  var found = List.filled(parts.size, Explanation { mapping: :constant(:null) })
  var reads_enough = whole.loop_names().is_empty() and whole.absence.scopes.is_empty()

  // Plain values come first. They're quick, and if one fails, the others' rivals aren't needed.
  order = List<Size>.filled_by(parts.size, at => at)
  for at in order.sorted_by(at => not parts[at].cases[0].output.is_scalar()) {
    part = parts[at]
    if whole.may_memorize() and reads_enough and not part.absence.is_own and part.never_varies() {
      found[at].mapping = :constant(part.cases[0].output)
      continue
    }

    own = try explain_part(part, surveys)
    if whole.may_memorize() and not reads_enough {
      reads_enough =
        whole.loop_names().all(name => own.reads(name)) and whole.is_left_out_rightly(own.mapping)
    }

    found[at] = own
  }

  found
}

// If only lone names stopped a loop, then the list's entries are one place. Giving each position
// fields of its own would remember those names all the same.
fn hides_lone_names(list: Mapping, refused: [Alignment], goal: Goal) -> Bool {
  if goal.allows_lone_names() or not list.has_named_fields() { return false }
  lenient = goal.allowing_lone_names()
  refused.any(alignment => loop_body(alignment, lenient) is not none)
}
