// Says which parts of the output are to blame when a search finds nothing.

import ../language/mappings { Source }
import ../language/paths { Path }
import ../language/values { Value }
import ./alignments { Alignment }
import ./explanations { Explanation }
import ./goals { Goal }
import ./search { explain }
import ./wrappers { try_to_blame }

pub data Gap { path: Path, reason: Reason }

pub table Reason | description: Str {
  no_mapping     | "nothing explains it"
  seen_once      | "it would have to be memorized, so give another example of it"
}

pub Gap is Shown {
  fn text(self) -> Text { "{@path}: {@reason.description}" }
}

// The parts of an output that nothing explains, and the mappings that explain the others.
type Diagnosis {
  gaps: List<Gap> = [],
  explained: List<Explanation> = [],
  // How many of the examples' values are inside the gaps.
  lost: Int = 0,
  // Whether this is of a loop that needs a filter or a key, or explains nothing from its items.
  may_be_chance: Bool = false,
}

// Returns the smallest parts of the goal's output that nothing explains.
pub fn find_gaps(goal: Goal) -> List<Gap> { diagnose(goal.without_rivals(), Path {}).gaps }

// allow(may-not-terminate): each level is given a smaller part of the outputs.
fn diagnose(goal: Goal, path: Path) -> Diagnosis {
  if explain(goal) is some(found) { return Diagnosis { explained: [found] } }

  inside = as_loop(goal, path).map(found => found.or_by_position(goal, path))
    else as_record(goal, path)
    else as_fixed_list(goal, path)
  if inside is some(found) and not found.gaps.is_empty() { return found.reconsidered(goal, path) }
  lost = goal.shown().sum(output => count_values(output))
  Diagnosis { gaps: [Gap { path, reason: reason_for(goal) }], lost }
}

fn count_values(value: Value) -> Int {
  match value {
    :list(items) => 1 + items.sum(item => count_values(item))
    :record(fields) => {
      var count = 1
      for _, part in fields.value { count += count_values(part) }
      count
    }
    else => 1
  }
}

fn Diagnosis.add(edit self, take other: Diagnosis) {
  @gaps.append(other.gaps)
  @explained.append(other.explained)
  @lost += other.lost
}

// Blames the body of the loop that leaves the least unexplained.
// allow(may-not-terminate): a body is given a smaller part of the outputs.
fn as_loop(goal: Goal, path: Path) -> Diagnosis? {
  needs_keys = not goal.backs_names()
  var best: Diagnosis? = none
  try_to_blame(goal, alignment => {
    found = inside_loop(alignment, goal, path, needs_keys) else return false
    if best is not some(known) or found.lost < known.lost { best = found }
    true
  })

  best
}

// Returns none if the loop may only fit by chance. Such a loop has to explain something from its
// items, unless it gives names that no fixed fields could.
fn inside_loop(alignment: Alignment, goal: Goal, path: Path, needs_keys: Bool) -> Diagnosis? {
  over = alignment.heads[0].over
  var found = diagnose(alignment.body_goal(goal), path.then(:any_entry))
  reads_items = found.explained.any(part => alignment.may_be_read_by(part))
  is_credible =
    needs_keys or reads_items or (alignment.is_evident() and not has_field_apart_from(over, goal))
  if not is_credible { return none }

  found.explained.push(Explanation { mapping: :source(over) })
  found.may_be_chance = not (alignment.is_evident() and reads_items)
  found
}

// A list may give a record's names and no more, as a report's columns do. That shows if, for two
// inputs, one of the fields is made from something else.
fn has_field_apart_from(list: Source, goal: Goal) -> Bool {
  if not goal.has_two_inputs() { return false }
  var apart = goal
  apart.access.use_up(list)
  (apart.field_goals() else []).any(part => {
    found = explain(part) else return false
    goal.cases[0].scope.bindings.any(binding => found.mapping.reads(binding.name))
  })
}

// Any pair in the input is as long as a pair in the output. So a loop gives way to positions, if a
// second input shows that all but one of them are explained. A list of one entry has no others, so
// there the loop has to look like chance too.
fn Diagnosis.or_by_position(take self, goal: Goal, path: Path) -> Diagnosis {
  has_others = goal.cases[0].output.part_count() > 1
  if not (goal.has_two_inputs() and (has_others or @may_be_chance)) { return self }

  // Trying every position of a long list could take minutes, so this stops as soon as it can.
  var unexplained = 0
  for part in goal.item_goals() else [] {
    if explain(part) is none { unexplained += 1 }
    if unexplained > 1 { return self }
  }

  if as_fixed_list(goal, path) is some(other) and 0 < other.lost < @lost { other } else { self }
}

fn as_record(goal: Goal, path: Path) -> Diagnosis? {
  var found = Diagnosis {}
  for part in try goal.field_goals() { found.add(diagnose(part, path.then(:field(part.name)))) }

  // Names that are data make one gap. What's explained under them still speaks for a loop around
  // it.
  if not goal.backs_names() { found.gaps = [Gap { path, reason: reason_for(goal) }] }
  found
}

// Lists often have one length by chance, so positions are only blamed if another one is explained.
fn as_fixed_list(goal: Goal, path: Path) -> Diagnosis? {
  var found = Diagnosis {}
  for at, part in try goal.item_goals() { found.add(diagnose(part, path.then(:index(at)))) }
  if found.explained.all(part => part.mapping is :constant(_)) { none } else { found }
}

fn reason_for(goal: Goal) -> Reason {
  if goal.may_memorize() or explain(goal.memorizing()) is none { :no_mapping } else { :seen_once }
}

// The gaps inside an output were found without the loops that lack evidence, such as one whose
// filter was seen once. So each is only beyond the package if it would still be there with them.
fn Diagnosis.reconsidered(take self, goal: Goal, path: Path) -> Diagnosis {
  if goal.may_memorize() or @gaps.all(gap => gap.reason == :seen_once) { return self }

  remaining = unexplained_even_so(goal.memorizing(), path)
  for edit gap in @gaps {
    if not remaining.any(other => other.overlaps(gap.path)) { gap.reason = :seen_once }
  }

  self
}

// Returns what a goal that may memorize leaves unexplained, as a whole or inside its best loop.
// Its fields and positions needn't be tried, since their gaps have been reconsidered already.
fn unexplained_even_so(goal: Goal, path: Path) -> List<Path> {
  if explain(goal) is not none { return [] }
  if as_loop(goal, path) is some(found) and not found.gaps.is_empty() {
    found.gaps.map(gap => gap.path)
  } else {
    [path]
  }
}
