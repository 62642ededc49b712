// Finds the mappings that explain a part of the output, working from the outside in.

import ../language/mappings { Field, Mapping, Source }
import ./alignments { Alignment, alignments }
import ./conversions { conversions }
import ./explanations { Doubt, Explanation, choose }
import ./goals { Goal }
import ./joins { joins }
import ./reach { Reach, fewest, furthest, reach_of, resorts_in }
import ./surveys { Surveys }
import ./tables { tables }

// A fixed field or position for each group takes a search through the whole list for each of them.
const most_fixed_groups = 50

// What the input offers for an output, however far the search reaches. It's slow to find for a long
// list, so it's kept for when the output is tried again.
type Leads { copied: List<Source>, alignments: List<Alignment>, surveys: Surveys }

pub fn explain(goal: Goal) -> Explanation? { explain_part(goal, Surveys()) }

// `around` is what was surveyed for the output that this one is a field or a position of.
// allow(may-not-terminate): each level is given a smaller part of the outputs.
fn explain_part(goal: Goal, around: Surveys) -> Explanation? {
  copied = copies(goal)
  var surveys = copy around
  found = alignments(apart_from(copied, goal), edit surveys).filter(each => not each.is_unread)
  explained = try explain_from(Leads { copied, alignments: found, surveys }, goal)
  if goal.purpose.shows_rivals { explained } else { explained.abridged(goal.loop_names()) }
}

fn apart_from(copied: [Source], goal: Goal) -> Goal {
  var rest = goal
  for source in copied {
    if goal.backs_source(source) { rest.access.use_up(source) }
  }

  rest
}

fn explain_from(leads: Leads, goal: Goal) -> Explanation? {
  var candidates = List<Explanation>(), unbacked = List<Mapping>()

  // Ties go to the earliest candidate, so those that read the input come before a constant.
  for source in leads.copied {
    mapping = Mapping.source(source)
    if goal.backs_source(source) {
      candidates.push(Explanation { mapping })
    } else {
      unbacked.push(mapping)
    }
  }

  var rest = apart_from(leads.copied, goal)
  rest.reach = reach_beside(candidates, goal)

  var refused = List<Alignment>()
  for alignment in leads.alignments {
    body = loop_body(alignment, rest) else {
      refused.push(alignment)
      continue
    }

    // The body's doubts are the same for every head, so they're only listed once.
    mapping = Mapping.for_each(alignment.heads[0], body.mapping)
    candidates.push(Explanation { mapping, doubts: body.doubts_under(:any_entry) })
    if not goal.purpose.shows_rivals { continue }

    for head in alignment.heads[1..] {
      candidates.push(Explanation { mapping: :for_each(head, body.mapping) })
    }

    for head in alignment.unbacked { unbacked.push(:for_each(head, body.mapping)) }
  }

  // A last resort inside a loop gives way to whatever explains this whole output with less.
  needed = furthest(candidates.map(candidate => reach_of(candidate.mapping)))
  if needed.is_last_resort()
      and explain_from(leads, goal.within(needed.previous())) is some(found) {
    return found
  }

  rest.reach = reach_beside(candidates, goal)
  has_loops = candidates.any(candidate => candidate.mapping is :for_each(_, _))

  // An output that a loop explains isn't explained again by taking the same list apart by position.
  // But fixed fields or positions that each loop over the list are a real rival. Inside a fixed
  // list, that's only asked of a grouping, or a chain of one-item lists would take exponential
  // time.
  for candidate in candidates {
    :for_each(head, _) = candidate.mapping else continue
    rest.access.spent.push_unique(head.over)
    if goal.access.is_in_fixed_list and head.grouping is none {
      rest.access.walked.push_unique(head.over)
    }
  }

  for mapping in joins(goal) { candidates.push(Explanation { mapping }) }
  add_conversions(goal, edit candidates, edit unbacked)
  if fixed_parts(rest, candidates, refused, leads.surveys) is some(found) { candidates.push(found) }
  if constant(goal) is some(mapping) { candidates.push(Explanation { mapping }) }

  if not candidates.any(
    each => not goal.absence.is_own or is_left_out_rightly(each.mapping, goal)
  ) {
    for mapping in last_resorts(goal) { candidates.push(Explanation { mapping }) }
  }

  // A constant, or a list or a record of them, is often the simplest. But it can't say when to
  // leave a field out, so there it mustn't hide a candidate that can.
  if not goal.absence.scopes.is_empty() {
    fitting = candidates.filter(candidate => is_left_out_rightly(candidate.mapping, goal))
    if not fitting.is_empty() {
      for candidate in candidates {
        if is_left_out_rightly(candidate.mapping, goal) { continue }
        unbacked.append([candidate.mapping] + candidate.variations())
      }

      candidates = fitting
    }
  }

  if needed.is_last_resort() {
    // A last resort isn't used at an output inside if another candidate does without it there.
    allowed = fewest(candidates.map(candidate => resorts_in(candidate.mapping)))
    candidates.retain(candidate => allowed.has(resorts_in(candidate.mapping)))
    unbacked.retain(mapping => allowed.has(resorts_in(mapping)))
  }

  var chosen = try choose(candidates, unbacked)
  if has_loops or not goal.absence.scopes.is_empty() {
    chosen = or_simpler_plain(chosen, leads, goal)
  }

  if not goal.absence.is_own { return chosen }
  if chosen.keeping(mapping => is_left_out_rightly(mapping, goal)) is some(kept) { return kept }

  // Constants that beat conversions may have left the field no source.
  if goal.absence.keeps_conversions or not chosen.converts() { return none }
  explain_from(leads, goal.keeping_conversions())
}

// A loop hides the positions in its list, and in an optional field a source hides a constant. But
// a conversion mustn't make a mapping larger than it would be without any.
fn or_simpler_plain(take found: Explanation, leads: Leads, goal: Goal) -> Explanation {
  size = found.mapping.size()
  if goal.absence.keeps_conversions or 1 + goal.width() >= size or not found.converts() {
    return found
  }

  plain = explain_from(leads, goal.within(:plain)) else return found
  if plain.mapping.size() < size { plain.doubted_for(found) } else { found }
}

// Once there are candidates, a rival may only use a last resort if they do.
fn reach_beside(candidates: [Explanation], goal: Goal) -> Reach {
  if candidates.is_empty() or not goal.reach.is_last_resort() { return goal.reach }
  furthest(candidates.map(candidate => reach_of(candidate.mapping)) + [:conversions])
}

fn last_resorts(goal: Goal) -> List<Mapping> {
  if not goal.reach.allows(:part_joins) { return [] }
  found = joins(goal, may_have_parts: true).filter(join => reach_of(join) is :part_joins)
  if found.is_empty() and goal.reach.allows(:tables) { tables(goal) } else { found }
}

fn is_left_out_rightly(mapping: Mapping, goal: Goal) -> Bool {
  goal.absence.scopes.all(scope => scope.lacks_all_of(mapping))
    and not goal.cases.any(case => case.scope.lacks_all_of(mapping))
}

fn copies(goal: Goal) -> List<Source> {
  // A plain value may come from more positions than a list or a record, so it's the one to look
  // for.
  sample = goal.cases.find_where(case => case.output.is_scalar()) else 0
  goal
    .sources_where(value => value == goal.cases[sample].output, sample)
    .filter(source => goal.cases.all(case => case.scope.find(source) == case.output))
}

// A tie with a copy or a join goes to the likelier source, so some come before those and some
// after.
fn add_conversions(goal: Goal, edit candidates: List<Explanation>, edit unbacked: List<Mapping>) {
  found = conversions(goal)
  if found.is_empty() { return }

  var likelier = Set<Source>()
  if candidates.min_by(candidate => candidate.mapping.size()) is some(simplest) {
    first = simplest.mapping.outer_sources()[0]
    for source in goal.sources_where(value => value.is_scalar()) {
      if source == first { break }
      likelier.add(source)
    }
  }

  var before = List<Explanation>()
  for each in found {
    mapping = Mapping.converted(each.source, each.conversion)
    if not each.is_backed {
      unbacked.push(mapping)
    } else if likelier.has(each.source) {
      before.push(Explanation { mapping })
    } else {
      candidates.push(Explanation { mapping })
    }
  }

  candidates = before + candidates
}

// A constant with parts is found a part at a time, so that each part can have its own rivals.
fn constant(goal: Goal) -> Mapping? {
  value = goal.cases[0].output
  is_shared = value.part_count() == 0 and goal.never_varies()
  if is_shared and goal.backs_constants() { Mapping.constant(value) } else { none }
}

// Explains the outputs a field or a position at a time. Past `most_fixed_groups`, that's no rival
// to a grouping, and is only wanted if it's simpler than every other candidate.
fn fixed_parts(
  goal: Goal,
  others: [Explanation],
  refused: [Alignment],
  surveys: Surveys,
) -> Explanation? {
  width = goal.width()
  has_many_groups = width > most_fixed_groups
    and others.any(other => other.mapping is :for_each(head, _) and head.grouping is not none)
  to_beat = if has_many_groups { others.map(other => other.mapping.size()).min() } else { none }

  // Each field or position has at least one part, so this seldom has to be searched for.
  if to_beat is some(size) and 1 + width >= size { return none }
  found = try (record(goal, surveys) else fixed_list(goal, surveys))
  if to_beat is some(size) and found.mapping.size() >= size { return none }
  if found.mapping is :list(_) and hides_lone_names(found.mapping, refused, goal) {
    // The loop that stands in its way may only be there because of a conversion.
    return if goal.reach is :plain {
      none
    } else {
      fixed_parts(goal.within(goal.reach.previous()), others, refused, surveys)
    }
  }

  found
}

fn record(goal: Goal, surveys: Surveys) -> Explanation? {
  if not goal.backs_names() { return none }

  var fields = List<Field>(), doubts = List<Doubt>()
  parts = try goal.field_goals()
  for at, found in try explain_each(parts, goal, surveys) {
    part = parts[at]
    doubts.append(found.doubts_under(:field(part.name)))
    fields.push(Field { name: part.name, mapping: found.mapping, is_optional: part.absence.is_own })
  }

  if fields.is_empty() { none } else { Explanation { mapping: :record(fields), doubts } }
}

fn fixed_list(goal: Goal, surveys: Surveys) -> Explanation? {
  var items = List<Mapping>(), doubts = List<Doubt>()
  for at, found in try explain_each(try goal.item_goals(), goal, surveys) {
    doubts.append(found.doubts_under(:index(at)))
    items.push(found.mapping)
  }

  if items.is_empty() { none } else { Explanation { mapping: :list(items), doubts } }
}

// Explains each field or position of `whole`. A search that may memorize only has to find some
// mapping, so once that reads all that it must, a part that never varies is just written out.
fn explain_each(parts: [Goal], whole: Goal, surveys: Surveys) -> List<Explanation>? {
  var found = List.filled(parts.size, Explanation { mapping: :constant(:null) })
  var reads_enough = whole.loop_names().is_empty() and whole.absence.scopes.is_empty()

  // Plain values come first. They're quick, and if one fails, the others' rivals aren't needed.
  order = List<Size>.filled_by(parts.size, at => at)
  for at in order.sorted_by(at => not parts[at].cases[0].output.is_scalar()) {
    part = parts[at]
    if whole.may_memorize() and reads_enough and not part.absence.is_own and part.never_varies() {
      found[at].mapping = :constant(part.cases[0].output)
      continue
    }

    own = try explain_part(part, surveys)
    if whole.may_memorize() and not reads_enough {
      reads_enough =
        whole.loop_names().all(name => own.reads(name)) and is_left_out_rightly(own.mapping, whole)
    }

    found[at] = own
  }

  found
}

// If only lone names stopped a loop, then the list's entries are one place. Giving each position
// fields of its own would remember those names all the same.
fn hides_lone_names(list: Mapping, refused: [Alignment], goal: Goal) -> Bool {
  if goal.allows_lone_names() or not list.has_named_fields() { return false }
  lenient = goal.allowing_lone_names()
  refused.any(alignment => loop_body(alignment, lenient) is not none)
}

fn loop_body(alignment: Alignment, goal: Goal) -> Explanation? {
  body = try explain(alignment.body_goal(goal))
  if is_telling(alignment, body, goal) { return body }

  // A conversion may have taken the place of what reads the item.
  if body.converts() { loop_body(alignment, goal.within(:plain)) } else { none }
}

// A loop whose body ignores its item has only its shape to recommend it, so that has to be telling.
fn is_telling(alignment: Alignment, body: Explanation, goal: Goal) -> Bool {
  head = alignment.heads[0]
  if alignment.is_read_by(body.mapping) or head.is_keyed() { return true }
  if head.grouping is not none and not alignment.merges { return false }
  if alignment.may_be_read_by(body) { return true }

  length = goal.cases[0].output.part_count()
  lengths_vary = goal.cases.any(case => case.output.part_count() != length)
  alignment.is_evident() and lengths_vary
}
