// Finds the mappings that explain a part of the output, working from the outside in.

import ../language/mappings { Mapping, Source }
import ./alignments { Alignment, alignments }
import ./bodies { loop_body }
import ./conversions { conversions }
import ./explanations { Explanation, choose }
import ./fixed { fixed_parts }
import ./goals { Goal }
import ./joins { joins }
import ./reach { Reach, fewest, furthest, reach_of, resorts_in }
import ./surveys { Surveys }
import ./tables { tables }

// What the input offers for an output, however far the search reaches. It's slow to find for a long
// list, so it's kept for when the output is tried again.
type Leads { copied: List<Source>, alignments: List<Alignment>, surveys: Surveys }

pub fn explain(goal: Goal) -> Explanation? { explain_part(goal, Surveys()) }

// `around` is what was surveyed for the output that this one is a field or a position of.
// allow(may-not-terminate): each level is given a smaller part of the outputs.
pub fn explain_part(goal: Goal, around: Surveys) -> Explanation? {
  copied = copies(goal)
  var surveys = copy around
  found = alignments(apart_from(copied, goal), edit surveys).filter(each => not each.is_unread)
  explained = try explain_from(Leads { copied, alignments: found, surveys }, goal)
  if goal.purpose.shows_rivals { explained } else { explained.abridged(goal.loop_names()) }
}

fn apart_from(copied: [Source], goal: Goal) -> Goal {
  var rest = goal
  for source in copied {
    if goal.backs_source(source) { rest.access.use_up(source) }
  }

  rest
}

fn explain_from(leads: Leads, goal: Goal) -> Explanation? {
  var candidates = List<Explanation>(), unbacked = List<Mapping>()

  // Ties go to the earliest candidate, so those that read the input come before a constant.
  for source in leads.copied {
    mapping = Mapping.source(source)
    if goal.backs_source(source) {
      candidates.push(Explanation { mapping })
    } else {
      unbacked.push(mapping)
    }
  }

  var rest = apart_from(leads.copied, goal)
  rest.reach = reach_beside(candidates, goal)

  var refused = List<Alignment>()
  for alignment in leads.alignments {
    body = loop_body(alignment, rest) else {
      refused.push(alignment)
      continue
    }

    // The body's doubts are the same for every head, so they're only listed once.
    mapping = Mapping.for_each(alignment.heads[0], body.mapping)
    candidates.push(Explanation { mapping, doubts: body.doubts_under(:any_entry) })
    if not goal.purpose.shows_rivals { continue }

    for head in alignment.heads[1..] {
      candidates.push(Explanation { mapping: :for_each(head, body.mapping) })
    }

    for head in alignment.unbacked { unbacked.push(:for_each(head, body.mapping)) }
  }

  // A last resort inside a loop gives way to whatever explains this whole output with less.
  needed = furthest(candidates.map(candidate => reach_of(candidate.mapping)))
  if needed.is_last_resort()
      and explain_from(leads, goal.within(needed.previous())) is some(found) {
    return found
  }

  rest.reach = reach_beside(candidates, goal)
  has_loops = candidates.any(candidate => candidate.mapping is :for_each(_, _))

  // An output that a loop explains isn't explained again by taking the same list apart by position.
  // But fixed fields or positions that each loop over the list are a real rival. Inside a fixed
  // list, that's only asked of a grouping, or a chain of one-item lists would take exponential
  // time.
  for candidate in candidates {
    :for_each(head, _) = candidate.mapping else continue
    rest.access.spent.push_unique(head.over)
    if goal.access.is_in_fixed_list and head.grouping is none {
      rest.access.walked.push_unique(head.over)
    }
  }

  for mapping in joins(goal) { candidates.push(Explanation { mapping }) }
  add_conversions(goal, edit candidates, edit unbacked)
  if fixed_parts(rest, candidates, refused, leads.surveys) is some(found) { candidates.push(found) }
  if constant(goal) is some(mapping) { candidates.push(Explanation { mapping }) }

  if not candidates.any(each => not goal.absence.is_own or goal.is_left_out_rightly(each.mapping)) {
    for mapping in last_resorts(goal) { candidates.push(Explanation { mapping }) }
  }

  // A constant, or a list or a record of them, is often the simplest. But it can't say when to
  // leave a field out, so there it mustn't hide a candidate that can.
  if not goal.absence.scopes.is_empty() {
    fitting = candidates.filter(candidate => goal.is_left_out_rightly(candidate.mapping))
    if not fitting.is_empty() {
      for candidate in candidates {
        if goal.is_left_out_rightly(candidate.mapping) { continue }
        unbacked.append([candidate.mapping] + candidate.variations())
      }

      candidates = fitting
    }
  }

  if needed.is_last_resort() {
    // A last resort isn't used at an output inside if another candidate does without it there.
    allowed = fewest(candidates.map(candidate => resorts_in(candidate.mapping)))
    candidates.retain(candidate => allowed.has(resorts_in(candidate.mapping)))
    unbacked.retain(mapping => allowed.has(resorts_in(mapping)))
  }

  var chosen = try choose(candidates, unbacked)
  if has_loops or not goal.absence.scopes.is_empty() {
    chosen = or_simpler_plain(chosen, leads, goal)
  }

  if not goal.absence.is_own { return chosen }
  if chosen.keeping(mapping => goal.is_left_out_rightly(mapping)) is some(kept) { return kept }

  // Constants that beat conversions may have left the field no source.
  if goal.absence.keeps_conversions or not chosen.converts() { return none }
  explain_from(leads, goal.keeping_conversions())
}

// A loop hides the positions in its list, and in an optional field a source hides a constant. But
// a conversion mustn't make a mapping larger than it would be without any.
fn or_simpler_plain(take found: Explanation, leads: Leads, goal: Goal) -> Explanation {
  size = found.mapping.size()
  if goal.absence.keeps_conversions or 1 + goal.width() >= size or not found.converts() {
    return found
  }

  plain = explain_from(leads, goal.within(:plain)) else return found
  if plain.mapping.size() < size { plain.doubted_for(found) } else { found }
}

// Once there are candidates, a rival may only use a last resort if they do.
fn reach_beside(candidates: [Explanation], goal: Goal) -> Reach {
  if candidates.is_empty() or not goal.reach.is_last_resort() { return goal.reach }
  furthest(candidates.map(candidate => reach_of(candidate.mapping)) + [:conversions])
}

fn last_resorts(goal: Goal) -> List<Mapping> {
  if not goal.reach.allows(:part_joins) { return [] }
  found = joins(goal, may_have_parts: true).filter(join => reach_of(join) is :part_joins)
  if found.is_empty() and goal.reach.allows(:tables) { tables(goal) } else { found }
}

fn copies(goal: Goal) -> List<Source> {
  // A plain value may come from more positions than a list or a record, so it's the one to look
  // for.
  sample = goal.cases.find_where(case => case.output.is_scalar()) else 0
  goal
    .sources_where(value => value == goal.cases[sample].output, sample)
    .filter(source => goal.cases.all(case => case.scope.find(source) == case.output))
}

// A tie with a copy or a join goes to the likelier source, so some come before those and some
// after.
fn add_conversions(goal: Goal, edit candidates: List<Explanation>, edit unbacked: List<Mapping>) {
  found = conversions(goal)
  if found.is_empty() { return }

  var likelier = Set<Source>()
  if candidates.min_by(candidate => candidate.mapping.size()) is some(simplest) {
    first = simplest.mapping.outer_sources()[0]
    for source in goal.sources_where(value => value.is_scalar()) {
      if source == first { break }
      likelier.add(source)
    }
  }

  var before = List<Explanation>()
  for each in found {
    mapping = Mapping.converted(each.source, each.conversion)
    if not each.is_backed {
      unbacked.push(mapping)
    } else if likelier.has(each.source) {
      before.push(Explanation { mapping })
    } else {
      candidates.push(Explanation { mapping })
    }
  }

  candidates = before + candidates
}

// A constant with parts is found a part at a time, so that each part can have its own rivals.
fn constant(goal: Goal) -> Mapping? {
  value = goal.cases[0].output
  is_shared = value.part_count() == 0 and goal.never_varies()
  if is_shared and goal.backs_constants() { Mapping.constant(value) } else { none }
}
