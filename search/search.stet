// Finds the mappings that explain a part of the output, working from the outside in.
//
// Each output gets a pool of candidates, and the simplest is chosen. Three rules can then start it
// over, and each has a function here.

import ./alignments { Alignment }
import ./explanations { Explanation }
import ./goals { Goal }
import ./pools { Pool }
import ./reach { Reach }
import ./surveys { Surveys }
import ./wrappers { readable_alignments }

// What the input offers for an output, however far the search reaches. It's slow to find for a long
// list, so it's kept for when the output is started over.
type Leads { copies: Pool, alignments: List<Alignment>, surveys: Surveys }

pub fn explain(goal: Goal) -> Explanation? { explain_part(goal, Surveys()) }

// `around` is what was surveyed for the output that this one is a field or a position of.
// allow(may-not-terminate): each level is given a smaller part of the outputs.
pub fn explain_part(goal: Goal, around: Surveys) -> Explanation? {
  copies = Pool.of_copies(goal)
  var surveys = copy around
  alignments = readable_alignments(copies.rest_of(goal), edit surveys)
  explained = try explain_from(Leads { copies, alignments, surveys }, goal)
  if goal.purpose.shows_rivals { explained } else { explained.abridged(goal.loop_names()) }
}

fn explain_from(leads: Leads, goal: Goal) -> Explanation? {
  pool = leads.copies.with_loops(leads.alignments, goal)
  if with_less_reach(pool.reach_of_loops, leads, goal) is some(found) { return found }

  may_hide_plain = pool.has_loops() or not goal.absence.scopes.is_empty()
  chosen = try pool.with_other_kinds(goal, leads.surveys).choose(goal)
  simplest = if may_hide_plain { or_simpler_plain(chosen, leads, goal) } else { chosen }

  // This comes last, since a simpler plain mapping may be what leaves the field no source.
  if goal.absence.is_own { with_a_source(simplest, leads, goal) } else { simplest }
}

// A last resort inside a loop gives way to whatever explains this whole output with less.
fn with_less_reach(needed: Reach, leads: Leads, goal: Goal) -> Explanation? {
  if needed.is_last_resort() { explain_from(leads, goal.within(needed.previous())) } else { none }
}

// A loop hides the positions in its list, and in an optional field a source hides a constant. But
// a conversion mustn't make a mapping larger than it would be without any.
fn or_simpler_plain(take found: Explanation, leads: Leads, goal: Goal) -> Explanation {
  size = found.mapping.size()
  if goal.absence.keeps_conversions or 1 + goal.width() >= size or not found.converts() {
    return found
  }

  plain = explain_from(leads, goal.within(:plain)) else return found
  if plain.mapping.size() < size { plain.doubted_for(found) } else { found }
}

// An optional field, and each of its rivals, needs a source that says when it's written. If
// constants that beat conversions have left it none, the conversions stand after all.
fn with_a_source(found: Explanation, leads: Leads, goal: Goal) -> Explanation? {
  if found.keeping(mapping => goal.is_left_out_rightly(mapping)) is some(kept) { return kept }
  if goal.absence.keeps_conversions or not found.converts() { return none }
  explain_from(leads, goal.keeping_conversions())
}
