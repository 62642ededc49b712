// Picks the loops that are worth searching for a body. That's all of them, unless the output is a
// wrapper, which is a list of one entry.
//
// A filter can keep one item of a list in as many ways as it has items, and such a loop only stands
// if its body reads the item. A search for each body tries all the other lists at the next wrapper,
// and so on. So this first looks for any sign of the item in the entry. It may see one that isn't
// there, but it mustn't miss anything that `explain` could read.

import ../language/values { Value }
import ./alignments { Alignment, Matches, Pairing, lists_for }
import ./conversions
import ./goals { Goal }
import ./joins
import ./lists { Lists, may_supply_names }
import ./reach { Reach }
import ./search { explain }
import ./surveys { Surveys }
import ./tables
import ./traces { Trace, traces_of }

// Returns the alignments for an output, other than those whose item no body could read.
pub fn readable_alignments(goal: Goal, edit surveys: Surveys) -> List<Alignment> {
  var found = List<Alignment>()
  for over in lists_for(goal) {
    matches = Matches.over(over, goal, edit surveys) else continue
    skipped = Set.of(unread(matches, goal).map(offer => offer.at))
    for at, each in matches.all {
      if not skipped.has(at) { found.push(matches.alignment(each, goal)) }
    }
  }

  found
}

// Goes through the alignments that a gap could be inside, and `blame` says whether it could blame
// each one. A loop whose item isn't read can't stand, but can be blamed. It leaves as much
// unexplained as the next such loop, so once one is blamed, the others are skipped.
pub fn try_to_blame(goal: Goal, blame: fn(Alignment) -> Bool) {
  var has_blamed_unread = false
  for (alignment, is_unread) in places_for_a_gap(goal) {
    if is_unread and has_blamed_unread { continue }
    if blame(alignment) and is_unread { has_blamed_unread = true }
  }
}

// Returns them in order, and says which are unread. Those need a list of the right length, and are
// then all as good. So each list has at most two: the first with a key, and the first without.
fn places_for_a_gap(goal: Goal) -> List<(Alignment, Bool)> {
  var found = List<(Alignment, Bool)>(), surveys = Surveys()
  for over in lists_for(goal) {
    matches = Matches.over(over, goal, edit surveys) else continue
    offers = Map.of(unread(matches, goal), offer => (offer.at, offer.matches_a_length))
    var kinds = Set<Bool>()
    for at, each in matches.all {
      if offers.get(at) is some(matches_a_length) {
        if not matches_a_length or kinds.has(each.pairing.is_grouped) { continue }
        kinds.add(each.pairing.is_grouped)
      }

      found.push((matches.alignment(each, goal), offers.has(at)))
    }
  }

  found
}

// What one loop would give its body from each of the lists: an item, or a group's members. `at` is
// its position among the matches.
data Offer {
  at: Size,
  values: List<Value>,
  // Whether it has a list that's as long as one in the entry, which a gap could be blamed on.
  matches_a_length: Bool = false,
}

// Returns the loops that need a filter or a key to write a wrapper's entry, and whose item no body
// could read. There are none for any other output.
fn unread(matches: Matches, goal: Goal) -> List<Offer> {
  if not goal.is_a_wrapper() { return [] }
  lists = matches.lists
  var offers = List<Offer>()
  for at, each in matches.all {
    if not each.pairing.is_grouped and each.candidates[0].head.filter is none { continue }
    offers.push(Offer { at, values: picked_by(each.pairing, lists) })
  }

  if offers.is_empty() { return offers }
  var entry = goal.entry_goal() else panic("a wrapper has an entry")
  entry.access.use_up(lists.over)
  unread_in(entry, offers, lists)
}

// Each of a wrapper's lists has one entry, so the pairing has one for each.
fn picked_by(pairing: Pairing, lists: Lists) -> List<Value> {
  List.filled_by(lists.all.size, at => {
    picked = pairing.entries[at].map(position => lists.all[at].items.value[position])
    if pairing.is_grouped { Value.of_list(picked) } else { picked[0] }
  })
}

// allow(may-not-terminate): each level is given a smaller part of the outputs, or fewer cases.
fn unread_in(goal: Goal, take offers: List<Offer>, lists: Lists) -> List<Offer> {
  if offers.is_empty() { return offers }
  may_loop = may_be_a_loop(goal)

  // A last resort can make nearly anything of an item, but isn't used if the output does without.
  // That isn't asked of a wrapper, since it would search the next one all over again.
  is_asked = goal.width() == 0 or (may_loop and not goal.is_a_wrapper())
  part = goal.within(if is_asked { reach_needed(goal) } else { goal.reach })

  var left = List<Offer>()
  for offer in take offers {
    traces = traces_of(offer.values, lists, part)
    if traces.any(trace => may_be_read(trace)) { continue }
    matches_a_length = offer.matches_a_length or traces.any(trace => has_the_length(trace))
    left.push(Offer { ..offer, matches_a_length })
  }

  // What's read for every entry of a loop is read for each of them, so it shows in the fields or
  // the positions too. Only a last resort may need all the entries together.
  pieces = pieces_of(part)
  needs_all = pieces.is_empty() or (pieces.size > 1 and part.reach.is_last_resort())
  if may_loop and needs_all and part.entry_goal() is some(entries) {
    left = unread_in(entries, left, lists)
  }

  for piece in pieces { left = unread_in(piece, left, lists) }
  left
}

fn may_be_a_loop(part: Goal) -> Bool {
  part.case_with_entries() is some(sample)
    and sample.scope.bindings.any(binding => may_supply_names(binding.value, sample.output))
}

// Returns how far a body may have to reach for this output, going by what explains it without the
// item. A position may be out of the body's reach, if it loops over that list on the way here.
fn reach_needed(part: Goal) -> Reach {
  if not part.reach.is_last_resort() { return part.reach }
  if explain(part.within(:conversions)) is some(found)
      and not found.mapping.outer_sources().any(source => source.has_position()) {
    return :conversions
  }

  if part.width() == 0 and not tables.may_be_results(part) { :part_joins } else { part.reach }
}

// Lone names would each be left out of every other case, so those cases are taken one at a time.
fn pieces_of(part: Goal) -> List<Goal> {
  if not part.backs_names() { return part.cases.map(case => part.part_with([case])) }
  part.field_goals() else part.item_goals() else []
}

// Each kind of mapping that reads a source has its test here, or beside the search for it.
fn may_be_read(trace: Trace) -> Bool {
  conversions.may_copy_or_convert(trace)
    or may_loop_over(trace)
    or joins.may_join(trace)
    or tables.may_look_up(trace)
}

// Whether a loop over a list there could stand without reading a value. It would have to give a
// record's names, or write one entry a varying number of times.
fn may_loop_over(trace: Trace) -> Bool {
  not trace.goal.is_a_wrapper() and trace.all((value, output) => {
    :list(items) = value else return false
    match output {
      :list(entries) => entries.size <= items.size and entries.all(entry => entry == entries[0])
      :record(_) => may_supply_names(value, output)
      else => false
    }
  })
}

fn has_the_length(trace: Trace) -> Bool {
  trace.all(
    (value, output) => value is :list(items)
      and output is :list(entries)
      and items.size == entries.size
  )
}
