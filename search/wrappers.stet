// Rules out most loops for an output that's a list of one entry, without searching for a body.
//
// A filter can keep one item of a list in as many ways as it has items, and such a loop only stands
// if its body reads the item. A search for each body tries all the other lists at the next wrapper,
// and so on. So this first looks for any sign of the item in the entry. It may see one that isn't
// there, but it mustn't miss anything that `explain` could read.

import unicode
import ../language/mappings { is_cut }
import ../language/paths { Path, Step }
import ../language/values { Value }
import ./alignments { Alignment, Matches, Pairing, lists_for, mentions }
import ./conversions { may_recase_within, may_shorten_to }
import ./goals { Case, Goal }
import ./lists { Lists }
import ./reach { Reach }
import ./search { explain }
import ./surveys { Surveys }

// Returns the alignments for an output, other than those whose item no body could read.
pub fn readable_alignments(goal: Goal, edit surveys: Surveys) -> List<Alignment> {
  var found = List<Alignment>()
  for over in lists_for(goal) {
    matches = Matches.over(over, goal, edit surveys) else continue
    skipped = Set.of(unread(matches, goal).map(offer => offer.at))
    for at, each in matches.all {
      if not skipped.has(at) { found.push(matches.alignment(each, goal)) }
    }
  }

  found
}

// Goes through the alignments that a gap could be inside, and `blame` says whether it could blame
// each one. A loop whose item isn't read can't stand, but can be blamed. It leaves as much
// unexplained as the next such loop, so once one is blamed, the others are skipped.
pub fn try_to_blame(goal: Goal, blame: fn(Alignment) -> Bool) {
  var has_blamed_unread = false
  for (alignment, is_unread) in places_for_a_gap(goal) {
    if is_unread and has_blamed_unread { continue }
    if blame(alignment) and is_unread { has_blamed_unread = true }
  }
}

// Returns them in order, and says which are unread. Those need a list of the right length, and are
// then all as good. So each list has at most two: the first with a key, and the first without.
fn places_for_a_gap(goal: Goal) -> List<(Alignment, Bool)> {
  var found = List<(Alignment, Bool)>(), surveys = Surveys()
  for over in lists_for(goal) {
    matches = Matches.over(over, goal, edit surveys) else continue
    offers = Map.of(unread(matches, goal), offer => (offer.at, offer.matches_a_length))
    var kinds = Set<Bool>()
    for at, each in matches.all {
      if offers.get(at) is some(matches_a_length) {
        if not matches_a_length or kinds.has(each.pairing.is_grouped) { continue }
        kinds.add(each.pairing.is_grouped)
      }

      found.push((matches.alignment(each, goal), offers.has(at)))
    }
  }

  found
}

// What one loop would give its body from each of the lists: an item, or a group's members. `at` is
// its position among the matches.
data Offer {
  at: Size,
  values: List<Value>,
  // Whether it has a list that's as long as one in the entry, which a gap could be blamed on.
  matches_a_length: Bool = false,
}

// Returns the loops that need a filter or a key to write a wrapper's entry, and whose item no body
// could read. There are none for any other output.
fn unread(matches: Matches, goal: Goal) -> List<Offer> {
  if not goal.is_a_wrapper() { return [] }
  lists = matches.lists
  var offers = List<Offer>()
  for at, each in matches.all {
    if not each.pairing.is_grouped and each.candidates[0].head.filter is none { continue }
    offers.push(Offer { at, values: picked_by(each.pairing, lists) })
  }

  if offers.is_empty() { return offers }
  var entry = goal.entry_goal() else panic("a wrapper has an entry")
  entry.access.use_up(lists.over)
  unread_in(entry, offers, lists)
}

// Each of a wrapper's lists has one entry, so the pairing has one for each.
fn picked_by(pairing: Pairing, lists: Lists) -> List<Value> {
  List.filled_by(lists.all.size, at => {
    picked = pairing.entries[at].map(position => lists.all[at].items.value[position])
    if pairing.is_grouped { Value.of_list(picked) } else { picked[0] }
  })
}

// allow(may-not-terminate): each level is given a smaller part of the outputs, or fewer cases.
fn unread_in(goal: Goal, take offers: List<Offer>, lists: Lists) -> List<Offer> {
  if offers.is_empty() { return offers }
  may_loop = may_be_a_loop(goal)

  // A last resort can make nearly anything of an item, but isn't used if the output does without.
  // That isn't asked of a wrapper, since it would search the next one all over again.
  is_asked = goal.width() == 0 or (may_loop and not goal.is_a_wrapper())
  part = goal.within(if is_asked { reach_needed(goal) } else { goal.reach })

  var left = List<Offer>()
  for offer in take offers {
    traces = offer.traces(part, lists)
    if traces.any(trace => trace.may_be_read()) { continue }
    matches_a_length = offer.matches_a_length or traces.any(trace => trace.matches_the_length())
    left.push(Offer { ..offer, matches_a_length })
  }

  // What's read for every entry of a loop is read for each of them, so it shows in the fields or
  // the positions too. Only a last resort may need all the entries together.
  pieces = pieces_of(part)
  needs_all = pieces.is_empty() or (pieces.size > 1 and part.reach.is_last_resort())
  if may_loop and needs_all and part.entry_goal() is some(entries) {
    left = unread_in(entries, left, lists)
  }

  for piece in pieces { left = unread_in(piece, left, lists) }
  left
}

fn may_be_a_loop(part: Goal) -> Bool {
  sample = part.cases.first_where(case => case.output.part_count() > 0) else return false
  :record(fields) = sample.output else return true
  sample.scope.bindings.any(binding => mentions(binding.value, fields.keys()[0]))
}

// Returns how far a body may have to reach for this output, going by what explains it without the
// item. A position may be out of the body's reach, if it loops over that list on the way here.
fn reach_needed(part: Goal) -> Reach {
  if not part.reach.is_last_resort() { return part.reach }
  if explain(part.within(:conversions)) is some(found)
      and not found.mapping.outer_sources().any(source => source.has_position()) {
    return :conversions
  }

  if part.width() == 0 and not may_be_results(part) { :part_joins } else { part.reach }
}

// A table's results vary, and two inputs show at least one of them.
fn may_be_results(part: Goal) -> Bool {
  var origins = Map<Text, Size>()
  not part.never_varies()
    and part.cases.any(
      case => origins.get_or_insert(case.output.identity(), case.origin) != case.origin
    )
}

// Lone names would each be left out of every other case, so those cases are taken one at a time.
fn pieces_of(part: Goal) -> List<Goal> {
  if not part.backs_names() { return part.cases.map(case => part.part_with([case])) }
  part.field_goals() else part.item_goals() else []
}

// What an offer has at one path, set beside one part of the output. `[*]` stands for any item of a
// list, since a loop inside the body could pick any.
type Trace { path: Path, offer: read Offer, part: read Goal, lists: read Lists }

// Whatever is read for an output is there in each case that has an entry.
fn Offer.traces(self, part: Goal, lists: Lists) -> List<Trace> {
  var paths = Set<Path>()
  add_paths(@values[lists.position_for(part.cases[0])], Path {}, edit paths)
  paths.keys().map(path => Trace { path, offer: self, part, lists })
}

fn add_paths(value: Value, path: Path, edit paths: Set<Path>) {
  paths.add(path)
  match value {
    :list(items) => for item in items.value { add_paths(item, path.then(:any_entry), edit paths) }
    :record(fields) => for name, part in fields.value {
      add_paths(part, path.then(:field(name)), edit paths)
    }
    else => {}
  }
}

// Whether any of the values that the case has there passes a test.
fn Trace.has(self, case: Case, passes: fn(Value) -> Bool) -> Bool {
  any_at(@path.steps, @offer.values[@lists.position_for(case)], passes)
}

fn any_at(steps: [Step], whole: Value, passes: fn(Value) -> Bool) -> Bool {
  [step, ..] = steps else return passes(whole)
  if step is :any_entry and whole is :list(items) {
    items.any(item => any_at(steps[1..], item, passes))
  } else {
    step.find_in(whole) is some(part) and any_at(steps[1..], part, passes)
  }
}

// Whether each case has a value there that passes a test, along with its output.
fn Trace.all(self, passes: fn(Value, Value) -> Bool) -> Bool {
  @part.cases.all(case => @has(case, value => passes(value, case.output)))
}

fn Trace.may_be_read(self) -> Bool {
  reach = @part.reach
  @all(may_convert_to)
    or @may_be_looped_over()
    or @may_be_joined(recasings_within)
    or (reach.allows(:part_joins)
      and @may_be_cut()
      and @may_be_joined((value, _) => parts_of(value)))
    or (reach.allows(:tables) and @may_be_codes())
}

// Whether a loop over a list there could stand without reading a value. It would have to give a
// record's names, or write one entry a varying number of times.
fn Trace.may_be_looped_over(self) -> Bool {
  not @part.is_a_wrapper() and @all((value, output) => {
    :list(items) = value else return false
    match output {
      :list(entries) => entries.size <= items.size and entries.all(entry => entry == entries[0])
      :record(fields) => fields.is_empty() or mentions(value, fields.keys()[0])
      else => false
    }
  })
}

fn Trace.matches_the_length(self) -> Bool {
  @all(
    (value, output) => value is :list(items)
      and output is :list(entries)
      and items.size == entries.size
  )
}

// `pieces` returns what a value could add to an output. That may be empty, but not in every case.
fn Trace.may_be_joined(self, pieces: fn(Value, Str) -> List<Text>) -> Bool {
  @all(
    (value, output) => output is :text(made)
      and pieces(value, made).any(piece => made.contains(piece))
  )
    and @part.cases.any(case => @has(case, value => {
      case.output is :text(made)
        and pieces(value, made).any(piece => not piece.is_empty() and made.contains(piece))
    }))
}

// A part of a text that never varies says no more than a literal, unless it can be left out.
fn Trace.may_be_cut(self) -> Bool {
  var first: Value? = none
  @part.absence.is_own or @offer.values.any(whole => any_at(@path.steps, whole, value => {
    if first is none { first = value }
    value != first
  }))
}

// Some row of a table has to be shown by two inputs, and no code can have two results.
fn Trace.may_be_codes(self) -> Bool {
  var results = Map<Text, Value>(), origins = Map<(Text, Text), Size>(), recurs = false
  for case in @part.cases {
    if not case.output.is_scalar() { return false }
    var codes = Set<Text>()
    _ = @has(case, value => {
      if value.is_scalar() { codes.add(value.identity()) }
      false
    })

    if codes.is_empty() { return false }
    for code in codes {
      if codes.size == 1 and results.get_or_insert(code, case.output) != case.output {
        return false
      }

      if origins.get_or_insert((code, case.output.identity()), case.origin) != case.origin {
        recurs = true
      }
    }
  }

  recurs
}

// Whether the output is the value, or what a conversion other than a table may make of it.
fn may_convert_to(value: Value, output: Value) -> Bool {
  if value == output { return true }
  given = value.spelling() else return false
  match output {
    :number(number) => may_shorten_to(given, number.source)
    :text(made) => recasings_within(value, made).has(made)
      or (given.contains(made) and parts_of(value).has(made))
    else => false
  }
}

// Returns the value as it's spelled and in each case, unless none of those could be in the output.
fn recasings_within(value: Value, output: Str) -> List<Text> {
  given = value.spelling() else return []
  if may_recase_within(given, output) {
    [given, unicode.upper(given), unicode.lower(given)]
  } else {
    []
  }
}

fn parts_of(value: Value) -> List<Text> {
  :text(text) = value else return []
  cuts = Set.of(text.char_list().filter(character => is_cut(character)))
  cuts.keys().flat_map(cut => text.split_text("{cut}").map(part => Text(part)))
}
