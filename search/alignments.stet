// Finds the loops that would write the entries that the outputs have, and pairs each entry with the
// part of the input that it would come from.

import ../language/mappings { Loop, Mapping, Source }
import ../language/values { Value }
import ./explanations { Explanation }
import ./goals { Case, Goal }
import ./heads { Candidate }

// Loops that pick the same items in every case, so that one search for a body serves them all.
// `heads` has the simplest first, and `unbacked` has those with too little evidence to be chosen.
pub data Alignment {
  heads: List<Loop>,
  unbacked: List<Loop>,
  // Whether some entry is made from several items.
  merges: Bool,
} where heads.size > 0

// The positions of the items behind each entry, in the outputs' order.
pub data Pairing { is_grouped: Bool, entries: List<List<Size>> }

pub fn alignments(goal: Goal) -> List<Alignment> {
  are_lists = goal.cases.all(case => case.output is :list(_))
  if not (are_lists or goal.cases.all(case => case.output is :record(_))) { return [] }

  // With no entries at all, nothing shows what a loop's body would be.
  sample = goal.cases.first_where(case => case.output.part_count() > 0) else return []

  goal
    .sources_where(value => value is :list(_))
    .filter(source => goal.may_loop_over(source) and may_supply_names(source, sample))
    .filter(source => goal.backs_source(source))
    .flat_map(over => alignments_over(over, goal))
}

// Few records are keyed by data, and this says so without tallying every list in the input.
fn may_supply_names(over: Source, case: Case) -> Bool {
  :record(fields) = case.output else return true
  list = case.scope.find(over) else return false
  mentions(list, fields.keys()[0])
}

fn mentions(value: Value, name: Str) -> Bool {
  match value {
    :list(items) => items.any(item => mentions(item, name))
    :record(fields) => fields.any((_, part) => mentions(part, name))
    else => value.spelling() == name
  }
}

fn alignments_over(over: Source, goal: Goal) -> List<Alignment> {
  var lists = List<List<Value>>()
  for case in goal.cases {
    :list(items) = case.scope.find(over) else return []
    if items.size < case.output.part_count() { return [] }
    lists.push(items.value)
  }

  var alike = Map<Pairing, List<Candidate>>()
  for candidate in heads.candidates(over, lists, goal) {
    pairing = pairing_of(candidate.head, lists, goal) else continue
    alike.get_or_insert(pairing, []).push(candidate)
  }

  alike.filter_map((pairing, same) => {
    var backed = same.filter(each => each.is_backed or goal.may_memorize).map(each => each.head)
    if backed.is_empty() { return none }
    backed.sort_by_int(head => head.size())
    unbacked = same.filter(each => not each.is_backed).map(each => each.head)
    Alignment { heads: backed, unbacked, merges: pairing.entries.any(items => items.size > 1) }
  })
}

// Returns none if the loop's entries aren't those of some output.
pub fn pairing_of(head: Loop, lists: [List<Value>], goal: Goal) -> Pairing? {
  var entries = List<List<Size>>()
  for at, case in goal.cases {
    var picks = mappings.picks(head, lists[at]) catch _ { return none }
    if picks.size != case.output.part_count() { return none }
    if not picks.all(pick => pick.step.find_in(case.output) is not none) { return none }

    // Two keys can make the same groups, and yet name them differently.
    if head.is_keyed() { picks.sort_by(pick => "{pick.step}") }
    for pick in take picks { entries.push(pick.positions) }
  }

  Pairing { is_grouped: head.grouping is not none, entries }
}

// Returns what the loop's body has to explain.
pub fn Alignment.body_goal(self, goal: Goal) -> Goal {
  head = @heads[0]
  var cases = List<Case>()
  for case in goal.cases {
    entries = case.scope.entries(head) catch _ { panic("an aligned loop runs on every case") }
    for entry in take entries {
      output = entry.step.find_in(case.output) else panic("an aligned output has each entry")
      cases.push(Case {
        origin: case.origin,
        is_repeat: case.is_repeat,
        scope: entry.scope,
        output,
      })
    }
  }

  var body = goal.with_cases(cases)
  body.left_out.clear()
  body.use_up(head.over)
  if head.grouping is some(grouping) { body.spent.push(Source { name: grouping.members }) }
  body
}

// Whether a body for this loop reads the entry that it's making. A list's groups of one item are
// no different from its items, unless the body uses their members.
pub fn Alignment.is_read_by(self, body: Mapping) -> Bool {
  head = @heads[0]
  grouping = head.grouping else return body.reads(head.name)
  body.reads(grouping.members) or (body.reads(head.name) and (@merges or grouping.is_keyed))
}

// The simplest body may be a constant, or a field outside the loop, with a rival that reads the
// item.
pub fn Alignment.may_be_read_by(self, body: Explanation) -> Bool {
  @is_read_by(body.mapping)
    or body.doubts.any(doubt => doubt.rivals.any(rival => @is_read_by(rival)))
}

// Whether the loop owes nothing to a filter or a key, which could give the right length by chance.
// A record's names aren't matched by chance.
pub fn Alignment.is_evident(self) -> Bool {
  head = @heads[0]
  head.filter is none and (head.grouping is none or head.is_keyed())
}
