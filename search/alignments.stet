// Finds the loops that would write as many entries as the outputs have, and pairs each entry with
// the part of the input that it would come from.

import /language/mappings { Loop, Mapping, Source }
import /language/values { Value }
import ./filters { Item }
import ./goals { Case, Goal }

// Loops that pick the same items in every case, so that one search for a body serves them all.
// `heads` has the likeliest first, and `unbacked` has those with too little evidence to be chosen.
pub data Alignment { heads: List<Loop>, unbacked: List<Loop> } where heads.size > 0

type Candidate { head: Loop, is_backed: Bool = true }

pub fn alignments(goal: Goal) -> List<Alignment> {
  if not goal.cases.all(case => case.output is :list(_)) { return [] }

  // With no entries at all, nothing shows what a loop's body would be.
  if not goal.cases.any(case => case.output.part_count() > 0) { return [] }

  goal
    .sources_where(value => value is :list(_))
    .filter(source => not goal.walked.has(source) and goal.backs_source(source))
    .flat_map(over => alignments_over(over, goal))
}

fn alignments_over(over: Source, goal: Goal) -> List<Alignment> {
  var lists = List<List<Value>>()
  for case in goal.cases {
    :list(items) = case.scope.find(over) else return []
    if items.size < case.output.part_count() { return [] }
    lists.push(items.value)
  }

  var alike = Map<List<Size>, List<Candidate>>()
  for candidate in candidates(over, lists, goal) {
    picks = picks_of(candidate.head, lists, goal) else continue
    alike.get_or_insert(picks, []).push(candidate)
  }

  alike.filter_map((_, same) => {
    heads = same.filter(each => each.is_backed or goal.may_memorize).map(each => each.head)
    unbacked = same.filter(each => not each.is_backed).map(each => each.head)
    if heads.is_empty() { none } else { Alignment { heads, unbacked } }
  })
}

// A filter is only considered if some item was dropped, since any number of them would keep all.
fn candidates(over: Source, lists: [List<Value>], goal: Goal) -> List<Candidate> {
  plain = Loop { name: goal.cases[0].scope.unused_name("item"), over }
  total = lists.sum(items => items.size)
  entries = goal.cases.sum(case => case.output.part_count())
  if total == entries { return [Candidate { head: plain }] }

  filters.proposals(filters.columns(sighted(lists, goal)), total)
    .filter(proposal => proposal.kept == entries)
    .map(proposal => Candidate {
      head: Loop { ..plain, filter: proposal.filter },
      is_backed: proposal.is_backed,
    })
}

// Several cases can see one list, if an example is repeated or the list is outside their loop.
fn sighted(lists: [List<Value>], goal: Goal) -> List<Item> {
  var starts = Map<(Size, Text), Size>(), items = List<Item>()
  for at, case in goal.cases {
    start = starts.get_or_insert((case.origin, Value.of_list(lists[at]).identity()), items.size)
    for position, value in lists[at] { items.push(Item { value, sighting: start + position }) }
  }

  items
}

// Returns the positions that a loop picks, or none if they don't match some output's entries.
fn picks_of(head: Loop, lists: [List<Value>], goal: Goal) -> List<Size>? {
  var picks = List<Size>()
  for at, case in goal.cases {
    kept = head.kept_positions(lists[at]) catch _ { return none }
    if kept.size != case.output.part_count() { return none }
    picks.append(kept)
  }

  picks
}

// Returns what the loop's body has to explain.
pub fn Alignment.body_goal(self, goal: Goal) -> Goal {
  var cases = List<Case>()
  for case in goal.cases {
    scopes = case.scope.entries(@heads[0]) catch _ { panic("an aligned loop runs on every case") }
    entries = case.output.items() else panic("an aligned output is a list")
    for at, scope in scopes {
      cases.push(Case { origin: case.origin, scope, output: entries[at] })
    }
  }

  var body = goal.with_cases(cases)
  body.use_up(@heads[0].over)
  body
}

// Whether a body for this loop reads the entry that it's making.
pub fn Alignment.is_read_by(self, body: Mapping) -> Bool { body.reads(@heads[0].name) }

// Whether the loop writes one entry for each item.
pub fn Alignment.is_plain(self) -> Bool { @heads[0].filter is none }
