// Proposes loops over one list. Counting rules out most filters and keys before any is run.

import ../language/mappings { Grouping, Loop, Source }
import ../language/paths { Path }
import ../language/values { Value }
import ./filters { Item, Proposal }
import ./goals { Goal }
import ./suspects { suspects }

pub data Candidate { head: Loop, is_backed: Bool = true }

// What the cases' lists and outputs add up to.
type Totals {
  items: Int,
  entries: Int,
  // For each list inside the entries, the total of its lengths. One may list the groups' members.
  nested: Set<Int>,
}

// `lists` has the value of `over` in each case. A filter is only considered if some item was
// dropped, since any number of them would keep all.
pub fn candidates(over: Source, lists: [List<Value>], goal: Goal) -> List<Candidate> {
  totals = Totals {
    items: lists.sum(items => items.size),
    entries: goal.cases.sum(case => case.output.part_count()),
    nested: nested_totals(goal),
  }

  scope = goal.cases[0].scope
  is_keyed = goal.cases[0].output is :record(_)
  plain = Loop { name: scope.unused_name("item"), over }

  var found = List<Candidate>()
  if not is_keyed and totals.items == totals.entries {
    found.push(Candidate { head: plain })
    if not totals.nested.has(totals.entries) { return found }
  }

  columns = filters.columns(sighted(lists, goal))
  proposals = filters.proposals(columns, totals.items)
  for proposal in proposals {
    if not is_keyed and proposal.kept == totals.entries { found.push(filtered(plain, proposal)) }
  }

  // Nothing about a list of one item suggests grouping it.
  if not is_keyed and lists.all(items => items.size < 2) { return found }

  for key in columns {
    if not key.is_scalar { continue }
    groups = count_groups(key.path, lists, goal) else continue
    grouping = Grouping { key: key.path, members: scope.unused_name("members"), is_keyed }
    head = Loop { name: scope.unused_name("group"), over: copy over, grouping }
    found.append(grouped(head, groups, proposals, totals, goal))

    // A filter that leaves every group is never chosen here, but may be why a search failed.
    if goal.may_memorize and totals.nested.is_empty() and groups == totals.entries < totals.items {
      merging = proposals.filter(proposal => proposal.kept > totals.entries)
      found.append(dropping_any(suspects(head, lists, columns, goal), head, merging))
    }
  }

  found
}

fn filtered(head: Loop, proposal: Proposal) -> Candidate {
  Candidate { head: Loop { ..head, filter: proposal.filter }, is_backed: proposal.is_backed }
}

// Returns the grouping with each filter that drops one of the items, other than thresholds.
fn dropping_any(items: [Value], head: Loop, proposals: [Proposal]) -> List<Candidate> {
  proposals
    .filter(proposal => proposal.filter.test is not :compare(_, _))
    .filter(proposal => items.any(item => proposal.filter.keeps(item) == false))
    .map(proposal => filtered(head, proposal))
}

// `groups` is how many groups the key makes of all the items.
fn grouped(
  head: Loop,
  groups: Int,
  proposals: [Proposal],
  totals: Totals,
  goal: Goal,
) -> List<Candidate> {
  merges = groups < totals.items
  lists_lone_members = totals.nested.has(totals.entries)
  if groups < totals.entries or not (merges or lists_lone_members or head.is_keyed()) { return [] }

  var found: List<Candidate> = [Candidate { head }]
  for proposal in proposals {
    // Dropping an item removes one group at most.
    dropped = totals.items - proposal.kept
    if proposal.kept < totals.entries or groups - dropped > totals.entries { continue }

    is_counted =
      totals.nested.has(proposal.kept) or (head.is_keyed() and proposal.kept == totals.entries)

    // If the entries don't list their members, nothing says how many items were kept.
    is_worth_trying = totals.nested.is_empty()
      and merges
      and groups > totals.entries
      and (proposal.is_backed or goal.may_memorize)
      and proposal.filter.test is not :compare(_, _)
    if is_counted or is_worth_trying { found.push(filtered(head, proposal)) }
  }

  found
}

// Counts the groups that a key makes in all the cases, or returns none if some output has a name
// that the key doesn't give. Items that lack the key count as one group, which a filter has to
// drop.
fn count_groups(key: Path, lists: [List<Value>], goal: Goal) -> Int? {
  var total = 0
  for at, case in goal.cases {
    keys = lists[at].map(item => key.find_in(item) else :null)
    if case.output is :record(fields) {
      names = Set.of(keys.filter_map(value => Text(try value.spelling())))
      if not fields.all((name, _) => names.has(name)) { return none }
      total += names.size + (if keys.any(value => value.spelling() is none) { 1 } else { 0 })
    } else {
      total += Set.of(keys.map(value => value.identity())).size
    }
  }

  total
}

fn nested_totals(goal: Goal) -> Set<Int> {
  var totals = Map<Path, Int>()
  for case in goal.cases {
    match case.output {
      :list(entries) => for entry in entries.value { add_lengths(entry, Path {}, edit totals) }
      :record(entries) => for _, entry in entries.value { add_lengths(entry, Path {}, edit totals) }
      else => {}
    }
  }

  Set.of(totals.values())
}

fn add_lengths(value: Value, path: Path, edit totals: Map<Path, Int>) {
  match value {
    :list(items) => {
      totals.get_or_insert(path, 0) += items.size
      inner = path.then(:any_entry)
      for item in items.value { add_lengths(item, inner, edit totals) }
    }
    :record(fields) => for name, part in fields.value {
      if not part.is_scalar() { add_lengths(part, path.then(:field(name)), edit totals) }
    }
    else => {}
  }
}

// Several cases can see one list, if an example is repeated or the list is outside their loop.
fn sighted(lists: [List<Value>], goal: Goal) -> List<Item> {
  var starts = Map<(Size, Text), Size>(), items = List<Item>()
  for at, case in goal.cases {
    start = starts.get_or_insert((case.origin, Value.of_list(lists[at]).identity()), items.size)
    for position, value in lists[at] { items.push(Item { value, sighting: start + position }) }
  }

  items
}
