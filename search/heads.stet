// Proposes loops over one list. Counting rules out most filters and keys before any is run.

import ../language/mappings { Grouping, Loop, Source }
import ../language/paths { Path }
import ../language/values { Value }
import ./filters { Proposal }
import ./goals { Goal }
import ./lists { Lists }
import ./surveys { Survey, Surveys }
import ./suspects { suspects }

// If it's known, `among` has the only items that the loop could keep, by their positions in all the
// lists together.
pub data Candidate { head: Loop, is_backed: Bool = true, among: List<Size>? = none }

// `columns` are the paths at which the items have values, if any candidate has a filter or a key.
pub data Proposed { candidates: List<Candidate>, columns: List<Path> = [] }

// What the cases' lists and outputs add up to.
type Totals {
  items: Int,
  entries: Int,
  // For each list inside the entries, the total of its lengths. One may list the groups' members.
  nested: Set<Int>,
}

// A filter is only considered if some item was dropped, since any number of them would keep all.
pub fn propose(lists: Lists, goal: Goal, edit surveys: Surveys) -> Proposed {
  totals = Totals {
    items: lists.item_count(),
    entries: lists.all.sum(list => list.count * list.output.part_count()),
    nested: nested_totals(goal),
  }

  is_keyed = goal.cases[0].output is :record(_)
  plain = Loop { name: goal.cases[0].scope.unused_name("item"), over: lists.over }

  var found = List<Candidate>()
  if not is_keyed and totals.items == totals.entries {
    found.push(Candidate { head: plain })
    if not totals.nested.has(totals.entries) { return Proposed { candidates: found } }
  }

  survey = surveys.of(lists, goal)
  for proposal in survey.proposals {
    if not is_keyed and proposal.kept == totals.entries { found.push(filtered(plain, proposal)) }
  }

  // Nothing about a list of one item suggests grouping it.
  if is_keyed or lists.all.any(list => list.items.size >= 2) {
    found.append(groupings(lists, survey, totals, goal))
  }

  Proposed { candidates: found, columns: survey.columns.map(column => column.path) }
}

fn groupings(lists: Lists, survey: Survey, totals: Totals, goal: Goal) -> List<Candidate> {
  scope = goal.cases[0].scope
  is_keyed = goal.cases[0].output is :record(_)

  var found = List<Candidate>()
  for key in survey.columns {
    if not key.is_scalar { continue }
    groups = groups_by(key.path, lists) else continue
    grouping = Grouping { key: key.path, members: scope.unused_name("members"), is_keyed }
    head = Loop { name: scope.unused_name("group"), over: copy lists.over, grouping }
    found.append(grouped(head, groups, survey.proposals, totals, goal))

    // A filter that leaves every group is never chosen here, but may be why a search failed.
    if goal.may_memorize()
        and totals.nested.is_empty()
        and groups.count == totals.entries < totals.items {
      merging = survey.proposals.filter(proposal => proposal.kept > totals.entries)
      found.append(dropping_any(suspects(head, lists, survey.columns, goal), head, merging))
    }
  }

  found
}

fn filtered(head: Loop, proposal: Proposal) -> Candidate {
  Candidate {
    head: Loop { ..head, filter: proposal.filter },
    is_backed: proposal.is_backed,
    among: proposal.among,
  }
}

// Returns the grouping with each filter that drops one of the items, other than thresholds.
fn dropping_any(items: [Value], head: Loop, proposals: [Proposal]) -> List<Candidate> {
  proposals
    .filter(proposal => proposal.filter.test is not :compare(_, _))
    .filter(proposal => items.any(item => proposal.filter.keeps(item) == false))
    .map(proposal => filtered(head, proposal))
}

fn grouped(
  head: Loop,
  groups: Groups,
  proposals: [Proposal],
  totals: Totals,
  goal: Goal,
) -> List<Candidate> {
  merges = groups.count < totals.items
  lists_lone_members = totals.nested.has(totals.entries)
  if groups.count < totals.entries or not (merges or lists_lone_members or head.is_keyed()) {
    return []
  }

  var found: List<Candidate> = [Candidate { head }]
  for proposal in proposals {
    if not (totals.entries <= proposal.kept <= groups.most_kept) { continue }

    is_counted =
      totals.nested.has(proposal.kept) or (head.is_keyed() and proposal.kept == totals.entries)

    // Unless the entries list their members at one place, nothing says how many items were kept.
    is_worth_trying = merges
      and groups.count > totals.entries
      and (proposal.is_backed or goal.may_memorize())
      and proposal.filter.test is not :compare(_, _)
    if is_counted or is_worth_trying { found.push(filtered(head, proposal)) }
  }

  found
}

// The groups that a key makes of all the items, in all the cases. A filter has to drop every member
// of each group that has no entry, and if those are the smallest, it keeps `most_kept`.
type Groups { count: Int = 0, most_kept: Int = 0 }

// Returns none if some output has a name that the key doesn't give. Items that lack the key count
// as one group, which a filter has to drop.
fn groups_by(key: Path, lists: Lists) -> Groups? {
  var groups = Groups {}
  for list in lists.all {
    var counts = Map<Text, Int>(), sizes = List<Int>()
    keys = list.items.map(item => key.find_in(item) else :null)
    if list.output is :record(fields) {
      names = keys.filter_map(value => Text(try value.spelling()))
      for name in names { counts.increment(name) }
      if not fields.all((name, _) => counts.has(name)) { return none }
      if names.size < keys.size { sizes.push(keys.size - names.size) }
    } else {
      for value in keys { counts.increment(value.identity()) }
    }

    sizes.append(counts.values())
    groups.count += list.count * sizes.size
    groups.most_kept += list.count * sizes.sorted().last_items(list.output.part_count()).sum()
  }

  groups
}

fn nested_totals(goal: Goal) -> Set<Int> {
  var totals = Map<Path, Int>()
  for output in goal.shown() {
    match output {
      :list(entries) => for entry in entries.value { add_lengths(entry, Path {}, edit totals) }
      :record(entries) => for _, entry in entries.value { add_lengths(entry, Path {}, edit totals) }
      else => {}
    }
  }

  Set.of(totals.values())
}

fn add_lengths(value: Value, path: Path, edit totals: Map<Path, Int>) {
  match value {
    :list(items) => {
      totals.get_or_insert(path, 0) += items.size
      inner = path.then(:any_entry)
      for item in items.value { add_lengths(item, inner, edit totals) }
    }
    :record(fields) => for name, part in fields.value {
      if not part.is_scalar() { add_lengths(part, path.then(:field(name)), edit totals) }
    }
    else => {}
  }
}
