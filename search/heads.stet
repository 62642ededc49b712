// Proposes loops over one list. Counting rules out most filters and keys before any is run.

import ../language/mappings { Grouping, Loop, Source }
import ../language/paths { Path }
import ../language/values { Value }
import ./filters { Column, Item, Proposal }
import ./goals { Goal }
import ./lists { Lists }
import ./suspects { suspects }

// If it's known, `among` has the only items that the loop could keep, by their positions in all the
// lists together.
pub data Candidate { head: Loop, is_backed: Bool = true, among: List<Size>? = none }

// What the cases' lists and outputs add up to.
type Totals {
  items: Int,
  entries: Int,
  // For each list inside the entries, the total of its lengths. One may list the groups' members.
  nested: Set<Int>,
}

// What the items of a list offer to filter and group by. Each fixed field or position that loops
// over the list would find the same, and on a long list that's most of its work.
pub type Survey {
  over: Source,
  origins: List<Size>,
  pub readonly columns: List<Column>,
  proposals: List<Proposal>,
}

// A goal's cases are among those of a goal around it, unless a loop is between them. So the same
// origins mean the same cases, and the same lists.
fn survey_of(lists: Lists, total: Int, goal: Goal) -> Frozen<Survey> {
  over = lists.over
  origins = goal.cases.map(case => case.origin)
  if goal.surveys.first_where(each => each.over == over and each.origins == origins)
      is some(known) {
    return known
  }

  columns = filters.columns(sighted(lists))
  proposals = filters.proposals(columns, total)
  Frozen.of(Survey { over, origins, columns, proposals })
}

// A filter is only considered if some item was dropped, since any number of them would keep all.
// The list is added to `surveys` if it needed one.
pub fn candidates(lists: Lists, goal: Goal, edit surveys: List<Frozen<Survey>>) -> List<Candidate> {
  over = lists.over
  totals = Totals {
    items: lists.all.sum(list => list.count * list.items.size),
    entries: lists.all.sum(list => list.count * list.output.part_count()),
    nested: nested_totals(goal),
  }

  scope = goal.cases[0].scope
  is_keyed = goal.cases[0].output is :record(_)
  plain = Loop { name: scope.unused_name("item"), over }

  var found = List<Candidate>()
  if not is_keyed and totals.items == totals.entries {
    found.push(Candidate { head: plain })
    if not totals.nested.has(totals.entries) { return found }
  }

  survey = survey_of(lists, totals.items, goal)
  surveys.push(survey)
  columns = survey.columns
  proposals = survey.proposals
  for proposal in proposals {
    if not is_keyed and proposal.kept == totals.entries { found.push(filtered(plain, proposal)) }
  }

  // Nothing about a list of one item suggests grouping it.
  if not is_keyed and lists.all.all(list => list.items.size < 2) { return found }

  for key in columns {
    if not key.is_scalar { continue }
    groups = groups_by(key.path, lists) else continue
    grouping = Grouping { key: key.path, members: scope.unused_name("members"), is_keyed }
    head = Loop { name: scope.unused_name("group"), over: copy over, grouping }
    found.append(grouped(head, groups, proposals, totals, goal))

    // A filter that leaves every group is never chosen here, but may be why a search failed.
    if goal.may_memorize
        and totals.nested.is_empty()
        and groups.count == totals.entries < totals.items {
      merging = proposals.filter(proposal => proposal.kept > totals.entries)
      found.append(dropping_any(suspects(head, lists, columns, goal), head, merging))
    }
  }

  found
}

fn filtered(head: Loop, proposal: Proposal) -> Candidate {
  Candidate {
    head: Loop { ..head, filter: proposal.filter },
    is_backed: proposal.is_backed,
    among: proposal.among,
  }
}

// Returns the grouping with each filter that drops one of the items, other than thresholds.
fn dropping_any(items: [Value], head: Loop, proposals: [Proposal]) -> List<Candidate> {
  proposals
    .filter(proposal => proposal.filter.test is not :compare(_, _))
    .filter(proposal => items.any(item => proposal.filter.keeps(item) == false))
    .map(proposal => filtered(head, proposal))
}

fn grouped(
  head: Loop,
  groups: Groups,
  proposals: [Proposal],
  totals: Totals,
  goal: Goal,
) -> List<Candidate> {
  merges = groups.count < totals.items
  lists_lone_members = totals.nested.has(totals.entries)
  if groups.count < totals.entries or not (merges or lists_lone_members or head.is_keyed()) {
    return []
  }

  var found: List<Candidate> = [Candidate { head }]
  for proposal in proposals {
    if not (totals.entries <= proposal.kept <= groups.most_kept) { continue }

    is_counted =
      totals.nested.has(proposal.kept) or (head.is_keyed() and proposal.kept == totals.entries)

    // Unless the entries list their members at one place, nothing says how many items were kept.
    is_worth_trying = merges
      and groups.count > totals.entries
      and (proposal.is_backed or goal.may_memorize)
      and proposal.filter.test is not :compare(_, _)
    if is_counted or is_worth_trying { found.push(filtered(head, proposal)) }
  }

  found
}

// The groups that a key makes of all the items, in all the cases. A filter has to drop every member
// of each group that has no entry, and if those are the smallest, it keeps `most_kept`.
type Groups { count: Int = 0, most_kept: Int = 0 }

// Returns none if some output has a name that the key doesn't give. Items that lack the key count
// as one group, which a filter has to drop.
fn groups_by(key: Path, lists: Lists) -> Groups? {
  var groups = Groups {}
  for list in lists.all {
    var counts = Map<Text, Int>(), sizes = List<Int>()
    keys = list.items.map(item => key.find_in(item) else :null)
    if list.output is :record(fields) {
      names = keys.filter_map(value => Text(try value.spelling()))
      for name in names { counts.increment(name) }
      if not fields.all((name, _) => counts.has(name)) { return none }
      if names.size < keys.size { sizes.push(keys.size - names.size) }
    } else {
      for value in keys { counts.increment(value.identity()) }
    }

    sizes.append(counts.values())
    groups.count += list.count * sizes.size
    groups.most_kept += list.count * sizes.sorted().last_items(list.output.part_count()).sum()
  }

  groups
}

fn nested_totals(goal: Goal) -> Set<Int> {
  var totals = Map<Path, Int>()
  for output in goal.shown() {
    match output {
      :list(entries) => for entry in entries.value { add_lengths(entry, Path {}, edit totals) }
      :record(entries) => for _, entry in entries.value { add_lengths(entry, Path {}, edit totals) }
      else => {}
    }
  }

  Set.of(totals.values())
}

fn add_lengths(value: Value, path: Path, edit totals: Map<Path, Int>) {
  match value {
    :list(items) => {
      totals.get_or_insert(path, 0) += items.size
      inner = path.then(:any_entry)
      for item in items.value { add_lengths(item, inner, edit totals) }
    }
    :record(fields) => for name, part in fields.value {
      if not part.is_scalar() { add_lengths(part, path.then(:field(name)), edit totals) }
    }
    else => {}
  }
}

// An example may have the same list in several places, and that's no more evidence.
fn sighted(lists: Lists) -> List<Item> {
  var starts = Map<(Size, Text), Size>(), items = List<Item>()
  for list in lists.all {
    start = starts.get_or_insert((list.origin, Value.list(list.items).identity()), list.start)
    for position, value in list.items.value {
      items.push(Item { value, sighting: start + position, count: list.count })
    }
  }

  items
}
