// Finds the loops that would write the entries that the outputs have, and pairs each entry with the
// part of the input that it would come from.

import ../language/mappings { Grouping, Loop, Mapping, Pick, Scope, Source }
import ../language/paths { Path }
import ./explanations { Explanation }
import ./goals { Case, Goal }
import ./heads { Candidate, Proposed }
import ./lists { Lists, SeenList, may_supply_names }
import ./surveys { Surveys }

// Loops that pick the same items in every case, so that one search for a body serves them all.
// `heads` has the simplest first, and `unbacked` has those with too little evidence to be chosen.
pub data Alignment {
  heads: List<Loop>,
  unbacked: List<Loop>,
  // Whether some entry is made from several items.
  merges: Bool,
  // The only items that the loops could keep, as in a Candidate.
  among: List<Size>? = none,
} where heads.size > 0

// The positions of the items behind each entry, for each of the lists in turn.
pub data Pairing { is_grouped: Bool, entries: List<List<Size>> }

// The candidates that have one pairing.
pub data Match { pairing: Pairing, candidates: List<Candidate> }

// Each way in which a loop over one list would write the outputs' entries. A long list can have
// thousands, so wrappers.stet picks those that are worth making into alignments.
pub type Matches { pub readonly lists: Lists, pub readonly all: List<Match>, columns: List<Path> }

// Returns the lists that a loop for this output could be over, likeliest first.
pub fn lists_for(goal: Goal) -> List<Source> {
  are_lists = goal.cases.all(case => case.output is :list(_))
  if not (are_lists or goal.cases.all(case => case.output is :record(_))) { return [] }
  sample = goal.case_with_entries() else return []

  goal
    .sources_where(value => value is :list(_))
    .filter(source => goal.may_loop_over(source))
    .filter(
      source => sample.scope.find(source) is some(list) and may_supply_names(list, sample.output)
    )
    .filter(source => goal.backs_source(source))
}

pub fn Matches.over(over: Source, goal: Goal, edit surveys: Surveys) -> Matches? {
  lists = try Lists.of(over, goal)
  Proposed { candidates, columns } = heads.propose(lists, goal, edit surveys)
  var alike = Map<Pairing, List<Candidate>>()
  for candidate in take candidates {
    pairing = pairing_of(candidate, lists) else continue
    alike.get_or_insert(pairing, []).push(candidate)
  }

  var all = List<Match>()
  for pairing, same in take alike {
    if goal.may_memorize() or same.any(each => each.is_backed) {
      all.push(Match { pairing, candidates: same })
    }
  }

  Matches { lists, all, columns }
}

pub fn Matches.alignment(self, found: Match, goal: Goal) -> Alignment {
  same = if found.pairing.is_grouped and found.candidates[0].head.filter is not none {
    with_every_key(found.candidates, found.pairing, @lists, @columns)
  } else {
    copy found.candidates
  }

  var backed = same.filter(each => each.is_backed or goal.may_memorize()).map(each => each.head)
  backed.sort_by_int(head => head.size())
  unbacked = same.filter(each => not each.is_backed).map(each => each.head)
  merges = found.pairing.entries.any(items => items.size > 1)
  Alignment { heads: backed, unbacked, merges, among: same[0].among }
}

// A filter is only proposed before some keys, such as those of which it removes a whole group. But
// any key that makes the same groups of the kept items explains the output as well.
fn with_every_key(
  proposed: [Candidate],
  pairing: Pairing,
  lists: Lists,
  columns: [Path],
) -> List<Candidate> {
  by_key = proposed.group_by(each => each.head.grouping?.key)
  first = by_key.values()[0]
  columns.flat_map(key => {
    if by_key.get(key) is some(own) { return own }
    is_twin = is_shared_in_groups(key, pairing, lists)
      and pairing_of(with_key(first[0], key), lists) == pairing
    if is_twin { first.map(each => with_key(each, key)) } else { [] }
  })
}

fn with_key(candidate: Candidate, key: Path) -> Candidate {
  grouping = candidate.head.grouping else panic("the head is a grouping")
  Candidate { ..candidate, head: Loop { ..candidate.head, grouping: Grouping { ..grouping, key } } }
}

// Whether each group's members agree on a plain value there. Most keys fail on the first group.
fn is_shared_in_groups(key: Path, pairing: Pairing, lists: Lists) -> Bool {
  var start = 0
  for list in lists.all {
    count = list.output.part_count()
    for members in pairing.entries[start..start + count] {
      first = key.find_in(list.items.value[members[0]]) else return false
      agree =
        members.all(at => key.find_in(list.items.value[at]) is some(own) and own.matches(first))
      if not (first.is_scalar() and agree) { return false }
    }

    start += count
  }

  true
}

// Returns none if the loop's entries aren't those of some output.
pub fn pairing_of(candidate: Candidate, lists: Lists) -> Pairing? {
  head = candidate.head
  var entries = List<List<Size>>()
  for list in lists.all {
    var picks = picks_among(candidate.among, head, list) catch _ { return none }
    if picks.size != list.output.part_count() { return none }
    if not picks.all(pick => pick.step.find_in(list.output) is not none) { return none }

    // Two keys can make the same groups, and yet name them differently.
    if head.is_keyed() { picks.sort_by(pick => "{pick.step}") }
    for pick in take picks { entries.push(pick.positions) }
  }

  Pairing { is_grouped: head.grouping is not none, entries }
}

// Like `mappings.picks`. Each of an output's fields may try a filter for each value, so going
// through the whole list would take cubic time.
fn picks_among(among: List<Size>?, head: Loop, list: SeenList) -> List<Pick> {
  start = list.start
  items = list.items.value[..]
  all = among else return mappings.picks(head, items)
  first = all.partition_point(at => at < start)
  own = all[first..all.partition_point(at => at < start + items.size)].map(at => Size(at - start))
  mappings.picks(head, own.map(at => items[at]))
    .map(pick => Pick { step: pick.step, positions: pick.positions.map(at => own[at]) })
}

// Returns what the loop's body has to explain.
pub fn Alignment.body_goal(self, goal: Goal) -> Goal {
  head = @heads[0]
  lists = Lists.of(head.over, goal) else panic("an aligned loop is over a list")

  // The cases that see one list share its entries, whose scopes only have the loop's own names.
  var visits = 0
  entries = lists.all.map(list => {
    picks = picks_among(@among, head, list) catch _ { panic("an aligned loop runs on every case") }
    picks.map(pick => {
      visits += 1
      (visits, Scope { bindings: [] }.entry(head, list.items.value, pick))
    })
  })

  var cases = List<Case>()
  for case in goal.cases {
    for (visit, entry) in entries[lists.position_for(case)] {
      named = entry.scope.bindings
      cases.push(Case {
        origin: case.origin,
        is_repeat: case.is_repeat,
        scope: Scope { bindings: case.scope.bindings + named },
        visits: case.visits + named.map(_ => visit),
        output: entry.step.find_in(case.output) else panic("an aligned output has each entry"),
      })
    }
  }

  var body = goal.body_with(cases)
  body.access.enter(head)
  body
}

// Whether a body for this loop reads the entry that it's making. A list's groups of one item are
// no different from its items, unless the body uses their members.
pub fn Alignment.is_read_by(self, body: Mapping) -> Bool {
  head = @heads[0]
  grouping = head.grouping else return body.reads(head.name)
  body.reads(grouping.members) or (body.reads(head.name) and (@merges or grouping.is_keyed))
}

// The simplest body may be a constant, or a field outside the loop, with a rival that reads the
// item.
pub fn Alignment.may_be_read_by(self, body: Explanation) -> Bool {
  @is_read_by(body.mapping)
    or body.doubts.any(doubt => doubt.rivals.any(rival => @is_read_by(rival)))
}

// Whether the loop owes nothing to a filter or a key, which could give the right length by chance.
// A record's names aren't matched by chance.
pub fn Alignment.is_evident(self) -> Bool {
  head = @heads[0]
  head.filter is none and (head.grouping is none or head.is_keyed())
}
