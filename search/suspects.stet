// Finds the filters that could be why a grouping fails, though they leave all of its groups. That's
// too little evidence to choose one, so they're only for telling why a search failed.
//
// Nearly any filter that drops one item leaves all the groups, and trying each of them on a long
// list would take seconds. So this picks out a few items, of which the filter has to drop one.

import ../language/mappings { Loop, Source }
import ../language/values { Value }
import ./alignments { Alignment, pairing_of }
import ./filters { Column }
import ./goals { Goal }
import ./heads { Candidate }
import ./lists { Lists }
import ./search { explain }

// `head` is a grouping with no filter, whose entries don't list their members. Such an entry only
// changes if its group loses its first member, and so its place, or comes to agree on some column.
pub fn suspects(head: Loop, lists: Lists, columns: [Column], goal: Goal) -> List<Value> {
  var found = List<Value>()
  for members in failing_groups(head, lists, goal) {
    found.push(members[0])
    for column in columns {
      first = column.path.find_in(members[0])
      if members.first_where(member => column.path.find_in(member) != first) is some(other) {
        found.push(other)
      }
    }
  }

  found
}

// Returns the members of the first few groups, enough of them that no body explains their entries.
fn failing_groups(head: Loop, lists: Lists, goal: Goal) -> List<List<Value>> {
  if pairing_of(Candidate { head: copy head }, lists) is none { return [] }
  grouping = head.grouping else panic("the head is a grouping")
  body = Alignment { heads: [copy head], unbacked: [], merges: true }.body_goal(goal)

  var count = 1
  while explain(body.part_with(body.cases.first_items(count))) is not none {
    if count < body.cases.size {
      count *= 2
    } else if goal.reach.is_last_resort() {
      // A last resort may give way to something else, and then the filter is still wanted.
      return failing_groups(head, lists, goal.within(goal.reach.previous()))
    } else {
      return []
    }
  }

  body.cases.first_items(count).map(case => {
    :list(members) = case.scope.find(Source { name: grouping.members })
      else panic("a group's members are in its scope")
    members.value
  })
}
