// What the items of a list offer to filter and group by.
//
// Each fixed field or position that loops over a list would find the same, and on a long list
// that's most of its work. So an output hands its surveys down to those parts of it.

import ../language/mappings { Source }
import ../language/values { Value }
import ./filters { Column, Item, Proposal }
import ./goals { Goal }
import ./lists { Lists }

pub data Survey { columns: List<Column>, proposals: List<Proposal> }

// The lists that were surveyed for an output, and for the outputs around it in the same loop.
//
// An output's cases are among those of an output around it, so the same origins mean the same
// cases, and the same lists. That isn't true of a loop's body or of the field next door, so never
// hand these on to either.
pub type Surveys { known: List<Known> = [] }

type Known { over: Source, origins: List<Size>, survey: Frozen<Survey> }

pub fn Surveys.new() -> Surveys { Surveys {} }

// Returns the survey of the lists that the goal's cases see, and makes it if it isn't known.
pub fn Surveys.of(edit self, lists: Lists, goal: Goal) -> Frozen<Survey> {
  origins = goal.cases.map(case => case.origin)
  if @known.first_where(each => each.over == lists.over and each.origins == origins) is some(each) {
    return each.survey
  }

  columns = filters.columns(sighted(lists))
  proposals = filters.proposals(columns, lists.item_count())
  survey = Frozen.of(Survey { columns, proposals })
  @known.push(Known { over: lists.over, origins, survey })
  survey
}

// An example may have the same list in several places, and that's no more evidence.
fn sighted(lists: Lists) -> List<Item> {
  var starts = Map<(Size, Text), Size>(), items = List<Item>()
  for list in lists.all {
    start = starts.get_or_insert((list.origin, Value.list(list.items).identity()), list.start)
    for position, value in list.items.value {
      items.push(Item { value, sighting: start + position, count: list.count })
    }
  }

  items
}
