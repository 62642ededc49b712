// The different lists that one source stands for, in a goal's cases.
//
// Every entry of a loop sees the same list if that's outside the loop. Going through it for each of
// them would take the product of their lengths, so it's only here once.

import ../language/mappings { Source }
import ../language/values { Value }
import ./goals { Case, Goal }

pub data SeenList {
  items: Frozen<List<Value>>,
  // How many items the lists before this one have.
  start: Size,
  // These are of the first case that sees it. The others' outputs have the same entries.
  origin: Size,
  output: Value,
  // How many cases see it, other than repeats.
  count: Int = 0,
}

pub type Lists {
  pub readonly over: Source,
  pub readonly all: List<SeenList>,
  // Which of the scope's names the source starts at, and the list for each visit to that name.
  binding: Size,
  positions: Map<Size, Size>,
}

// Returns the position in `all` of the list that a case sees, or that a part of that case does.
pub fn Lists.position_for(self, case: Case) -> Size { @positions[case.visits[@binding]] }

// Counts each list's items once for every case that sees it.
pub fn Lists.item_count(self) -> Int { @all.sum(list => list.count * list.items.size) }

// Returns none unless each case has a list there, and a loop over it could write that case's
// entries.
pub fn Lists.of(over: Source, goal: Goal) -> Lists? {
  binding = try goal.cases[0].scope.bindings.find_last_where(each => each.name == over.name)
  var lists = Lists { over, all: [], binding, positions: Map() }, start = 0
  for case in goal.cases {
    at = lists.positions.get_or_insert(case.visits[binding], lists.all.size)
    if at == lists.all.size {
      :list(items) = case.scope.find(over) else return none
      if items.size < case.output.part_count() { return none }
      lists.all.push(SeenList { items, start, origin: case.origin, output: case.output })
      start += items.size
    } else if not have_the_same_entries(case.output, lists.all[at].output) {
      return none
    }

    if not case.is_repeat { lists.all[at].count += 1 }
  }

  lists
}

// A filter and a key read only the item, so a loop over one list always writes the same entries.
fn have_the_same_entries(one: Value, other: Value) -> Bool {
  if one.part_count() != other.part_count() { return false }
  :record(fields) = one else return true
  fields.all((name, _) => other.field(name) is not none)
}

// Whether a loop over this value, or over a list inside it, could give the output's names, if it
// has any. Few records are keyed by data, and this says so without tallying every list in the
// input.
pub fn may_supply_names(value: Value, output: Value) -> Bool {
  :record(fields) = output else return true
  fields.is_empty() or mentions(value, fields.keys()[0])
}

fn mentions(value: Value, name: Str) -> Bool {
  match value {
    :list(items) => items.any(item => mentions(item, name))
    :record(fields) => fields.any((_, part) => mentions(part, name))
    else => value.spelling() == name
  }
}
