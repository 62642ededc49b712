// Which entries a loop writes.

part of mappings

// Runs a body for each item of the list `over` that passes the filter, or for each group of them.
// The body reads the item as `name`. In a group, `name` reads what all the members have in common.
pub data Loop { name: Text, over: Source, filter: Filter? = none, grouping: Grouping? = none }

// Gathers the items that have the same value at `key`, in the order that the keys first appear. The
// body reads a group's list of items as `members`. If `is_keyed`, the loop writes a record whose
// fields are named by the keys, and not a list.
pub data Grouping { key: Path, members: Text, is_keyed: Bool = false }

// Tests the part of an item that's at `path`. A part that's missing counts as null, unless the
// filter `is_strict`, and then the record is refused. A test of presence never refuses one.
pub data Filter { path: Path, test: Test, is_strict: Bool = false }

pub type Test =
  | equal(Value)
  | not_equal(Value)
  | present
  | absent
  | compare(Comparison, json.Number)

pub table Comparison | symbol: Str {
  under              | "<"
  at_most            | "<="
  at_least           | ">="
  over               | ">"
}

// `order` is negative, zero or positive, as a number is less than, equal to or above the limit.
fn Comparison.holds(self, order: Int) -> Bool {
  match self {
    :under => order < 0
    :at_most => order <= 0
    :at_least => order >= 0
    :over => order > 0
  }
}

// Whether the filter needs a part that the item lacks.
fn Filter.misses(self, item: Value) -> Bool {
  @is_strict and @test is not :present | :absent and @path.find_in(item) is none
}

// Returns none if the item lacks a part that the filter needs, or if the test needs a number and
// the item has something else, other than null.
pub fn Filter.keeps(self, item: Value) -> Bool? {
  claim result == verdict(self, item)

  if @misses(item) { return none }
  value = @path.find_in(item) else :null
  match @test {
    :equal(other) => value.matches(other)
    :not_equal(other) => not value.matches(other)
    :present => value is not :null
    :absent => value is :null
    :compare(comparison, limit) => match value {
      :null => false
      :number(number) => comparison.holds(try number.compare(limit))
      else => none
    }
  }
}

// Returns the positions of the items that pass the loop's filter.
fn Loop.kept_positions(self, items: [Value]) -> List<Size> fails RunError {
  claim succeeds == @can_judge(items)
  claim if succeeds { are_at(result, items, @kept(items)) }

  var kept = List<Size>()
  for at, item in items {
    if @filter is some(filter) {
      keeps = filter.keeps(item) else fail @item_error(
        at,
        filter.path,
        if filter.misses(item) { :missing } else { :not_number },
      )
      if not keeps { continue }
    }

    kept.push(at)
  }

  kept
}

fn Loop.item_error(self, at: Size, path: Path, problem: Problem) -> RunError {
  steps = @over.path.steps + path.under(:index(at)).steps
  RunError { source: Source { name: @over.name, path: Path { steps } }, problem }
}

pub fn Loop.is_keyed(self) -> Bool { @grouping is some(grouping) and grouping.is_keyed }

// The positions of the items that make one entry, and where in the loop's output that entry goes.
pub data Pick { step: Step, positions: List<Size> }

pub fn picks(head: Loop, items: [Value]) -> List<Pick> fails RunError {
  claim succeeds == head.can_walk(items)
  claim if succeeds and head.grouping is none {
    result.size == head.kept(items).size and every at, pick in result {
      pick.step is :index(_) and are_at(pick.positions, items, [head.kept(items)[at]])
    }
  }

  claim if succeeds and head.grouping is some(grouping) {
    are_groups(result, items, grouping, head.kept(items))
  }

  kept = head.kept_positions(items)
  grouping = head.grouping
    else return List.filled_by(kept.size, at => Pick { step: :index(at), positions: [kept[at]] })

  var groups = Map<Text, Pick>()
  spec values = head.kept(items)
  for done, at in kept {
    invariant groups.size == labels_of(grouping, values[..done]).size
    invariant every i, entry in groups.entry_list() {
      entry.key == labels_of(grouping, values[..done])[i]
    }

    invariant every label, pick in groups { is_group(pick, label, items, grouping, values[..done]) }

    prove identical(items[at], values[done])
    key = grouping.key.find_in(items[at]) else fail head.item_error(at, grouping.key, :missing)
    label: Text = if grouping.is_keyed {
      key.spelling() else fail head.item_error(at, grouping.key, :not_text)
    } else {
      key.identity()
    }

    prove label_of(grouping, values[done]) is some(own) and own == label
    prove identical(values[..done + 1][..done], values[..done])
    prove groups.has(label) == labels_of(grouping, values[..done]).has(label)
    proof group_of_new_label(label, grouping, values[..done])
    proof one_more_item(grouping, values, done)
    step = if grouping.is_keyed { Step.field(label) } else { Step.index(groups.size) }
    groups.get_or_insert(label, Pick { step, positions: [] }).positions.push(at)
    prove is_group(groups[label], label, items, grouping, values[..done + 1])
  }

  groups.values()
}

// Where one of a loop's entries goes, and what the body can read as it makes that entry.
pub data Entry { step: Step, scope: Scope }

pub fn Scope.entries(self, head: Loop) -> List<Entry> fails RunError {
  claim succeeds == (head.visits(@bindings) is not none)
  claim if succeeds and head.visits(@bindings) is some(visits) {
    result.size == visits.size
      and every at, entry in result { is_entry_for(entry, visits[at], head) }
  }

  list = @need(head.over)
  items = list.items() else fail RunError { source: head.over, problem: :not_list }
  found = picks(head, items)
  spec visits = head.visits(@bindings) else []
  spec kept = head.kept(items)

  var entries = List<Entry>()
  for done, pick in found {
    invariant entries.size == done
    invariant every at, entry in entries { is_entry_for(entry, visits[at], head) }

    if head.grouping is some(grouping) {
      prove is_group(pick, labels_of(grouping, kept)[done], items, grouping, kept)
      prove identical(
        pick.positions.map(at => items[at]),
        group_of(labels_of(grouping, kept)[done], grouping, kept),
      )
    }

    entries.push(@entry(head, items, pick))
  }

  entries
}

// `pick` is one of those that the loop makes from `items`.
pub inline fn Scope.entry(self, head: Loop, items: [Value], pick: Pick) -> Entry {
  var scope = self
  if head.grouping is some(grouping) {
    members = Value.of_list(pick.positions.map(at => items[at]))
    scope.bindings.push(Binding { name: grouping.members, value: members })
    scope.bindings.push(Binding { name: head.name, value: members, group_of: grouping.members })
  } else {
    scope.bindings.push(Binding { name: head.name, value: items[pick.positions[0]] })
  }

  Entry { step: pick.step, scope }
}

fn Loop.run(self, body: Mapping, outer: Scope) -> Value fails RunError {
  claim succeeds == Mapping.for_each(self, body).can_run(outer.bindings)
  claim if succeeds { Mapping.for_each(self, body).makes(result, outer.bindings) }

  var items = List<Value>(), fields = Map<Text, Value>()
  entries = outer.entries(self)
  spec visits = @visits(outer.bindings) else []
  for at, entry in entries {
    invariant every visit in visits[..at] { body.can_run(visit.names) }
    invariant @is_keyed()
      or (items.size == at and every i in 0..at { body.makes(items[i], visits[i].names) })
    invariant if @is_keyed() {
      every visit in visits[..at] {
        any name, _ in fields { name == visit.label }
      }
    }

    invariant every name, value in fields {
      any visit in visits { name == visit.label and body.makes(value, visit.names) }
    }

    prove is_entry_for(entry, visits[at], self)
    made = body.run_in(entry.scope) catch e { fail e.under(entry.step) }
    if entry.step is :field(name) { fields[name] = made } else { items.push(made) }
  }

  if @is_keyed() { Value.of_fields(fields) } else { Value.of_list(items) }
}
