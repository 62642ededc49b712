// Which entries a loop writes.

part of mappings

// Runs a body once for each item of the list `over` that passes the filter. The body reads the item
// as `name`.
pub data Loop { name: Text, over: Source, filter: Filter? = none }

// Tests the part of an item that's at `path`. A part that's missing counts as null.
pub data Filter { path: Path, test: Test }

pub type Test =
  | equal(Value)
  | not_equal(Value)
  | present
  | absent
  | compare(Comparison, json.Number)

pub table Comparison | symbol: Str {
  under              | "<"
  at_most            | "<="
  at_least           | ">="
  over               | ">"
}

// `order` is negative, zero or positive, as a number is less than, equal to or above the limit.
fn Comparison.holds(self, order: Int) -> Bool {
  match self {
    :under => order < 0
    :at_most => order <= 0
    :at_least => order >= 0
    :over => order > 0
  }
}

// Returns none if the test needs a number and the item has something else, other than null.
fn Filter.keeps(self, item: Value) -> Bool? {
  value = @path.find_in(item) else :null
  match @test {
    :equal(other) => value.matches(other)
    :not_equal(other) => not value.matches(other)
    :present => value is not :null
    :absent => value is :null
    :compare(comparison, limit) => match value {
      :null => false
      :number(number) => comparison.holds(try number.compare(limit))
      else => none
    }
  }
}

// Returns the positions of the items that pass the loop's filter.
pub fn Loop.kept_positions(self, items: [Value]) -> List<Size> fails RunError {
  var kept = List<Size>()
  for at, item in items {
    if @filter is some(filter) {
      keeps = filter.keeps(item)
        else fail RunError { source: @source_in_item(at, filter.path), problem: :not_number }
      if not keeps { continue }
    }

    kept.push(at)
  }

  kept
}

fn Loop.source_in_item(self, at: Size, path: Path) -> Source {
  Source { name: @over.name, path: Path { steps: @over.path.steps + path.under(:index(at)).steps } }
}

// Returns the scope that the body sees for each entry.
pub fn Scope.entries(self, head: Loop) -> List<Scope> fails RunError {
  list = @need(head.over)
  items = list.items() else fail RunError { source: head.over, problem: :not_list }
  head.kept_positions(items).map(at => @plus(Binding { name: head.name, value: items[at] }))
}

fn Loop.run(self, body: Mapping, outer: Scope) -> Value fails RunError {
  var made = List<Value>()
  for at, scope in outer.entries(self) {
    made.push(body.run_in(scope) catch e { fail e.under(:index(at)) })
  }

  Value.of_list(made)
}
