// Which entries a loop writes.

part of mappings

// Runs a body once for each item of the list `over`, which the body reads as `name`.
pub data Loop { name: Text, over: Source }

// Returns the scope that the body sees for each entry.
pub fn Scope.entries(self, head: Loop) -> List<Scope> fails RunError {
  list = @need(head.over)
  items = list.items() else fail RunError { source: head.over, problem: :not_list }
  items.map(item => @plus(Binding { name: head.name, value: item }))
}

fn Loop.run(self, body: Mapping, outer: Scope) -> Value fails RunError {
  var made = List<Value>()
  for at, scope in outer.entries(self) {
    made.push(body.run_in(scope) catch e { fail e.under(:index(at)) })
  }

  Value.of_list(made)
}
