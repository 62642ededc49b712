// What a loop would give its body, set beside one part of the output, for wrappers.stet.
//
// A test of a trace says whether some kind of mapping could read it for that output. It may say yes
// wrongly, which only costs time. If it says no wrongly, a mapping is lost.

import ../language/paths { Path, Step }
import ../language/values { Value }
import ./goals { Case, Goal }
import ./lists { Lists }

// The values at one path in `offered`, which has a value for each of the lists. `[*]` stands for
// any item of a list, since a loop inside the body could pick any.
pub type Trace { path: Path, offered: [Value], lists: read Lists, pub readonly goal: read Goal }

// Whatever is read for an output is there in each case, so the first case gives all the paths.
pub fn traces_of(offered: [Value], lists: Lists, goal: Goal) -> List<Trace> {
  var paths = Set<Path>()
  add_paths(offered[lists.position_for(goal.cases[0])], Path {}, edit paths)
  paths.keys().map(path => Trace { path, offered, lists, goal })
}

fn add_paths(value: Value, path: Path, edit paths: Set<Path>) {
  paths.add(path)
  match value {
    :list(items) => for item in items.value { add_paths(item, path.then(:any_entry), edit paths) }
    :record(fields) => for name, part in fields.value {
      add_paths(part, path.then(:field(name)), edit paths)
    }
    else => {}
  }
}

// Whether each case has a value there that passes a test, along with its output.
pub fn Trace.all(self, passes: fn(Value, Value) -> Bool) -> Bool {
  @goal.cases.all(case => @has(case, passes))
}

// Whether some case has one.
pub fn Trace.any(self, passes: fn(Value, Value) -> Bool) -> Bool {
  @goal.cases.any(case => @has(case, passes))
}

fn Trace.has(self, case: Case, passes: fn(Value, Value) -> Bool) -> Bool {
  any_at(@path.steps, @offered[@lists.position_for(case)], value => passes(value, case.output))
}

// Whether there are two different values there, in any of the lists.
pub fn Trace.varies(self) -> Bool {
  var first: Value? = none
  @offered.any(whole => any_at(@path.steps, whole, value => {
    if first is none { first = value }
    value != first
  }))
}

fn any_at(steps: [Step], whole: Value, passes: fn(Value) -> Bool) -> Bool {
  [step, ..] = steps else return passes(whole)
  if step is :any_entry and whole is :list(items) {
    items.any(item => any_at(steps[1..], item, passes))
  } else {
    step.find_in(whole) is some(part) and any_at(steps[1..], part, passes)
  }
}

// Goes through all the values that a case has there.
pub fn Trace.visit(self, case: Case, act: fn(Value)) {
  visit_at(@path.steps, @offered[@lists.position_for(case)], act)
}

fn visit_at(steps: [Step], whole: Value, act: fn(Value)) {
  [step, ..] = steps else return act(whole)
  if step is :any_entry and whole is :list(items) {
    for item in items.value { visit_at(steps[1..], item, act) }
  } else if step.find_in(whole) is some(part) {
    visit_at(steps[1..], part, act)
  }
}
