// Finds the loops that would write as many entries as the outputs have, and pairs each entry with
// the part of the input that it would come from.

import /language/mappings { Loop, Mapping, Source }
import ./goals { Case, Goal }

pub data Alignment { head: Loop }

pub fn alignments(goal: Goal) -> List<Alignment> {
  if not goal.cases.all(case => case.output is :list(_)) { return [] }

  // With no entries at all, nothing shows what a loop's body would be.
  if not goal.cases.any(case => case.output.has_parts()) { return [] }

  name = goal.cases[0].scope.unused_name("item")
  lists(goal)
    .map(over => Loop { name, over })
    .filter(head => fits(head, goal))
    .map(head => Alignment { head })
}

fn lists(goal: Goal) -> List<Source> {
  goal
    .sources_where(value => value is :list(_))
    .filter(source => not goal.walked.has(source) and goal.backs_source(source))
}

fn fits(head: Loop, goal: Goal) -> Bool {
  goal.cases.all(case => {
    scopes = case.scope.entries(head) catch _ { return false }
    scopes.size == case.output.items()?.size
  })
}

// Returns what the loop's body has to explain.
pub fn Alignment.body_goal(self, goal: Goal) -> Goal {
  var cases = List<Case>()
  for case in goal.cases {
    scopes = case.scope.entries(@head) catch _ { panic("an aligned loop runs on every case") }
    entries = case.output.items() else panic("an aligned output is a list")
    for at, scope in scopes {
      cases.push(Case { origin: case.origin, scope, output: entries[at] })
    }
  }

  var body = goal.with_cases(cases)
  body.use_up(@head.over)
  body
}

// Whether a body for this loop reads the entry that it's making.
pub fn Alignment.is_read_by(self, body: Mapping) -> Bool { body.reads(@head.name) }
