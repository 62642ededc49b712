// Finds the lookup tables that make the outputs from the codes at one source.
//
// If this comes to find more, `may_be_results` and `may_look_up` have to allow that too. Otherwise
// it won't be found in the item of a loop that writes a one-item list.

import ../language/mappings { Mapping, Row, Source }
import ../language/values { Value }
import ./goals { Case, Goal }
import ./traces { Trace }

// Returns them with the likeliest source first. A table that changes nothing isn't ruled out here,
// since it's a last resort and a copy would fit too.
pub fn tables(goal: Goal) -> List<Mapping> {
  results_vary = goal.cases.any(case => case.output != goal.cases[0].output)
  if not (results_vary and goal.has_two_inputs()) { return [] }
  if not goal.cases.all(case => case.output.is_scalar()) { return [] }

  goal
    .sources_where(value => value.is_scalar())
    .filter_map(source => Mapping.converted(source, :lookup(try rows_for(source, goal))))
}

// `first` is the case that met the row's code, and `second` is one with another input that did too.
type Sighted { row: Row, first: Size, second: Size? = none }

// Returns none if no table fits, or if it would remember what just one input showed.
fn rows_for(source: Source, goal: Goal) -> List<Row>? {
  claim if result is some(rows) and not goal.may_memorize() {
    every row in rows {
      any one in goal.cases {
        any other in goal.cases {
          one.origin != other.origin and shows(one, source, row) and shows(other, source, row)
        }
      }
    }
  }

  var found = Map<Text, Sighted>()
  for at, case in goal.cases {
    invariant every _, each in found {
      each.first < goal.cases.size
        and shows(goal.cases[each.first], source, each.row)
        and if each.second is some(second) {
          second < goal.cases.size
            and shows(goal.cases[second], source, each.row)
            and goal.cases[second].origin != goal.cases[each.first].origin
        }
    }

    code = try case.scope.find(source)
    if not code.is_scalar() { return none }

    // An input of 1.0 doesn't explain an output of 1.
    if code != case.output and code.matches(case.output) { return none }

    edit known = found.get_or_insert(code.identity(), Sighted {
      row: Row { code, result: case.output },
      first: at,
    })

    if not (code.matches(known.row.code) and case.output == known.row.result) { return none }
    if case.origin != goal.cases[known.first].origin { known.second = at }
  }

  // Even to tell why a search failed, half of the rows have to be backed, or an id would explain
  // anything.
  backed = found.count((_, each) => each.second is not none)
  is_enough = if goal.may_memorize() { 2 * backed >= found.size } else { backed == found.size }
  if is_enough { found.map((_, each) => each.row) } else { none }
}

spec fn shows(case: Case, source: Source, row: Row) -> Bool {
  case.scope.find(source) is some(code) and code.matches(row.code) and case.output == row.result
}

// Whether any table could make the outputs. Its results vary, and two inputs show at least one.
pub fn may_be_results(goal: Goal) -> Bool {
  var origins = Map<Text, Size>()
  not goal.never_varies()
    and goal.cases.any(
      case => origins.get_or_insert(case.output.identity(), case.origin) != case.origin
    )
}

// Whether the trace could have a table's codes. Some row has to be shown by two inputs, and no code
// can have two results.
pub fn may_look_up(trace: Trace) -> Bool {
  if not trace.goal.reach.allows(:tables) { return false }
  var results = Map<Text, Value>(), origins = Map<(Text, Text), Size>(), recurs = false
  for case in trace.goal.cases {
    if not case.output.is_scalar() { return false }
    var codes = Set<Text>()
    trace.visit(case, value => if value.is_scalar() { codes.add(value.identity()) })

    if codes.is_empty() { return false }
    for code in codes {
      if codes.size == 1 and results.get_or_insert(code, case.output) != case.output {
        return false
      }

      if origins.get_or_insert((code, case.output.identity()), case.origin) != case.origin {
        recurs = true
      }
    }
  }

  recurs
}
