// A last resort is neither picked nor a rival if something else explains its output.

import remap { Value }
import ./helpers { gaps, learn, report, rivals }

test "a date is put in another order by a join of its parts" {
  lines = [`{"d": "2026-03-15"} -> "15/03/2026"`, `{"d": "2026-11-28"} -> "28/11/2026"`]
  start = `join(part(input.d, "-", 3 of 3), "/", part(input.d, "-", 2 of 3), `
  learned = learn(lines)
  expect "{learned.mapping}" == start + `"/2026")`
  expect learned.rivals().map(rival => "{rival}") == [start + `"/", part(input.d, "-", 1 of 3))`]
  expect learned.question([Value.parse(`{"d": "2027-01-09"}`)]) is not none
  expect gaps(lines[..1]) == [". seen_once"]
}

test "a copy has no rival that joins its parts again" {
  expect report([`{"d": "2026-03-15"} -> "2026-03-15"`, `{"d": "2026-11-28"} -> "2026-11-28"`])
    == [`input.d`]
}

test "a join that has a part loses even to a larger one that has none" {
  expect report([
    `{"a": "x", "b": "y", "c": "z", "all": "xyz 1"} -> "#xyz"`,
    `{"a": "p", "b": "q", "c": "r", "all": "pqr 2"} -> "#pqr"`,
  ]) == [`join("#", input.a, input.b, input.c)`]
}

test "a part of one text isn't in a join, even as a rival" {
  expect report([`{"a": "x-1", "b": "k-9"} -> "x/k"`, `{"a": "y-2", "b": "k-9"} -> "y/k"`])
    == [`join(part(input.a, "-", 1 of 2), "/k")`]
  expect gaps([`{"a": "x-y"} -> {"v": "#y"}`, `{} -> {}`]) == [".v seen_once"]
}

test "a joined part has its twins as rivals" {
  expect report([`{"a": "x-1", "b": "x-1"} -> "#x"`, `{"a": "y-2", "b": "y-2"} -> "#y"`])[1]
    == `. is join("#", part(input.a, "-", 1 of 2)), but could be join("#", part(input.b, "-", 1 of 2))`
}

test "a joined part can say when to leave a field out, where a constant can't" {
  expect report([`{"a": "x-1"} -> {"v": "#x"}`, `{"a": "x-2"} -> {"v": "#x"}`, `{} -> {}`])
    == [`{v?: join("#", part(input.a, "-", 1 of 2))}`]
}

test "a joined part gives way to what explains an output around it" {
  loop_with_part = `{"l": ["x-1", "y-2"], "v": {"n": "#x"}, "a": "x", "b": "y", "d": "p-q"}`
  other = `{"l": ["z-1", "w-2"], "v": {"n": "#z"}, "a": "z", "b": "w", "d": "r-s"}`

  // The join at .d makes the search go as far as last resorts, and the other fields don't need one.
  expect report([
    loop_with_part + ` -> {"l": ["#x", "#y"], "d": "q/p"}`,
    other + ` -> {"l": ["#z", "#w"], "d": "s/r"}`,
  ])
    == [
      `{l: [input.v.n, join("#", input.b)], d: join(part(input.d, "-", 2 of 2), "/", part(input.d, "-", 1 of 2))}`,
      `.l[0] is input.v.n, but could be join("#", input.a)`,
    ]
  expect report([
    `{"v": {"n": "#x"}, "a": "x-1"} -> {"v": {"n": "#x"}, "w": "1!"}`,
    `{"v": {"n": "#y"}, "a": "y-2"} -> {"v": {"n": "#y"}, "w": "2!"}`,
  ])[1..] == [`.v is input.v, but could be {n: input.v.n}`]
}

// Returns two examples that have the same pair of lists, with their entries in either order.
fn both_ways(xs: [Str], ys: [Str], outputs: [Str]) -> List<Text> {
  [(0, 1), (1, 0)].map(((a, b)) => {
    "\{\"xs\": [{xs[a]}, {xs[b]}], \"ys\": [{ys[a]}, {ys[b]}]} -> [{outputs[a]}, {outputs[b]}]"
  })
}

test "a loop that needs one table hides a loop that needs that one and another" {
  lines = both_ways(
    [`{"c": 1}`, `{"c": 2}`],
    [`{"n": "x"}`, `{"n": "y"}`],
    [`{"n": "x", "t": 7}`, `{"n": "y", "t": 8}`],
  )
  expect report(lines)
    == [`[for item in input.ys: {n: item.n, t: lookup(item.n, "x" => 7, "y" => 8)}]`]
}

test "two loops that each need a table where the other doesn't are rivals" {
  lines = both_ways(
    [`{"t": 7}`, `{"t": 8}`],
    [`{"n": "x"}`, `{"n": "y"}`],
    [`{"n": "x", "t": 7}`, `{"n": "y", "t": 8}`],
  )
  expect rivals(lines)
    == [`[for item in input.ys: {n: item.n, t: lookup(item.n, "x" => 7, "y" => 8)}]`]
}

// Each group's zone could be a constant, a table on its key, or its own zone after a filter.
fn zones(around: Str) -> List<Text> {
  output = around.replace("*", `{"a": "x", "b": "y"}`)
  [
    `{"l": [{"k": "a", "z": "x", "n": 1}, {"k": "b", "z": "y", "n": 2}, {"k": "b", "z": "y", "n": 5}]} -> `
      + output,
    `{"l": [{"k": "a", "z": "y", "n": 0}, {"k": "b", "z": "y", "n": 3}, {"k": "a", "z": "x", "n": 4}]} -> `
      + output,
    `{} -> {}`,
  ]
}

test "constants that can't say when to leave a field out don't hide a loop with a table" {
  expect report(zones(`{"v": *}`))[0]
    == `{v?: {for group, members in input.l by .k: lookup(group.k, "a" => "x", "b" => "y")}}`
}

test "a table that gives way doesn't hide a filter that only needs another example" {
  expect gaps(zones(`{"r": {"v": *}}`)) == [".r seen_once"]
}
