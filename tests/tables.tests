import remap { Value }
import ./helpers { gaps, learn, outcome, report }

const statuses = [
  `{"id": 1, "st": "paid"} -> {"s": "P"}`,
  `{"id": 2, "st": "open"} -> {"s": "O"}`,
  `{"id": 3, "st": "paid"} -> {"s": "P"}`,
  `{"id": 4, "st": "open"} -> {"s": "O"}`,
]

test "a table is learned once two inputs show each row, and refuses a code with no row" {
  expect report(statuses) == [`{s: lookup(input.st, "paid" => "P", "open" => "O")}`]
  expect outcome(learn(statuses).mapping, `{"id": 5, "st": "void"}`)
    == "can't make .s: input.st has no row in the table"
}

test "a table that lacks evidence asks for more, if at least half of its rows have theirs" {
  void = `{"id": 5, "st": "void"} -> {"s": "V"}`
  expect gaps(statuses[..] + [void]) == [".s seen_once"]
  expect gaps(statuses[..3]) == [".s seen_once"]
  expect gaps(statuses[..2]) == [".s no_mapping"]
  expect gaps(statuses[..3] + [void]) == [".s no_mapping"]
}

test "a repeated example doesn't show a row again" {
  expect gaps(statuses[..2] + statuses[..2]) == [".s no_mapping"]
  expect gaps([`1 -> "a"`, `1.0 -> "a"`, `2 -> "b"`, `2.0 -> "b"`]) == [". no_mapping"]
}

test "nor do two items of one example" {
  expect gaps([
    `{"id": 1, "l": [{"k": "a"}, {"k": "b"}]} -> [{"k": "a", "t": 55}, {"k": "b", "t": 55}]`,
    `{"id": 2, "l": [{"k": "c"}, {"k": "d"}]} -> [{"k": "c", "t": 14}, {"k": "d", "t": 14}]`,
  ]) == ["[*].t no_mapping"]
}

test "a table in a loop has rows for the items that are kept, and its twin is asked about" {
  lines = [
    `{"l": [{"sku": "tea", "u": "EA", "n": 1, "ok": true}, {"sku": "jam", "u": "BX", "n": 2, "ok": true}, {"sku": "old", "u": "EA", "n": 1, "ok": false}]} -> [{"code": "TEA", "unit": "each"}, {"code": "JAM", "unit": "box"}]`,
    `{"l": [{"sku": "fig", "u": "BX", "n": 2, "ok": true}, {"sku": "pot", "u": "KG", "n": 3, "ok": false}, {"sku": "mug", "u": "EA", "n": 1, "ok": true}]} -> [{"code": "FIG", "unit": "box"}, {"code": "MUG", "unit": "each"}]`,
  ]
  expect report(lines) == [
    `[for item in input.l where .ok == true: {code: upper(item.sku), unit: lookup(item.u, "EA" => "each", "BX" => "box")}]`,
    `[*].unit is lookup(item.u, "EA" => "each", "BX" => "box"), but could be lookup(item.n, 1 => "each", 2 => "box")`,
  ]

  learned = learn(lines)
  input = `{"l": [{"sku": "a", "u": "EA", "n": 2, "ok": true}]}`
  expect learned.question([Value.parse(input)]) is not none
  doubt = learned.doubts[0]
  settled = learned.mapping.replacing(doubt.path, doubt.rivals[0]) else panic("it has that part")
  expect outcome(settled, input) == `[{"code":"A","unit":"box"}]`
}

// Shows each pair of a code and its result in an example of its own.
fn shown(pairs: [(Str, Str)]) -> List<Text> {
  List.filled_by(pairs.size, at => "\{\"id\": {at}, \"c\": {pairs[at].0}} -> {pairs[at].1}")
}

fn twice(pairs: [(Str, Str)]) -> List<Text> { shown(pairs + pairs) }

test "codes and results are texts, numbers, flags or null" {
  expect report(twice([(`null`, `0.50`), (`true`, `null`), (`1`, `false`), (`"1"`, `"x"`)]))[0]
    == `lookup(input.c, null => 0.50, true => null, 1 => false, "1" => "x")`
  expect gaps(twice([(`{}`, `"a"`), (`[]`, `"b"`)])) == [". no_mapping"]
  expect gaps(twice([(`"a"`, `{}`), (`"b"`, `[]`)])) == [". no_mapping"]
}

test "codes match 1 with 1.0, but results keep their spelling" {
  lines = shown([(`1.0`, `"a"`), (`2`, `"b"`), (`1`, `"a"`), (`2e0`, `"b"`)])
  expect report(lines) == [`lookup(input.c, 1.0 => "a", 2 => "b")`]
  expect gaps(twice([(`"a"`, `1`), (`"a"`, `1.0`), (`"b"`, `2`)])) == [". no_mapping"]
}

test "an input of 1.0 doesn't explain an output of 1 through a table" {
  expect gaps(twice([(`1.0`, `1`), (`2.0`, `2`)])) == [". no_mapping"]
  expect gaps(twice([(`1.0`, `1`), (`2.0`, `7`)])) == [". no_mapping"]
  expect report(twice([(`1`, `1`), (`2`, `7`)]))[0] == `lookup(input.c, 1 => 1, 2 => 7)`
}

test "numbers that are too large to compare don't share a row" {
  expect learn(twice([(`1e1000000000000000`, `"a"`), (`2`, `"b"`)])) succeeds
  lines = shown([
    (`1e1000000000000000`, `"a"`),
    (`1E1000000000000000`, `"a"`),
    (`2`, `"b"`),
    (`2`, `"b"`),
  ])
  expect gaps(lines) != []
}

test "a table needs two different results, even where a constant won't do" {
  expect gaps([`{"id": 1, "c": "a"} -> {"v": 0}`, `{"id": 2, "c": "a"} -> {"v": 0}`, `{} -> {}`])
    == [".v no_mapping"]
}

test "a table stands in an optional field and in a group" {
  expect report(statuses[..] + [`{"id": 5} -> {}`])
    == [`{s?: lookup(input.st, "paid" => "P", "open" => "O")}`]
  expect report([
    `[{"k": "a"}, {"k": "b"}, {"k": "a"}] -> [7, 8]`,
    `[{"k": "b"}, {"k": "b"}, {"k": "a"}] -> [8, 7]`,
  ])[0] == `[for group, members in input by .k: lookup(group.k, "a" => 7, "b" => 8)]`
}

test "a table comes after a conversion, and after a join of parts, however large" {
  expect report(twice([(`"a"`, `"A"`), (`"b"`, `"B"`)]))[0] == `upper(input.c)`
  lines = shown([(`"a-b"`, `"b/a"`), (`"c-d"`, `"d/c"`), (`"a-b"`, `"b/a"`), (`"c-d"`, `"d/c"`)])
  expect report(lines) == [`join(part(input.c, "-", 2 of 2), "/", part(input.c, "-", 1 of 2))`]
}

test "a table in a loop gives way to constants for the whole list" {
  expect report([`{"id": 1, "l": ["a", "b"]} -> [7, 8]`, `{"id": 2, "l": ["a", "b"]} -> [7, 8]`])
    == [`[7, 8]`]
}
