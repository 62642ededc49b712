// A list that goes on past the last position that the examples showed is refused, and not cut
// short.

import remap { Field, Mapping, Path, Source, Value }
import ./helpers { learn, outcome }

const past = "isn't the last item of its list"

test "a join of two positions refuses a third item" {
  learned = learn([`{"tags": ["a", "b"]} -> {"t": "a,b"}`, `{"tags": ["c", "d"]} -> {"t": "c,d"}`])
  expect "{learned.mapping}" == `{t: join(input.tags[0], ",", input.tags[1]$)}`
  expect learned.doubts == [] and learned.mapping.size() == 7
  expect outcome(learned.mapping, `{"tags": ["e", "f"]}`) == `{"t":"e,f"}`
  expect outcome(learned.mapping, `{"tags": ["e", "f", "g"]}`)
    == "can't make .t: input.tags[1] {past}"
}

test "a loop's body refuses a longer row" {
  mapping = learn([
    `{"rows": [["tea", 4], ["jam", 7]]} -> [{"s": "tea", "q": 4}, {"s": "jam", "q": 7}]`,
  ]).mapping

  expect outcome(mapping, `{"rows": [["ink", 2]]}`) == `[{"s":"ink","q":2}]`
  expect outcome(mapping, `{"rows": [["ink", 2, "x"]]}`) == "can't make [0].q: item[1] {past}"
}

const logs: List<Str> = [
  `{"log": ["new", "paid"]} -> {"now": "paid"}`,
  `{"log": ["new", "sent"]} -> {"now": "sent"}`,
]

test "a copy refuses a longer list, and a shorter one as missing" {
  mapping = learn(logs).mapping
  expect outcome(mapping, `{"log": ["new", "paid", "refunded"]}`)
    == "can't make .now: input.log[1] {past}"
  expect outcome(mapping, `{"log": ["new"]}`) == "can't make .now: input.log[1] is missing"
}

test "there's no limit once an example goes past the position" {
  mapping = learn(logs + [`{"log": ["new", "held", "lost"]} -> {"now": "held"}`]).mapping
  expect "{mapping}" == `{now: input.log[1]}`
  expect outcome(mapping, `{"log": ["new", "paid", "refunded", "shut"]}`) == `{"now":"paid"}`
}

test "an optional field is left out for a shorter list, and refuses a longer one" {
  mapping = learn([
    `{"ph": ["11", "12"]} -> {"a": "11", "b": "12"}`,
    `{"ph": ["21"]} -> {"a": "21"}`,
    `{"ph": ["31", "32"]} -> {"a": "31", "b": "32"}`,
  ]).mapping

  expect outcome(mapping, `{"ph": ["41"]}`) == `{"a":"41"}`
  expect outcome(mapping, `{"ph": ["41", "42", "43"]}`) == "can't make .b: input.ph[1] {past}"
}

test "the first position has no limit" {
  mapping = learn([`{"ph": ["11"]} -> {"p": "11"}`, `{"ph": ["22"]} -> {"p": "22"}`]).mapping
  expect outcome(mapping, `{"ph": ["33", "44"]}`) == `{"p":"33"}`
}

test "a conversion refuses a longer list" {
  mapping = learn([`[0, "a"] -> "A"`, `[0, "b"] -> "B"`]).mapping
  expect outcome(mapping, `[0, "c", "d"]`) == "can't make .: input[1] {past}"
}

test "a table refuses a longer list before it looks for the code's row" {
  mapping = learn([
    `{"id": 0, "r": ["x", "paid"]} -> 1`,
    `{"id": 1, "r": ["x", "open"]} -> 0`,
    `{"id": 2, "r": ["x", "paid"]} -> 1`,
    `{"id": 3, "r": ["x", "open"]} -> 0`,
  ]).mapping

  expect "{mapping}" == `lookup(input.r[1]$, "paid" => 1, "open" => 0)`
  expect outcome(mapping, `{"r": ["x", "void"]}`)
    == "can't make .: input.r[1] has no row in the table"
  expect outcome(mapping, `{"r": ["x", "void", "y"]}`) == "can't make .: input.r[1] {past}"
}

test "a group refuses a longer row in any of its members" {
  mapping = learn([`[["a", 1], ["b", 2], ["a", 1]] -> {"a": 1, "b": 2}`]).mapping
  expect outcome(mapping, `[["c", 3], ["c", 3, 4]]`) == "can't make .c: group[1] {past}"
}

test "a filter and a key read a row of any length" {
  kept = learn([`[["a", true], ["b", false], ["c", true]] -> ["a", "c"]`]).mapping
  expect outcome(kept, `[["d", true, 0], ["e", false, 0]]`) == `["d"]`

  grouped = learn([`[["a", 1], ["b", 2], ["c", 1]] -> [["a", "c"], ["b"]]`]).mapping
  expect outcome(grouped, `[["d", 3, 0], ["e", 3, 0]]`) == `[["d","e"]]`
}

test "a longer row that was dropped doesn't lift the limit, since it wasn't read" {
  mapping = learn([`[[true, "a"], [false, "b", "x"], [true, "c"]] -> ["a", "c"]`]).mapping
  expect outcome(mapping, `[[true, "d", "x"]]`) == "can't make [0]: item[1] {past}"
}

test "a rival has the limit too, so a longer list is asked about" {
  learned = learn([`{"now": "paid", "log": ["new", "paid"]} -> "paid"`])
  longer = `{"now": "paid", "log": ["new", "paid", "refunded"]}`
  expect learned.rivals().map(rival => outcome(rival, longer))
    == ["can't make .: input.log[1] {past}"]
  expect learned.question([Value.parse(longer)]) is not none
}

test "a position that's built by hand has no limit, unless it's given one" {
  trusting = Source { path: Path { steps: [:index(1)] } }
  limited = Mapping.source(Source { ..trusting, is_last: true })
  expect ["{trusting}", "{limited}"] == ["input[1]", "input[1]$"]
  expect limited.size() == Mapping.source(trusting).size()
  expect outcome(:source(trusting), `[1, 2, 3]`) == "2"

  optional = Mapping.record([Field { name: "v", mapping: limited, is_optional: true }])
  expect outcome(optional, `[1, 2, 3]`) == "can't make .v: input[1] {past}"
}
