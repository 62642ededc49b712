// A list that goes on past the last position that the examples showed is refused, and not cut
// short.

import random { Rng }
import remap { Example, Field, Mapping, Path, Source, Value }
import ./drawing { random_task }
import ./helpers { learn, outcome, outcome_by_model }
import ./parts { Part, parts_of }

const past = "isn't the last item of its list"

test "a join of two positions refuses a third item" {
  learned = learn([`{"tags": ["a", "b"]} -> {"t": "a,b"}`, `{"tags": ["c", "d"]} -> {"t": "c,d"}`])
  expect "{learned.mapping}" == `{t: join(input.tags[0], ",", input.tags[1]$)}`
  expect learned.doubts == [] and learned.mapping.size() == 7
  expect outcome(learned.mapping, `{"tags": ["e", "f"]}`) == `{"t":"e,f"}`
  expect outcome(learned.mapping, `{"tags": ["e", "f", "g"]}`)
    == "can't make .t: input.tags[1] {past}"
}

test "a loop's body refuses a longer row" {
  mapping = learn([
    `{"rows": [["tea", 4], ["jam", 7]]} -> [{"s": "tea", "q": 4}, {"s": "jam", "q": 7}]`,
  ]).mapping

  expect outcome(mapping, `{"rows": [["ink", 2]]}`) == `[{"s":"ink","q":2}]`
  expect outcome(mapping, `{"rows": [["ink", 2, "x"]]}`) == "can't make [0].q: item[1] {past}"
}

const logs: List<Str> = [
  `{"log": ["new", "paid"]} -> {"now": "paid"}`,
  `{"log": ["new", "sent"]} -> {"now": "sent"}`,
]

test "a copy refuses a longer list, and a shorter one as missing" {
  mapping = learn(logs).mapping
  expect outcome(mapping, `{"log": ["new", "paid", "refunded"]}`)
    == "can't make .now: input.log[1] {past}"
  expect outcome(mapping, `{"log": ["new"]}`) == "can't make .now: input.log[1] is missing"
}

test "there's no limit once an example goes past the position" {
  mapping = learn(logs + [`{"log": ["new", "held", "lost"]} -> {"now": "held"}`]).mapping
  expect "{mapping}" == `{now: input.log[1]}`
  expect outcome(mapping, `{"log": ["new", "paid", "refunded", "shut"]}`) == `{"now":"paid"}`
}

test "an optional field is left out for a shorter list, and refuses a longer one" {
  mapping = learn([
    `{"ph": ["11", "12"]} -> {"a": "11", "b": "12"}`,
    `{"ph": ["21"]} -> {"a": "21"}`,
    `{"ph": ["31", "32"]} -> {"a": "31", "b": "32"}`,
  ]).mapping

  expect outcome(mapping, `{"ph": ["41"]}`) == `{"a":"41"}`
  expect outcome(mapping, `{"ph": ["41", "42", "43"]}`) == "can't make .b: input.ph[1] {past}"
}

test "the first position has no limit" {
  mapping = learn([`{"ph": ["11"]} -> {"p": "11"}`, `{"ph": ["22"]} -> {"p": "22"}`]).mapping
  expect outcome(mapping, `{"ph": ["33", "44"]}`) == `{"p":"33"}`
}

test "a conversion refuses a longer list" {
  mapping = learn([`[0, "a"] -> "A"`, `[0, "b"] -> "B"`]).mapping
  expect outcome(mapping, `[0, "c", "d"]`) == "can't make .: input[1] {past}"
}

test "a table refuses a longer list before it looks for the code's row" {
  mapping = learn([
    `{"id": 0, "r": ["x", "paid"]} -> 1`,
    `{"id": 1, "r": ["x", "open"]} -> 0`,
    `{"id": 2, "r": ["x", "paid"]} -> 1`,
    `{"id": 3, "r": ["x", "open"]} -> 0`,
  ]).mapping

  expect "{mapping}" == `lookup(input.r[1]$, "paid" => 1, "open" => 0)`
  expect outcome(mapping, `{"r": ["x", "void"]}`)
    == "can't make .: input.r[1] has no row in the table"
  expect outcome(mapping, `{"r": ["x", "void", "y"]}`) == "can't make .: input.r[1] {past}"
}

test "a group refuses a longer row in any of its members" {
  mapping = learn([`[["a", 1], ["b", 2], ["a", 1]] -> {"a": 1, "b": 2}`]).mapping
  expect outcome(mapping, `[["c", 3], ["c", 3, 4]]`) == "can't make .c: group[1] {past}"
}

test "a filter and a key read a row of any length" {
  kept = learn([`[["a", true], ["b", false], ["c", true]] -> ["a", "c"]`]).mapping
  expect outcome(kept, `[["d", true, 0], ["e", false, 0]]`) == `["d"]`

  grouped = learn([`[["a", 1], ["b", 2], ["c", 1]] -> [["a", "c"], ["b"]]`]).mapping
  expect outcome(grouped, `[["d", 3, 0], ["e", 3, 0]]`) == `[["d","e"]]`
}

test "a longer row that was dropped doesn't lift the limit, since it wasn't read" {
  mapping = learn([`[[true, "a"], [false, "b", "x"], [true, "c"]] -> ["a", "c"]`]).mapping
  expect outcome(mapping, `[[true, "d", "x"]]`) == "can't make [0]: item[1] {past}"
}

test "a rival has the limit too, so a longer list is asked about" {
  learned = learn([`{"now": "paid", "log": ["new", "paid"]} -> "paid"`])
  longer = `{"now": "paid", "log": ["new", "paid", "refunded"]}`
  expect learned.rivals().map(rival => outcome(rival, longer))
    == ["can't make .: input.log[1] {past}"]
  expect learned.question([Value.parse(longer)]) is not none
}

test "a position that's built by hand has no limit, unless it's given one" {
  trusting = Source { path: Path { steps: [:index(1)] } }
  limited = Mapping.source(Source { ..trusting, is_last: true })
  expect ["{trusting}", "{limited}"] == ["input[1]", "input[1]$"]
  expect limited.size() == Mapping.source(trusting).size()
  expect outcome(:source(trusting), `[1, 2, 3]`) == "2"

  optional = Mapping.record([Field { name: "v", mapping: limited, is_optional: true }])
  expect outcome(optional, `[1, 2, 3]`) == "can't make .v: input[1] {past}"
}

// The rest offers lists that are longer than the examples' were, wherever a drawn mapping reads a
// position.

// Turns each record of plain values into a row, so that most of what's read is a position.
fn with_rows(value: Value) -> Value {
  match value {
    :list(items) => Value.of_list(items.map(item => with_rows(item)))
    :record(fields) if fields.all((_, part) => part.is_scalar()) => Value.of_list(fields.values())
    :record(fields) =>
      Value.of_fields(Map.of_pairs(fields.map((name, part) => (name, with_rows(part)))))
    else => value
  }
}

// Adds an item to one in `odds` of the lists of plain values.
fn lengthened(value: Value, odds: Int, edit rng: Rng) -> Value {
  match value {
    :list(items) => {
      var longer = items.map(item => lengthened(item, odds, edit rng))
      if items.all(item => item.is_scalar()) and rng.below(odds) == 0 { longer.push(:text("more")) }
      Value.of_list(longer)
    }
    :record(fields) => Value.of_fields(
      Map.of_pairs(fields.map((name, part) => (name, lengthened(part, odds, edit rng))))
    )
    else => value
  }
}

fn examples_with_rows(edit rng: Rng, converts: Bool) -> List<Example> {
  random_task(edit rng, converts).random_examples(2 + rng.below(3), edit rng).map(example => {
    Example { ..example, input: lengthened(with_rows(example.input), 12, edit rng) }
  })
}

fn is_a_later_position(source: Source) -> Bool {
  source.path.steps.last() is some(:index(at)) and at > 0
}

// Whether any list that this part reads the source from has more after it.
fn Part.meets_more_after(self, source: Source) -> Bool {
  @sightings.any(seen => seen.place.has_more_after(source))
}

// Whether the mapping drops the end of a list in `input`, which no example showed it doing. It has
// to run on all of them.
fn cuts_short(mapping: Mapping, given: [Example], input: Value) -> Bool {
  taught = parts_of(mapping, given)
  for at, part in parts_of(mapping, [Example { input, output: :null }]) {
    for source in part.sources().filter(source => is_a_later_position(source)) {
      if part.meets_more_after(source) and not taught[at].meets_more_after(source) { return true }
    }
  }

  false
}

test "no mapping or rival converts a record by cutting a list short" (seed: u64, converts: Bool) {
  var rng = random.new(seed)
  for _ in 0..10 {
    given = examples_with_rows(edit rng, converts)
    learned = remap.learn(given) catch _ { continue }
    inputs = given.map(example => lengthened(example.input, 3, edit rng))
    for mapping in [learned.mapping] + learned.rivals().first_items(10) {
      for input in inputs {
        _ = mapping.run(input) catch _ { continue }
        expect not cuts_short(mapping, given, input)
      }
    }
  }
}

test "a source has the limit just if it's a later position that no list went past" (
  seed: u64,
  converts: Bool,
) {
  var rng = random.new(seed)
  for _ in 0..10 {
    given = examples_with_rows(edit rng, converts)
    learned = remap.learn(given) catch _ { continue }
    input = lengthened(given[0].input, 3, edit rng)
    for mapping in [learned.mapping] + learned.rivals().first_items(30) {
      for part in parts_of(mapping, given) {
        for source in part.sources() {
          expect source.is_last
            == (is_a_later_position(source) and not part.meets_more_after(source))
        }
      }

      expect outcome(mapping, "{input}") == outcome_by_model(mapping, input)
    }
  }
}
