// What's learned without conversions is still learned with them, by a mapping that's no larger.

import random { Rng }
import ../remap { Example, Value, cases_of }
import ../search/goals { Goal }
import ../search/reach { Reach }
import ../search/search { explain }
import ./drawing { mangled, random_task, random_value }
import ./helpers { gaps, report }
import ./rules { has_last_resort }

test "in an optional record, a constant still beats a conversion" {
  expect report([
    `{"amt": 5, "cur": "usd"} -> {"price": {"amt": 5, "cur": "USD", "sign": "#USD"}}`,
    `{"amt": 7, "cur": "usd"} -> {"price": {"amt": 7, "cur": "USD", "sign": "#USD"}}`,
    `{} -> {}`,
  ])
    == [
      `{price?: {amt: input.amt, cur: "USD", sign: "#USD"}}`,
      `.price.cur is "USD", but could be upper(input.cur)`,
      `.price.sign is "#USD", but could be join("#", upper(input.cur))`,
    ]
}

test "but not if nothing else would say when to leave the record out" {
  expect report([
    `{"n": 1, "cur": "usd"} -> {"c": "USD", "price": {"cur": "USD", "v": 0}}`,
    `{"n": 2, "cur": "usd"} -> {"c": "USD", "price": {"cur": "USD", "v": 0}}`,
    `{} -> {}`,
  ]) == [`{c?: upper(input.cur), price?: {cur: upper(input.cur), v: 0}}`]
}

test "a loop that needs a conversion doesn't hide a simpler position in its list" {
  found = report([
    `[{"k": "z", "b": "X"}, {"k": "to", "a": "x"}] -> {"to": "X"}`,
    `[{"k": "z", "b": "Y"}, {"k": "to", "a": "y"}] -> {"to": "Y"}`,
  ])
  expect found[0] == `{to: input[0].b}`
  expect found[1].contains(`{for group, members in input where .k == "to" by .k: upper(group.a)}`)
}

test "a loop that's simplest isn't doubted for being picked by position" {
  expect report([`["a", "b"] -> ["A", "B"]`, `["c", "d"] -> ["C", "D"]`])
    == [`[for item in input: upper(item)]`]
}

test "lone names in a fixed list are only refused for a converting loop if they convert too" {
  items = `"l": [{"p": "a"}, {"q": "b"}]`
  expect report([`{"x": "A", "y": "B", ` + items + `} -> [{"p": "A"}, {"q": "B"}]`])
    == [`[{p: input.x}, {q: input.y}]`]
  expect gaps([`{"x": "a", "y": "b", ` + items + `} -> [{"p": "A"}, {"q": "B"}]`])
    == ["[*] seen_once"]
}

// Returns the value with some of its texts in capitals.
fn with_capitals(value: Value, edit rng: Rng) -> Value {
  match value {
    :text(text) if rng.below(2) == 0 => :text(text.upper_ascii())
    :list(items) => Value.of_list(items.map(item => with_capitals(item, edit rng)))
    :record(fields) => Value.of_fields(
      Map.of_pairs(fields.map((name, part) => (name, with_capitals(part, edit rng))))
    )
    else => value
  }
}

// In these, what a position or a constant explains, a conversion often does too.
fn tempting_examples(edit rng: Rng) -> List<Example> {
  var examples = if rng.below(2) == 0 {
    random_task(edit rng, converts: true).random_examples(2, edit rng)
  } else {
    List.filled_by(2, _ => {
      input = random_value(edit rng, 2)
      Example { input, output: with_capitals(mangled(input, edit rng), edit rng) }
    })
  }

  if rng.below(2) == 0 { examples[1] = examples[0] }
  var given = List.filled_by(
    2,
    at => Example.parse(
      "\{\"n\": {at}, \"v\": {examples[at].input}}",
      "\{\"r\": [{at}, {examples[at].output}]}",
    ),
  )

  if rng.below(2) == 0 { given.push(Example.parse(`{}`, `{}`)) }
  given
}

// Returns the size of the mapping that a search finds, if it goes no further than `reach`.
fn size_within(reach: Reach, given: [Example]) -> Int? {
  explain(Goal { cases: cases_of(given), reach })?.mapping.size()
}

test "what's learned without conversions is learned with them, and is no larger" (seed: u64) {
  var rng = random.new(seed)
  for _ in 0..5 {
    given = tempting_examples(edit rng)
    size = size_within(:plain, given) else continue
    expect remap.learn(given).mapping.size() <= size
  }
}

test "a last resort is neither picked nor a rival if the examples are learned without one" (
  seed: u64,
) {
  var rng = random.new(seed)
  for _ in 0..5 {
    given = tempting_examples(edit rng)
    if size_within(:conversions, given) is none { continue }
    learned = remap.learn(given)
    for mapping in [learned.mapping] + learned.rivals() {
      expect remap.reproduces(mapping, given) and not has_last_resort(mapping)
    }
  }
}
