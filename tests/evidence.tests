// A value has to be seen twice before it's written into a mapping.

import random
import remap { Value }
import unicode
import ./drawing { damaged, random_task }
import ./helpers { examples, gaps, report }
import ./parts { parts_of }
import ./rules { lone_values, memorized, remembers_names }

test "the check for memorized values finds each kind" {
  once = examples([`{"id": 1, "at": [5], "xs": [{"s": "a"}, {"s": "b"}], "ns": [1, 7]} -> 0`])
  mapping = remap.learn(examples([
    `{"id": 1, "at": [5], "xs": [{"s": "a"}, {"s": "b"}, {"s": "c"}], "ns": [1, 7, 8]} -> [0, "No. 1", 5, [{"s": "a"}], [7, 8]]`,
    `{"id": 2, "at": [6], "xs": [{"s": "d"}, {"s": "a"}], "ns": [9, 6]} -> [0, "No. 2", 6, [{"s": "a"}], [9]]`,
  ])).mapping

  expect memorized(mapping, once + once) == ["0", "No. ", "input.at[0]", `.s == "a"`, ". >= 7"]
}

test "it finds a part of one text, and a row that one input showed" {
  given = examples([
    `{"id": 1, "c": "a", "d": "x-y"} -> [7, "x", "y!"]`,
    `{"id": 2, "c": "a", "d": "x-y"} -> [7, "x", "y!"]`,
    `{"id": 3, "c": "b", "d": "x-y"} -> [8, "x", "y!"]`,
    `{"id": 4, "c": "b", "d": "z-w"} -> [8, "z", "w!"]`,
  ])

  expect memorized(remap.learn(given).mapping, given[..3])
    == [`"b" => 8`, `part(input.d, "-", 1 of 2)`, `part(input.d, "-", 2 of 2)`]
}

test "nothing that was seen once is written into a mapping, at any depth" (
  seed: u64,
  converts: Bool,
) {
  var rng = random.new(seed)
  for _ in 0..10 {
    task = random_task(edit rng, converts)
    var given = task.random_examples(1 + rng.below(3), edit rng)

    // What no mapping explains is the most tempting to memorize.
    if rng.below(3) == 0 { given[0].output = damaged(given[0].output, edit rng) }
    outputs = given.map(example => example.output)
    repeats = given.first_items(rng.below(3))
    learned = remap.learn(given + repeats) catch _ { continue }
    expect memorized(learned.mapping, given) == []

    for mapping in [learned.mapping] + learned.rivals() {
      expect parts_of(mapping, given).flat_map(part => lone_values(part)) == []
      expect not remembers_names(mapping, outputs)
    }
  }
}

// Returns the first and the last character of each run that has a Unicode property.
fn characters_with(property: Str) -> List<Char> {
  codes = unicode.property_ranges(property) else panic("it's a property")
  codes.filter_map(code => Char.of(u32(code)))
}

fn example_with(character: Char, name: Str) -> Text {
  "{Value.text(name)} -> {Value.text("{name}{character}")}"
}

test "whatever spells, counts, prices or pictures something needs two examples, in any script" {
  property = each("Alphabetic", "Mark", "Number", "Sc", "Emoji_Presentation", "Other_Symbol", "Co")
  for character in characters_with(property) {
    // A few emoji are also mathematical signs, which can be separators.
    if unicode.category(character) == :math_symbol { continue }
    expect gaps([example_with(character, "ab")]) == [". seen_once"]
    expect report([example_with(character, "ab"), example_with(character, "cd")])
      == ["join(input, {Value.text("{character}")})"]
  }
}

test "spaces, punctuation and mathematical signs need only one" {
  wide = ["White_Space", "Punctuation", "Sm"].flat_map(property => characters_with(property))
  for character in wide + "^`".char_list() {
    expect report([example_with(character, "ab")]) == ["join(input, {Value.text("{character}")})"]
  }
}
