// A value has to be seen twice before it's written into a mapping.

import random
import remap { Example, Filter, Loop, Mapping, Source, Value }
import unicode
import ./drawing { damaged, random_task }
import ./helpers { examples, gaps, remembers_names, report }
import ./model
import ./parts { Part, parts_of }

// Returns what the mapping has in it on too little evidence, by the rules in README.md.
pub fn memorized(mapping: Mapping, given: [Example]) -> List<Text> {
  parts_of(mapping, given).flat_map(part => part.lone_values() + part.lone_choices())
}

// What even a rival can't have.
fn Part.lone_values(self) -> List<Text> {
  @lone_constants() + @lone_rows() + if @mapping is :join(_) { @lone_parts() } else { [] }
}

fn Part.lone_rows(self) -> List<Text> {
  :converted(source, :lookup(rows)) = @mapping else return []
  rows.filter_map(row => {
    showing = @sightings.filter(seen => model.is_same_key(seen.value_of(:source(source)), row.code))
    if Set.of(showing.map(seen => seen.origin)).size >= 2 {
      none
    } else {
      "{row.code} => {row.result}"
    }
  })
}

fn Part.lone_parts(self) -> List<Text> {
  @conversions().filter_map(((source, conversion)) => {
    values = @sightings.map(seen => seen.value_of(:source(source)))
    texts = Set.of(values.filter_map(value => if value is :text(text) { text } else { none }))
    if conversion is :part(_) and texts.size < 2 {
      "{Mapping.converted(source, conversion)}"
    } else {
      none
    }
  })
}

fn Part.lone_constants(self) -> List<Text> {
  if @has_two_inputs() { return [] }
  match @mapping {
    :constant(value) => ["{value}"]
    :join(pieces) => pieces.filter_map(piece => {
      :literal(text) = piece else return none
      if text.bytes.any(byte => byte.is_letter() or byte.is_digit() or byte == '$') {
        text
      } else {
        none
      }
    })
    else => []
  }
}

// Positions, filters and parts. Unlike a constant, one of these may be a rival when it was seen
// once.
fn Part.lone_choices(self) -> List<Text> {
  var found = @sources().filter(source => @is_lone_position(source)).map(source => "{source}")
  if @mapping is :for_each(head, _) and head.filter is some(filter) and not @backs(filter, head) {
    found.push("{filter}")
  }

  if @mapping is :converted(_, _) { found.append(@lone_parts()) }
  found
}

fn Part.is_lone_position(self, source: Source) -> Bool {
  source.path.steps.any(step => step is :index(_)) and not @sees_two_values(source)
}

fn Part.backs(self, filter: Filter, head: Loop) -> Bool {
  // A list that's met again, in a repeated example or from another entry, shows nothing new.
  var lists = List<(Size, List<Value>)>()
  for seen in @sightings {
    items = seen.items(head)
    is_known = lists.any(((origin, known)) => {
      origin == seen.origin and model.is_same_key(Value.of_list(known), Value.of_list(items))
    })

    if not is_known { lists.push((seen.origin, items)) }
  }

  items = lists.flat_map(((_, list)) => list)
  passing = items.count(item => model.passes(item, filter) == true)
  match filter.test {
    :present | :absent | :equal(:bool(_) | :null) | :not_equal(:bool(_) | :null) => true
    :equal(_) => passing >= 2
    :not_equal(_) => items.size - passing >= 2
    :compare(_, _) => {
      numbers = items.count(item => model.part_at(filter.path.steps, item) is some(:number(_)))
      passing >= 2 and numbers - passing >= 2
    }
  }
}

test "the check for memorized values finds each kind" {
  once = examples([`{"id": 1, "at": [5], "xs": [{"s": "a"}, {"s": "b"}], "ns": [1, 7]} -> 0`])
  mapping = remap.learn(examples([
    `{"id": 1, "at": [5], "xs": [{"s": "a"}, {"s": "b"}, {"s": "c"}], "ns": [1, 7, 8]} -> [0, "No. 1", 5, [{"s": "a"}], [7, 8]]`,
    `{"id": 2, "at": [6], "xs": [{"s": "d"}, {"s": "a"}], "ns": [9, 6]} -> [0, "No. 2", 6, [{"s": "a"}], [9]]`,
  ])).mapping

  expect memorized(mapping, once + once) == ["0", "No. ", "input.at[0]", `.s == "a"`, ". >= 7"]
}

test "it finds a part of one text, and a row that one input showed" {
  given = examples([
    `{"id": 1, "c": "a", "d": "x-y"} -> [7, "x", "y!"]`,
    `{"id": 2, "c": "a", "d": "x-y"} -> [7, "x", "y!"]`,
    `{"id": 3, "c": "b", "d": "x-y"} -> [8, "x", "y!"]`,
    `{"id": 4, "c": "b", "d": "z-w"} -> [8, "z", "w!"]`,
  ])

  expect memorized(remap.learn(given).mapping, given[..3])
    == [`"b" => 8`, `part(input.d, "-", 1 of 2)`, `part(input.d, "-", 2 of 2)`]
}

test "nothing that was seen once is written into a mapping, at any depth" (
  seed: u64,
  converts: Bool,
) {
  var rng = random.new(seed)
  for _ in 0..10 {
    task = random_task(edit rng, converts)
    var given = task.random_examples(1 + rng.below(3), edit rng)

    // What no conversion explains is the most tempting to memorize.
    if rng.below(3) == 0 { given[0].output = damaged(given[0].output, edit rng) }
    outputs = given.map(example => example.output)
    repeats = given.first_items(rng.below(3))
    learned = remap.learn(given + repeats) catch _ { continue }
    expect memorized(learned.mapping, given) == []

    for mapping in [learned.mapping] + learned.rivals() {
      expect parts_of(mapping, given).flat_map(part => part.lone_values()) == []
      expect not remembers_names(mapping, outputs)
    }
  }
}

// Returns the first and the last character of each run that has a Unicode property.
fn characters_with(property: Str) -> List<Char> {
  codes = unicode.property_ranges(property) else panic("it's a property")
  codes.filter_map(code => Char.of(u32(code)))
}

fn example_with(character: Char, name: Str) -> Text {
  "{Value.text(name)} -> {Value.text("{name}{character}")}"
}

test "whatever spells, counts, prices or pictures something needs two examples, in any script" {
  property = each("Alphabetic", "Mark", "Number", "Sc", "Emoji_Presentation", "Other_Symbol", "Co")
  for character in characters_with(property) {
    // A few emoji are also mathematical signs, which can be separators.
    if unicode.category(character) == :math_symbol { continue }
    expect gaps([example_with(character, "ab")]) == [". seen_once"]
    expect report([example_with(character, "ab"), example_with(character, "cd")])
      == ["join(input, {Value.text("{character}")})"]
  }
}

test "spaces, punctuation and mathematical signs need only one" {
  wide = ["White_Space", "Punctuation", "Sm"].flat_map(property => characters_with(property))
  for character in wide + "^`".char_list() {
    expect report([example_with(character, "ab")]) == ["join(input, {Value.text("{character}")})"]
  }
}
