// Offers lists that are longer than the examples' were, wherever a mapping reads a position.

import random { Rng }
import remap { Example, Mapping, Source, Value }
import ./drawing { random_task }
import ./helpers { outcome, outcome_by_model }
import ./parts { Part, parts_of }

// Turns each record of plain values into a row, so that most of what's read is a position.
fn with_rows(value: Value) -> Value {
  match value {
    :list(items) => Value.of_list(items.map(item => with_rows(item)))
    :record(fields) if fields.all((_, part) => part.is_scalar()) => Value.of_list(fields.values())
    :record(fields) =>
      Value.of_fields(Map.of_pairs(fields.map((name, part) => (name, with_rows(part)))))
    else => value
  }
}

// Adds an item to one in `odds` of the lists of plain values.
fn lengthened(value: Value, odds: Int, edit rng: Rng) -> Value {
  match value {
    :list(items) => {
      var longer = items.map(item => lengthened(item, odds, edit rng))
      if items.all(item => item.is_scalar()) and rng.below(odds) == 0 { longer.push(:text("more")) }
      Value.of_list(longer)
    }
    :record(fields) => Value.of_fields(
      Map.of_pairs(fields.map((name, part) => (name, lengthened(part, odds, edit rng))))
    )
    else => value
  }
}

fn examples_with_rows(edit rng: Rng, converts: Bool) -> List<Example> {
  random_task(edit rng, converts).random_examples(2 + rng.below(3), edit rng).map(example => {
    Example { ..example, input: lengthened(with_rows(example.input), 12, edit rng) }
  })
}

fn is_a_later_position(source: Source) -> Bool {
  source.path.steps.last() is some(:index(at)) and at > 0
}

// Whether any list that this part reads the source from has more after it.
fn Part.meets_more_after(self, source: Source) -> Bool {
  @sightings.any(seen => seen.place.has_more_after(source))
}

// Whether the mapping drops the end of a list in `input`, which no example showed it doing. It has
// to run on all of them.
fn cuts_short(mapping: Mapping, given: [Example], input: Value) -> Bool {
  taught = parts_of(mapping, given)
  for at, part in parts_of(mapping, [Example { input, output: :null }]) {
    for source in part.sources().filter(source => is_a_later_position(source)) {
      if part.meets_more_after(source) and not taught[at].meets_more_after(source) { return true }
    }
  }

  false
}

test "no mapping or rival converts a record by cutting a list short" (seed: u64, converts: Bool) {
  var rng = random.new(seed)
  for _ in 0..10 {
    given = examples_with_rows(edit rng, converts)
    learned = remap.learn(given) catch _ { continue }
    inputs = given.map(example => lengthened(example.input, 3, edit rng))
    for mapping in [learned.mapping] + learned.rivals().first_items(10) {
      for input in inputs {
        _ = mapping.run(input) catch _ { continue }
        expect not cuts_short(mapping, given, input)
      }
    }
  }
}

test "a source has the limit just if it's a later position that no list went past" (
  seed: u64,
  converts: Bool,
) {
  var rng = random.new(seed)
  for _ in 0..10 {
    given = examples_with_rows(edit rng, converts)
    learned = remap.learn(given) catch _ { continue }
    input = lengthened(given[0].input, 3, edit rng)
    for mapping in [learned.mapping] + learned.rivals().first_items(30) {
      for part in parts_of(mapping, given) {
        for source in part.sources() {
          expect source.is_last
            == (is_a_later_position(source) and not part.meets_more_after(source))
        }
      }

      expect outcome(mapping, "{input}") == outcome_by_model(mapping, input)
    }
  }
}
