// Offers inputs with fields that no example showed, and expects a question if a copy passes one on.

import random { Rng }
import remap { Example, Mapping, Value }
import ./drawing { mangled, random_task, random_value }
import ./model { output_of }
import ./parts { Part, parts_of }
import ./rules { are_mostly_lone, covers, spells_out }

// Returns the value with a password in some of its records.
fn with_passwords(value: Value, edit rng: Rng) -> Value {
  match value {
    :list(items) => Value.of_list(items.map(item => with_passwords(item, edit rng)))
    :record(fields) => {
      var more = Map.of_pairs(fields.map((name, part) => (name, with_passwords(part, edit rng))))
      if rng.below(5) == 0 { more["password"] = :text("s3") }
      Value.of_fields(more)
    }
    else => value
  }
}

// Whether this is an empty record, or has nothing in it but such records.
fn is_hollow(value: Value) -> Bool {
  value is :record(fields) and fields.all((_, part) => is_hollow(part))
}

// Whether `passed` has a field that none of `shown` has there, within README.md's limits.
// `in_hollow_option` says that an optional field around this place was shown hollow.
fn has_new_field(passed: Value, shown: [Value], in_hollow_option: Bool) -> Bool {
  if shown.is_empty() { return false }
  match passed {
    :list(items) if shown.all(value => value is :list(_)) => {
      entries = shown.flat_map(value => copy value.items() else panic("it's a list"))
      items.any(item => has_new_field(item, entries, false))
    }
    :record(fields) if shown.all(value => value is :record(_)) and not are_mostly_lone(shown) => {
      if in_hollow_option and shown.any(value => value.part_count() == 0) { return false }
      fields.any((name, part) => {
        own = shown.filter_map(value => copy value.field(name))
        is_optional = own.size < shown.size
        in_hollow = if is_optional { own.any(value => is_hollow(value)) } else { in_hollow_option }
        own.is_empty() or has_new_field(part, own, in_hollow)
      })
    }
    else => false
  }
}

fn Part.outputs(self) -> List<Value> { @sightings.map(seen => seen.value_of(@mapping)) }

fn Part.is_in_an_option(self, parts: [Part]) -> Bool {
  parts.any(
    outer => outer.mapping is :record(fields) and fields.any(field => {
      field.is_optional and covers(outer.path.then(:field(field.name)), @path)
    })
  )
}

// Whether some copy in the mapping passes on a new field of `input`, which it has to run on.
fn leaks(mapping: Mapping, given: [Example], input: Value) -> Bool {
  taught = parts_of(mapping, given)
  for at, part in parts_of(mapping, [Example { input, output: :null }]) {
    if part.mapping is not :source(_) { continue }
    shown = taught[at].outputs()
    in_hollow_option = part.is_in_an_option(taught) and shown.any(value => is_hollow(value))
    if part.outputs().any(passed => has_new_field(passed, shown, in_hollow_option)) { return true }
  }

  false
}

// Returns examples with different inputs: of a drawn mapping, or of any shape at all.
fn random_examples(edit rng: Rng) -> List<Example> {
  count = 1 + rng.below(3)
  var examples = if rng.below(2) == 0 {
    random_task(edit rng).random_examples(count, edit rng)
  } else {
    is_whole = rng.below(2) == 0
    List.filled_by(count, _ => {
      input = random_value(edit rng, 3)
      Example { input, output: if is_whole { input } else { mangled(input, edit rng) } }
    })
  }

  examples.sort_by(example => example.input.identity())
  examples.dedup_by(example => example.input.identity())
  examples
}

test "an input is asked about if a copy would pass on a field that no example showed there" (
  seed: u64,
) {
  var rng = random.new(seed)
  for _ in 0..20 {
    given = random_examples(edit rng)
    learned = remap.learn(given + given.first_items(rng.below(2))) catch _ { continue }
    for example in given {
      input = with_passwords(example.input, edit rng)
      if output_of(learned.mapping, input) is none { continue }
      if leaks(learned.mapping, given, input) { expect learned.question([input]) is not none }
    }
  }
}

test "a copy has at most one rival that spells it out, which fits the examples" (seed: u64) {
  var rng = random.new(seed)
  for _ in 0..20 {
    given = random_examples(edit rng)
    learned = remap.learn(given) catch _ { continue }
    for doubt in learned.doubts {
      :source(copied) = doubt.chosen else continue
      spelled = doubt.rivals.filter(rival => spells_out(rival, copied))
      expect spelled.size <= 1 and doubt.rivals.map(rival => rival.size()).is_sorted()
      for rival in spelled {
        settled = learned.mapping.replacing(doubt.path, rival) else panic("it has that part")
        for example in given { expect output_of(settled, example.input) == example.output }
      }
    }
  }
}
