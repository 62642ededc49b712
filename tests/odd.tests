// Learns from records of any shape, with so few names and values that much fits by chance.

import random
import remap { Example, Value }
import ./drawing { mangled, random_value }
import ./rules { remembers_names }

test "any examples give a mapping and rivals that fit them all, or some gap" (seed: u64) {
  var rng = random.new(seed)
  for _ in 0..10 {
    var examples = List<Example>()
    for _ in 0..1 + rng.below(3) {
      input = random_value(edit rng, 3)
      examples.push(Example { input, output: mangled(input, edit rng) })
    }

    learned = remap.learn(examples) catch e {
      expect e is :unexplained(gaps) and not gaps.is_empty()
      continue
    }

    for mapping in [learned.mapping] + learned.rivals() {
      for example in examples { expect mapping.run(example.input) == example.output }
    }

    // Rivals agree on the examples, so there's nothing to ask about them.
    expect learned.question(examples.map(example => example.input)) is none
  }
}

test "no mapping or rival has fields whose names are mostly lone" (seed: u64) {
  var rng = random.new(seed)
  for _ in 0..10 {
    var examples = List<Example>()
    for _ in 0..1 + rng.below(3) {
      input = random_value(edit rng, 3)
      if examples.any(earlier => earlier.input.identity() == input.identity()) { continue }
      examples.push(Example { input, output: mangled(input, edit rng) })
    }

    outputs = examples.map(example => example.output)
    repeats = examples.first_items(rng.below(3))
    learned = remap.learn(examples + repeats) catch _ { continue }
    for mapping in [learned.mapping] + learned.rivals() {
      expect not remembers_names(mapping, outputs)
    }
  }
}

// Returns the size of the mapping that's learned, or none if there's a gap.
fn size_learned(examples: [Example]) -> Int? {
  remap.learn(examples).mapping.size() catch _ { none }
}

test "the examples' order doesn't decide whether a mapping is found, or how simple it is" (
  seed: u64,
) {
  var rng = random.new(seed)
  for _ in 0..20 {
    var examples = List<Example>()
    at = rng.below(3)
    for _ in 0..2 + rng.below(2) {
      cells = List.filled_by(3, _ => random_value(edit rng, 2))
      output = if rng.below(4) == 0 { mangled(cells[at], edit rng) } else { copy cells[at] }
      examples.push(Example { input: Value.of_list(cells), output })
    }

    size = size_learned(examples)
    rng.shuffle(edit examples)
    expect size_learned(examples) == size
  }
}
