// What's learned mustn't grow much faster than the examples do.

import random { Rng }
import remap { Example, Learned, Value }
import ./drawing { number }

fn record(fields: [(Str, Value)]) -> Value {
  Value.of_fields(Map.of(fields, ((name, value)) => (Text(name), value)))
}

fn readings(count: Int, edit rng: Rng) -> Value {
  Value.of_list(List.filled_by(count, _ => number(rng.below(3))))
}

// Counts the parts of all the rivals, which is what their memory goes by.
fn Learned.bulk(self) -> Int {
  @doubts.sum(doubt => doubt.rivals.sum(rival => rival.size()))
}

test "copying one series of readings beside another doesn't take the cube of their length" {
  var rng = random.new(1)
  examples = List.filled_by(2, _ => {
    wind = readings(100, edit rng)
    Example { input: record([("wind", wind), ("rain", readings(100, edit rng))]), output: wind }
  })

  learned = remap.learn(examples)
  expect "{learned.mapping}" == "input.wind"
  expect learned.bulk() <= 100 * 100
}
