// A filter only judges an item that lacks its field if the examples showed it such an item.

import random { Rng }
import remap { Example }
import ./drawing { Task, damaged, random_task, random_task_of_loops }
import ./model { output_of }
import ./parts { parts_of }
import ./rules { guesses, meets_a_hole }

fn random_task_with_loops(edit rng: Rng) -> Task {
  if rng.below(2) == 0 { random_task(edit rng) } else { random_task_of_loops(edit rng) }
}

// Some of these have holes and nulls where the task's shape has none.
fn rough_examples(task: Task, edit rng: Rng) -> List<Example> {
  task.random_examples(1 + rng.below(3), edit rng).map(example => {
    input = damaged(example.input, edit rng)
    output = output_of(task.mapping, input) else return example
    Example { input, output }
  })
}

test "no mapping or rival converts a record by guessing at a filter's field" (seed: u64) {
  var rng = random.new(seed)
  for _ in 0..10 {
    task = random_task_with_loops(edit rng)
    given = rough_examples(task, edit rng)
    learned = remap.learn(given) catch _ { continue }
    inputs = List.filled_by(5, _ => damaged(task.shape.random_value(edit rng), edit rng))
    for mapping in [learned.mapping] + learned.rivals().first_items(10) {
      for input in inputs {
        _ = mapping.run(input) catch _ { continue }
        expect not guesses(mapping, given, input)
      }
    }
  }
}

test "a filter is marked, or tests presence, just if it met a hole in the examples" (seed: u64) {
  var rng = random.new(seed)
  for _ in 0..10 {
    given = rough_examples(random_task_with_loops(edit rng), edit rng)
    learned = remap.learn(given) catch _ { continue }
    for mapping in [learned.mapping] + learned.rivals() {
      for part in parts_of(mapping, given) {
        :for_each(head, _) = part.mapping else continue
        filter = head.filter else continue
        is_marked = "{filter}".starts_with("{filter.path}? ")
        tests_presence = filter.test is :present | :absent
        expect (is_marked or tests_presence) == meets_a_hole(part)
        expect not (is_marked and tests_presence)
      }
    }
  }
}
