// A gap's reason comes from a search that may use what was seen once. Its mappings never reach a
// caller, so they're checked here.

import random
import ./tests/drawing { Task, damaged, random_task }
import ./tests/helpers { gaps_of }
import ./tests/limits { Lesson, is_within_limits }
import ./tests/model

test "a mapping that's said to lack only evidence does fit the examples, and does lack it" (
  seed: u64,
  converts: Bool,
) {
  var rng = random.new(seed)
  for _ in 0..5 {
    task = random_task(edit rng, converts)
    var examples = task.random_examples(1 + rng.below(3), edit rng)
    if rng.below(2) == 0 { examples[0].output = damaged(examples[0].output, edit rng) }
    found = gaps_of(examples)
    if found.is_empty() { continue }

    witness = search.explain(goals.Goal { cases: cases_of(examples) }.memorizing()) else {
      expect found != [Gap { path: Path {}, reason: :seen_once }]
      continue
    }

    expect found.all(gap => gap.reason == :seen_once)
    expect examples.all(
      example => model.output_of(witness.mapping, example.input) == example.output
    )

    // A loop that ignores its item is outside the limits, and owes its place to a rival's evidence.
    lesson = Lesson { task: Task { ..task, mapping: witness.mapping }, examples }
    expect not (lesson.has_enough_evidence() and is_within_limits(witness.mapping, examples))
  }
}
