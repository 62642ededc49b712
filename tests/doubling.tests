// Checks the gaps' reasons on drawn mappings, by showing every example twice.

import random
import ../remap { Example, Gap, Path, Value, cases_of }
import ../search/gaps { find_gaps }
import ../search/goals { Goal }
import ./drawing { damaged, random_task }
import ./helpers { gaps_of }
import ./limits { random_lesson }
import ./rules { covers }

test "a mapping within the limits is learned, or else every gap asks for another example" (
  seed: u64,
  converts: Bool,
) {
  var rng = random.new(seed)
  for _ in 0..10 {
    lesson = random_lesson(1 + rng.below(3), edit rng, converts)
    expect gaps_of(lesson.examples).all(gap => gap.reason == :seen_once)
  }
}

// Returns each example twice, with inputs that differ in a way that doesn't matter. Then each
// constant, word, name and filter's value has been seen twice, though no position has.
fn doubled(given: [Example]) -> List<Example> {
  given.flat_map(example => [true, false].map(is_first => {
    input = Map<Text, Value>.of_pairs([("record", example.input), ("first", :bool(is_first))])
    Example { ..example, input: Value.of_fields(input) }
  }))
}

// More evidence can change how a list is read, and so the paths inside it. This is the gap's path
// as far as the first list.
fn outside_lists(gap: Gap) -> Path {
  size = gap.path.steps.find_where(step => step is not :field(_)) else gap.path.steps.size
  Path { steps: gap.path.steps[..size] }
}

fn gaps_without_tables(given: [Example]) -> List<Gap> {
  find_gaps(Goal { cases: cases_of(given), reach: :part_joins })
}

test "no_mapping is never put right by seeing it all twice, and seen_once never turns into it" (
  seed: u64,
  converts: Bool,
) {
  var rng = random.new(seed)
  for _ in 0..5 {
    var given = random_task(edit rng, converts).random_examples(1 + rng.below(3), edit rng)
    if rng.below(2) == 0 { given[0].output = damaged(given[0].output, edit rng) }

    // Once everything is shown twice, a table on any id fits. Rule 10 doesn't count that.
    found = gaps_of(given)
    remaining = gaps_without_tables(doubled(given))
    for gap in found.filter(gap => gap.reason == :no_mapping) {
      outer = outside_lists(gap)
      expect remaining.any(other => covers(outer, other.path) or covers(other.path, outer))
    }

    expect not turns_into_no_mapping(found, gaps_of(doubled(given)))
    expect not turns_into_no_mapping(gaps_without_tables(given), remaining)
  }
}

fn turns_into_no_mapping(before: [Gap], after: [Gap]) -> Bool {
  before.any(gap => gap.reason == :seen_once and after.has(Gap { ..gap, reason: :no_mapping }))
}
