// Teaches the package drawn mappings, on inputs of drawn shapes. The model judges what it learns.

import random { Rng }
import remap { Disagreement, Example, Mapping, Value }
import ./drawing { damaged, random_task, random_task_of_loops }
import ./limits { Lesson, is_within_limits, random_lesson }
import ./model { is_same_key, output_of }
import ./parts { Part, parts_of }
import ./rules { guesses, has_last_resort, spells_out }

fn random_backed_lesson(edit rng: Rng, converts: Bool) -> Lesson {
  loop {
    lesson = random_lesson(2 + rng.below(4), edit rng, converts)
    if lesson.has_enough_evidence() { return lesson }
  }
}

test "a mapping with enough evidence is learned, or else one that's no larger" (
  seed: u64,
  converts: Bool,
) {
  var rng = random.new(seed)
  for _ in 0..5 {
    lesson = random_backed_lesson(edit rng, converts)
    size = remap.learn(lesson.examples).mapping.size()

    // A last resort gives way to anything else, however large.
    expect size <= lesson.task.mapping.size() or has_last_resort(lesson.task.mapping)
  }
}

test "answering the questions leads to a mapping that's right on every input offered" (
  seed: u64,
  converts: Bool,
) {
  var rng = random.new(seed)
  for _ in 0..5 {
    lesson = random_backed_lesson(edit rng, converts)
    if not lesson.shows_every_choice() or has_last_resort(lesson.task.mapping) { continue }

    // A record is refused if it lacks a filter's field, and the examples never did.
    offered = lesson.task.random_examples(15, edit rng)
      .filter(example => not guesses(lesson.task.mapping, lesson.examples, example.input))
    mapping = taught(lesson, offered)
    for example in offered { expect output_of(mapping, example.input) == example.output }
  }
}

// Returns the mapping that's left once each question about the offered inputs has been answered.
fn taught(lesson: Lesson, offered: [Example]) -> Mapping {
  var given = copy lesson.examples
  var learned = remap.learn(given)
  while learned.question(offered.map(example => example.input)) is some(question) {
    expect not given.has(offered[question.index])
    given.push(offered[question.index])
    learned = remap.learn(given)
  }

  learned.mapping
}

test "a fixed list of loops is never got wrong in silence, though one loop may fit at first" (
  seed: u64,
) {
  var rng = random.new(seed)
  for _ in 0..50 {
    task = random_task_of_loops(edit rng)
    lesson = Lesson { task, examples: task.random_examples(1 + rng.below(2), edit rng) }
    if not is_within_limits(task.mapping, lesson.examples) { continue }
    if not (lesson.has_enough_evidence() and lesson.shows_every_choice()) { continue }
    offered = task.random_examples(15, edit rng)
    mapping = taught(lesson, offered)

    // If both loops have the wrong key, no single rival runs, so the input is refused unasked.
    for example in offered {
      if output_of(mapping, example.input) is some(output) { expect output == example.output }
    }
  }
}

test "rivals fit the examples, and an input is asked about just if they disagree on it" (
  seed: u64,
  converts: Bool,
) {
  var rng = random.new(seed)
  for _ in 0..5 {
    task = random_task(edit rng, converts)
    given = task.random_examples(1 + rng.below(3), edit rng)
    learned = remap.learn(given) catch _ { continue }
    rivals = learned.rivals()
    for mapping in [learned.mapping] + rivals {
      for example in given { expect output_of(mapping, example.input) == example.output }
    }

    inputs = List.filled_by(4, _ => damaged(task.shape.random_value(edit rng), edit rng))
    disputed = inputs.filter(input => {
      output = output_of(learned.mapping, input)
      rivals.any(rival => output_of(rival, input) != output)
    })

    for input in inputs {
      expect (learned.question([input]) is not none) == disputed.has(input)
    }

    match learned.question(inputs) {
      some(question) => expect disputed.has(inputs[question.index])
      none => expect disputed.is_empty()
    }
  }
}

fn beside(record: Value, answer: Value?) -> Value {
  var fields = Map<Text, Value>.of_pairs([("record", record)])
  if answer is some(value) { fields["answer"] = value }
  Value.of_fields(fields)
}

// Only the chosen mapping's copies are spelled out, so a mapping that loses has no such doubts.
fn is_only_about_spelling_out(disagreement: Disagreement) -> Bool {
  :source(copied) = disagreement.answers[0].mappings[0] else return false
  disagreement.answers[1..].all(answer => answer.mappings.all(rival => spells_out(rival, copied)))
}

test "a mapping that loses to a copy of its output still has its own doubts asked about" (
  seed: u64,
  converts: Bool,
) {
  var rng = random.new(seed)
  for _ in 0..5 {
    task = random_task(edit rng, converts)
    given = task.random_examples(2, edit rng)
    alone = remap.learn(given.map(each => Example {
      ..each,
      input: beside(each.input, none),
    })) catch _ {
      continue
    }

    // A last resort is no rival to the copy.
    if has_last_resort(alone.mapping) { continue }
    beaten =
      remap.learn(given.map(each => Example { ..each, input: beside(each.input, each.output) }))

    for _ in 0..4 {
      record = damaged(task.shape.random_value(edit rng), edit rng)
      answer = output_of(alone.mapping, beside(record, none)) else continue
      question = alone.question([beside(record, none)]) else continue
      if question.disagreements.all(each => is_only_about_spelling_out(each)) { continue }
      expect beaten.question([beside(record, answer)]) is not none
    }
  }
}

// Returns the value with ".0" after each number, which has to be whole.
fn respelled(value: Value) -> Value {
  match value {
    :number(number) => Value.parse("{number.source}.0") catch _ { panic("the number is whole") }
    :list(items) => Value.of_list(items.map(item => respelled(item)))
    :record(fields) =>
      Value.of_fields(Map.of_pairs(fields.map((name, part) => (name, respelled(part)))))
    else => value
  }
}

// Whether a conversion is seen to give a number that it was given, in another spelling.
fn respells_a_number(part: Part) -> Bool {
  :converted(source, _) = part.mapping else return false
  part.sightings.any(seen => {
    given = seen.value_of(:source(source))
    made = seen.value_of(part.mapping)
    given != made and is_same_key(given, made)
  })
}

test "no mapping or rival takes an input of 1.0 for an output of 1" (seed: u64, converts: Bool) {
  var rng = random.new(seed)
  for _ in 0..5 {
    lesson = random_lesson(1 + rng.below(3), edit rng, converts)
    given = lesson.examples.map(example => Example { ..example, input: respelled(example.input) })
    learned = remap.learn(given) catch _ { continue }
    for mapping in [learned.mapping] + learned.rivals() {
      for example in given { expect output_of(mapping, example.input) == example.output }
      expect not parts_of(mapping, given).any(part => respells_a_number(part))
    }
  }
}

test "no mapping or rival has an amount where a copy or a number of its source fits" (seed: u64) {
  var rng = random.new(seed)
  for _ in 0..5 {
    given = random_task(edit rng, converts: true).random_examples(1 + rng.below(3), edit rng)
    learned = remap.learn(given) catch _ { continue }
    for mapping in [learned.mapping] + learned.rivals() {
      for part in parts_of(mapping, given) {
        if part.mapping is :converted(source, :amount) { expect part.needs_an_amount_of(source) }
      }
    }
  }
}
