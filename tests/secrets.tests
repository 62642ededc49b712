// Puts text that has nothing to do with the inputs somewhere in a mapping's outputs.

import random { Rng }
import remap { Example, Field, Gap, Mapping, Path, Piece, Value }
import ./drawing
import ./helpers { gaps_of }
import ./limits { Lesson, random_lesson, reads_entry }
import ./parts { Part, parts_of }
import ./rules { covers }

// Where the secret goes: in place of a part, or in a record beside it. It may be in a join.
data Hiding { is_beside: Bool, is_joined: Bool }

fn Hiding.around(self, part: Mapping) -> Mapping {
  pieces: List<Piece> = if @is_joined and part is :join(own) { own } else { [] }
  secret = Mapping.join(pieces + [:literal("§")])
  if not @is_beside { return secret }
  :record([Field { name: "kept", mapping: part }, Field { name: "secret", mapping: secret }])
}

// Returns the mapping's examples, with capital letters for each § that are never used again.
fn with_secrets(mapping: Mapping, lesson: Lesson) -> List<Example> {
  task = drawing.Task { ..lesson.task, mapping }
  var count = 0
  lesson.examples.map(example => {
    var text = ""
    for character in "{task.example(example.input).output}".chars {
      if character == '§' {
        count += 1
        for digit in "{count}".bytes { text.push(digit - '0' + 'A') }
      } else {
        text.push_char(character)
      }
    }

    Example { input: example.input, output: Value.parse(text) catch _ { panic("it's JSON") } }
  })
}

fn secrets_in(value: Value, path: Path = Path {}) -> List<Path> {
  var found = List<Path>()
  match value {
    :text(text) => if text.lower_ascii() != text { found.push(path) }
    :list(items) => for at, item in items.value {
      found.append(secrets_in(item, path.then(:index(at))))
    }
    :record(fields) => for name, part in fields.value {
      found.append(secrets_in(part, path.then(:field(name))))
    }
    else => {}
  }

  found
}

fn random_leaf(lesson: Lesson, edit rng: Rng) -> Part {
  leaves = parts_of(lesson.task.mapping, lesson.examples)
    .filter(part => part.mapping is :source(_) | :constant(_) | :join(_))
  leaves[rng.below(leaves.size)]
}

test "a secret is never memorized, in a record, a list, a group or a join" (
  seed: u64,
  hiding: Hiding,
) {
  var rng = random.new(seed)
  lesson = random_lesson(1 + rng.below(4), edit rng)
  leaf = random_leaf(lesson, edit rng)
  mapping = lesson.task.mapping.replacing(leaf.path, hiding.around(leaf.mapping))
  given = with_secrets(mapping else panic("it has that part"), lesson)
  secrets = given.flat_map(example => secrets_in(example.output))
  gaps = gaps_of(given)

  for secret in secrets {
    expect gaps.any(gap => covers(gap.path, secret))

    // No constant could be two secrets, so more evidence wouldn't help.
    if secrets.count(other => other == secret) >= 2 {
      expect gaps.any(gap => covers(gap.path, secret) and gap.reason == :no_mapping)
    }
  }

  if hiding.is_beside and leaf.mapping is not :constant(_) and is_telling(lesson) {
    for gap in gaps {
      size = gap.path.steps.size
      expect secrets.any(secret => covers(gap.path, secret) and secret.steps.size == size)
    }
  }
}

// Whether the rest of the output shows how each list is made, so that only the secret is to blame.
// Otherwise NOTES.md lets a list be blamed whole.
fn is_telling(lesson: Lesson) -> Bool {
  lesson.has_enough_evidence() and parts_of(lesson.task.mapping, lesson.examples).all(part => {
    part.has_two_inputs()
      and part.sources().all(source => part.sees_two_values(source))
      and if part.mapping is :for_each(head, body) { reads_entry(head, body) } else { true }
  })
}

// Returns an input that also has the names, as texts or in records.
fn with_columns(input: Value, names: [Text], is_in_records: Bool) -> Value {
  :record(fields) = input else panic("a drawn input is a record")
  columns = names.map(name => if is_in_records {
    Value.of_fields(Map.of_pairs([("id", Value.text(name))]))
  } else {
    Value.text(name)
  })

  var more = copy fields.value
  more["columns"] = Value.of_list(columns)
  Value.of_fields(more)
}

test "a list that explains nothing but a record's names doesn't move a gap in that record" (
  seed: u64,
  is_in_records: Bool,
) {
  var rng = random.new(seed)
  for _ in 0..5 {
    lesson = random_lesson(2 + rng.below(3), edit rng)

    // An output that never varies is taken for a constant, which says nothing against the list.
    varies = lesson.examples.any(example => example.output != lesson.examples[0].output)
    if not (is_telling(lesson) and varies) { continue }
    mapping = Hiding { is_beside: true, is_joined: false }.around(lesson.task.mapping)
    examples = lesson.examples.map(example => {
      lesson.task.example(with_columns(example.input, ["kept", "secret"], is_in_records))
    })

    given = with_secrets(mapping, Lesson { ..lesson, examples })
    expect gaps_of(given) == [Gap { path: Path { steps: [:field("secret")] }, reason: :no_mapping }]
  }
}
