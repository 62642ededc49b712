// Gives every field of the inputs a twin, and asks for a doubt wherever the mapping reads one.

import random
import remap { Doubt, Example, Loop, Mapping, Path, Piece, Source, Value }
import ./limits { random_lesson }
import ./parts { parts_of }
import ./rules { covers }

// Repeats each field of each record under its name in capitals.
fn with_twins(value: Value) -> Value {
  match value {
    :list(items) => Value.of_list(items.map(item => with_twins(item)))
    :record(fields) => {
      var both = Map<Text, Value>()
      for name, part in fields.value {
        both[name] = with_twins(part)
        both[name.upper_ascii()] = with_twins(part)
      }

      Value.of_fields(both)
    }
    else => value
  }
}

// Returns each path that differs from this one by a single twin.
fn twins_of(path: Path) -> List<Path> {
  var found = List<Path>()
  for at, step in path.steps {
    :field(name) = step else continue
    var twin = path
    twin.steps[at] =
      :field(if name == name.lower_ascii() { name.upper_ascii() } else { name.lower_ascii() })
    found.push(twin)
  }

  found
}

// A loop's body doesn't pick from a list that's being walked.
fn twin_sources(source: Source, walked: [Source]) -> List<Source> {
  twins = twins_of(source.path).map(path => Source { ..source, path })
  twins.filter(twin => not walked.any(list => list != twin and list.holds(twin)))
}

fn twin_joins(pieces: [Piece], walked: [Source]) -> List<Mapping> {
  var found = List<Mapping>()
  for at, piece in pieces {
    :source(source) | :converted(source, _) = piece else continue
    for twin in twin_sources(source, walked) {
      own: Piece = if piece is :converted(_, conversion) {
        :converted(twin, conversion)
      } else {
        :source(twin)
      }

      found.push(:join(pieces[..at] + [own] + pieces[at + 1..]))
    }
  }

  found
}

// No loop is over a list that a loop around it is already walking.
fn twin_heads(head: Loop, walked: [Source]) -> List<Loop> {
  lists = twin_sources(head.over, walked).filter(over => not walked.any(list => over.holds(list)))
  var found = lists.map(over => Loop { ..head, over })
  if head.filter is some(filter) {
    for path in twins_of(filter.path) {
      found.push(Loop { ..head, filter: remap.Filter { ..filter, path } })
    }
  }

  if head.grouping is some(grouping) {
    for key in twins_of(grouping.key) {
      found.push(Loop { ..head, grouping: remap.Grouping { ..grouping, key } })
    }
  }

  found
}

// Returns the twins of this part's own sources that none of the rivals has in their place.
fn unreported(part: Mapping, rivals: [Mapping], walked: [Source]) -> List<Text> {
  var twins = List<Mapping>()
  match part {
    :source(source) => twins = twin_sources(source, walked).map(twin => :source(twin))
    :converted(source, conversion) =>
      twins = twin_sources(source, walked).map(twin => :converted(twin, conversion))
    :join(pieces) => twins = twin_joins(pieces, walked)
    :for_each(head, _) => {
      heads = rivals.filter_map(rival => if rival is :for_each(own, _) { own } else { none })
      return twin_heads(head, walked).filter(twin => not heads.has(twin)).map(twin => "{twin}")
    }
    :constant(_) | :record(_) | :list(_) => {}
  }

  twins.filter(twin => not rivals.has(twin)).map(twin => "{twin}")
}

test "each source, joined piece, list, filter and key that has a twin is doubted" (
  seed: u64,
  converts: Bool,
) {
  var rng = random.new(seed)
  lesson = random_lesson(2 + rng.below(3), edit rng, converts)
  given = lesson.examples.map(example => lesson.task.example(with_twins(example.input)))
  learned = remap.learn(given) catch _ {
    expect not lesson.has_enough_evidence()
    return
  }

  parts = parts_of(learned.mapping, given)
  for part in parts {
    doubts = learned.doubts.filter(doubt => doubt.path == part.path)
    expect doubts.all(doubt => doubt.chosen == part.mapping)

    walked = parts.filter_map(outer => {
      if outer.mapping is :for_each(head, _) and covers(outer.path, part.path) {
        head.over
      } else {
        none
      }
    })

    rivals = doubts.flat_map(doubt => doubt.rivals)
    expect unreported(part.mapping, rivals, walked) == []
  }
}
