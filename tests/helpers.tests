import remap { Example, Gap, Learned, Mapping, Path, Value }

// Reads an example from each line, which is written as `input -> output`. Here and below, a line is
// a Str or a Text, so that lists of literals and of built lines can both be passed.
pub fn examples<Line: Shown>(lines: [Line]) -> List<Example> {
  lines.map(line => {
    text = "{line}"
    (input, output) = text.cut_text(" -> ")
    Example.parse(input, output else panic("an example has an arrow"))
  })
}

// Also checks that every rival fits the examples, and that none is listed twice.
pub fn learn<Line: Shown>(lines: [Line]) -> Learned {
  given = examples(lines)
  learned = remap.learn(given)
  var seen = Set.of(["{learned.mapping}"])
  for rival in learned.rivals() {
    expect remap.reproduces(rival, given) and not seen.has("{rival}")
    seen.add("{rival}")
  }

  learned
}

// Returns the mapping, followed by each doubt.
pub fn report<Line: Shown>(lines: [Line]) -> List<Text> {
  learned = learn(lines)
  ["{learned.mapping}"] + learned.doubts.map(doubt => "{doubt}")
}

pub fn rivals<Line: Shown>(lines: [Line]) -> List<Text> {
  learn(lines).rivals().map(rival => "{rival}")
}

// Returns the path and the reason of each output that isn't explained.
pub fn gaps<Line: Shown>(lines: [Line]) -> List<Text> {
  gaps_of(examples(lines)).map(gap => "{gap.path} {gap.reason.name}")
}

// Returns no gaps if a mapping is learned.
pub fn gaps_of(given: [Example]) -> List<Gap> {
  _ = remap.learn(given) catch e {
    :unexplained(found) = e else panic("there are examples")
    return found
  }

  []
}

// Whether `inner` is the output at `outer`, or is inside it. `[*]` stands for any entry.
pub fn covers(outer: Path, inner: Path) -> Bool {
  outer.steps.size <= inner.steps.size and every at, step in outer.steps {
    step == inner.steps[at] or step == :any_entry or inner.steps[at] == :any_entry
  }
}

// Returns the mapping's output for a record, or the message of its failure.
pub fn outcome(mapping: Mapping, record: Str) -> Text {
  value = Value.parse(record)
  output = mapping.run(value) catch e { return "{e}" }
  "{output}"
}

// Whether the mapping has a table, or a join that has a part.
pub fn has_last_resort(mapping: Mapping) -> Bool {
  match mapping {
    :source(_) | :constant(_) => false
    :converted(_, conversion) => conversion is :lookup(_)
    :join(pieces) => pieces.any(piece => piece is :converted(_, :part(_)))
    :record(fields) => fields.any(field => has_last_resort(field.mapping))
    :list(items) => items.any(item => has_last_resort(item))
    :for_each(_, body) => has_last_resort(body)
  }
}

// The rule on lone names, in the owner's words. `records` are all that are shown at one place.
pub fn are_mostly_lone(records: [Value]) -> Bool {
  var names = Set<Text>()
  for record in records {
    if record is :record(fields) { names.extend(fields.keys()) }
  }

  lone = names.count(name => records.count(record => record.field(name) is not none) == 1)
  records.size >= 2 and lone >= 2 and lone * 2 > names.size
}

// Whether the mapping has named fields at any place where the outputs' names are mostly lone.
pub fn remembers_names(mapping: Mapping, outputs: [Value]) -> Bool {
  match mapping {
    :record(fields) => are_mostly_lone(outputs) or fields.any(field => {
      remembers_names(field.mapping, outputs.filter_map(output => copy output.field(field.name)))
    })
    :list(items) => {
      for at, item in items {
        if remembers_names(item, outputs.map(output => parts_of(output)[at])) { return true }
      }

      false
    }
    :for_each(_, body) => remembers_names(body, outputs.flat_map(output => parts_of(output)))
    :source(_) | :converted(_, _) | :constant(_) | :join(_) => false
  }
}

fn parts_of(value: Value) -> List<Value> {
  match value {
    :list(items) => items.value
    :record(fields) => fields.values()
    else => []
  }
}
