import remap { Example, Learned, Value }

// Reads an example from each line, which is written as `input -> output`.
pub fn examples(lines: [Str]) -> List<Example> {
  lines.map(line => {
    (input, output) = line.cut_text(" -> ")
    Example.parse(input, output else panic("an example has an arrow"))
  })
}

// Also checks that every rival fits the examples, and that none is listed twice.
pub fn learn(lines: [Str]) -> Learned {
  given = examples(lines)
  learned = remap.learn(given)
  var seen = Set.of(["{learned.mapping}"])
  for rival in learned.rivals() {
    expect remap.reproduces(rival, given) and not seen.has("{rival}")
    seen.add("{rival}")
  }

  learned
}

// Returns the mapping, followed by each doubt.
pub fn report(lines: [Str]) -> List<Text> {
  learned = learn(lines)
  ["{learned.mapping}"] + learned.doubts.map(doubt => "{doubt}")
}

pub fn rivals(lines: [Str]) -> List<Text> { learn(lines).rivals().map(rival => "{rival}") }

// Returns the path and the reason of each output that isn't explained.
pub fn gaps(lines: [Str]) -> List<Text> {
  given = examples(lines)
  learned = remap.learn(given) catch e {
    :unexplained(found) = e else panic("there are examples")
    return found.map(gap => "{gap.path} {gap.reason.name}")
  }

  ["explained by {learned.mapping}"]
}

// Returns the mapping's output for a record, or the message of its failure.
pub fn outcome(mapping: remap.Mapping, record: Str) -> Text {
  value = Value.parse(record)
  output = mapping.run(value) catch e { return "{e}" }
  "{output}"
}
