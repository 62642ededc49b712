// Learns from examples that are written as lines of text, and shows the results as text.

import remap { Example, Gap, Learned, Mapping, Value }
import ./model

// Reads an example from each line, which is written as `input -> output`. Here and below, a line is
// a Str or a Text, so that lists of literals and of built lines can both be passed.
pub fn examples<Line: Shown>(lines: [Line]) -> List<Example> {
  lines.map(line => {
    text = "{line}"
    (input, output) = text.cut_text(" -> ")
    Example.parse(input, output else panic("an example has an arrow"))
  })
}

// Also checks that every rival fits the examples, and that none is listed twice.
pub fn learn<Line: Shown>(lines: [Line]) -> Learned {
  given = examples(lines)
  learned = remap.learn(given)
  var seen = Set.of(["{learned.mapping}"])
  for rival in learned.rivals() {
    expect remap.reproduces(rival, given) and not seen.has("{rival}")
    seen.add("{rival}")
  }

  learned
}

// Returns the mapping, followed by each doubt.
pub fn report<Line: Shown>(lines: [Line]) -> List<Text> {
  learned = learn(lines)
  ["{learned.mapping}"] + learned.doubts.map(doubt => "{doubt}")
}

pub fn rivals<Line: Shown>(lines: [Line]) -> List<Text> {
  learn(lines).rivals().map(rival => "{rival}")
}

// Returns the path and the reason of each output that isn't explained.
pub fn gaps<Line: Shown>(lines: [Line]) -> List<Text> {
  gaps_of(examples(lines)).map(gap => "{gap.path} {gap.reason.name}")
}

// Returns no gaps if a mapping is learned.
pub fn gaps_of(given: [Example]) -> List<Gap> {
  _ = remap.learn(given) catch e {
    :unexplained(found) = e else panic("there are examples")
    return found
  }

  []
}

// Returns the mapping's output for a record, or the message of its failure.
pub fn outcome(mapping: Mapping, record: Str) -> Text {
  value = Value.parse(record)
  output = mapping.run(value) catch e { return "{e}" }
  "{output}"
}

// Returns what `outcome` should, going by the model.
pub fn outcome_by_model(mapping: Mapping, input: Value) -> Text {
  output = model.run(mapping, input) catch e { return "{e}" }
  "{output}"
}
