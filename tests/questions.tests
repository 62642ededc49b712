import remap { Value }
import ./helpers { learn, outcome }

// Returns the position of the input that's asked about, followed by each disagreement.
fn ask(lines: [Str], inputs: [Str]) -> List<Text> {
  question = learn(lines).question(inputs.map(input => Value.parse(input))) else return []
  ["{question.index}"] + question.disagreements.map(disagreement => "{disagreement}")
}

const twins = `{"id": 1, "a": "x", "b": "x"} -> {"id": 1, "to": {"v": "x"}}`

test "the input on which two sources differ is picked" {
  expect ask([twins], [`{"id": 2, "a": "p", "b": "p"}`, `{"id": 3, "a": "p", "b": "q"}`])
    == ["1", `.to.v: input.a gives {"to":{"v":"p"}}, but input.b gives {"to":{"v":"q"}}`]
}

test "nothing is asked if the rivals agree, or there are none" {
  expect ask([twins], []) == []
  expect ask([twins], [`{"id": 2, "a": "p", "b": "p"}`, `null`]) == []
  expect ask([`{"a": 1} -> 1`], [`{"a": 2}`, `{}`]) == []
}

test "an input that every mapping refuses isn't asked about" {
  expect ask([twins], [`{"a": "p", "b": "q"}`, `{"b": "q"}`]) == []
}

test "an input on which one mapping fails is only picked if there's no better" {
  lacking = `{"id": 2, "b": "q"}`
  expect ask([twins], [lacking])
    == ["0", `.to.v: input.a fails, but input.b gives {"to":{"v":"q"}}`]
  expect ask([twins], [lacking, `{"id": 3, "a": "p", "b": "q"}`])[0] == "1"
}

test "the input that tells the most rivals apart is picked, or the earliest of several" {
  inputs = [`{"a": 1, "b": 1, "c": 2}`, `{"a": 1, "b": 2, "c": 3}`, `{"a": 4, "b": 5, "c": 6}`]
  expect ask([`{"a": 0, "b": 0, "c": 0} -> 0`], inputs)[0] == "1"
}

test "an item between two thresholds is asked about" {
  expect ask([`[1, 5, 20, 30] -> [20, 30]`], [`[2, 40]`, `[12, 40]`]) == [
    "1",
    `.: [for item in input where . >= 20: item] gives [40], but [for item in input where . > 5: item] gives [12,40]`,
  ]
}

test "a doubt inside a loop is tried on every item" {
  lines = [`[{"a": 1, "b": 1, "n": 0}] -> [{"v": 1, "n": 0}]`]
  expect ask(lines, [`[{"a": 1, "b": 1, "n": 0}, {"a": 2, "b": 3, "n": 0}]`])
    == ["0", `[*].v: item.a gives [{"v":1},{"v":2}], but item.b gives [{"v":1},{"v":3}]`]
}

test "an optional record is tried whole, since any of its sources keeps it from being left out" {
  lines = [
    `{"n": 1, "a": "x"} -> {"r": {"n": 1, "v": "x"}}`,
    `{"n": 2, "a": "x"} -> {"r": {"n": 2, "v": "x"}}`,
    `{} -> {}`,
  ]
  expect ask(lines, [`{"n": 3}`])
    == ["0", `.r.v: input.a fails, but "x" gives {"r":{"n":3,"v":"x"}}`]
}

test "an input that only two rivals together could convert is refused, and isn't asked about" {
  lines = [`{"a": "x", "b": "x"} -> {"v": "x", "w": "x"}`]
  expect ask(lines, [`{"b": "q"}`]) == []
  expect outcome(learn(lines).mapping, `{"b": "q"}`) == "can't make .v: input.a is missing"
}
