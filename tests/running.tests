import random
import remap { Field, Mapping, Path, Source, Value }
import ./drawing { damaged, random_task }
import ./helpers { outcome }
import ./model

fn path(names: [Str]) -> Path { Path { steps: names.map(name => :field(name)) } }

fn input(names: [Str]) -> Source { Source { path: path(names) } }

fn card() -> Mapping {
  point = Mapping.list([:source(input(["at", "x"])), :source(input(["at", "y"]))])
  :record([
    Field { name: "kind", mapping: :constant(:text("pin")) },
    Field { name: "the place", mapping: :record([Field { name: "point", mapping: point }]) },
  ])
}

test "a mapping copies fields and writes constants" {
  expect outcome(card(), `{"at": {"y": 2.50, "x": null}}`)
    == `{"kind":"pin","the place":{"point":[null,2.50]}}`
}

test "a missing source is named, with the output that needed it" {
  expect outcome(card(), `{"at": {"x": 1}}`)
    == `can't make ."the place".point[1]: input.at.y is missing`
}

test "a source that no loop has named is missing, and so is one with [*] in its path" {
  expect outcome(:source(Source { name: "item" }), `1`) == "can't make .: item is missing"
  expect outcome(:source(Source { path: Path { steps: [:any_entry] } }), `[1]`)
    == "can't make .: input[*] is missing"
}

test "a mapping is shown on one line or on several" {
  expect "{card()}" == `{kind: "pin", "the place": {point: [input.at.x, input.at.y]}}`
  expect card().pretty().lines()
    == [`{`, `  kind: "pin"`, `  "the place": {`, `    point: [input.at.x, input.at.y]`, `  }`, `}`]
}

expect card().size() == 6

fn outcome_by_model(mapping: Mapping, input: Value) -> Text {
  output = model.run(mapping, input) catch e { return "{e}" }
  "{output}"
}

test "a mapping gives the model's output or its very refusal, whether it's built or learned" (
  seed: u64,
) {
  var rng = random.new(seed)
  task = random_task(edit rng)
  var mappings: List<Mapping> = [task.conversion]
  examples = task.random_examples(3, edit rng)
  if (remap.learn(examples) catch _ { none }) is some(learned) {
    mappings.append([learned.mapping] + learned.rivals().first_items(5))
  }

  for _ in 0..10 {
    input = damaged(task.shape.random_value(edit rng), edit rng)
    for mapping in mappings {
      expect outcome(mapping, "{input}") == outcome_by_model(mapping, input)
    }
  }
}
