import random
import remap { Field, Filter, Loop, Mapping, Path, Source }
import ./drawing { damaged, random_task }
import ./helpers { outcome, outcome_by_model }

fn path(names: [Str]) -> Path { Path { steps: names.map(name => :field(name)) } }

fn input(names: [Str]) -> Source { Source { path: path(names) } }

fn card() -> Mapping {
  point = Mapping.list([:source(input(["at", "x"])), :source(input(["at", "y"]))])
  :record([
    Field { name: "kind", mapping: :constant(:text("pin")) },
    Field { name: "the place", mapping: :record([Field { name: "point", mapping: point }]) },
  ])
}

test "a mapping copies fields and writes constants" {
  expect outcome(card(), `{"at": {"y": 2.50, "x": null}}`)
    == `{"kind":"pin","the place":{"point":[null,2.50]}}`
}

test "a missing source is named, with the output that needed it" {
  expect outcome(card(), `{"at": {"x": 1}}`)
    == `can't make ."the place".point[1]: input.at.y is missing`
}

test "a source that no loop has named is missing, and so is one with [*] in its path" {
  expect outcome(:source(Source { name: "item" }), `1`) == "can't make .: item is missing"
  expect outcome(:source(Source { path: Path { steps: [:any_entry] } }), `[1]`)
    == "can't make .: input[*] is missing"
}

test "a mapping is shown on one line or on several" {
  expect "{card()}" == `{kind: "pin", "the place": {point: [input.at.x, input.at.y]}}`
  expect card().pretty().lines()
    == [`{`, `  kind: "pin"`, `  "the place": {`, `    point: [input.at.x, input.at.y]`, `  }`, `}`]
}

expect card().size() == 6

fn keeping(filter: Filter) -> Mapping {
  :for_each(Loop { name: "item", over: Source {}, filter }, :source(Source { name: "item" }))
}

test "a filter that's built by hand takes a missing field for null, unless it's strict" {
  lenient = Filter { path: path(["n"]), test: :not_equal(:text("x")) }
  strict = Filter { ..lenient, is_strict: true }
  expect ["{lenient}", "{strict}"] == [`.n? != "x"`, `.n != "x"`]
  expect keeping(lenient).size() == keeping(strict).size()
  expect outcome(keeping(lenient), `[{"n": "x"}, {}]`) == `[{}]`
  expect outcome(keeping(strict), `[{"n": "x"}, {}]`) == "can't make .: input[1].n is missing"
}

test "a test of presence never refuses, and has no mark, even if it's strict" {
  is_strict = each(false, true)
  present = Filter { path: path(["n"]), test: :present, is_strict }
  absent = Filter { ..present, test: :absent }
  expect ["{present}", "{absent}"] == [".n is present", ".n is absent"]
  expect outcome(keeping(present), `[{"n": 1}, {}, {"n": null}]`) == `[{"n":1}]`
  expect outcome(keeping(absent), `[{"n": 1}, {}, {"n": null}]`) == `[{},{"n":null}]`
}

test "a mapping gives the model's output or its very refusal, whether it's built or learned" (
  seed: u64,
  converts: Bool,
) {
  var rng = random.new(seed)
  task = random_task(edit rng, converts)
  var mappings: List<Mapping> = [task.mapping]
  examples = task.random_examples(3, edit rng)
  if (remap.learn(examples) catch _ { none }) is some(learned) {
    mappings.append([learned.mapping] + learned.rivals().first_items(5))
  }

  for _ in 0..10 {
    input = damaged(task.shape.random_value(edit rng), edit rng)
    for mapping in mappings {
      expect outcome(mapping, "{input}") == outcome_by_model(mapping, input)
    }
  }
}
