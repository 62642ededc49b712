import remap { Field, Mapping, Path, Source }
import ./helpers { outcome }

fn path(names: [Str]) -> Path { Path { steps: names.map(name => :field(name)) } }

fn input(names: [Str]) -> Source { Source { path: path(names) } }

fn card() -> Mapping {
  point = Mapping.list([:source(input(["at", "x"])), :source(input(["at", "y"]))])
  :record([
    Field { name: "kind", mapping: :constant(:text("pin")) },
    Field { name: "the place", mapping: :record([Field { name: "point", mapping: point }]) },
  ])
}

test "a mapping copies fields and writes constants" {
  expect outcome(card(), `{"at": {"y": 2.50, "x": null}}`)
    == `{"kind":"pin","the place":{"point":[null,2.50]}}`
}

test "a missing source is named, with the output that needed it" {
  expect outcome(card(), `{"at": {"x": 1}}`)
    == `can't make ."the place".point[1]: input.at.y is missing`
}

test "a mapping is shown on one line or on several" {
  expect "{card()}" == `{kind: "pin", "the place": {point: [input.at.x, input.at.y]}}`
  expect card().pretty().lines()
    == [`{`, `  kind: "pin"`, `  "the place": {`, `    point: [input.at.x, input.at.y]`, `  }`, `}`]
}

expect card().size() == 6
