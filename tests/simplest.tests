// Which of several mappings is picked, and in what order the rest are shown.

import random
import ./helpers { learn, report, rivals }

test "each part of a mapping counts once" {
  expect learn([`{"a": {"b": 1}} -> 1`]).mapping.size() == 1
  expect learn([`1 -> 0`, `2 -> 0`]).mapping.size() == 1
  expect learn([`[[1]] -> 1`, `[[2]] -> 2`]).mapping.size() == 3
  expect learn([`[1] -> "#1"`, `[2] -> "#2"`]).mapping.size() == 4
  expect learn([`1 -> {"a": 1, "b": [1, 1]}`]).mapping.size() == 5
  expect learn([`[1, 2] -> ["1", "2"]`]).mapping.size() == 3
  expect learn([`[1, null, 2] -> [1, 2]`]).mapping.size() == 3
  expect learn([`[1, null, 2, 1] -> [1, 2]`]).mapping.size() == 4
}

test "a copy by position loses to a constant, and a copy by name doesn't" {
  expect report([`{"n": 1, "a": [7], "b": 7} -> 7`, `{"n": 2, "a": [7], "b": 7} -> 7`])
    == [`input.b`, `. is input.b, but could be 7 or input.a[0]`]
}

test "a loop that loses still shows the doubts in its body" {
  expect rivals([`{"ns": [1, 2], "xs": [{"a": 1, "b": 1}, {"a": 2, "b": 2}]} -> [1, 2]`])
    .has(`[for item in input.xs: item.b]`)
}

// A field that holds the output's value. `depth` counts the records around it.
data Twin { is_in_item: Bool, name: Text, depth: Int, position: Int }

fn Twin.field(self) -> Text {
  match @depth {
    0 => "\"{@name}\": 7"
    1 => "\"r{@position}\": \{\"{@name}\": 7}"
    else => "\"r{@position}\": \{\"r\": \{\"{@name}\": 7}}"
  }
}

fn Twin.source(self) -> Text {
  records = ["", ".r{@position}", ".r{@position}.r"][@depth]
  "{if @is_in_item { "item" } else { "input" }}{records}.{@name}"
}

test "a tie goes to the item, the output's name, the shorter path and the earlier field" (
  seed: u64,
) {
  var rng = random.new(seed), twins = List<Twin>()
  for position in 0..2 + rng.below(5) {
    name = ["to", "To", "a", "z"][rng.below(4)]
    twin = Twin { is_in_item: rng.below(2) == 0, name, depth: rng.below(3), position }
    if not twins.any(other => other.source() == twin.source()) { twins.push(twin) }
  }

  in_item = twins.filter(twin => twin.is_in_item).map(twin => ", {twin.field()}").join("")
  outside = twins.filter(twin => not twin.is_in_item).map(twin => ", {twin.field()}").join("")
  lines = List.filled_by(2, id => {
    "\{\"xs\": [\{\"id\": {id}{in_item}}, \{\"id\": 5{in_item}}]{outside}}"
      + " -> [\{\"n\": {id}, \"to\": 7}, \{\"n\": 5, \"to\": 7}]"
  })

  twins.sort_by(twin => (not twin.is_in_item, twin.name is not "to" | "To", twin.depth))
  expected = twins.map(twin => twin.source()) + ["7"]
  expect report(lines)[1..]
    == ["[*].to is {expected[0]}, but could be {expected[1..].join(" or ")}"]
}

test "a position counts against a loop too, in its list, its filter or its key" {
  expect report([
    `{"a": [[{"n": 1}]], "b": {"c": {"d": [{"n": 1}]}}} -> [1]`,
    `{"a": [[{"n": 2}, {"n": 3}]], "b": {"c": {"d": [{"n": 2}, {"n": 3}]}}} -> [2, 3]`,
  ])
    == [
      `[for item in input.b.c.d: item.n]`,
      `. is [for item in input.b.c.d: item.n], but could be [for item in input.a[0]: item.n]`,
    ]

  expect learn([`[["a", 1], ["b", 2], ["a", 3]] -> ["a", "b"]`]).mapping.size() == 5
  expect report([`[[true, 1, 1], null, [true, 2, 2]] -> [1, 2]`]).last()
    == `[*] is item[1], but could be item[2]$`
}
