import json { Sample }
import remap { Path, Value }

test "any JSON comes back as it was" (sample: Sample) {
  tree = sample.tree()
  expect Value.of_tree(tree).tree() == tree
}

test "equality ignores the order of fields, but not of items or a number's spelling" {
  expect Value.parse(`{"a": 1, "b": 2}`) == Value.parse(`{"b": 2, "a": 1}`)
  expect Value.parse(`[1, 2]`) != Value.parse(`[2, 1]`)
  expect Value.parse(`1.0`) != Value.parse(`1`)
}

test "a record that repeats a name is refused" {
  expect Value.parse(`{"a": 1, "a": 2}`) fails json.Error { .. }
}

test "a path finds a nested part, or nothing" {
  order = Value.parse(`{"lines": [{"sku": "tea"}]}`)
  lines = Path {}.then(:field("lines"))
  expect lines.then(:index(0)).then(:field("sku")).find_in(order) == Value.text("tea")
  expect lines.then(:index(1)).find_in(order) is none
  expect lines.then(:field("sku")).find_in(order) is none
  expect Path {}.find_in(order) == order
}

test "an odd name is quoted in a path" {
  path = Path { steps: [:field("a.b"), :any_entry, :field(""), :index(2), :field("c")] }
  expect "{path}" == `."a.b"[*].""[2].c`
  expect "{Path {}}" == "."
}
