import ./helpers { gaps, learn, outcome, report }

test "a field that was left out along with its source is optional" {
  lines = [
    `{"name": "Al", "nick": "Al", "id": 1} -> {"id": 1, "alias": "Al"}`,
    `{"name": "Bo", "id": 2} -> {"id": 2}`,
  ]
  expect report(lines) == [`{id: input.id, alias?: input.nick}`]

  mapping = learn(lines).mapping
  expect outcome(mapping, `{"id": 3, "nick": null}`) == `{"id":3,"alias":null}`
  expect outcome(mapping, `{"nick": "Cy"}`) == "can't make .id: input.id is missing"
}

test "an optional record isn't dropped when only a part of it is missing" {
  lines = [
    `{"x": 1, "y": 2} -> {"at": {"x": 1, "y": 2, "unit": "m"}}`,
    `{"x": 3, "y": 4} -> {"at": {"x": 3, "y": 4, "unit": "m"}}`,
    `{} -> {}`,
  ]
  expect report(lines) == [`{at?: {x: input.x, y: input.y, unit: "m"}}`]
  expect outcome(learn(lines).mapping, `{"x": 5}`) == "can't make .at.y: input.y is missing"
}

test "an optional list isn't dropped when one of its items lacks a field" {
  lines = [`{"xs": [{"a": 1}, {"a": 2}]} -> {"ns": [1, 2]}`, `{} -> {}`]
  expect report(lines) == [`{ns?: [for item in input.xs: item.a]}`]
  expect outcome(learn(lines).mapping, `{"xs": [{}]}`) == "can't make .ns[0]: item.a is missing"
}

test "an optional field is never a constant" {
  expect report([
    `{"a": "x", "n": 1} -> {"v": "x!"}`,
    `{"a": "x", "n": 2} -> {"v": "x!"}`,
    `{} -> {}`,
  ]) == [`{v?: join(input.a, "!")}`]
  expect gaps([`1 -> {"v": 0}`, `2 -> {"v": 0}`, `3 -> {}`]) == [".v no_mapping"]
}

test "a field that's left out while its source is there isn't explained" {
  expect gaps([`{"a": 1} -> {"a": 1}`, `{"a": 2} -> {}`]) == [".a no_mapping"]
}

test "an empty record isn't confused with one that's left out" {
  expect gaps([`{"a": 1} -> {"r": {"v": 1}}`, `{"b": 1} -> {"r": {}}`, `{"c": 1} -> {}`])
    == [".r no_mapping"]
}

test "a list of constants doesn't hide the loop that says when to leave it out" {
  lines = [
    `{"xs": ["a", "b"]} -> {"r": {"v": ["a"]}}`,
    `{"xs": ["c", "a", "d"]} -> {"r": {"v": ["a"]}}`,
    `{} -> {}`,
  ]
  expect report(lines)[0] == `{r?: {v: [for item in input.xs where . == "a": item]}}`
}

test "constants are still rivals where another field says when to leave them out" {
  expect report([
    `{"n": 1, "a": "x"} -> {"r": {"n": 1, "v": "x"}}`,
    `{"n": 2, "a": "x"} -> {"r": {"n": 2, "v": "x"}}`,
    `{} -> {}`,
  ]) == [`{r?: {n: input.n, v: input.a}}`, `.r.v is input.a, but could be "x"`]
}

test "constants that a loop beats are a rival, and so are their own rivals" {
  expect report([
    `{"n": 1, "xs": ["a"], "ys": ["z"]} -> {"r": {"n": 1, "v": {"a": "z"}}}`,
    `{"n": 2, "xs": ["a"], "ys": ["z"]} -> {"r": {"n": 2, "v": {"a": "z"}}}`,
    `{} -> {}`,
  ])[1]
    == `.r.v is {for group, members in input.xs by .: "z"}, but could be {a: "z"} or {a: input.ys[0]}`
}
