import ./helpers { gaps, learn, outcome, report }

test "each item of a list is mapped, and may read the record around it" {
  lines = [
    `{"id": 9, "xs": [{"s": "a"}, {"s": "b"}]} -> [{"sku": "a", "of": 9}, {"sku": "b", "of": 9}]`,
  ]
  expect report(lines) == [`[for item in input.xs: {sku: item.s, of: input.id}]`]

  mapping = learn(lines).mapping
  expect outcome(mapping, `{"id": 1, "xs": []}`) == `[]`
  expect outcome(mapping, `{"id": 1, "xs": [{"s": 2}, {}]}`)
    == "can't make [1].sku: item.s is missing"
  expect outcome(mapping, `{"id": 1, "xs": null}`) == "can't make .: input.xs isn't a list"
}

test "loops nest" {
  expect report([
    `[{"k": "a", "vs": [1, 2]}, {"k": "b", "vs": []}, {"k": "c", "vs": [3]}] -> [["a:1", "a:2"], [], ["c:3"]]`,
  ]) == [`[for item in input: [for item2 in item.vs: join(item.k, ":", item2)]]`]
}

test "a doubt inside a loop has the path of its entries" {
  expect report([`[{"a": 1, "b": 1}, {"a": 2, "b": 2}] -> [{"n": 1}, {"n": 2}]`])
    == [`[for item in input: {n: item.a}]`, `[*].n is item.a, but could be item.b`]
}

test "two lists that explain an output equally well are a doubt" {
  expect report([`{"xs": [{"a": 1}, {"a": 2}], "ys": [{"b": 1}, {"b": 2}]} -> [1, 2]`]) == [
    `[for item in input.xs: item.a]`,
    `. is [for item in input.xs: item.a], but could be [for item in input.ys: item.b]`,
  ]
}

test "with one item in each list, the other list's first item is a rival too" {
  learned = learn([`{"xs": [{"a": 1}], "ys": [{"b": 1}]} -> [1]`])
  expect "{learned.doubts[1]}" == "[*] is item.a, but could be input.ys[0].b"
}

test "with one item in each list, it's a doubt whether the loop is outside or inside the entry" {
  expect report([
    `[{"sku": "tea"}] -> [{"skus": ["tea"]}]`,
    `[{"sku": "jam"}] -> [{"skus": ["jam"]}]`,
  ])
    == [
      `[for item in input: {skus: [item.sku]}]`,
      `. is [for item in input: {skus: [item.sku]}], but could be [{skus: [for item in input: item.sku]}]`,
    ]
}

test "a copied list isn't doubted for being a loop too" {
  expect report([`{"xs": [1, 2]} -> [1, 2]`, `{"xs": [3, 4]} -> [3, 4]`]) == [`input.xs`]
}

test "a list of fixed length is made from fields, constants or a row's positions" {
  expect report([`{"x": 1, "y": 2} -> [2, 1, 0]`, `{"x": 3, "y": 4} -> [4, 3, 0]`])
    == [`[input.y, input.x, 0]`]
  expect report([`[1, 2] -> [2, 1]`, `[3, 4] -> [4, 3]`]) == [`[input[1]$, input[0]]`]
}

test "a row that a loop explains isn't doubted for being picked by position" {
  expect report([
    `{"b": "p", "c": ["p", "q"]} -> ["p/p", "p/q"]`,
    `{"b": "r", "c": ["r", "s"]} -> ["r/r", "r/s"]`,
  ]) == [`[for item in input.c: join(input.b, "/", item)]`]
}

test "a loop that ignores its item needs lists of different lengths" {
  expect report([`[1] -> [0]`, `[2] -> [0]`]) == [`[0]`]
  expect report([`[1] -> [0]`, `[2, 3] -> [0, 0]`]) == [`[for item in input: 0]`]
}

test "an unexplained field of the entries isn't covered up by listing the positions" {
  expect gaps([
    `[{"s": "a"}, {"s": "b"}] -> [{"s": "a", "row": 1}, {"s": "b", "row": 2}]`,
    `[{"s": "c"}, {"s": "d"}] -> [{"s": "c", "row": 1}, {"s": "d", "row": 2}]`,
  ]) == ["[*].row no_mapping"]
}

test "the gap is looked for in the list that explains the most" {
  first =
    `{"ys": [0, 0], "xs": [{"s": "a"}, {"s": "b"}]} -> [{"s": "a", "t": 5}, {"s": "b", "t": 6}]`
  expect gaps([first]) == ["[*].t seen_once"]
  expect gaps([first, `{"ys": [0], "xs": [{"s": "c"}]} -> [{"s": "c", "t": 7}]`])
    == ["[*].t no_mapping"]
}

test "a list is blamed whole unless some position in it is explained" {
  expect gaps([`{"x": 1} -> [1, 5]`, `{"x": 2} -> [2, 6]`]) == ["[1] no_mapping"]
  expect gaps([`{"x": 1} -> [7, 5]`, `{"x": 2} -> [8, 6]`]) == [". no_mapping"]
  expect gaps([`{"x": 1} -> [1]`, `{"x": 2} -> [2, 2]`]) == [". no_mapping"]
}

test "a pair in the input doesn't get the whole of a pair in the output blamed" {
  first = `{"size": [4, 3], "x": 1} -> [1, {"x": 1, "t": 5}]`
  expect gaps([first, `{"size": [8, 7], "x": 2} -> [2, {"x": 2, "t": 6}]`]) == ["[1].t no_mapping"]

  // Nor does a filter that happens to keep two items, one of which has a field that fits.
  expect gaps([
    `{"xs": [{"on": true, "f": 0}, {"on": true}, {}], "r": {"f": 0, "n": 7}} -> [{"f": 0, "n": 7}, {"m": 7, "n": 7, "t": 5}]`,
    `{"xs": [{"on": true, "f": 1}, {}, {"on": true}], "r": {"f": 1, "n": 8}} -> [{"f": 1, "n": 8}, {"m": 8, "n": 8, "t": 6}]`,
  ]) == ["[1].t no_mapping"]

  // Positions that explain no more than the loop does aren't blamed one by one.
  expect gaps([
    `{"size": [4, 3], "x": 1} -> [{"x": 1, "t": 5}, {"x": 1, "t": 6}]`,
    `{"size": [1, 2], "x": 2} -> [{"x": 2, "t": 7}, {"x": 2, "t": 9}]`,
  ]) == ["[*].t no_mapping"]

  // In one example, a position may well be explained by chance.
  expect gaps([`{"id": 2, "xs": [1, 2, 3]} -> [2, 4, 6]`]) == ["[*] seen_once"]
}

test "a pair that explains one field by chance doesn't get explained fields blamed" {
  expect gaps([
    `{"xs": [{"on": true}, {"on": false}], "r": {"on": true, "n": 7}, "m": 1} -> [{"on": true, "n": 7}, {"on": false, "m": 1, "t": 5}]`,
    `{"xs": [{"on": false}, {"on": false}], "r": {"on": false, "n": 8}, "m": 2} -> [{"on": false, "n": 8}, {"on": false, "m": 2, "t": 6}]`,
  ]) == ["[1].t no_mapping"]
}

test "long lists of one length are blamed as a loop, though a position fits by chance" {
  lines = List.filled_by(2, id => {
    items = List.filled_by(1_000, at => "{at * 2}").join(",")
    pairs = List.filled_by(1_000, at => "[7, {id + at * 3}]").join(",")
    "\{\"id\": {id}, \"xs\": [{items}]} -> [{pairs}]"
  })

  expect gaps(lines) == ["[*] no_mapping"]
}

// Returns a tree's JSON, whose nodes are numbered from `id`. `leaf` is added to each leaf.
fn tree(names: (Str, Str), depth: Int, width: Int, id: Int, leaf: Str = "") -> Text {
  count = if depth == 0 { 0 } else { width }
  children = List.filled_by(count, at => tree(names, depth - 1, width, id * 3 + at, leaf))
  extra = if depth == 0 and not leaf.is_empty() { ", \"{leaf}\": {-id}" } else { "" }
  "\{\"{names.0}\": {id}, \"{names.1}\": [{children.join(", ")}]{extra}}"
}

fn renamed_tree(depth: Int, width: Int, id: Int, leaf: Str = "") -> Text {
  "{tree(("v", "c"), depth, width, id)} -> {tree(("x", "ys"), depth, width, id, leaf)}"
}

test "a deep chain of one-item lists has few rivals" {
  learned = learn([renamed_tree(12, 1, 1), renamed_tree(12, 1, 2)])
  expect learned.rivals().size == 73
}

test "the outermost loop may be over a list inside a first item" {
  expect report([
    `[{"rows": [{"a": 1}, {"a": 2}]}] -> [1, 2]`,
    `[{"rows": [{"a": 3}]}, {"rows": []}] -> [3]`,
  ]) == [`[for item in input[0].rows: item.a]`]
}

test "a gap deep in a tree is named, though other lists have the same length" {
  expect gaps([renamed_tree(3, 2, 1, "q"), renamed_tree(3, 2, 2, "q")])
    == [".ys[*].ys[*].ys[*].q no_mapping"]
}
