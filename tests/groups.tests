import ./helpers { gaps, learn, outcome, report, rivals }

const produce =
  `[{"kind": "fruit", "n": "fig"}, {"kind": "veg", "n": "kale"}, {"kind": "fruit", "n": "pear"}]`

test "items are grouped into a list, in the order that their keys first appear" {
  lines = [
    produce + ` -> [{"k": "fruit", "names": ["fig", "pear"]}, {"k": "veg", "names": ["kale"]}]`,
  ]
  expect report(lines) == [
    `[for group, members in input by .kind: {k: group.kind, names: [for item in members: item.n]}]`,
  ]

  mapping = learn(lines).mapping
  expect outcome(mapping, `[{"kind": 2, "n": 1}, {"kind": "2", "n": 2}, {"kind": 2.0, "n": 3}]`)
    == `[{"k":2,"names":[1,3]},{"k":"2","names":[2]}]`
  expect outcome(mapping, `[{"kind": 1, "n": 1}, {"n": 2}]`)
    == "can't make .: input[1].kind is missing"
}

test "items are grouped into a record that's keyed by their values" {
  lines = [produce + ` -> {"veg": ["kale"], "fruit": ["fig", "pear"]}`]
  expect report(lines)[0] == `{for group, members in input by .kind: [for item in members: item.n]}`

  mapping = learn(lines).mapping
  expect outcome(mapping, `[{"kind": "nut", "n": "pecan"}]`) == `{"nut":["pecan"]}`
  expect outcome(mapping, `[]`) == `{}`
  expect outcome(mapping, `[{"kind": null, "n": 1}]`)
    == "can't make .: input[0].kind isn't a text or a number"
}

test "a group's members can be copied whole, with a rival that spells them out" {
  expect report([
    `[{"k": 1}, {"k": 2}, {"k": 1}] -> [{"id": 1, "all": [{"k": 1}, {"k": 1}]}, {"id": 2, "all": [{"k": 2}]}]`,
  ])
    == [
      `[for group, members in input by .k: {id: group.k, all: members}]`,
      `[*].all is members, but could be [for item in members: {k: item.k}]`,
    ]
}

test "an index by key refuses to drop one of two different values" {
  lines = [`[{"id": 1, "v": "a"}, {"id": 2, "v": "b"}] -> {"1": "a", "2": "b"}`]
  expect report(lines) == [`{for group, members in input by .id: group.v}`]
  expect outcome(learn(lines).mapping, `[{"id": 1, "v": "a"}, {"id": 1, "v": "b"}]`)
    == "can't make .1: group.v differs among the members of its group"
}

test "two keys that name the same groups differently are told apart" {
  expect report([
    `[{"a": "x", "b": "y", "v": 1}, {"a": "y", "b": "x", "v": 2}] -> {"x": 2, "y": 1}`,
  ]) == [`{for group, members in input by .b: group.v}`]
}

test "two keys that make the same groups are a doubt" {
  expect rivals([
    `[{"a": 1, "b": 5, "n": "x"}, {"a": 2, "b": 6, "n": "y"}, {"a": 1, "b": 5, "n": "z"}] -> [["x", "z"], ["y"]]`,
  ])
    == [
      `[for group, members in input by .b: [for item in members: item.n]]`,
      `[[for item in input where .a == 1: item.n], [for item in input where .a != 1: item.n]]`,
      `[[for item in input where .b == 5: item.n], [for item in input where .b != 5: item.n]]`,
      `[[for item in input where .a != 2: item.n], [for item in input where .a == 2: item.n]]`,
      `[[for item in input where .b != 6: item.n], [for item in input where .b == 6: item.n]]`,
      `[[for item in input where .n != "y": item.n], [for item in input where .n == "y": item.n]]`,
      `[[for item in input where .a <= 1: item.n], [for item in input where .a >= 2: item.n]]`,
      `[[for item in input where .b <= 5: item.n], [for item in input where .b >= 6: item.n]]`,
    ]
}

test "groups of one are a rival to a plain loop" {
  lines = [`[{"k": "a"}, {"k": "b"}] -> [["a"], ["b"]]`]
  expect report(lines)[0] == `[for item in input: [item.k]]`
  expect rivals(lines) == [
    `[for group, members in input by .k: [for item in members: item.k]]`,
    `[for group, members in input by .k: [group.k]]`,
  ]
}

test "repeated values are merged" {
  expect report([`["a", "b", "a"] -> ["a", "b"]`]) == [`[for group, members in input by .: group]`]
}

test "a filter may come before the grouping" {
  input = `[{"k": "a", "n": 1, "ok": true}, {"k": "b", "n": 9, "ok": false}, {"k": "c", "n": 5, "ok": true}, {"k": "a", "n": 7, "ok": true}, {"k": "d", "n": 2, "ok": false}]`
  expect report([input + ` -> {"a": [1, 7], "c": [5]}`])[0]
    == `{for group, members in input where .ok == true by .k: [for item in members: item.n]}`
  expect report([input + ` -> ["a", "c"]`])[0]
    == `[for group, members in input where .ok == true by .k: group.k]`
}

test "it's a doubt whether a group with nothing kept is written" {
  learned = learn([
    `[{"k": "a", "n": 1, "ok": true}, {"k": "a", "n": 9, "ok": false}, {"k": "a", "n": 0, "ok": false}, {"k": "a", "n": 5, "ok": true}] -> {"a": [1, 5]}`,
  ])
  outcomes =
    Set.of(learned.rivals().map(rival => outcome(rival, `[{"k": "a", "n": 1, "ok": false}]`)))
  expect outcomes.has(`{}`) and outcomes.has(`{"a":[]}`)
}

test "groups nest" {
  input = `[{"y": 1, "m": "a", "n": 5}, {"y": 1, "m": "b", "n": 6}, {"y": 2, "m": "a", "n": 7}, {"y": 1, "m": "a", "n": 8}]`
  expect report([input + ` -> {"1": {"a": [5, 8], "b": [6]}, "2": {"a": [7]}}`])[0]
    == `{for group, members in input by .y: {for group2, members2 in members by .m: [for item in members2: item.n]}}`
}

test "a filter may come before groups that nest, or that list something other than their members" {
  input = `[{"y": 1, "m": "a", "n": 5, "ok": true}, {"y": 2, "m": "a", "n": 6, "ok": false}, {"y": 1, "m": "b", "n": 7, "ok": true}, {"y": 1, "m": "a", "n": 8, "ok": true}, {"y": 3, "m": "b", "n": 9, "ok": true}, {"y": 4, "m": "c", "n": 0, "ok": false}]`
  expect report([input + ` -> {"1": {"a": [5, 8], "b": [7]}, "3": {"b": [9]}}`])[0]
    == `{for group, members in input where .ok == true by .y: {for group2, members2 in members by .m: [for item in members2: item.n]}}`
  expect report([input + ` -> {"1": ["a", "b"], "3": ["b"]}`])[0]
    == `{for group, members in input where .ok == true by .y: [for group2, members2 in members by .m: group2.m]}`
}

test "fixed fields that filter the list are a rival to a keyed record" {
  expect rivals([produce + ` -> {"fruit": ["fig", "pear"], "veg": ["kale"]}`]).has(
    `{fruit: [for item in input where .kind == "fruit": item.n], veg: [for item in input where .kind != "fruit": item.n]}`
  )
}

test "fixed positions that each filter the list are a rival to a list of groups" {
  learned = learn([
    `[{"n": "a", "paid": true}, {"n": "b", "paid": false}, {"n": "c", "paid": true}] -> [["a", "c"], ["b"]]`,
    `[{"n": "d", "paid": true}, {"n": "e", "paid": false}, {"n": "f", "paid": false}] -> [["d"], ["e", "f"]]`,
  ])
  unpaid_first = `[{"n": "x", "paid": false}, {"n": "y", "paid": true}]`
  expect outcome(learned.mapping, unpaid_first) == `[["x"],["y"]]`
  expect learned.rivals().any(rival => outcome(rival, unpaid_first) == `[["y"],["x"]]`)
}

test "two bare lists, paid and unpaid, keep the rival that filters for each" {
  expect rivals([
    `[{"n": "a", "paid": true}, {"n": "b", "paid": false}, {"n": "c", "paid": true}] -> [["a", "c"], ["b"]]`,
  ])[0]
    == `[[for item in input where .paid == true: item.n], [for item in input where .paid == false: item.n]]`
}

// Returns an example of 51 rows that are indexed by name. The input has each entry whole as well.
fn indexed(columns: Int) -> Text {
  cells = List.filled_by(51, row => {
    List.filled_by(columns, at => "\"f{at}\": \"{row}/{at}\"").join(", ")
  })

  rows = List.filled_by(51, row => "\{\"k\": \"h{row}\", {cells[row]}}").join(", ")
  entries = List.filled_by(51, row => "\"h{row}\": \{{cells[row]}}").join(", ")
  "\{\"rows\": [{rows}], {entries}} -> \{{entries}}"
}

test "past 50 groups, fixed fields are still picked if they're simpler than the grouping" {
  expect report([indexed(50)])[0].starts_with(`{h0: input.h0, h1: input.h1,`)

  tied = report([indexed(49)])
  expect tied.size == 1 and tied[0].starts_with(`{for group, members in input.rows by .k:`)
}

test "a total for each group isn't explained" {
  nuts = `[{"kind": "nut", "n": "pecan"}]`
  keyed = produce + ` -> {"fruit": 2, "veg": 1}`
  listed = produce + ` -> [{"k": "fruit", "count": 2}, {"k": "veg", "count": 1}]`
  expect gaps([keyed, nuts + ` -> {"nut": 1}`]) == ["[*] no_mapping"]
  expect gaps([listed, nuts + ` -> [{"k": "nut", "count": 1}]`]) == ["[*].count no_mapping"]

  // One example can't tell totals from constants.
  expect gaps([keyed]) == ["[*] seen_once"]
  expect gaps([listed]) == ["[*].count seen_once"]
}
