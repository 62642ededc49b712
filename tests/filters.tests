import ./helpers { gaps, learn, outcome, report, rivals }

test "a flag picks the items" {
  lines = [
    `[{"n": "a", "on": false}, {"n": "b", "on": true}, {"n": "c", "on": true}, {"n": "d", "on": false}] -> ["b", "c"]`,
  ]
  expect report(lines) == [`[for item in input where .on == true: item.n]`]
  mapping = learn(lines).mapping
  expect outcome(mapping, `[{"n": 1, "on": null}, {"n": 2, "on": true}]`) == `[2]`
  expect outcome(mapping, `[{"n": 1}, {"n": 2, "on": true}]`)
    == "can't make .: input[0].on is missing"
}

test "keeping one value and dropping the other are rivals, until a third value is seen" {
  two = `[{"n": "a", "s": "paid"}, {"n": "b", "s": "open"}] -> ["a"]`
  more = `[{"n": "c", "s": "open"}, {"n": "d", "s": "paid"}] -> ["d"]`
  expect report([two, more])[0] == `[for item in input where .s == "paid": item.n]`
  expect rivals([two, more]) == [`[for item in input where .s != "open": item.n]`]
  expect report([two, more, `[{"n": "e", "s": "held"}] -> ["e"]`])
    == [`[for item in input where .s != "open": item.n]`]
}

test "a threshold is in doubt between the nearest numbers that were kept and dropped" {
  lines = [`[3, 20, 9.5, 100, 1e1, -4] -> [20, 100, 1e1]`]
  expect report(lines)[0] == `[for item in input where . >= 1e1: item]`
  expect rivals(lines) == [`[for item in input where . > 9.5: item]`]
  expect report([`[17, 30, 18, 2] -> [17, 2]`]) == [`[for item in input where . <= 17: item]`]
  expect rivals([`[15, 30, 18, 2] -> [15, 2]`]) == [`[for item in input where . < 18: item]`]
}

test "a threshold drops null, and refuses what isn't a number" {
  mapping = learn([`{"xs": [17, 30, 18, 2]} -> [30, 18]`]).mapping
  expect outcome(mapping, `{"xs": [null, 18.0, 17.99]}`) == `[18.0]`
  expect outcome(mapping, `{"xs": [20, "21"]}`)
    == "can't make .: input.xs[1] isn't a number that can be compared"
}

test "a filter matches a number however it's spelled" {
  mapping = learn([`[1, 0, -2, 0.0] -> [1, -2]`]).mapping
  expect "{mapping}" == `[for item in input where . != 0: item]`
  expect outcome(mapping, `[0e5, 4]`) == `[4]`
}

test "items can be picked by whether they have a field" {
  input = `[{"n": "a", "m": "x"}, {"n": "b"}, {"n": "c", "m": null}, {"n": "d", "m": "y"}]`
  expect report([input + ` -> ["x", "y"]`]) == [`[for item in input where .m is present: item.m]`]
  expect report([input + ` -> ["b", "c"]`]) == [`[for item in input where .m is absent: item.n]`]
}

test "rows are filtered by a position" {
  expect report([`[["a", true], ["b", false], ["c", false], ["d", true]] -> ["a", "d"]`])
    == [`[for item in input where [1] == true: item[0]]`]
}

test "a filter never just names the item that was kept or dropped" {
  input = `[{"id": 1, "n": "a"}, {"id": 2, "n": "b"}, {"id": 3, "n": "c"}]`
  for output in [`["a"]`, `["b"]`, `["a", "b"]`, `["a", "c"]`] {
    line = "{input} -> {output}"
    expect gaps([line]) == [". seen_once"]
    expect gaps([line, line]) == [". seen_once"]
  }
}

test "a value that was seen once is still a rival" {
  expect rivals([`[{"on": true, "s": "paid"}, {"on": false, "s": "open"}] -> ["paid"]`]) == [
    `[for item in input where .s == "paid": item.s]`,
    `[for item in input where .s != "open": item.s]`,
  ]
}

test "a gap inside a filtered list is named, and so is a list that no filter explains" {
  first = `[{"n": "a", "on": true}, {"n": "b", "on": false}, {"n": "c", "on": true}] -> [{"n": "a", "t": 1}, {"n": "c", "t": 2}]`
  expect gaps([first]) == ["[*].t seen_once"]
  expect gaps([first, `[{"n": "d", "on": true}] -> [{"n": "d", "t": 3}]`]) == ["[*].t no_mapping"]
  expect gaps([`[1, 2, 3, 4, 5] -> [2, 4]`, `[6, 7, 8] -> [6, 8]`]) == [". no_mapping"]
}

test "a gap inside a filtered list is named even if only a rival reads the item" {
  expect gaps([
    `[{"s": "paid"}, {"s": "open"}, {"s": "paid"}] -> [{"s": "paid", "t": 1}, {"s": "paid", "t": 2}]`,
    `[{"s": "held"}, {"s": "paid"}] -> [{"s": "paid", "t": 3}]`,
  ]) == ["[*].t no_mapping"]
}

test "a filter isn't picked if its entries all pass for copies of another list" {
  lines = [
    `{"a": [false, false], "b": [true]} -> []`,
    `{"a": [true], "b": [true, true, true, true]} -> [[true, true, true, true]]`,
    `{"a": [true, true, false, true], "b": []} -> [[], [], []]`,
  ]
  expect gaps(lines) == [". no_mapping"]
  expect report(lines[..] + [`{"a": [true], "b": [false]} -> [[true]]`])[0]
    == `[for item in input.a where . == true: [for item2 in input.b: item]]`
}

test "a filter refuses an item that lacks its field, and judges one that has null there" {
  mapping = learn([
    `{"l": [{"id": "a", "status": "void"}, {"id": "b", "status": "open"}, {"id": "c", "status": "paid"}]} -> ["b", "c"]`,
    `{"l": [{"id": "d", "status": "sent"}, {"id": "e", "status": "void"}]} -> ["d"]`,
  ]).mapping
  expect "{mapping}" == `[for item in input.l where .status != "void": item.id]`
  expect outcome(mapping, `{"l": [{"id": "f", "state": "void"}]}`)
    == "can't make .: input.l[0].status is missing"
  expect outcome(mapping, `{"l": [{"id": "f", "status": null}]}`) == `["f"]`
  expect outcome(mapping, `{"l": []}`) == `[]`
}

test "a filter that met an item without its field takes that for null, and is marked" {
  lines = [
    `{"l": [{"id": "a", "gift": true}, {"id": "b"}, {"id": "c", "gift": false}]} -> ["a"]`,
    `{"l": [{"id": "d"}, {"id": "e", "gift": true}]} -> ["e"]`,
  ]
  expect report(lines) == [`[for item in input.l where .gift? == true: item.id]`]
  expect outcome(learn(lines).mapping, `{"l": [{"id": "f"}, {"id": "g", "gift": true}]}`) == `["g"]`
}

test "presence is only tested if some item lacked the field, and otherwise null is" {
  first = `{"l": [{"id": "a", "gone": null}, {"id": "b", "gone": "May"}]} -> ["a"]`
  second = `{"l": [{"id": "c", "gone": "June"}, {"id": "d", "gone": null}]} -> ["d"]`
  renamed = `{"l": [{"id": "e", "deleted": "July"}]}`

  by_null = learn([first, second]).mapping
  expect "{by_null}" == `[for item in input.l where .gone == null: item.id]`
  expect outcome(by_null, renamed) == "can't make .: input.l[0].gone is missing"

  by_presence = learn([first.replace(`, "gone": null`, ""), second]).mapping
  expect "{by_presence}" == `[for item in input.l where .gone is absent: item.id]`
  expect outcome(by_presence, renamed) == `["e"]`
}

test "a test of null needs one example, and ranks where a test of presence does" {
  input =
    `[{"n": "a", "m": null, "s": "x"}, {"n": "b", "m": 1, "s": "y"}, {"n": "c", "m": 2, "s": "y"}]`
  expect report([input + ` -> ["b", "c"]`])[0] == `[for item in input where .s == "y": item.n]`
  expect rivals([input + ` -> ["b", "c"]`])[0] == `[for item in input where .m != null: item.n]`
  expect report([input + ` -> ["a"]`])[0] == `[for item in input where .m == null: item.n]`
}
