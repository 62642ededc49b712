// Learns to change a text's case, to read it as a number, and to take a part of it.

import remap { Value }
import ./helpers { gaps, learn, outcome, report }

test "one example shows a change of case, or a number in a text" {
  lines = [
    `{"cur": "usd", "mail": "Ada@X.org", "qty": "12"} -> {"c": "USD", "m": "ada@x.org", "n": 12}`,
  ]
  expect report(lines) == [`{c: upper(input.cur), m: lower(input.mail), n: number(input.qty)}`]

  mapping = learn(lines).mapping
  expect outcome(mapping, `{"cur": "straße", "mail": null, "qty": "0.50"}`)
    == `{"c":"STRASSE","m":null,"n":0.50}`
  qty = each(`, "qty": "012"`, `, "qty": " 12"`, `, "qty": "12 kg"`, `, "qty": 12`, "")
  expect outcome(mapping, `{"cur": "a", "mail": "b"` + qty + `}`)
    .starts_with("can't make .n: input.qty ")
}

test "a change of case is found even if it changes the text's length" {
  expect report([`"straße" -> "STRASSE"`]) == [`upper(input)`]
  expect report([`"İΣ" -> "i̇ς"`]) == [`lower(input)`]
}

test "a constant is simpler than a conversion, which is its rival" {
  lines = [
    `{"id": 1, "cur": "usd"} -> {"n": 1, "c": "USD"}`,
    `{"id": 2, "cur": "usd"} -> {"n": 2, "c": "USD"}`,
  ]
  expect report(lines) == [`{n: input.id, c: "USD"}`, `.c is "USD", but could be upper(input.cur)`]
  expect learn(lines).question([Value.parse(`{"id": 3, "cur": "eur"}`)]) is not none
}

test "a conversion is only considered if it changes some value" {
  first = `{"id": 1, "cur": "USD"} -> {"n": 1, "c": "USD"}`
  expect report([first, `{"id": 2, "cur": "USD"} -> {"n": 2, "c": "USD"}`])
    == [`{n: input.id, c: input.cur}`, `.c is input.cur, but could be "USD"`]
  expect report([first, `{"id": 2, "cur": "eur"} -> {"n": 2, "c": "EUR"}`])
    == [`{n: input.id, c: upper(input.cur)}`]
}

test "null in the examples has to stay null" {
  expect report([`null -> null`, `"a" -> "A"`]) == [`upper(input)`]
  expect report([`"1" -> 1`, `null -> null`]) == [`number(input)`]
  expect gaps([`null -> "A"`, `"a" -> "A"`, `"b" -> "B"`]) == [". no_mapping"]
  expect gaps([`"a" -> null`, `"b" -> "B"`]) == [". no_mapping"]
}

test "a text doesn't explain a number that's spelled in another way, unless it's an amount" {
  expect gaps([`"1" -> 1.0`, `"2" -> 2.0`]) == [". no_mapping"]
  expect gaps([`"1e1" -> 10`, `"2e1" -> 20`]) == [". no_mapping"]
  expect report([`"1.0" -> 1`, `"2.0" -> 2`]) == [`amount(input)`]
  expect report([`"1" -> 1`, `2 -> 2`]) == [`amount(input)`]
}

test "a part needs two different texts" {
  first =
    `{"name": "Ada Byron", "at": "2026-03-15T10:00:00Z"} -> {"last": "Byron", "day": "2026-03-15"}`
  second =
    `{"name": "Max Born", "at": "2026-11-28T09:30:00Z"} -> {"last": "Born", "day": "2026-11-28"}`
  expect report([first, second])
    == [`{last: part(input.name, " ", 2 of 2), day: part(input.at, "T", 1 of 2)}`]
  expect gaps([first]) == [".last seen_once", ".day seen_once"]

  name = each(`"Mary Ann Evans"`, `"Cher"`)
  expect outcome(learn([first, second]).mapping, `{"at": "aTb", "name": ` + name + `}`)
    == "can't make .last: input.name has the wrong number of parts"
}

test "the two texts can be in one example, and null isn't one" {
  expect report([`["a-b", "c-d"] -> ["b", "d"]`])
    == [`[for item in input: part(item, "-", 2 of 2)]`]
  expect gaps([`"a-b" -> "b"`, `null -> null`]) == [". seen_once"]
}

test "a part of one text, or a conversion of one value at a position, is still a rival" {
  expect report([`{"a": "X", "b": "X/y", "c": ["x"]} -> "X"`])
    == [`input.a`, `. is input.a, but could be part(input.b, "/", 1 of 2) or upper(input.c[0])`]
  expect gaps([`["x", "y"] -> "Y"`]) == [". seen_once"]
}

test "only a separator or T cuts a text, into the same number of parts each time" {
  expect gaps([`"axb" -> "a"`, `"cxd" -> "c"`]) == [". no_mapping"]
  expect gaps([`"a$b" -> "a"`, `"c$d" -> "c"`]) == [". no_mapping"]
  expect gaps([`"a-b" -> "a"`, `"c-d-e" -> "c"`]) == [". no_mapping"]
}

test "conversions don't nest, and filters and keys don't use them" {
  expect gaps([`"a-b" -> "A"`, `"c-d" -> "C"`]) == [". no_mapping"]
  expect gaps([`"1-b" -> 1`, `"2-d" -> 2`]) == [". no_mapping"]
  expect gaps([`["a"] -> {"A": "a"}`, `["b"] -> {"B": "b"}`]) == [". no_mapping"]
}

test "a conversion stands in a loop, a group and an optional field" {
  expect report([
    `{"l": [{"k": "a", "n": "1"}, {"k": "b", "n": "2"}, {"k": "a", "n": "3"}], "v": "x"} -> {"g": [{"k": "A", "ns": [1, 3]}, {"k": "B", "ns": [2]}], "v": "X"}`,
    `{"l": []} -> {"g": []}`,
  ])
    == [
      `{g: [for group, members in input.l by .k: {k: upper(group.k), ns: [for item in members: number(item.n)]}], v?: upper(input.v)}`,
    ]
}

test "a converted twin is doubted, asked about and settled" {
  learned = learn([`{"a": "x", "b": "x"} -> {"v": "X"}`])
  doubt = learned.doubts[0]
  expect "{doubt}" == `.v is upper(input.a), but could be upper(input.b)`
  expect learned.question([
    Value.parse(`{"a": "p", "b": "P"}`),
    Value.parse(`{"a": "p", "b": "q"}`),
  ])?.index == 1
  settled = learned.mapping.replacing(doubt.path, doubt.rivals[0]) else panic("it has that part")
  expect outcome(settled, `{"b": "q"}`) == `{"v":"Q"}`
}

test "a tie goes to the likelier source, whether it's converted, copied or joined" {
  expect report([`{"a": "X-1", "b": "x"} -> "X"`, `{"a": "Y-1", "b": "y"} -> "Y"`])[0]
    == `part(input.a, "-", 1 of 2)`
  expect report([
    `{"l": ["X"], "v": "x"} -> {"v": "X", "w": "X"}`,
    `{"l": ["Y"], "v": "y"} -> {"v": "Y", "w": "Y"}`,
  ])[0] == `{v: upper(input.v), w: upper(input.v)}`
  expect report([
    `{"l": ["X"], "r": {"s": {"v": "x"}}} -> "X"`,
    `{"l": ["Y"], "r": {"s": {"v": "y"}}} -> "Y"`,
  ])[0] == `input.l[0]`
  expect report([`{"n": 1, "a": "1-x"} -> "1"`, `{"n": 2, "a": "2-x"} -> "2"`])[0]
    == `join(input.n)`
}
