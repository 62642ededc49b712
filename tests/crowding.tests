// What's learned without conversions is still learned with them, by a mapping that's no larger.

import ./helpers { gaps, report }

test "in an optional record, a constant still beats a conversion" {
  expect report([
    `{"amt": 5, "cur": "usd"} -> {"price": {"amt": 5, "cur": "USD", "sign": "#USD"}}`,
    `{"amt": 7, "cur": "usd"} -> {"price": {"amt": 7, "cur": "USD", "sign": "#USD"}}`,
    `{} -> {}`,
  ])
    == [
      `{price?: {amt: input.amt, cur: "USD", sign: "#USD"}}`,
      `.price.cur is "USD", but could be upper(input.cur)`,
      `.price.sign is "#USD", but could be join("#", upper(input.cur))`,
    ]
}

test "but not if nothing else would say when to leave the record out" {
  expect report([
    `{"n": 1, "cur": "usd"} -> {"c": "USD", "price": {"cur": "USD", "v": 0}}`,
    `{"n": 2, "cur": "usd"} -> {"c": "USD", "price": {"cur": "USD", "v": 0}}`,
    `{} -> {}`,
  ]) == [`{c?: upper(input.cur), price?: {cur: upper(input.cur), v: 0}}`]
}

test "a loop that needs a conversion doesn't hide a simpler position in its list" {
  found = report([
    `[{"k": "z", "b": "X"}, {"k": "to", "a": "x"}] -> {"to": "X"}`,
    `[{"k": "z", "b": "Y"}, {"k": "to", "a": "y"}] -> {"to": "Y"}`,
  ])
  expect found[0] == `{to: input[0].b}`
  expect found[1].contains(`{for group, members in input where .k == "to" by .k: upper(group.a)}`)
}

test "a loop that's simplest isn't doubted for being picked by position" {
  expect report([`["a", "b"] -> ["A", "B"]`, `["c", "d"] -> ["C", "D"]`])
    == [`[for item in input: upper(item)]`]
}

test "lone names in a fixed list are only refused for a converting loop if they convert too" {
  items = `"l": [{"p": "a"}, {"q": "b"}]`
  expect report([`{"x": "A", "y": "B", ` + items + `} -> [{"p": "A"}, {"q": "B"}]`])
    == [`[{p: input.x}, {q: input.y}]`]
  expect gaps([`{"x": "a", "y": "b", ` + items + `} -> [{"p": "A"}, {"q": "B"}]`])
    == ["[*] seen_once"]
}
