// Where a new record can get a wrong output, with no doubt and no question. These are known limits,
// and README.md has to keep warning of each.

import remap { Value }
import ./helpers { learn, outcome, report }

// Returns what the learned mapping makes of a record, which mustn't be asked about.
fn unasked(lines: [Str], record: Str) -> Text {
  learned = learn(lines)
  expect learned.question([Value.parse(record)]) is none
  outcome(learned.mapping, record)
}

test "a year that every example has is written into a join, until one has another" {
  one_year = [
    `{"d": "2024-01-02", "id": 7} -> "2024/7"`,
    `{"d": "2024-03-05", "id": 9} -> "2024/9"`,
  ]
  later = `{"d": "2026-06-30", "id": 4}`
  expect report(one_year) == [`join("2024/", input.id)`]
  expect unasked(one_year, later) == `"2024/4"`

  mapping = learn(one_year[..] + [`{"d": "2025-01-01", "id": 3} -> "2025/3"`]).mapping
  expect "{mapping}" == `join(part(input.d, "-", 1 of 3), "/", input.id)`
  expect outcome(mapping, later) == `"2026/4"`
}

test "a position is trusted, though the items have names and may come in another order" {
  lines = [
    `{"t": [{"k": "env", "v": "p"}, {"k": "app", "v": "w"}]} -> {"e": "p"}`,
    `{"t": [{"k": "env", "v": "s"}, {"k": "app", "v": "x"}]} -> {"e": "s"}`,
  ]
  expect report(lines) == [`{e: input.t[0].v}`]
  expect unasked(lines, `{"t": [{"k": "app", "v": "y"}, {"k": "env", "v": "q"}]}`) == `{"e":"y"}`
}

test "an optional field is left out if what holds its source is of another kind" {
  lines = [`{"u": {"n": "Ada"}} -> {"n": "Ada"}`, `{"u": {"m": 1}} -> {}`]
  expect report(lines) == [`{n?: input.u.n}`]
  expect unasked(lines, each(`{"u": [{"n": "Ada"}]}`, `{"u": "Ada"}`, `{"u": null}`)) == `{}`
}

test "a filter's number doesn't match a text that spells it" {
  lines = [`[1, 0, -2, 0] -> [1, -2]`]
  expect report(lines) == [`[for item in input where . != 0: item]`]
  expect unasked(lines, `["0", 0, 3]`) == `["0",3]`
}

test "a twin of a field inside a copy isn't reported" {
  lines = [
    `{"user": {"name": "Ada", "mail": "a@x"}, "login": "a@x"} -> {"name": "Ada", "mail": "a@x"}`,
  ]
  expect report(lines) == [
    `input.user`,
    `. is input.user, but could be {name: input.user.name, mail: input.user.mail}`,
  ]
  expect unasked(lines, `{"user": {"name": "Max", "mail": "m@x"}, "login": "mb"}`)
    == `{"name":"Max","mail":"m@x"}`
}

test "a list that was always empty is a constant" {
  lines = [`{"id": 1, "l": [5]} -> {"n": 1, "m": []}`, `{"id": 2, "l": [6]} -> {"n": 2, "m": []}`]
  expect report(lines) == [`{n: input.id, m: []}`]
  expect unasked(lines, `{"id": 3, "l": [7, 8]}`) == `{"n":3,"m":[]}`
}
