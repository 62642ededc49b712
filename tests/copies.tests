// A copy that holds a record is doubted, since it would pass on fields that no example showed.

import remap { Value }
import ./helpers { learn, outcome, report }

// Returns the position of the input that's asked about.
fn asked(lines: [Str], inputs: [Str]) -> Size? {
  learn(lines).question(inputs.map(input => Value.parse(input)))?.index
}

test "a copied record has one rival that spells it out, so a new field is asked about" {
  lines = [
    `{"user": {"name": "Ada", "city": "Bath"}} -> {"who": {"name": "Ada", "city": "Bath"}}`,
    `{"user": {"name": "Max", "city": "Bonn"}} -> {"who": {"name": "Max", "city": "Bonn"}}`,
  ]
  expect report(lines) == [
    `{who: input.user}`,
    `.who is input.user, but could be {name: input.user.name, city: input.user.city}`,
  ]

  plain = `{"user": {"name": "Lise", "city": "Wien"}}`
  secret = `{"user": {"name": "Tu", "city": "Ningbo", "password": "s3"}}`
  expect asked(lines, [plain]) is none
  expect asked(lines, [plain, secret]) == 1

  learned = learn(lines)
  doubt = learned.doubts[0]
  settled = learned.mapping.replacing(doubt.path, doubt.rivals[0]) else panic("it has that part")
  expect outcome(settled, secret) == `{"who":{"name":"Tu","city":"Ningbo"}}`
}

test "a copied list of records is spelled out by a list mapping, with optional names" {
  list = `[{"sku": "A", "size": {"w": 1}}, {"sku": "B", "size": {"w": 2}, "note": "x"}]`
  line = `{"lines": ` + list + `} -> {"items": ` + list + `}`
  expect report([line]) == [
    `{items: input.lines}`,
    `.items is input.lines, but could be [for item in input.lines: {sku: item.sku, size: {w: item.size.w}, note?: item.note}]`,
  ]
  expect asked([line], [`{"lines": [{"sku": "C", "size": {"w": 3, "cost": 7}}]}`]) == 0
}

test "a copy of lone names, or of a list of plain values, isn't doubted" {
  lines = [
    `{"deps": {"chalk": "1", "ms": "2"}, "tags": ["x"]} -> {"needs": {"chalk": "1", "ms": "2"}, "labels": ["x"]}`,
    `{"deps": {"glob": "3"}, "tags": ["y", "z"]} -> {"needs": {"glob": "3"}, "labels": ["y", "z"]}`,
  ]
  expect report(lines) == [`{needs: input.deps, labels: input.tags}`]
  expect report(lines[..] + lines) == report(lines)
}

test "a copied item is spelled out, by the items that were kept" {
  expect report([
    `[{"on": true, "n": 1}, {"on": false, "pw": "x"}, {"on": true, "n": 2}] -> [{"on": true, "n": 1}, {"on": true, "n": 2}]`,
  ]).last() == `[*] is item, but could be {on: item.on, n: item.n}`
}

test "a spelled-out list's item doesn't hide the item of a loop around it" {
  expect report([
    `[{"id": 1, "xs": [[{"a": 5}, {"a": 6}], []]}, {"id": 2, "xs": []}] -> [{"n": 1, "ys": [[{"a": 5}, {"a": 6}], []]}, {"n": 2, "ys": []}]`,
  ])
    == [
      `[for item in input: {n: item.id, ys: item.xs}]`,
      `[*].ys is item.xs, but could be [for item2 in item.xs: [for item3 in item2: {a: item3.a}]]`,
    ]
}

test "a place with lone names, or with values of several kinds, stays a copy inside the rival" {
  first = `{"deps": {"a": {"v": 1}}, "at": {"x": 1}, "xs": [{"x": 1}, 2], "ys": [], "o": {"x": 1}}`
  second = `{"deps": {"b": {"v": 2}}, "at": null, "xs": [], "ys": [], "o": {"x": 2}}`
  expect report(["{first} -> {first}", "{second} -> {second}"]) == [
    `input`,
    `. is input, but could be {deps: input.deps, at: input.at, xs: input.xs, ys: input.ys, o: {x: input.o.x}}`,
  ]
}

test "a list with nothing left to spell out has no rival" {
  list = each(`[{"a": 1}, {"b": 2}]`, `[{"a": 1}, null]`, `[[1], []]`, `[]`)
  expect report(["{list} -> {list}"]) == ["input"]
}

test "only the chosen copy is spelled out, and that rival has none of its own" {
  expect report([`{"a": {"x": 1}, "b": {"x": 1}} -> {"x": 1}`])
    == [`input.a`, `. is input.a, but could be input.b or {x: input.a.x}`]
}

test "a record that was always empty is spelled out, and listed once" {
  first = `{"id": 1, "meta": {}} -> {}`
  expected: List<Text> = [`input.meta`, `. is input.meta, but could be {}`]
  expect report([first]) == expected
  expect report([first, `{"id": 2, "meta": {}} -> {}`]) == expected
  expect asked([first], [`{"meta": {"password": "s3"}}`]) == 0
}

test "an optional copy is spelled out, and is still left out with its source" {
  lines = [`{"u": {"n": 1, "m": {}}} -> {"who": {"n": 1, "m": {}}}`, `{} -> {}`]
  expect report(lines) == [`{who?: input.u}`, `.who is input.u, but could be {n: input.u.n, m: {}}`]
  expect asked(lines, [`{}`, `{"u": {"n": 2, "m": {}}}`]) is none
  expect asked(lines, [`{"u": {"password": "s3"}}`]) == 0
}

test "an empty record stays a copy if only it could say that an optional field is there" {
  expect report([`{"u": {}} -> {"w": {}}`, `{"u": {"n": 1}} -> {"w": {"n": 1}}`, `{} -> {}`])
    == [`{w?: input.u}`]
  expect report([`{"u": {"m": {}}} -> {"w": {"m": {}}}`, `{"v": 1} -> {}`])
    == [`{w?: input.u}`, `.w is input.u, but could be {m: input.u.m}`]

  list = `[{"id": 1, "m": {}}, {"id": 2}, {"id": 3, "m": {"x": 1}}]`
  expect report(["{list} -> {list}"])
    == [`input`, `. is input, but could be [for item in input: {id: item.id, m?: item.m}]`]

  // Here another source says whether the field is there.
  expect report([`{"n": 1, "u": {}} -> {"w": {"k": 1, "v": {}}}`, `{} -> {}`])
    == [`{w?: {k: input.n, v: input.u}}`, `.w.v is input.u, but could be {}`]
}
