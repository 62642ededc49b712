// A gap only says that nothing explains it if more evidence wouldn't.

import random
import remap { Example }
import ./helpers { gaps, gaps_of, report }
import ./shorthand { example, line_of, list, record }

const shelf_dropped = `{"lines": [{"sku": "tea", "shelf": "A", "qty": 5}, {"sku": "jam", "shelf": "B", "qty": 7}, {"sku": "rye", "shelf": "A", "qty": 9}, {"sku": "oat", "shelf": "C", "qty": 0}]}`
const line_dropped = `{"lines": [{"sku": "oat", "shelf": "A", "qty": 0}, {"sku": "tea", "shelf": "A", "qty": 5}, {"sku": "rye", "shelf": "A", "qty": 9}, {"sku": "jam", "shelf": "B", "qty": 7}, {"sku": "gum", "shelf": "B", "qty": 2}]}`
const none_dropped = `{"lines": [{"sku": "fig", "shelf": "D", "qty": 3}]}`

const another_dropped =
  `{"lines": [{"sku": "nut", "shelf": "A", "qty": 0}, {"sku": "pot", "shelf": "B", "qty": 2}]}`

test "a keyed grouping whose filter was seen once only needs another example" {
  first = shelf_dropped + ` -> {"pick": {"A": ["tea", "rye"], "B": ["jam"]}}`
  second = none_dropped + ` -> {"pick": {"D": ["fig"]}}`
  expect gaps([first, second]) == [".pick seen_once"]
  expect report([first, second, another_dropped + ` -> {"pick": {"B": ["pot"]}}`])[0]
    == `{pick: {for group, members in input.lines where .qty != 0 by .shelf: [for item in members: item.sku]}}`
}

test "a gap inside a list of groups takes its reason from the list" {
  expect gaps([
    line_dropped
      + ` -> {"pick": [{"shelf": "A", "skus": ["tea", "rye"]}, {"shelf": "B", "skus": ["jam", "gum"]}]}`,
    none_dropped + ` -> {"pick": [{"shelf": "D", "skus": ["fig"]}]}`,
  ]) == [".pick[*].skus seen_once"]
}

test "a part that the filter would explain is told from one that nothing would" {
  expect gaps([
    line_dropped
      + ` -> [{"at": "A", "skus": ["tea", "rye"], "total": 14}, {"at": "B", "skus": ["jam", "gum"], "total": 9}]`,
    none_dropped + ` -> [{"at": "D", "skus": ["fig"], "total": 3}]`,
  ]) == ["[*].skus seen_once", "[*].total no_mapping"]
}

test "groups that don't list their members only need another example too" {
  first = shelf_dropped + ` -> ["A", "B"]`
  second = none_dropped + ` -> ["D"]`
  expect gaps([first, second]) == [". seen_once"]
  expect report([first, second, another_dropped + ` -> ["B"]`])[0]
    == `[for group, members in input.lines where .qty != 0 by .shelf: group.shelf]`
}

test "so do they if the dropped line only changes their order, or what a group agrees on" {
  moved = `[{"k": "A", "qty": 0}, {"k": "B", "qty": 7}, {"k": "A", "qty": 9}, {"k": "B", "qty": 8}] -> ["B", "A"]`
  expect gaps([moved, `[{"k": "D", "qty": 3}] -> ["D"]`]) == [". seen_once"]

  agreed = `[{"k": "A", "z": "dry", "qty": 4}, {"k": "A", "z": "wet", "qty": 0}, {"k": "A", "z": "dry", "qty": 9}] -> {"A": "dry"}`
  expect gaps([agreed, `[{"k": "D", "z": "hot", "qty": 3}] -> {"D": "hot"}`]) == ["[*] seen_once"]
}

test "an optional output whose filter was seen once only needs another example" {
  lines =
    `{"lines": [{"sku": "tea", "shelf": "A", "qty": 5}, {"sku": "oat", "shelf": "C", "qty": 0}]}`
  expect gaps([lines + ` -> {"pick": {"A": ["tea"]}}`, `{} -> {}`]) == [".pick.A seen_once"]
  expect gaps([lines + ` -> {"pick": ["tea"]}`, `{} -> {}`]) == [".pick seen_once"]
}

test "entries that nothing would explain still say so" {
  expect gaps([
    shelf_dropped + ` -> {"pick": {"A": ["aet", "eyr"], "B": ["maj"], "C": ["tao"]}}`,
    none_dropped + ` -> {"pick": {"D": ["gif"]}}`,
  ]) == [".pick[*][*] no_mapping"]
}

data Line { sku: Text, shelf: Text, zone: Text, qty: Int }

// A line of quantity 0 may be in the wrong zone. The others on a shelf agree on theirs.
fn random_lines(edit rng: random.Rng, order: Int) -> List<Line> {
  var lines = List<Line>()
  for at in 0..1 + rng.below(5) {
    shelf = rng.below(3)
    qty = if rng.below(4) == 0 { 0 } else { 1 + rng.below(50) }
    zone = if qty == 0 { rng.below(3) } else { shelf }
    lines.push(Line { sku: "s{order}{at}", shelf: "h{shelf}", zone: "z{zone}", qty })
  }

  lines
}

fn Line.written(self) -> Text {
  "<'sku':'{@sku}','shelf':'{@shelf}','zone':'{@zone}','qty':{@qty}>"
}

fn skus(lines: [Line]) -> Text { list(lines.map(line => "'{line.sku}'")) }

// What becomes of the lines that are kept.
type Shape = plain | keyed | groups | shelves | zones | index | nested

fn Shape.of(self, lines: [Line]) -> Text {
  shelves = lines.group_by(line => line.shelf)
  match self {
    :plain => skus(lines)
    :keyed => record(shelves.map((shelf, members) => "'{shelf}':{skus(members)}"))
    :groups => list(shelves.map((shelf, members) => "<'at':'{shelf}','skus':{skus(members)}>"))
    :shelves => list(shelves.map((shelf, _) => "'{shelf}'"))
    :zones => record(shelves.map((shelf, members) => "'{shelf}':'{members[0].zone}'"))
    :index => record(lines.map(line => "'{line.sku}':{line.qty}"))
    :nested => record(shelves.map((shelf, members) => "'{shelf}':{Shape.index.of(members)}"))
  }
}

test "the one line that spoils a group is found among 1,000, and totals are still beyond it" {
  var lines = List.filled_by(1_000, at => Line {
    sku: "s{at}",
    shelf: "h{at % 300}",
    zone: "z{at % 300}",
    qty: 1 + at,
  })

  lines[890] = Line { ..lines[890], zone: "wrong", qty: 0 }

  input = list(lines.map(line => line.written()))
  zones = Shape.zones.of(lines)
  shelves = lines.group_by(line => line.shelf)
  totals = record(shelves.map((shelf, members) => "'{shelf}':{members.sum(line => line.qty)}"))
  expect gaps([line_of(input, zones), `[] -> {}`]) == ["[*] seen_once"]
  expect gaps([line_of(input, totals), `[] -> {}`]) == ["[*] no_mapping"]
}

test "a filter and a grouping are learned, or else every gap asks for another example" (seed: u64) {
  var rng = random.new(seed)
  for shape in Shape.all {
    var given = List<Example>(), kept = 0
    for order in 0..1 + rng.below(3) {
      lines = random_lines(edit rng, order)
      input = list(lines.map(line => line.written()))
      output = shape.of(lines.filter(line => line.qty != 0))
      kept += lines.count(line => line.qty != 0)
      given.push(example("<'lines':{input}>", "<'pick':{output}>"))
    }

    // This makes the output optional. That takes a loop, and only an entry shows what a loop
    // writes.
    if kept > 0 and rng.below(3) == 0 { given.push(example("<>", "<>")) }
    expect gaps_of(given).all(gap => gap.reason == :seen_once)
  }
}
