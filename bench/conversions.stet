// Times learning from three examples of 1,000 items that use all six conversions, in several
// layouts. It fails as soon as one takes a second.

import remap { Example }
import ../tests/shorthand { example, list, record }
import ./timing { Miss, timed_mapping }

type Layout = records | filtered | keyed | columns

const names: List<Text> = ["sku", "mail", "qty", "at", "status", "price"]

// The values of item `n`, and what they become.
fn given(n: Int) -> List<Text> {
  ["'s{n}'", "'U{n}@X.org'", "'{n % 499}.50'", "'{day(n)}T10:00Z'", "'c{n % 9}'", price(n)]
}

fn wanted(n: Int) -> List<Text> {
  ["'S{n}'", "'u{n}@x.org'", "{n % 499}.50", "'{day(n)}'", "'R{n * 7 % 9}'", "{n % 311}"]
}

fn price(n: Int) -> Text {
  if n % 7 == 0 { "{n % 311}" } else { "'{n % 311}.00'" }
}

fn day(n: Int) -> Text { "2026-{(1 + n % 12).zero_pad(2)}-{(1 + n % 28).zero_pad(2)}" }

fn fields(values: [Text]) -> List<Text> {
  List.filled_by(names.size, at => "'{names[at]}':{values[at]}")
}

fn records(items: [Int]) -> Text { list(items.map(n => record(fields(wanted(n))))) }

fn columns(rows: [List<Text>]) -> Text {
  record(fields(List.filled_by(names.size, at => list(rows.map(row => row[at])))))
}

fn Layout.example(self, items: [Int]) -> Example {
  input =
    list(items.map(n => record(fields(given(n)) + ["'ok':{n % 5 > 0}", "'shelf':'h{n % 17}'"])))
  match self {
    :records => example(input, records(items))
    :filtered => example(input, records(items.filter(n => n % 5 > 0)))
    :keyed => {
      shelves = items.group_by(n => n % 17).map((shelf, own) => "'h{shelf}':{records(own)}")
      example(input, record(shelves))
    }
    :columns => example(columns(items.map(n => given(n))), columns(items.map(n => wanted(n))))
  }
}

fn main() {
  calls = ["upper(", "lower(", "number(", "amount(", "part(", "lookup("]
  for layout in Layout.all {
    examples = List.filled_by(3, at => layout.example(List.filled_by(1_000, n => 1_000 * at + n)))
    found = timed_mapping(layout.name, examples, 1s)
    if not calls.all(call => found.contains(call)) { fail Miss.wrong_answer([found]) }
  }
}
