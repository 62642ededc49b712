// Times naming the one gap in a few orders, whose totals nothing explains.

import remap { Example }
import ../tests/shorthand { example, list, record }
import ./timing { check }

fn depot(line: Int) -> Text { ["A", "B"][line % 2] }
fn shelf(line: Int) -> Text { ["P", "Q", "R"][line % 3] }

fn lines_of(order: Int) -> List<Int> { List.filled_by(1 + order % 3, at => 10 * order + at) }

fn written(lines: [Int]) -> Text {
  list(lines.map(n => {
    more = List.filled_by(30, at => ",'f{at}':'v{at}-{n}'").join("")
    "<'sku':'S{n}','depot':'{depot(n)}','shelf':'{shelf(n)}'{more}>"
  }))
}

fn by_shelf(lines: [Int]) -> Text {
  list(
    lines.group_by(n => shelf(n)).map((name, own) => "<'shelf':'{name}','lines':{written(own)}>")
  )
}

fn by_depot(lines: [Int]) -> Text {
  list(
    lines.group_by(n => depot(n)).map((name, own) => "<'depot':'{name}','shelves':{by_shelf(own)}>")
  )
}

fn orders(count: Int) -> Text {
  list(List.filled_by(count, at => "<'id':{100 + at},'lines':{written(lines_of(at))}>"))
}

// How a slip lays out its order's lines.
type Layout = shelves_in_depots | shelves | keyed_by_depot

fn Layout.pick(self, lines: [Int]) -> Text {
  match self {
    :shelves_in_depots => by_depot(lines)
    :shelves => by_shelf(lines)
    :keyed_by_depot =>
      record(lines.group_by(n => depot(n)).map((name, own) => "'{name}':{by_shelf(own)}"))
  }
}

fn Layout.slips(self, count: Int) -> Text {
  list(List.filled_by(count, at => {
    "<'id':{100 + at},'pick':{@pick(lines_of(at))},'total':{777 + 37 * at}>"
  }))
}

// Where the slips are. Unless the examples show different ones there, they could all be constants.
table Around         | gaps: List<Text> {
  alone              | ["[*].total seen_once"]
  optional           | [".all[*].total seen_once"]
  in_a_loop          | ["[*].all[*].total seen_once"]
  optional_in_a_loop | ["[*].all[*].total seen_once"]
  beside_another_gap | [".all[*].total seen_once", ".code no_mapping"]
  contradicted       | ["[*].total no_mapping"]
  with_other_totals  | ["[*].total no_mapping"]
  twice_beside_a_gap | [".code no_mapping"]
}

fn Around.examples(self, orders: Str, slips: Str) -> List<Example> {
  input = "<'orders':{orders}>"
  other = "<'orders':{orders},'n':2>"
  match self {
    :alone => [example(input, slips)]
    :optional => [example(input, "<'all':{slips}>"), example("<>", "<>")]
    :in_a_loop => [example("[{input}]", "[<'all':{slips}>]"), example("[]", "[]")]
    :optional_in_a_loop => [
      example("[<'k':'a','orders':{orders}>,<'k':'b'>]", "[<'k':'a','all':{slips}>,<'k':'b'>]"),
    ]
    :beside_another_gap => [
      example(input, "<'all':{slips},'code':'x'>"),
      example("<>", "<'code':'y'>"),
    ]
    :contradicted => [example(input, slips), example(input, slips.replace(":777>", ":5>"))]
    :with_other_totals => [
      example(input, slips),
      example(other, slips.replace("'total':", "'total':9")),
    ]
    :twice_beside_a_gap => [
      example(input, "<'all':{slips},'code':'x'>"),
      example(other, "<'all':{slips},'code':'y'>"),
    ]
  }
}

fn main() {
  for count in [8, 30] {
    given = Around.alone.examples(orders(count), Layout.shelves_in_depots.slips(count))
    check("{count} orders", given, 2s, ["[*].total seen_once"])
  }

  for layout in Layout.all {
    for around in Around.all {
      given = around.examples(orders(4), layout.slips(4))
      check("{layout.name}, {around.name}", given, 2s, around.gaps)
    }
  }
}
