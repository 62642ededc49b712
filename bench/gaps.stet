// Times naming the one gap in a few orders, whose totals nothing explains.

import ./timing { check, example, list }

fn depot(line: Int) -> Text { ["A", "B"][line % 2] }
fn shelf(line: Int) -> Text { ["P", "Q", "R"][line % 3] }

fn lines_of(order: Int) -> List<Int> { List.filled_by(1 + order % 3, at => 10 * order + at) }

fn written(lines: [Int]) -> Text {
  list(lines.map(n => {
    more = List.filled_by(30, at => ",'f{at}':'v{at}-{n}'").join("")
    "<'sku':'S{n}','depot':'{depot(n)}','shelf':'{shelf(n)}'{more}>"
  }))
}

fn by_shelf(lines: [Int]) -> Text {
  list(
    lines.group_by(n => shelf(n)).map((name, own) => "<'shelf':'{name}','lines':{written(own)}>")
  )
}

fn by_depot(lines: [Int]) -> Text {
  list(
    lines.group_by(n => depot(n)).map((name, own) => "<'depot':'{name}','shelves':{by_shelf(own)}>")
  )
}

fn orders(count: Int) -> Text {
  list(List.filled_by(count, at => "<'id':{100 + at},'lines':{written(lines_of(at))}>"))
}

fn slips(count: Int) -> Text {
  list(
    List.filled_by(
      count,
      at => "<'id':{100 + at},'pick':{by_depot(lines_of(at))},'total':{777 + 37 * at}>",
    )
  )
}

fn main() {
  for count in [8, 30] {
    given = example("<'orders':{orders(count)}>", slips(count))
    check("{count} orders", [given], 2s, ["[*].total seen_once"])
  }
}
