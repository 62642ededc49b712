// Times learning from an export that has its products beside its orders.

import remap { Example }
import ./timing { check, example, list }

data Shop { size: Int, wants_names: Bool }

fn name(product: Int) -> Text { "Thing {7_919 * product % 100_003}" }

fn Shop.products(self) -> Text {
  list(List.filled_by(@size, n => {
    "<'sku':'S{n}','name':'{name(n)}','cents':{100 + 7 * n},'shelf':'{"ABCDEFGH"[n % 8..][..1]}'>"
  }))
}

fn Shop.bought_in(self, order: Int) -> List<Int> {
  List.filled_by(1 + order % 3, at => (7 * order + at) % @size)
}

fn Shop.orders(self) -> Text {
  list(List.filled_by(@size, order => {
    lines = @bought_in(order).map(n => "<'sku':'S{n}','qty':{1 + n % 5}>")
    "<'id':{9_000 + order},'lines':{list(lines)}>"
  }))
}

fn Shop.output(self) -> Text {
  list(List.filled_by(@size, order => {
    items = @bought_in(order).map(n => {
      if @wants_names { "<'sku':'S{n}','name':'{name(n)}'>" } else { "<'sku':'S{n}'>" }
    })

    "<'order':{9_000 + order},'items':{list(items)}>"
  }))
}

fn Shop.examples(self) -> List<Example> {
  [example("<'orders':{@orders()},'products':{@products()}>", @output())]
}

fn main() {
  check("3,000 orders", Shop { size: 3_000, wants_names: false }.examples(), 1s, [
    `[for item in input.orders: {order: item.id, items: [for item2 in item.lines: {sku: item2.sku}]}]`,
  ])

  check("1,000 orders with names", Shop { size: 1_000, wants_names: true }.examples(), 7s, [
    "[*].items[*].name seen_once",
  ])
}
