// Times learning from an export that has its products beside its orders.

import remap { Example }
import ../tests/shorthand { example, list }
import ./timing { check }

// If every order has as many lines, their count doesn't rule out a loop over the products. There
// are as many shelves as `eight` has lines.
type Lines = one_to_three | one | two | eight

// Which name the products are read by: the input's, of one or of two examples, or a loop's item's.
type Setting = one_example | two_examples | in_a_loop

data Shop {
  size: Int,
  wants_names: Bool,
  lines: Lines = :one_to_three,
  setting: Setting = :one_example,
}

fn name(product: Int) -> Text { "Thing {7_919 * product % 100_003}" }

fn Shop.products(self) -> Text {
  list(List.filled_by(@size, n => {
    "<'sku':'S{n}','name':'{name(n)}','cents':{100 + 7 * n},'shelf':'{"ABCDEFGH"[n % 8..][..1]}'>"
  }))
}

fn Shop.bought_in(self, order: Int) -> List<Int> {
  count = match @lines {
    :one_to_three => 1 + order % 3
    :one => 1
    :two => 2
    :eight => 8
  }

  List.filled_by(count, at => (7 * order + at) % @size)
}

fn Shop.input(self, orders: [Int]) -> Text {
  written = orders.map(order => {
    lines = @bought_in(order).map(n => "<'sku':'S{n}','qty':{1 + n % 5}>")
    "<'id':{9_000 + order},'lines':{list(lines)}>"
  })

  "<'orders':{list(written)},'products':{@products()}>"
}

fn Shop.output(self, orders: [Int]) -> Text {
  list(orders.map(order => {
    items = @bought_in(order).map(n => {
      if @wants_names { "<'sku':'S{n}','name':'{name(n)}'>" } else { "<'sku':'S{n}'>" }
    })

    "<'order':{9_000 + order},'items':{list(items)}>"
  }))
}

fn Shop.examples(self) -> List<Example> {
  all = List.filled_by(@size, order => order)
  match @setting {
    :one_example => [example(@input(all), @output(all))]
    :two_examples => [all[..20], all[20..]].map(own => example(@input(own), @output(own)))
    :in_a_loop => [example("[{@input(all)}]", "[<'all':{@output(all)}>]")]
  }
}

fn Shop.expected(self) -> Text {
  match (@wants_names, @setting) {
    (true, :in_a_loop) => "[*].all[*].items[*].name seen_once"
    (true, :one_example) => "[*].items[*].name seen_once"
    (true, :two_examples) => "[*].items[*].name no_mapping"
    (false, :in_a_loop) => `[for item in input: {all: [for item2 in item.orders: {order: item2.id, items: [for item3 in item2.lines: {sku: item3.sku}]}]}]`
    (false, _) => `[for item in input.orders: {order: item.id, items: [for item2 in item.lines: {sku: item2.sku}]}]`
  }
}

fn main() {
  for lines in Lines.all {
    for setting in Setting.all {
      // Orders of eight have four times the lines.
      scale = if lines == :eight { 500 } else { 1_000 }
      mapped = Shop { size: 3 * scale, wants_names: false, lines, setting }
      check("{lines.name}, {setting.name}", mapped.examples(), 1s, [mapped.expected()])

      // README.md says why this one is slower.
      if lines == :one { continue }
      named = Shop { size: scale, wants_names: true, lines, setting }
      check("the same with names", named.examples(), 7s, [named.expected()])
    }
  }
}
