// An export of rows that are dealt out to orders in turn, and its skus grouped by order. It's
// written in shorthand, for the tests and for bench/.

import ./shorthand { list, record }

pub data Export { rows: Int, orders: Int }

pub type Layout = keyed | listed | labeled

// `more` returns what row `n` has after its order and its sku.
pub fn Export.input_with(self, more: fn(Int) -> Text) -> Text {
  rows = List.filled_by(@rows, n => "<'order':'o{n % @orders}','sku':'s{n}'{more(n)}>")
  "<'rows':{list(rows)}>"
}

pub fn Export.input(self) -> Text { @input_with(_ => "") }

// With another `initial`, the skus have nothing to do with the input's.
pub fn Export.output(self, layout: Layout, initial: Str = "s") -> Text {
  entries = List.filled_by(@orders, order => {
    count = (@rows - order).ceil_div(@orders)
    skus = list(List.filled_by(count, row => "'{initial}{row * @orders + order}'"))
    match layout {
      :keyed => "'o{order}':{skus}"
      :listed => skus
      :labeled => "<'order':'o{order}','skus':{skus}>"
    }
  })

  if layout == :keyed { record(entries) } else { list(entries) }
}

// The mapping that turns any export's input into this layout.
pub fn Layout.mapping(self) -> Text {
  groups = "for group, members in input.rows by .order"
  skus = "[for item in members: item.sku]"
  match self {
    :keyed => "\{{groups}: {skus}}"
    :listed => "[{groups}: {skus}]"
    :labeled => "[{groups}: \{order: group.order, skus: {skus}}]"
  }
}
