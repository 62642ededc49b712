// Times learning to group one export of 3,000 rows into 1,000 orders, in each layout and with
// several kinds of third column. It fails as soon as one takes a second.

import remap { Example }

type Layout = keyed | bare_lists | records
type Column = no_column | quantity | flag | price | customer | serial

// Returns what row `n` has after its order and its sku.
fn Column.in_row(self, n: Int) -> Text {
  match self {
    :no_column => ""
    :quantity => ", \"qty\": {n % 7}"
    :flag => ", \"paid\": {n % 3 == 0}"
    :price => ", \"price\": {n * 7_919 % 1_499}.5"
    :customer => ", \"customer\": \"c{n % 1_000}\""
    :serial => ", \"serial\": {n}"
  }
}

fn export_of(layout: Layout, column: Column) -> Example {
  rows = List.filled_by(3_000, n => {
    "\{\"order\": \"o{n % 1_000}\", \"sku\": \"s{n}\"{column.in_row(n)}}"
  })

  entries = List.filled_by(1_000, order => {
    skus = "[\"s{order}\", \"s{order + 1_000}\", \"s{order + 2_000}\"]"
    match layout {
      :keyed => "\"o{order}\": {skus}"
      :bare_lists => skus
      :records => "\{\"order\": \"o{order}\", \"skus\": {skus}}"
    }
  })

  output = if layout == :keyed { "\{{entries.join(",")}}" } else { "[{entries.join(",")}]" }
  Example.parse("\{\"rows\": [{rows.join(",")}]}", output)
}

fn main() -> u8 {
  for layout in Layout.all {
    for column in Column.all {
      example = export_of(layout, column)
      start = Clock.monotonic()
      _ = remap.learn([example])
      time = Clock.monotonic() - start
      Console.print("{layout.name}, {column.name}: {time}")
      if time >= 1s { return 1 }
    }
  }

  0
}
