// Times learning to group one export of 3,000 rows into 1,000 orders, in each layout and with
// several kinds of third column. It fails as soon as one takes a second.

import ../tests/exports { Export, Layout }
import ../tests/shorthand { example }
import ./timing { Miss, timed_mapping }

type Column = no_column | quantity | flag | price | customer | serial

fn Column.in_row(self, n: Int) -> Text {
  match self {
    :no_column => ""
    :quantity => ",'qty':{n % 7}"
    :flag => ",'paid':{n % 3 == 0}"
    :price => ",'price':{n * 7_919 % 1_499}.5"
    :customer => ",'customer':'c{n % 1_000}'"
    :serial => ",'serial':{n}"
  }
}

fn main() {
  orders = Export { rows: 3_000, orders: 1_000 }
  for layout in Layout.all {
    for column in Column.all {
      given = example(orders.input_with(n => column.in_row(n)), orders.output(layout))
      found = timed_mapping("{layout.name}, {column.name}", [given], 1s)
      if found != layout.mapping() { fail Miss.wrong_answer([found]) }
    }
  }
}
