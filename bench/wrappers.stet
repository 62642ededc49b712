// Times learning to put a product in a message's one-item lists. Each product has three lists that
// the output never reads.

import remap { Example }
import ./timing { check, example, list }

const wrappers: List<Text> = ["items", "changes", "entry", "batch"]

fn wrapped(inner: Str, depth: Int) -> Text {
  var text: Text = inner
  for name in wrappers.first_items(depth) { text = "<'{name}':[{text}]>" }
  text
}

fn wrapped_mapping(inner: Str, depth: Int) -> Text {
  var text: Text = inner
  for name in wrappers.first_items(depth) { text = "\{{name}: [{text}]}" }
  text
}

fn unread_lists(p: Int) -> Text {
  prices = List.filled_by(40, n => "<'cur':'C{n}','cents':{1_000 * p + n}>")
  titles = List.filled_by(30, n => "<'lang':'L{n}','text':'title {p} {n}'>")
  stock = List.filled_by(25, n => "<'shop':'W{n}','left':{5_000 * p + n}>")
  "'prices':{list(prices)},'titles':{list(titles)},'stock':{list(stock)}"
}

fn products(depth: Int, has_code: Bool) -> List<Example> {
  [1, 2].map(p => {
    code = if has_code { ",'code':'S{p}'" } else { "" }
    example(
      "<'sku':'S{p}','name':'Thing {p}',{unread_lists(p)}{code}>",
      wrapped("<'id':'S{p}','label':'Thing {p}'>", depth),
    )
  })
}

fn main() {
  for depth in [3, 4] {
    mapping = wrapped_mapping(`{id: input.sku, label: input.name}`, depth)
    check("{depth} wrappers", products(depth, has_code: false), 1s, [mapping])

    id = wrappers.first_items(depth).reversed().map(name => ".{name}[0]").join("") + ".id"
    doubt = "{id} is input.sku, but could be input.code"
    check("the same with a code", products(depth, has_code: true), 1s, [mapping, doubt])
  }
}
