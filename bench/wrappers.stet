// Times learning to put a product in a message's one-item lists. Each product has three lists that
// the output never reads.

import remap { Example }
import ../tests/shorthand { example, list }
import ./timing { Miss, check, report, timed_report }

// Returns the wrappers' names, from the inside out.
fn names(depth: Int) -> List<Text> {
  List.filled_by(depth, at => ["items", "changes", "entry", "batch"][at % 4])
}

fn wrapped(inner: Str, depth: Int) -> Text {
  var text: Text = inner
  for name in names(depth) { text = "<'{name}':[{text}]>" }
  text
}

fn wrapped_mapping(inner: Str, depth: Int) -> Text {
  var text: Text = inner
  for name in names(depth) { text = "\{{name}: [{text}]}" }
  text
}

// What else each item of the lists has.
type Filler = nothing | a_text | a_list | shared_values

fn Filler.in_item(self, p: Int, n: Int) -> Text {
  match self {
    :nothing => ""
    :a_text => ",'note':'note {p} {n}'"
    :a_list => ",'more':{list(List.filled_by(1 + (p + n) % 3, at => "'m{p}x{at}'"))}"
    :shared_values => ",'unit':'kg','note':'','until':null"
  }
}

fn Filler.lists(self, p: Int) -> Text {
  prices = List.filled_by(40, n => "<'cur':'C{n}','cents':{1_000 * p + n}{@in_item(p, n)}>")
  titles = List.filled_by(30, n => "<'lang':'L{n}','text':'title {p} {n}'{@in_item(p, n)}>")
  stock = List.filled_by(25, n => "<'shop':'W{n}','left':{5_000 * p + n}{@in_item(p, n)}>")
  ",'prices':{list(prices)},'titles':{list(titles)},'stock':{list(stock)}"
}

// What else the message has.
type Extra = nothing | a_twin | conversions | an_option | a_loop | a_table | a_gap

// Returns what that adds to product `p`'s input, and to its output.
fn Extra.fields(self, p: Int) -> (Text, Text) {
  match self {
    :a_twin => (",'code':'S{p}'", "")
    :conversions => ("", ",'loud':'THING {p}','both':'S{p}/Thing {p}','v':'two'")
    :an_option if p > 1 => (",'nick':'nick {p}'", ",'alias':'nick {p}'")
    :a_loop => {
      tags = List.filled_by(p + 1, at => "'t{p}{at}'")
      (",'tags':{list(tags)}", ",'labels':{list(tags.map(tag => "<'t':{tag}>"))}")
    }
    :a_table => (",'state':{p % 2}", ",'state':'{["off", "on"][p % 2]}'")
    :a_gap => ("", ",'total':{777 + 37 * p}")
    :nothing | :an_option => ("", "")
  }
}

// The products have no lists if `filler` is none.
fn products(depth: Int, extra: Extra, filler: Filler?) -> List<Example> {
  List.filled_by(if extra == :a_table { 4 } else { 2 }, at => {
    p = at + 1
    (given, wanted) = extra.fields(p)
    lists = filler.map(each => each.lists(p)) else ""
    example(
      "<'sku':'S{p}','name':'Thing {p}'{lists}{given}>",
      wrapped("<'id':'S{p}','label':'Thing {p}'{wanted}>", depth),
    )
  })
}

fn main() {
  for depth in [3, 4, 10] {
    mapping = wrapped_mapping(`{id: input.sku, label: input.name}`, depth)
    check("{depth} wrappers", products(depth, :nothing, Filler.nothing), 1s, [mapping])

    id = names(depth).reversed().map(name => ".{name}[0]").join("") + ".id"
    doubt = "{id} is input.sku, but could be input.code"
    check("the same with a code", products(depth, :a_twin, Filler.nothing), 1s, [mapping, doubt])
  }

  // Lists that aren't read change nothing, except that a gap may call a wrapper's entry `[*]`.
  for extra in Extra.all {
    without = report(products(3, extra, none))
    for filler in Filler.all {
      var found = timed_report("{extra.name}, {filler.name}", products(3, extra, filler), 1s)
      if extra == :a_gap { found = found.map(gap => gap.replace("[*]", "[0]")) }
      if found != without { fail Miss.wrong_answer(found) }
    }
  }
}
