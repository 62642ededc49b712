// Teaches the package to make documents from random orders. Each kind is written here by hand.

import random
import remap { Example, Value }
import ./shorthand { list, record, value_of }

data Line { sku: Text, kind: Text, qty: Int, gift: Bool }
data Order { id: Int, first: Text, last: Text, login: Text, nick: Text?, lines: List<Line> }

// There are few values, so that wrong mappings often fit the first examples.
fn random_order(edit rng: random.Rng) -> Order {
  first = "n{rng.below(3)}"
  var lines = List<Line>()
  for _ in 0..rng.below(6) {
    lines.push(Line {
      sku: "s{rng.below(20)}",
      kind: "k{rng.below(3)}",
      qty: rng.below(10),
      gift: rng.below(2) == 0,
    })
  }

  Order {
    id: rng.below(10),
    first,
    last: "n{rng.below(3)}",
    login: if rng.below(4) == 0 { "other" } else { first },
    nick: if rng.below(3) == 0 { none } else { "n{rng.below(3)}" },
    lines,
  }
}

fn Order.input(self) -> Value {
  lines = list(
    @lines.map(
      line => "<'sku':'{line.sku}','kind':'{line.kind}','qty':{line.qty},'gift':{line.gift}>"
    )
  )
  nick = if @nick is some(name) { ",'nick':'{name}'" } else { "" }
  value_of(
    "<'id':{@id},'by':<'login':'{@login}','first':'{@first}','last':'{@last}'{nick}>,'lines':{lines}>"
  )
}

type Document =
  | card
  | optional
  | labels
  | gifts
  | one_kind
  | large
  | grouped
  | keyed
  | keyed_gifts
  | kinds

fn Document.output(self, order: Order) -> Value {
  value_of(match self {
    :card =>
      "<'v':2,'who':<'name':'{order.last}, {order.first}'>,'pair':['{order.first}',{order.id}]>"
    :optional => if order.nick is some(nick) { "<'alias':'{nick}'>" } else { "<>" }
    :labels => list(order.lines.map(line => "<'label':'No. {order.id}/{line.sku}','n':{line.qty}>"))
    :gifts => skus(order.lines.filter(line => line.gift))
    :one_kind => skus(order.lines.filter(line => line.kind == "k1"))
    :large => skus(order.lines.filter(line => line.qty >= 5))
    :grouped =>
      list(by_kind(order.lines).map((kind, lines) => "<'kind':'{kind}','skus':{skus(lines)}>"))
    :keyed => keyed(order.lines)
    :keyed_gifts => keyed(order.lines.filter(line => line.gift))
    :kinds => list(by_kind(order.lines).map((kind, _) => "'{kind}'"))
  })
}

fn skus(lines: [Line]) -> Text { list(lines.map(line => "'{line.sku}'")) }

fn by_kind(lines: [Line]) -> Map<Text, List<Line>> {
  var groups = Map<Text, List<Line>>()
  for line in lines { groups.get_or_insert(line.kind, []).push(line) }
  groups
}

fn keyed(lines: [Line]) -> Text {
  record(by_kind(lines).map((kind, members) => "'{kind}':{skus(members)}"))
}

fn Document.example(self, order: Order) -> Example {
  Example { input: order.input(), output: @output(order) }
}

// Between them, these show each filter dropping something, and each grouping merging something.
fn first_orders() -> List<Order> {
  lines: List<Line> = [
    Line { sku: "s1", kind: "k1", qty: 8, gift: true },
    Line { sku: "s2", kind: "k0", qty: 1, gift: false },
    Line { sku: "s3", kind: "k1", qty: 9, gift: true },
    Line { sku: "s4", kind: "k0", qty: 2, gift: false },
  ]

  [
    Order { id: 1, first: "n0", last: "n0", login: "n0", nick: "n0", lines },
    Order { id: 8, first: "n0", last: "n1", login: "n0", nick: none, lines: lines[..1] },
  ]
}

test "answering the questions leads to a mapping that's right on every input offered" (
  seed: u64,
  document: Document,
) {
  var rng = random.new(seed), orders = List<Order>()
  for _ in 0..20 { orders.push(random_order(edit rng)) }
  inputs = orders.map(order => order.input())

  var examples = first_orders().map(order => document.example(order))
  var learned = remap.learn(examples)
  while learned.question(inputs) is some(question) {
    expect not examples.any(example => example.input == inputs[question.index])
    examples.push(document.example(orders[question.index]))
    learned = remap.learn(examples)
  }

  for order in orders {
    expect learned.mapping.run(order.input()) == document.output(order)
  }
}

fn output_of(mapping: remap.Mapping, input: Value) -> Value? {
  mapping.run(input) catch _ { none }
}

test "rivals fit the examples, and an input is asked about just if whole rivals disagree on it" (
  seed: u64,
  document: Document,
) {
  var rng = random.new(seed), examples = List<Example>()
  for _ in 0..1 + rng.below(3) { examples.push(document.example(random_order(edit rng))) }

  // So few examples may not back a constant or a filter.
  learned = remap.learn(examples) catch e {
    expect e is :unexplained(gaps) and gaps.all(gap => gap.reason == :seen_once)
    return
  }

  rivals = learned.rivals()
  for rival in rivals {
    for example in examples { expect rival.run(example.input) == example.output }
  }

  for _ in 0..5 {
    var input = random_order(edit rng).input().tree()
    _ = input.remove(["id", "by", "lines", "", ""][rng.below(5)])
    value = Value.of_tree(input)
    disagree = rivals.any(rival => output_of(rival, value) != output_of(learned.mapping, value))
    expect (learned.question([value]) is not none) == disagree
  }
}

fn with_field(record: Value, name: Str, value: Value) -> Value {
  var tree = record.tree()
  _ = tree.put(name, value.tree())
  Value.of_tree(tree)
}

test "an output that has nothing to do with the inputs is named, alone" (
  seed: u64,
  document: Document,
) {
  var rng = random.new(seed), orders = first_orders()
  for _ in 0..rng.below(3) { orders.push(random_order(edit rng)) }

  var examples = List<Example>()
  for at, order in orders {
    output =
      with_field(value_of("<'secret':'{"wxyz"[at..at + 1]}'>"), "rest", document.output(order))
    examples.push(Example { input: order.input(), output })
  }

  expect remap.learn(examples) fails :unexplained([
    remap.Gap { path: remap.Path { steps: [:field("secret")] }, reason: :no_mapping },
  ])
}

test "a twin of a source that the mapping reads is always reported" (
  seed: u64,
  document: Document,
) {
  var rng = random.new(seed), orders = first_orders()
  for _ in 0..rng.below(3) { orders.push(random_order(edit rng)) }

  examples = orders.map(order => Example {
    input: with_field(with_field(value_of("<>"), "left", order.input()), "right", order.input()),
    output: document.output(order),
  })

  learned = remap.learn(examples)
  expect "{learned.mapping}".contains("input.left")
  expect learned.rivals().any(rival => "{rival}".contains("input.right"))
}

test "each kind of document is learned from an order of 1,000 lines" {
  var rng = random.new(7), orders = first_orders()
  while orders[0].lines.size < 1_000 { orders[0].lines.append(random_order(edit rng).lines) }

  document = each(Document.all)
  learned = remap.learn(orders.map(order => document.example(order)))
  expect learned.mapping.run(orders[0].input()) == document.output(orders[0])
}
