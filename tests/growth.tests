// What's learned mustn't grow much faster than the examples do.

import random { Rng }
import remap { Example, Learned, Mapping, Value }
import ./drawing { number }
import ./exports { Export, Layout }
import ./helpers { gaps, learn, report }
import ./shorthand { example, line_of }

fn record(fields: [(Str, Value)]) -> Value {
  Value.of_fields(Map.of(fields, ((name, value)) => (Text(name), value)))
}

fn readings(count: Int, edit rng: Rng) -> Value {
  Value.of_list(List.filled_by(count, _ => number(rng.below(3))))
}

// Counts the parts of all the rivals, which is what their memory goes by.
fn Learned.bulk(self) -> Int {
  @doubts.sum(doubt => doubt.rivals.sum(rival => rival.size()))
}

test "copying one series of readings beside another doesn't take the cube of their length" {
  var rng = random.new(1)
  examples = List.filled_by(2, _ => {
    wind = readings(100, edit rng)
    Example { input: record([("wind", wind), ("rain", readings(100, edit rng))]), output: wind }
  })

  learned = remap.learn(examples)
  expect "{learned.mapping}" == "input.wind"
  expect learned.bulk() <= 100 * 100
}

// Something wide, whose parts have so few values that each could be many of another one's.
type Wide = series | fields | nested_fields

fn Wide.random_value(self, width: Int, edit rng: Rng) -> Value {
  if self == :series { return readings(width, edit rng) }
  Value.of_fields(Map.of_pairs(List.filled_by(width, at => {
    reading = number(rng.below(2))
    ("f{at}", if self == :fields { reading } else { record([("v", reading)]) })
  })))
}

type Setting = alone | optional | in_twin_lists

// The output copies one wide value, and the input has another.
fn Setting.examples(self, wide: Wide, width: Int) -> List<Example> {
  var rng = random.new(1)
  var examples = List.filled_by(2, _ => {
    wanted = wide.random_value(width, edit rng)
    input = record([("a", wanted), ("b", wide.random_value(width, edit rng))])
    output = record([("v", wanted)])
    if self != :in_twin_lists { return Example { input, output } }
    items = Value.of_list([input])
    Example { input: record([("xs", items), ("ys", items)]), output: Value.of_list([output]) }
  })

  if self == :optional {
    examples.push(Example { input: record([]), output: record([]) })
  }

  examples
}

test "twice the width makes about four times the rivals' bulk, and not eight" {
  wide = each(Wide.all)
  setting = each(Setting.all)
  narrow = remap.learn(setting.examples(wide, 60)).bulk()
  expect 0 < narrow and remap.learn(setting.examples(wide, 120)).bulk() <= 5 * narrow
}

const pairs = Export { rows: 1_000, orders: 500 }

test "1,000 lines are grouped under 500 names in good time" {
  expect "{remap.learn([example(pairs.input(), pairs.output(:keyed))]).mapping}"
    == Layout.keyed.mapping()
}

// The test's own time limit is the check. A refusal takes a few seconds, and cubic time takes
// minutes.
test "many small groups are learned or refused in good time, however they're laid out" {
  layout = each(Layout.all)
  expect remap.learn([example(pairs.input(), pairs.output(layout))]) succeeds

  unrelated = pairs.output(layout, initial: "t")
  expect gaps([line_of(pairs.input(), unrelated)])[0].ends_with("[*] seen_once")
}

test "3,000 rows are grouped into 1,000 orders, with no doubt" {
  has_third = each(false, true)
  layout = each(Layout.keyed, :listed)
  large = Export { rows: 3_000, orders: 1_000 }
  input = large.input_with(n => if has_third { ",'qty':{n % 7}" } else { "" })
  expect report([line_of(input, large.output(layout))]) == [layout.mapping()]
}

// Returns the most fields or positions that any one part of the mapping has.
fn widest(mapping: Mapping) -> Int {
  match mapping {
    :record(fields) => max(fields.size, fields.map(field => widest(field.mapping)).max() else 0)
    :list(items) => max(items.size, items.map(item => widest(item)).max() else 0)
    :for_each(_, body) => widest(body)
    :source(_) | :converted(_, _) | :constant(_) | :join(_) => 0
  }
}

// Where the groups are in the examples.
type Around = alone | in_a_field | in_a_loop | optional | with_other_skus | beside_a_copy

fn Around.lines(self, input: Str, output: Str) -> List<Text> {
  line = line_of(input, output)
  match self {
    :alone => [line]
    :in_a_field => [line_of(input, "<'all':{output}>")]
    :in_a_loop => [line_of("[{input}]", "[{output}]")]
    :optional => [line_of(input, "<'all':{output}>"), `{} -> {}`]
    :with_other_skus => [line, line.replace("s1", "t1")]
    :beside_a_copy => [line_of("<'export':{input},'done':[{output}]>", "[{output}]")]
  }
}

test "a rival has a field or a position for each group just if there are at most 50" (
  seed: u64,
  around: Around,
  is_keyed: Bool,
) {
  var rng = random.new(seed)
  orders = [3 + rng.below(47), 50, 51, 52 + rng.below(30)][rng.below(4)]
  drawn = Export { rows: 2 * orders + rng.below(orders), orders }
  layout: Layout = if is_keyed { :keyed } else { :listed }
  learned = learn(around.lines(drawn.input(), drawn.output(layout)))

  // Each fixed field or position has a filter. A copy is spelled out however wide it is.
  fixed = learned.rivals().filter(rival => "{rival}".contains(" where "))
  expect fixed.all(rival => widest(rival) == orders)
  expect fixed.is_empty() == (orders > 50)
}
