// Draws a shape for the inputs, records of that shape, and a mapping that reads them.

import json
import random { Rng }
import remap {
  Example, Field, Filter, Grouping, Loop, Mapping, Path, Piece, Row, Source, Split, Step,
  TextConversion, Value,
}
import ./model

// There are few values of each kind, so that wrong mappings often fit the first examples.
type Kind = word | label | number | flag | stamp | digits | price | code

// Only the other kinds are converted on their way to the output.
const plain_kinds: List<Kind> = [:word, :label, :number, :flag]

pub type Shape = scalar(Kind) | record(List<Slot>) | list(Shape) | row(List<Kind>)

pub data Slot { name: Text, shape: Shape, is_optional: Bool }

fn pick<T: Copy>(choices: [T], edit rng: Rng) -> T { choices[rng.below(choices.size)] }

pub fn number(n: Int) -> Value { :number(json.Number.from_int(n)) }

fn random_record_shape(kinds: [Kind], edit rng: Rng, depth: Int) -> Shape {
  var slots = List<Slot>()
  for name in ["a", "b", "c", "d"].first_items(2 + rng.below(3)) {
    shape: Shape = match if depth == 0 { 9 } else { rng.below(10) } {
      0 => random_record_shape(kinds, edit rng, depth - 1)
      1 => :row([pick(kinds, edit rng), pick(kinds, edit rng)])
      2 => :list(:scalar(pick(kinds, edit rng)))
      3 => :list(random_record_shape(kinds, edit rng, depth - 1))
      else => :scalar(pick(kinds, edit rng))
    }

    slots.push(Slot { name, shape, is_optional: rng.below(6) == 0 })
  }

  // Most of what's hard to learn takes a list of records.
  if depth == 2 {
    slots.push(Slot {
      name: "e",
      shape: :list(random_record_shape(kinds, edit rng, 1)),
      is_optional: false,
    })
  }

  :record(slots)
}

fn Kind.random_value(self, edit rng: Rng) -> Value {
  match self {
    :word => :text("w{rng.below(30)}")
    :label => :text("k{rng.below(3)}")
    :number => number(rng.below(10))
    :flag => :bool(rng.below(2) == 0)
    :stamp => :text("a{rng.below(3)}-Ü{rng.below(10)}")
    :digits => :text("{rng.below(10)}.50")
    :price if rng.below(4) == 0 => number(rng.below(10))
    :price => :text("{rng.below(10)}{pick(["", ".00", ".50", ".25"], edit rng)}")
    :code => :text("c{rng.below(3)}")
  }
}

pub fn Shape.random_value(self, edit rng: Rng) -> Value {
  match self {
    :scalar(kind) => kind.random_value(edit rng)
    :row(kinds) => Value.of_list(kinds.map(kind => kind.random_value(edit rng)))
    :list(item) => Value.of_list(List.filled_by(rng.below(5), _ => item.random_value(edit rng)))
    :record(slots) => {
      var fields = Map<Text, Value>()
      for slot in slots {
        if slot.is_optional and rng.below(3) == 0 { continue }
        fields[slot.name] = slot.shape.random_value(edit rng)
      }

      Value.of_fields(fields)
    }
  }
}

// Something that a mapping can read. `is_optional` says that some records lack it.
data Readable { source: Source, shape: Shape, is_optional: Bool = false }

fn Readable.then(self, step: Step, shape: Shape, is_optional: Bool) -> Readable {
  Readable { source: Source { ..@source, path: @source.path.then(step) }, shape, is_optional }
}

// Returns this and its parts, other than the parts of what may be missing.
fn Readable.parts(self) -> List<Readable> {
  var found: List<Readable> = [self]
  if @is_optional { return found }
  match @shape {
    :record(slots) => for slot in slots {
      found.append(@then(:field(slot.name), slot.shape, slot.is_optional).parts())
    }
    :row(kinds) => for at, kind in kinds { found.push(@then(:index(at), :scalar(kind), false)) }
    else => {}
  }

  found
}

// Prefers what comes last, which belongs to the innermost loop.
fn pick_readable(among: [Readable], edit rng: Rng) -> Readable {
  among[max(rng.below(among.size), rng.below(among.size))]
}

fn random_text_conversion(edit rng: Rng) -> TextConversion {
  match rng.below(4) {
    0 => :upper
    1 => :lower
    else => :part(Split { cut: '-', nth: 1 + rng.below(2), count: 2 })
  }
}

// Returns a copy, or else a conversion that suits the kind.
fn Readable.random_reading(self, edit rng: Rng) -> Mapping {
  match @shape {
    :scalar(:stamp) => :converted(@source, random_text_conversion(edit rng))
    :scalar(:digits) => :converted(@source, :number)
    :scalar(:price) => :converted(@source, :amount)
    :scalar(:code) => {
      results: List<Value> = [:text("on"), :null, pick([Value.null, number(7)], edit rng)]
      :converted(@source, :lookup(List.filled_by(3, at => Row {
        code: :text("c{at}"),
        result: results[at],
      })))
    }
    else => :source(@source)
  }
}

fn Readable.random_piece(self, edit rng: Rng) -> Piece {
  if @shape is :scalar(:stamp) {
    :converted(@source, random_text_conversion(edit rng))
  } else {
    :source(@source)
  }
}

fn random_mapping(readables: [Readable], depth: Int, edit rng: Rng) -> Mapping {
  sure = readables.filter(each => not each.is_optional)
  spellable = sure.filter(each => each.shape is :scalar(kind) and kind != :flag)
  lists = sure.filter(each => each.shape is :list(_))
  match rng.below(if depth == 0 { 6 } else { 16 }) {
    0 => :constant(pick([Value.text("v"), number(2), Value.null], edit rng))
    1 | 2 if not spellable.is_empty() => {
      var pieces: List<Piece> = [pick_readable(spellable, edit rng).random_piece(edit rng)]
      pieces.push(:literal(pick(["-", ", ", " of ", " $"], edit rng)))
      if rng.below(3) > 0 {
        pieces.push(pick_readable(spellable, edit rng).random_piece(edit rng))
      }

      :join(pieces)
    }
    6 => :list(List.filled_by(2, _ => random_mapping(readables, 0, edit rng)))
    7..=9 => random_record(readables, depth, edit rng)
    10..=15 if not lists.is_empty() =>
      random_loop(pick_readable(lists, edit rng), readables, depth, edit rng)
    else => pick_readable(sure, edit rng).random_reading(edit rng)
  }
}

fn random_record(readables: [Readable], depth: Int, edit rng: Rng) -> Mapping {
  var fields = List<Field>()
  for name in ["x", "y", "z"].first_items(1 + rng.below(3)) {
    fields.push(Field { name, mapping: random_mapping(readables, depth - 1, edit rng) })
  }

  optional = readables.filter(each => each.is_optional)
  if not optional.is_empty() and rng.below(2) == 0 {
    only = Readable { ..pick_readable(optional, edit rng), is_optional: false }
    mapping = match only.shape {
      :list(_) => random_loop(only, readables, depth, edit rng)
      :scalar(kind) if kind != :flag and rng.below(2) == 0 =>
        :join([:literal("#"), only.random_piece(edit rng)])
      _ if rng.below(2) == 0 => :record([
        Field { name: "x", mapping: only.random_reading(edit rng) },
        Field { name: "y", mapping: :constant(number(2)) },
      ])
      else => only.random_reading(edit rng)
    }

    fields.push(Field { name: "maybe", mapping, is_optional: true })
  }

  :record(fields)
}

fn random_loop(list: Readable, readables: [Readable], depth: Int, edit rng: Rng) -> Mapping {
  :list(shape) = list.shape else panic("a loop is over a list")
  item = Readable { source: Source { name: "item{depth}" }, shape }
  columns = item.parts().filter(each => each.shape is :scalar(_))
  var head = Loop { name: item.source.name, over: list.source }
  if not columns.is_empty() and rng.below(2) == 0 {
    head.filter = random_filter(pick(columns, edit rng), edit rng)
  }

  // No loop is over a list that a loop around it is already walking.
  var inner = readables.filter(each => not each.source.holds(list.source))
  keys = columns.filter(each => not each.is_optional and each.shape is :scalar(:label | :number))
  if keys.is_empty() or rng.below(2) == 0 {
    inner.append(item.parts())
    return :for_each(head, random_mapping(inner, max(depth - 1, 0), edit rng))
  }

  key = pick(keys, edit rng)
  members = Readable { source: Source { name: "members{depth}" }, shape: list.shape }
  head.grouping = Grouping {
    key: key.source.path,
    members: members.source.name,
    is_keyed: rng.below(2) == 0,
  }

  inner.extend([key, members])
  :for_each(head, random_mapping(inner, max(depth - 1, 0), edit rng))
}

fn random_filter(column: Readable, edit rng: Rng) -> Filter {
  test: remap.Test = match column.shape {
    _ if column.is_optional and rng.below(2) == 0 => pick([remap.Test.present, :absent], edit rng)
    :scalar(:flag) => :equal(:bool(rng.below(2) == 0))
    :scalar(:number) => :compare(pick(remap.Comparison.all, edit rng), json.Number.from_int(4))
    :scalar(:label) if rng.below(2) == 0 => :equal(:text("k1"))
    :scalar(:label) => :not_equal(:text("k1"))
    else => :not_equal(:text("w1"))
  }

  // Every item has a column that isn't optional, so a filter on it can be of either kind.
  Filter { path: column.source.path, test, is_strict: not column.is_optional and rng.below(2) == 0 }
}

// A mapping that someone might want, and the shape of the records that it's for.
pub data Task { shape: Shape, mapping: Mapping }

pub fn random_task(edit rng: Rng, converts: Bool = false) -> Task {
  kinds: List<Kind> = if converts { Kind.all } else { plain_kinds }
  shape = random_record_shape(kinds, edit rng, 2)
  readables = Readable { source: Source {}, shape }.parts()
  Task { shape, mapping: random_mapping(readables, 3, edit rng) }
}

// Draws a list of fixed length whose entries are loops, which are likely to be over the same list.
pub fn random_task_of_loops(edit rng: Rng) -> Task {
  item = random_record_shape(plain_kinds, edit rng, 0)
  shape = Shape.record([Slot { name: "e", shape: :list(item), is_optional: false }])
  readables = Readable { source: Source {}, shape }.parts()
  loops = List.filled_by(1 + rng.below(2), _ => random_loop(readables[1], readables, 1, edit rng))
  Task { shape, mapping: :list(loops) }
}

pub fn Task.example(self, input: Value) -> Example {
  output = model.output_of(@mapping, input) else panic("a task's mapping fits its shape")
  Example { input, output }
}

pub fn Task.random_examples(self, count: Int, edit rng: Rng) -> List<Example> {
  List.filled_by(count, _ => @example(@shape.random_value(edit rng)))
}

// Returns the value with a few parts missing, of the wrong kind, or spelled in another way.
pub fn damaged(value: Value, edit rng: Rng) -> Value {
  if rng.below(25) == 0 {
    odd = [`null`, `"4"`, `true`, `4.5`, `[]`, `[1]`, `[1.0]`, `{}`]
    return Value.parse(pick(odd, edit rng)) catch _ { panic("it's JSON") }
  }

  match value {
    :number(own) if rng.below(4) == 0 => {
      longer = own.source + if own.source.contains(".") { "0" } else { ".0" }
      Value.parse(longer) catch _ { panic("the number has no exponent") }
    }
    :list(items) => Value.of_list(items.filter_map(item => {
      if rng.below(15) == 0 { none } else { damaged(item, edit rng) }
    }))
    :record(fields) => {
      var kept = Map<Text, Value>()
      for name, part in fields.value {
        if rng.below(15) > 0 { kept[name] = damaged(part, edit rng) }
      }

      Value.of_fields(kept)
    }
    else => value
  }
}

// Returns a value of any shape, with so few names and values that much fits by chance.
pub fn random_value(edit rng: Rng, depth: Int) -> Value {
  scalars = [`null`, `true`, `false`, `0`, `1`, `1.0`, `2`, `""`, `"a"`, `"b"`, `"a-1"`, `"é"`]
  match if depth == 0 { 0 } else { rng.below(4) } {
    0 => Value.parse(scalars[rng.below(scalars.size)]) catch _ { panic("it's JSON") }
    1 => {
      var items = List<Value>()
      for _ in 0..rng.below(4) { items.push(random_value(edit rng, depth - 1)) }
      Value.of_list(items)
    }
    else => {
      var fields = Map<Text, Value>()
      for name in ["a", "b", "1"] {
        if rng.below(3) > 0 { fields[name] = random_value(edit rng, depth - 1) }
      }

      Value.of_fields(fields)
    }
  }
}

// Returns the value with some parts dropped, and a few replaced.
pub fn mangled(value: Value, edit rng: Rng) -> Value {
  if rng.below(12) == 0 { return random_value(edit rng, 1) }
  match value {
    :list(items) => Value.of_list(items.filter_map(item => if rng.below(4) == 0 {
      none
    } else {
      mangled(item, edit rng)
    }))
    :record(fields) => {
      var kept = Map<Text, Value>()
      for name, part in fields.value {
        if rng.below(8) > 0 { kept[name] = mangled(part, edit rng) }
      }

      Value.of_fields(kept)
    }
    else => value
  }
}
