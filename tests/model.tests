// A slow, plain way to run a mapping, written from README.md and NOTES.md. It calls nothing of the
// package's that reads a value, so the tests can judge `run` and `learn` by it.

import remap { Conversion, Filter, Loop, Mapping, Path, Problem, RunError, Source, Step, Value }
import unicode

// What a name stands for: one value, or the members of a group.
pub data Named { name: Text, values: List<Value> }

// Where a part of a mapping is run: the output that it makes, and what it can read.
pub data Place { output: List<Step> = [], names: List<Named> }

pub fn Place.at_top(input: Value) -> Place {
  Place { names: [Named { name: "input", values: [input] }] }
}

pub fn Place.inside(self, step: Step, names: List<Named> = []) -> Place {
  Place { output: @output + [step], names: @names + names }
}

fn Place.refusal(self, source: Source, problem: Problem) -> RunError {
  place = Source { name: source.name, path: source.path }
  RunError { output: Path { steps: @output }, source: place, problem }
}

pub fn run(mapping: Mapping, input: Value) -> Value fails RunError {
  Place.at_top(input).make(mapping)
}

pub fn output_of(mapping: Mapping, input: Value) -> Value? {
  run(mapping, input) catch _ { none }
}

pub fn Place.make(self, mapping: Mapping) -> Value fails RunError {
  var items = List<Value>(), fields = Map<Text, Value>()
  match mapping {
    :source(source) => @read(source)
    :converted(source, conversion) => @convert(source, conversion)
    :constant(value) => value
    :join(pieces) => :text(
      pieces
        .map(piece => match piece {
          :literal(text) => text
          :source(source) => spelled(@read(source)) else fail @refusal(source, :not_text)
          :converted(source, conversion) =>
            spelled(@convert(source, conversion)) else fail @refusal(source, :not_plain_text)
        })
        .join("")
    )
    :record(parts) => {
      for part in parts {
        if part.is_optional and @leaves_out(part.mapping) { continue }
        fields[part.name] = @inside(:field(part.name)).make(part.mapping)
      }

      Value.of_fields(fields)
    }
    :list(parts) => {
      for at, part in parts { items.push(@inside(:index(at)).make(part)) }
      Value.of_list(items)
    }
    :for_each(head, body) => {
      for entry in @entries(head) {
        made = entry.make(body)
        if entry.output.last() is some(:field(name)) {
          fields[name] = made
        } else {
          items.push(made)
        }
      }

      if head.grouping?.is_keyed == true { Value.of_fields(fields) } else { Value.of_list(items) }
    }
  }
}

fn Place.convert(self, source: Source, conversion: Conversion) -> Value fails RunError {
  value = @read(source)
  if conversion is :lookup(rows) {
    for row in rows {
      if is_same(row.code, value) { return row.result }
    }

    fail @refusal(source, :no_row)
  }

  if value == :null { return :null }
  if conversion == :amount {
    given = spelled(value) else fail @refusal(source, :not_text)
    if number_in(given) is none { fail @refusal(source, :not_numeral) }
    return number_in(shortened(given)) else panic("an amount is a number")
  }

  :text(text) = value else fail @refusal(source, :not_plain_text)
  if conversion is :part(split) {
    var parts: List<Text> = [""]
    for character in text.chars {
      if character == split.cut {
        parts.push("")
      } else {
        parts[parts.size - 1].push_char(character)
      }
    }

    if parts.size != split.count { fail @refusal(source, :wrong_part_count) }
    return :text(parts[split.nth - 1])
  }

  if conversion == :number {
    return number_in(text) else fail @refusal(source, :not_numeral)
  }

  :text(if conversion == :upper { unicode.upper(text) } else { unicode.lower(text) })
}

fn number_in(text: Str) -> Value? {
  parsed = Value.parse(text) catch _ { return none }
  if parsed is :number(number) and number.source == text { parsed } else { none }
}

// Takes the zeros off the end of a number's fraction, and then a point that nothing follows.
fn shortened(number: Str) -> Text {
  var digits = "", exponent = ""
  for character in number.chars {
    if character is 'e' | 'E' or not exponent.is_empty() {
      exponent.push_char(character)
    } else {
      digits.push_char(character)
    }
  }

  while digits.contains(".") and (digits.ends_with("0") or digits.ends_with(".")) {
    _ = digits.pop()
  }

  digits + exponent
}

fn Place.look(self, source: Source) -> List<Value?> {
  named = @names.last_where(named => named.name == source.name) else return [none]
  named.values.map(value => part_at(source.path.steps, value))
}

// Whether the source is a position, and some list that it's read from has an item at the next one.
pub fn Place.has_more_after(self, source: Source) -> Bool {
  [.., :index(at)] = source.path.steps else return false
  var next = source
  next.path.steps[next.path.steps.size - 1] = :index(at + 1)
  @look(next).any(value => value is not none)
}

pub fn Place.read(self, source: Source) -> Value fails RunError {
  if source.is_last and @has_more_after(source) { fail @refusal(source, :not_last) }
  found = @look(source)
  present = found.filter_map(value => value)
  if present.is_empty() { fail @refusal(source, :missing) }
  if present.size < found.size or not present.all(value => is_same(value, present[0])) {
    fail @refusal(source, :not_shared)
  }

  present[0]
}

pub fn Place.leaves_out(self, mapping: Mapping) -> Bool {
  sources = sources_outside_loops(mapping)
  sources.size > 0 and sources.all(source => @look(source).all(value => value is none))
}

fn sources_outside_loops(mapping: Mapping) -> List<Source> {
  match mapping {
    :source(source) | :converted(source, _) => [source]
    :constant(_) => []
    :join(pieces) => pieces.filter_map(piece => if piece is :source(own) | :converted(own, _) {
      own
    } else {
      none
    })
    :record(fields) => fields.flat_map(field => sources_outside_loops(field.mapping))
    :list(items) => items.flat_map(item => sources_outside_loops(item))
    :for_each(head, _) => [head.over]
  }
}

pub fn Place.items(self, head: Loop) -> List<Value> fails RunError {
  :list(items) = @read(head.over) else fail @refusal(head.over, :not_list)
  items.value
}

// Returns where the loop's body is run, once for each entry that it writes.
pub fn Place.entries(self, head: Loop) -> List<Place> fails RunError {
  var kept = List<(Size, Value)>()
  for at, item in @items(head) {
    if head.filter is some(filter) {
      source = in_item(head, at, filter.path)
      if is_refused_as_missing(item, filter) { fail @refusal(source, :missing) }
      passed = passes(item, filter) else fail @refusal(source, :not_number)
      if not passed { continue }
    }

    kept.push((at, item))
  }

  grouping = head.grouping else return List.filled_by(kept.size, at => {
    @inside(:index(at), [Named { name: head.name, values: [kept[at].1] }])
  })

  var keys = List<Value>(), groups = List<List<Value>>()
  for (at, item) in kept {
    source = in_item(head, at, grouping.key)
    var key = part_at(grouping.key.steps, item) else fail @refusal(source, :missing)
    if grouping.is_keyed {
      key = :text(spelled(key) else fail @refusal(source, :not_text))
    }

    if keys.find_where(other => is_same_key(other, key)) is some(group) {
      groups[group].push(item)
    } else {
      keys.push(key)
      groups.push([item])
    }
  }

  List.filled_by(groups.size, at => {
    step: Step = if grouping.is_keyed and keys[at] is :text(name) {
      :field(name)
    } else {
      :index(at)
    }

    members = Named { name: grouping.members, values: [Value.of_list(groups[at])] }
    @inside(step, [members, Named { name: head.name, values: groups[at] }])
  })
}

fn in_item(head: Loop, at: Size, path: Path) -> Source {
  Source { ..head.over, path: Path { steps: head.over.path.steps + [:index(at)] + path.steps } }
}

fn is_refused_as_missing(item: Value, filter: Filter) -> Bool {
  if filter.test == :present or filter.test == :absent { return false }
  filter.is_strict and part_at(filter.path.steps, item) is none
}

// Returns none if a threshold meets something that's neither a number nor null.
pub fn passes(item: Value, filter: Filter) -> Bool? {
  value = part_at(filter.path.steps, item) else :null
  match filter.test {
    :equal(other) => is_same(value, other)
    :not_equal(other) => not is_same(value, other)
    :present => value != :null
    :absent => value == :null
    :compare(_, _) if value == :null => false
    :compare(comparison, limit) => {
      excess = (try amount(value)) - (try amount(:number(limit)))
      match comparison {
        :under => excess < 0.0
        :at_most => excess <= 0.0
        :at_least => excess >= 0.0
        :over => excess > 0.0
      }
    }
  }
}

pub fn part_at(steps: [Step], whole: Value) -> Value? {
  var value = whole
  for step in steps {
    value = match (step, value) {
      (:field(name), :record(fields)) => try fields.get(name)
      (:index(at), :list(items)) => try items.get(at)
      else => return none
    }
  }

  value
}

fn spelled(value: Value) -> Text? {
  match value {
    :text(text) => text
    :number(number) => number.source
    else => none
  }
}

// The tests' numbers are small enough for a float to tell them apart.
fn amount(value: Value) -> F64? {
  if value is :number(number) { number.source.to_float() } else { none }
}

fn is_same(a: Value, b: Value) -> Bool { a == b or (amount(a) is some(n) and amount(b) == n) }

// Unlike `is_same`, this matches 1 with 1.0 inside lists and records too.
pub fn is_same_key(a: Value, b: Value) -> Bool {
  match (a, b) {
    (:list(xs), :list(ys)) => xs.size == ys.size
      and every at, x in xs.value { is_same_key(x, ys.value[at]) }
    (:record(xs), :record(ys)) =>
      xs.size == ys.size and xs.all((name, x) => ys.get(name) is some(y) and is_same_key(x, y))
    else => is_same(a, b)
  }
}
