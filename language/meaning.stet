// What a mapping means, in terms that claims can use. None of this runs, and it's kept apart from
// the code that does, so that one slip can't change both.
//
// `names` is what a part of a mapping can read: the input, and then what each loop has named.

part of mappings

// The two terms that `run` is specified by: when it succeeds, and what it gives then.
pub spec fn Mapping.accepts(self, input: Value) -> Bool {
  @can_run([Binding { name: input_name, value: input }])
}

pub spec fn Mapping.turns(self, input: Value, output: Value) -> Bool {
  @makes(output, [Binding { name: input_name, value: input }])
}

// Whether there's everything that the mapping needs, and all of it is of the right kind.
spec fn Mapping.can_run(self, names: [Binding]) -> Bool {
  match self {
    :source(source) => value_of(source, names) is not none
    :converted(source, conversion) =>
      value_of(source, names) is some(value) and conversion.takes(value)
    :constant(_) => true
    :join(pieces) => every piece in pieces { text_of(piece, names) is not none }
    :record(fields) => every field in fields {
      is_left_out(field, names) or field.mapping.can_run(names)
    }
    :list(items) => every item in items { item.can_run(names) }
    :for_each(head, body) => head.visits(names) is some(visits)
      and every visit in visits { body.can_run(visit.names) }
  }
}

// Whether `output` is what the mapping makes.
spec fn Mapping.makes(self, output: Value, names: [Binding]) -> Bool {
  match self {
    :source(source) => value_of(source, names) is some(value) and identical(output, value)
    :converted(source, conversion) =>
      value_of(source, names) is some(value) and conversion.gives(output, value)
    :constant(value) => identical(output, value)
    :join(pieces) =>
      output is :text(text) and text == pieces.flat_map(piece => text_of(piece, names) else [])
    :record(fields) => output is :record(made)
      and (every field in fields { is_left_out(field, names) or made.has(field.name) })
      and every name, value in made.value {
        any field in fields {
          field.name == name and not is_left_out(field, names) and field.mapping.makes(value, names)
        }
      }
    :list(items) => output is :list(made)
      and made.size == items.size
      and every at, item in items { item.makes(made.value[at], names) }
    :for_each(head, body) => {
      visits = head.visits(names) else return false
      if head.grouping is some(grouping) and grouping.is_keyed {
        output is :record(made)
          and (every visit in visits {
            any name, _ in made.value { name == visit.label }
          })
          and every name, value in made.value {
            any visit in visits { name == visit.label and body.makes(value, visit.names) }
          }
      } else {
        output is :list(made)
          and made.size == visits.size
          and every at, visit in visits { body.makes(made.value[at], visit.names) }
      }
    }
  }
}

spec fn Conversion.takes(self, value: Value) -> Bool {
  if self is :lookup(rows) {
    return any row in rows { value.matches(row.code) }
  }

  if self is :amount and value is :number(_) { return true }
  :text(text) = value else return value is :null
  if self is :number | :amount { return json.Number.of(text) is not none }
  @rewrites(text) is not none
}

spec fn Conversion.gives(self, output: Value, value: Value) -> Bool {
  if self is :lookup(rows) {
    at = rows.find_where(row => value.matches(row.code)) else return false
    return identical(output, rows[at].result)
  }

  if self is :amount and spelling_of(value) is some(spelled) {
    return output is :number(number) and number.source == amount_of(spelled)
  }

  :text(text) = value else return value is :null and output is :null
  if self is :number { return output is :number(number) and number.source == text }
  output is :text(made) and @rewrites(text) is some(expected) and made == expected
}

// How an amount is spelled, given how its source is.
spec fn amount_of(number: [u8]) -> [u8] {
  exponent = exponent_at(number)
  point = point_at(number)
  last = number[point..exponent].find_last_where(byte => byte != '0') else 0
  number[..if last == 0 { point } else { point + last + 1 }] + number[exponent..]
}

// Where a number's exponent begins, or else where the number ends.
spec fn exponent_at(number: [u8]) -> Int {
  number.find_where(byte => byte is 'e' | 'E') else number.size
}

// Where a number's point is, or would be.
spec fn point_at(number: [u8]) -> Int {
  number[..exponent_at(number)].find('.') else exponent_at(number)
}

// What becomes of a text, for the conversions that give a text.
spec fn Conversion.rewrites(self, text: Text) -> [u8]? {
  if self is :upper and unicode.upper(text) returns upper { return upper }
  if self is :lower and unicode.lower(text) returns lower { return lower }
  :part(split) = self else return none
  parts = text.bytes.text_parts("{split.cut}")
  if parts.size == split.count { parts[split.nth - 1] } else { none }
}

// The value that a source stands for. In a group, all the members have to agree on it.
spec fn value_of(source: Source, names: [Binding]) -> Value? {
  if source.is_last and goes_on_past(source, names) { return none }
  named = try innermost(source.name, names)
  members = members_of(named) else return part_at(source.path.steps, named.value)
  first = try part_at(source.path.steps, try members.first())
  is_agreed = every member in members {
    part_at(source.path.steps, member) is some(own) and own.matches(first)
  }

  if is_agreed { first } else { none }
}

// A source is there even if a group's members disagree on it, or only some of them have it.
spec fn is_there(source: Source, names: [Binding]) -> Bool {
  named = innermost(source.name, names) else return false
  any whole in members_of(named) else [named.value] {
    part_at(source.path.steps, whole) is not none
  }
}

// Whether the source is a position in a list that has an item at the next one.
spec fn goes_on_past(source: Source, names: [Binding]) -> Bool {
  named = innermost(source.name, names) else return false
  steps = source.path.steps
  steps.last() is some(:index(at)) and any whole in members_of(named) else [named.value] {
    part_at(steps[..steps.size - 1], whole) is some(:list(items)) and at + 1 < items.size
  }
}

spec fn innermost(name: Str, names: [Binding]) -> Binding? {
  names[try names.find_last_where(named => named.name == name)]
}

spec fn members_of(named: Binding) -> [Value]? {
  if named.group_of is not none and named.value is :list(members) { members.value } else { none }
}

spec fn text_of(piece: Piece, names: [Binding]) -> [u8]? {
  match piece {
    :literal(text) => text
    :source(source) => spelling_of(try value_of(source, names))
    :converted(source, conversion) => if value_of(source, names) is some(:text(text)) {
      conversion.rewrites(text)
    } else {
      none
    }
  }
}

spec fn spelling_of(value: Value) -> [u8]? {
  match value {
    :text(text) => text
    :number(number) => number.source
    else => none
  }
}

spec fn is_left_out(field: Field, names: [Binding]) -> Bool {
  field.is_optional and field.mapping.has_nothing_in(names)
}

// Whether the mapping needs sources, and has none of them. An optional field is then left out.
spec fn Mapping.has_nothing_in(self, names: [Binding]) -> Bool {
  @needs().size > 0 and every source in @needs() { not is_there(source, names) }
}

// The sources that are read outside the bodies of loops.
spec fn Mapping.needs(self) -> [Source] {
  match self {
    :source(source) | :converted(source, _) => [source]
    :constant(_) => []
    :join(pieces) => pieces.filter_map(
      piece => if piece is :source(source) | :converted(source, _) { source } else { none }
    )
    :record(fields) => fields.flat_map(field => field.mapping.needs())
    :list(items) => items.flat_map(item => item.needs())
    :for_each(head, _) => [head.over]
  }
}

// One run of a loop's body. `label` is its group's, if it has one.
spec data Visit { label: [u8], names: [Binding] }

// One visit for each item that's kept, or for each group of them. It's none if the loop is refused.
spec fn Loop.visits(self, names: [Binding]) -> [Visit]? {
  :list(items) = try value_of(@over, names) else return none
  if not @can_walk(items.value) { return none }

  kept = @kept(items.value)
  grouping = @grouping else return kept.map(item => @visit_to_item(item, names))
  labels_of(grouping, kept).map(label => @visit_to_group(label, grouping, kept, names))
}

spec fn Loop.visit_to_item(self, item: Value, names: [Binding]) -> Visit {
  Visit { label: [], names: names + [Binding { name: @name, value: item }] }
}

spec fn Loop.visit_to_group(
  self,
  label: [u8],
  grouping: Grouping,
  kept: [Value],
  names: [Binding],
) -> Visit {
  require kept.size <= Size.max_items()

  value = Value.of_list(group_of(label, grouping, kept))
  members = Binding { name: grouping.members, value }
  Visit {
    label,
    names: names + [members, Binding { name: @name, value, group_of: grouping.members }],
  }
}

spec fn Loop.can_walk(self, items: [Value]) -> Bool {
  if not @can_judge(items) { return false }
  grouping = @grouping else return true
  every item in @kept(items) { label_of(grouping, item) is not none }
}

spec fn Loop.can_judge(self, items: [Value]) -> Bool {
  filter = @filter else return true
  every item in items { verdict(filter, item) is not none }
}

spec fn Loop.kept(self, items: [Value]) -> [Value] {
  items.filter(item => if @filter is some(filter) { verdict(filter, item) == true } else { true })
}

// Whether an item passes a filter, or none if the filter can't tell.
spec fn verdict(filter: Filter, item: Value) -> Bool? {
  found = part_at(filter.path.steps, item)
  value = found else Value.null
  match (filter.test, value) {
    (:present, _) => value is not :null
    (:absent, _) => value is :null
    _ if filter.is_strict and found is none => none
    (:equal(other), _) => value.matches(other)
    (:not_equal(other), _) => not value.matches(other)
    (:compare(_, _), :null) => false
    (:compare(:under, limit), :number(number)) => (try number.compare(limit)) < 0
    (:compare(:at_most, limit), :number(number)) => (try number.compare(limit)) <= 0
    (:compare(:at_least, limit), :number(number)) => (try number.compare(limit)) >= 0
    (:compare(:over, limit), :number(number)) => (try number.compare(limit)) > 0
    (:compare(_, _), _) => none
  }
}

// What an item is grouped by. A keyed record's names keep their spelling.
spec fn label_of(grouping: Grouping, item: Value) -> [u8]? {
  key = try part_at(grouping.key.steps, item)
  if grouping.is_keyed { return spelling_of(key) }
  if key.identity() returns identity { return identity }
  none
}

// The items' different labels, in the order that they first appear.
spec fn labels_of(grouping: Grouping, items: [Value]) -> [[u8]] {
  last = items.last() else return []
  earlier = labels_of(grouping, items[..items.size - 1])
  if label_of(grouping, last) is some(label) and not earlier.has(label) {
    earlier + [label]
  } else {
    earlier
  }
}

spec fn group_of(label: [u8], grouping: Grouping, items: [Value]) -> [Value] {
  items.filter(item => label_of(grouping, item) is some(own) and own == label)
}

// Whatever else a mapping does, a hole in the input is never papered over.
pub proof fn a_missing_source_is_refused(mapping: Mapping, path: Path, input: Value) {
  claim if mapping.insists_on(Source { path }) and part_at(path.steps, input) is none {
    not mapping.accepts(input)
  }
}

// Nor does a strict filter pass or drop an item whose field is gone, at any depth in a mapping.
pub proof fn a_strict_filter_never_guesses(head: Loop, body: Mapping, names: [Binding], at: Size) {
  claim if head.filter is some(filter)
      and filter.is_strict
      and filter.test is not :present | :absent
      and value_of(head.over, names) is some(:list(items))
      and at < items.size
      and part_at(filter.path.steps, items.value[at]) is none {
    not Mapping.for_each(head, body).can_run(names)
  }
}

// Nor does a table make up a result for a code that it has no row for.
pub proof fn a_code_with_no_row_is_refused(source: Source, rows: List<Row>, names: [Binding]) {
  claim if value_of(source, names) is some(code) and not rows.any(row => code.matches(row.code)) {
    not Mapping.converted(source, :lookup(rows)).can_run(names)
  }
}

// Nor is a list cut short at a position with the limit, even by leaving out an optional field. In a
// loop's body, `names` has the loop's own.
pub proof fn a_longer_list_is_refused(mapping: Mapping, source: Source, names: [Binding]) {
  claim if mapping.needs().has(source) and source.is_last and goes_on_past(source, names) {
    not mapping.can_run(names)
  }

  a_passed_position_is_there(source, names)
}

// So a field that reads it isn't left out.
proof fn a_passed_position_is_there(source: Source, names: [Binding]) {
  claim if goes_on_past(source, names) { is_there(source, names) }

  prove every whole: Value { has_its_item(source.path.steps, whole) } by {
    an_item_is_a_part(source.path.steps, whole)
  }
}

// Whether the path leads to a part, if it ends in a position that its list has.
spec fn has_its_item(steps: [Step], whole: Value) -> Bool {
  if steps.last() is some(:index(at))
      and part_at(steps[..steps.size - 1], whole) is some(:list(items))
      and at < items.size {
    part_at(steps, whole) is not none
  } else {
    true
  }
}

proof fn an_item_is_a_part(steps: [Step], whole: Value) {
  claim has_its_item(steps, whole)

  if steps.size > 1 and part_at(steps[..1], whole) is some(part) {
    an_item_is_a_part(steps[1..], part)
  }
}

// Nor is an amount ever rounded, however many digits it has.
pub proof fn an_amount_keeps_its_value(source: Source, output: Value, names: [Binding]) {
  claim if Mapping.converted(source, :amount).makes(output, names)
      and value_of(source, names) is some(value)
      and spelling_of(value) is some(given) {
    output is :number(made) and has_the_same_digits(made.source, given)
  }
}

// Whether two numbers have the same sign, whole part and exponent, and the same digit at each place
// after the point.
spec fn has_the_same_digits(a: [u8], b: [u8]) -> Bool {
  a[..point_at(a)] == b[..point_at(b)]
    and a[exponent_at(a)..] == b[exponent_at(b)..]
    and every place: Int {
      if place >= 1 { decimal_at(place, a) == decimal_at(place, b) }
    }
}

// A place that isn't written holds a zero.
spec fn decimal_at(place: Int, number: [u8]) -> u8 {
  number[..exponent_at(number)].get(point_at(number) + place) else '0'
}

// Whether the source is copied, converted, joined or looped over, outside any optional field or
// loop's body.
pub spec fn Mapping.insists_on(self, source: Source) -> Bool {
  match self {
    :source(own) | :converted(own, _) => own == source
    :constant(_) => false
    :join(pieces) => any piece in pieces {
      piece is :source(own) | :converted(own, _) and own == source
    }
    :record(fields) => any field in fields {
      not field.is_optional and field.mapping.insists_on(source)
    }
    :list(items) => any item in items { item.insists_on(source) }
    :for_each(head, _) => head.over == source
  }
}
