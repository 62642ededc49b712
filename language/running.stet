// What a mapping does to a record.

part of mappings

// Says which part of the output couldn't be made, and why.
pub data RunError { output: Path = Path {}, source: Source, problem: Problem }

pub table Problem  | description: Str {
  missing          | "is missing"
  not_text         | "isn't a text or a number"
  not_list         | "isn't a list"
  not_number       | "isn't a number that can be compared"
  not_shared       | "differs among the members of its group"
  not_plain_text   | "isn't a text"
  not_numeral      | "doesn't spell a number"
  wrong_part_count | "has the wrong number of parts"
  no_row           | "has no row in the table"
  not_last         | "isn't the last item of its list"
}

pub RunError is Shown {
  fn text(self) -> Text { "can't make {@output}: {@source} {@problem.description}" }
}

fn RunError.under(take self, take step: Step) -> RunError {
  RunError { ..self, output: @output.under(step) }
}

// The values that a part of a mapping can read, by name.
pub data Scope { bindings: List<Binding> }

// For a group, `value` is the list of its members, and `group_of` is the name of that list.
pub data Binding { name: Text, value: Value, group_of: Text? = none }

// Returns none unless this is a group, which has at least one member.
pub fn Binding.members(self) -> [Value]? {
  if @group_of is none { none } else { @value.items() }
}

pub fn Scope.of_input(input: Value) -> Scope {
  Scope { bindings: [Binding { name: input_name, value: input }] }
}

// Returns `stem`, with a number after it if that name is taken.
pub fn Scope.unused_name(self, stem: Str) -> Text {
  taken = @bindings.count(binding => binding.name.starts_with(stem))
  if taken == 0 { stem } else { "{stem}{taken + 1}" }
}

fn Scope.binding(self, name: Str) -> read Binding? {
  @bindings.last_where(binding => binding.name == name)
}

pub fn Scope.find(self, source: Source) -> Value? {
  claim identical(result, value_of(source, @bindings))

  if source.is_last and @has_more_after(source) { return none }
  binding = try @binding(source.name)
  members = binding.members() else return source.path.find_in(binding.value)
  first = try source.path.find_in(members[0])
  for member in members {
    if not (try source.path.find_in(member)).matches(first) { return none }
  }

  first
}

// Whether the source is there at all, even if a group's members disagree about it.
pub fn Scope.has(self, source: Source) -> Bool {
  claim result == is_there(source, @bindings)

  binding = @binding(source.name) else return false
  members = binding.members() else return source.path.find_in(binding.value) is not none
  members.any(member => source.path.find_in(member) is not none)
}

// Whether the source is a position, and its list goes on past it. In a group, any member's may.
pub fn Scope.has_more_after(self, source: Source) -> Bool {
  claim result == goes_on_past(source, @bindings)

  binding = @binding(source.name) else return false
  members = binding.members() else return source.path.has_more_after(binding.value)
  members.any(member => source.path.has_more_after(member))
}

// Whether a mapping reads sources, and none of them is there. If only some are missing, leaving
// its output out would lose the rest without a word.
pub fn Scope.lacks_all_of(self, mapping: Mapping) -> Bool {
  claim result == mapping.has_nothing_in(@bindings)

  sources = mapping.outer_sources()
  not sources.is_empty() and not sources.any(source => @has(source))
}

// Returns the sources that are read outside the bodies of loops.
pub fn Mapping.outer_sources(self) -> List<Source> {
  claim identical(result, @needs())

  match self {
    :source(source) | :converted(source, _) => [source]
    :constant(_) => []
    :join(pieces) => pieces.filter_map(
      piece => if piece is :source(source) | :converted(source, _) { source } else { none }
    )
    :record(fields) => fields.flat_map(field => field.mapping.outer_sources())
    :list(items) => items.flat_map(item => item.outer_sources())
    :for_each(head, _) => [head.over]
  }
}

fn Scope.need(self, source: Source) -> Value fails RunError {
  @find(source) else fail RunError { source, problem: @problem_with(source) }
}

// Says why a source wasn't found.
fn Scope.problem_with(self, source: Source) -> Problem {
  if source.is_last and @has_more_after(source) { return :not_last }
  if @has(source) { :not_shared } else { :missing }
}

fn Scope.convert(self, source: Source, conversion: Conversion) -> Value fails RunError {
  value = @need(source)
  conversion.apply(value) else fail RunError { source, problem: conversion.problem_with(value) }
}

// Converts a record. It fails if the record lacks something that the mapping needs.
pub fn Mapping.run(self, input: Value) -> Value fails RunError {
  claim succeeds == @accepts(input)
  claim if succeeds { @turns(input, result) }

  // A refusal names a place in the record, which the limit is no part of.
  @run_in(Scope.of_input(input)) catch e {
    fail RunError { ..e, source: Source { ..e.source, is_last: false } }
  }
}

fn Mapping.run_in(self, scope: Scope) -> Value fails RunError {
  claim succeeds == @can_run(scope.bindings)
  claim if succeeds { @makes(result, scope.bindings) }

  match self {
    :source(source) => scope.need(source)
    :converted(source, conversion) => scope.convert(source, conversion)
    :constant(value) => value
    :join(pieces) => run_join(pieces, scope)
    :record(fields) => run_record(fields, scope)
    :list(items) => run_list(items, scope)
    :for_each(head, body) => head.run(body, scope)
  }
}

fn run_join(pieces: [Piece], scope: Scope) -> Value fails RunError {
  claim succeeds == every piece in pieces { text_of(piece, scope.bindings) is not none }
  claim if succeeds {
    result is :text(text)
      and text == pieces.flat_map(piece => text_of(piece, scope.bindings) else [])
  }

  var made = ""
  for piece in pieces {
    match piece {
      :literal(text) => made.add(text)
      :source(source) => {
        value = scope.need(source)
        made.add(value.spelling() else fail RunError { source, problem: :not_text })
      }
      :converted(source, conversion) => {
        :text(text) = scope.convert(source, conversion)
          else fail RunError { source, problem: :not_plain_text }
        made.add(text)
      }
    }
  }

  :text(made)
}

fn run_record(fields: [Field], scope: Scope) -> Value fails RunError {
  claim succeeds == Mapping.record(fields).can_run(scope.bindings)
  claim if succeeds { Mapping.record(fields).makes(result, scope.bindings) }

  var made = Map<Text, Value>()
  for at, field in fields {
    invariant every done in fields[..at] {
      is_left_out(done, scope.bindings)
        or (done.mapping.can_run(scope.bindings) and made.has(done.name))
    }

    // The prover finds this by itself, but it's the other half of why the record is right.
    invariant every name, value in made {
      any done in fields {
        done.name == name
          and not is_left_out(done, scope.bindings)
          and done.mapping.makes(value, scope.bindings)
      }
    }

    if field.is_optional and scope.lacks_all_of(field.mapping) { continue }
    made[field.name] = field.mapping.run_in(scope) catch e { fail e.under(:field(field.name)) }
  }

  Value.of_fields(made)
}

fn run_list(items: [Mapping], scope: Scope) -> Value fails RunError {
  claim succeeds == Mapping.list(items).can_run(scope.bindings)
  claim if succeeds { Mapping.list(items).makes(result, scope.bindings) }

  var made = List<Value>()
  for at, item in items {
    made.push(item.run_in(scope) catch e { fail e.under(:index(at)) })
  }

  Value.of_list(made)
}
