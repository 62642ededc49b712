// Gives each copy that holds a record a rival that spells it out. The two disagree on an input that
// has a field which no example showed, so the copy doesn't pass it on without a question.
//
// This comes after the search, so these rivals have none of their own, and sway no choice.

import ../language/mappings { Binding, Field, Loop, Mapping, Scope, Source }
import ../language/paths { Path, Step }
import ../language/values { Value }
import ./explanations { Doubt, Explanation, replaced }
import ./goals { Goal, are_mostly_lone }

// A part of the output, and the values that the examples show there. `scope` only says which names
// are taken. `is_optional` says that this part's sources help decide whether some field is written.
type Place { path: Path, shown: List<Value>, scope: Scope, is_optional: Bool = false }

// Returns the doubts with those rivals added. `fits` checks a whole mapping against the examples.
pub fn doubts_with_copies(
  take found: Explanation,
  goal: Goal,
  fits: fn(Mapping) -> Bool,
) -> List<Doubt> {
  Explanation { mapping, doubts } = take found
  var known = Map<Path, List<Mapping>>(), all = List<Doubt>()
  for doubt in take doubts { known[doubt.path] = take doubt.rivals }

  top = Place { path: Path {}, shown: goal.shown(), scope: goal.cases[0].scope }
  top.visit(mapping, (place, part) => {
    var rivals = known.swap_remove(place.path) else []
    if part is :source(source) {
      rival = place.rival_to(source, rival => fits(replaced(mapping, place.path, rival)))
      if rival != part and not is_listed(rival, rivals) {
        rivals.insert(rivals.partition_point(other => other.size() <= rival.size()), rival)
      }
    }

    if not rivals.is_empty() { all.push(Doubt { path: place.path, chosen: part, rivals }) }
  })

  all
}

// Empty records may already be there as constants, which print the same.
fn is_listed(rival: Mapping, rivals: [Mapping]) -> Bool {
  not rival.needs_a_source() and rivals.any(other => "{other}" == "{rival}")
}

// Visits the mapping that makes this place, and then each of its parts, as doubts are ordered.
fn Place.visit(self, mapping: Mapping, act: fn(Place, Mapping)) {
  act(self, mapping)
  match mapping {
    :record(fields) => {
      columns = by_name(@shown)
      for field in fields {
        @at(:field(field.name), columns[field.name], field.is_optional).visit(field.mapping, act)
      }
    }
    :list(items) => for at, item in items {
      step = Step.index(at)
      @at(step, @shown.filter_map(list => copy step.find_in(list)), false).visit(item, act)
    }
    :for_each(head, body) => @entries(head.name).visit(body, act)
    :source(_) | :converted(_, _) | :constant(_) | :join(_) => {}
  }
}

fn Place.at(self, take step: Step, take shown: List<Value>, is_optional: Bool) -> Place {
  Place { path: @path.then(step), shown, scope: @scope, is_optional: @is_optional or is_optional }
}

// Returns the place of the entries that a loop writes here, if it calls its item `name`.
fn Place.entries(self, name: Str) -> Place {
  var scope = copy @scope
  scope.bindings.push(Binding { name, value: :null })
  Place { path: @path.then(:any_entry), shown: @shown.flat_map(value => entries_of(value)), scope }
}

fn entries_of(value: Value) -> List<Value> {
  match value {
    :list(items) => items.value
    :record(fields) => fields.values()
    else => []
  }
}

// Returns the values that the records have under each name.
fn by_name(records: [Value]) -> Map<Text, List<Value>> {
  var columns = Map<Text, List<Value>>()
  for record in records {
    :record(fields) = record else panic("named fields make a record")
    for name, part in fields.value { columns.get_or_insert(name, []).push(part) }
  }

  columns
}

// `fits` says whether a rival fits the examples once it's put in this place.
fn Place.rival_to(self, source: Source, fits: fn(Mapping) -> Bool) -> Mapping {
  full = @spelled_out(source)
  if not @is_optional { return full }
  safe = anchored(full, source, @shown)
  if safe != full and fits(full) { full } else { safe }
}

// Returns the copy itself if there's nothing to spell out.
// allow(may-not-terminate): each level is given smaller parts of the values.
fn Place.spelled_out(self, source: Source) -> Mapping {
  if @shown.is_empty() { return :source(source) }

  if @shown.all(value => value is :list(_)) {
    item = Source { name: @scope.unused_name("item") }
    body = @entries(item.name).spelled_out(item)
    if body is not :source(_) {
      return :for_each(Loop { name: item.name, over: source }, body)
    }
  } else if @shown.all(value => value is :record(_)) and not are_mostly_lone(@shown) {
    return :record(by_name(@shown).map((name, shown) => {
      part = field_of(source, name)
      is_optional = shown.size < @shown.size
      full = @at(:field(name), copy shown, is_optional).spelled_out(part)
      Field {
        name,
        mapping: if is_optional { anchored(full, part, shown) } else { full },
        is_optional,
      }
    }))
  }

  :source(source)
}

fn field_of(record: Source, name: Str) -> Source {
  Source { ..record, path: record.path.then(:field(name)) }
}

// An optional field is left out if none of its sources is there, and an empty record has no parts
// to be there. So this turns one such record back into a copy, if it's all that some value has.
fn anchored(take spelled: Mapping, source: Source, shown: [Value]) -> Mapping {
  hollow = shown.filter(value => not reads_a_part(spelled, value))
  if hollow.is_empty() { return spelled }
  if hollow.any(value => value.part_count() == 0) { return :source(source) }

  :record(own) = take spelled else panic("a copy or a loop reads its source")
  var fields = own
  edit field = fields.first_where(field => not field.is_optional)
    else panic("the optional fields are anchored already")
  field.mapping = anchored(field.mapping, field_of(source, field.name), by_name(hollow)[field.name])
  :record(fields)
}

fn reads_a_part(spelled: Mapping, value: Value) -> Bool {
  :record(fields) = spelled else return true
  fields.any(field => value.field(field.name) is some(part) and reads_a_part(field.mapping, part))
}
