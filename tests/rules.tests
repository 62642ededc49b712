// The tests' own versions of the rules. They share no code with the search that they check, so that
// one slip can't change both.

import remap { Example, Filter, Loop, Mapping, Path, Source, Value }
import ./model
import ./parts { Part, parts_of }

// Whether `inner` is the output at `outer`, or is inside it. `[*]` stands for any entry.
pub fn covers(outer: Path, inner: Path) -> Bool {
  outer.steps.size <= inner.steps.size and every at, step in outer.steps {
    step == inner.steps[at] or step == :any_entry or inner.steps[at] == :any_entry
  }
}

// Whether the mapping has a table, or a join that has a part.
pub fn has_last_resort(mapping: Mapping) -> Bool {
  match mapping {
    :source(_) | :constant(_) => false
    :converted(_, conversion) => conversion is :lookup(_)
    :join(pieces) => pieces.any(piece => piece is :converted(_, :part(_)))
    :record(fields) => fields.any(field => has_last_resort(field.mapping))
    :list(items) => items.any(item => has_last_resort(item))
    :for_each(_, body) => has_last_resort(body)
  }
}

// The rule on lone names, in the owner's words. `records` are all that are shown at one place.
pub fn are_mostly_lone(records: [Value]) -> Bool {
  var names = Set<Text>()
  for record in records {
    if record is :record(fields) { names.extend(fields.keys()) }
  }

  lone = names.count(name => records.count(record => record.field(name) is not none) == 1)
  records.size >= 2 and lone >= 2 and lone * 2 > names.size
}

// Whether the mapping has named fields at any place where the outputs' names are mostly lone.
pub fn remembers_names(mapping: Mapping, outputs: [Value]) -> Bool {
  match mapping {
    :record(fields) => are_mostly_lone(outputs) or fields.any(field => {
      remembers_names(field.mapping, outputs.filter_map(output => copy output.field(field.name)))
    })
    :list(items) => {
      for at, item in items {
        if remembers_names(item, outputs.map(output => entries_of(output)[at])) { return true }
      }

      false
    }
    :for_each(_, body) => remembers_names(body, outputs.flat_map(output => entries_of(output)))
    :source(_) | :converted(_, _) | :constant(_) | :join(_) => false
  }
}

fn entries_of(value: Value) -> List<Value> {
  match value {
    :list(items) => items.value
    :record(fields) => fields.values()
    else => []
  }
}

// Whether this is a loop whose filter meets an item that lacks its field.
pub fn meets_a_hole(part: Part) -> Bool {
  :for_each(head, _) = part.mapping else return false
  filter = head.filter else return false
  part.sightings.any(seen => {
    seen.items(head).any(item => model.part_at(filter.path.steps, item) is none)
  })
}

// Whether a filter meets a hole in `input`, having met none in the examples. The mapping has to run
// on all of them.
pub fn guesses(mapping: Mapping, given: [Example], input: Value) -> Bool {
  taught = parts_of(mapping, given)
  for at, part in parts_of(mapping, [Example { input, output: :null }]) {
    if meets_a_hole(part) and not meets_a_hole(taught[at]) { return true }
  }

  false
}

// Whether the mapping takes `copied` apart, and reads nothing else but the items of its own loops.
pub fn spells_out(mapping: Mapping, copied: Source) -> Bool {
  match mapping {
    :record(fields) => fields.all(field => {
      part = Source { ..copied, path: copied.path.then(:field(field.name)) }
      field.mapping == :source(part) or spells_out(field.mapping, part)
    })
    :for_each(head, body) => head == Loop { name: head.name, over: copied }
      and spells_out(body, Source { name: head.name })
    else => false
  }
}

// Returns what the mapping has in it on too little evidence, by rule 7 in NOTES.md.
pub fn memorized(mapping: Mapping, given: [Example]) -> List<Text> {
  parts_of(mapping, given).flat_map(part => lone_values(part) + part.lone_choices())
}

// What even a rival can't have.
pub fn lone_values(part: Part) -> List<Text> {
  in_a_join = if part.mapping is :join(_) { part.lone_parts() } else { [] }
  part.lone_constants() + part.lone_rows() + in_a_join
}

fn Part.lone_rows(self) -> List<Text> {
  :converted(source, :lookup(rows)) = @mapping else return []
  rows.filter_map(row => {
    showing = @sightings.filter(seen => model.is_same_key(seen.value_of(:source(source)), row.code))
    if Set.of(showing.map(seen => seen.origin)).size >= 2 {
      none
    } else {
      "{row.code} => {row.result}"
    }
  })
}

fn Part.lone_parts(self) -> List<Text> {
  @conversions().filter_map(((source, conversion)) => {
    values = @sightings.map(seen => seen.value_of(:source(source)))
    texts = Set.of(values.filter_map(value => if value is :text(text) { text } else { none }))
    if conversion is :part(_) and texts.size < 2 {
      "{Mapping.converted(source, conversion)}"
    } else {
      none
    }
  })
}

fn Part.lone_constants(self) -> List<Text> {
  if @has_two_inputs() { return [] }
  match @mapping {
    :constant(value) => ["{value}"]
    :join(pieces) => pieces.filter_map(piece => {
      :literal(text) = piece else return none
      if text.bytes.any(byte => byte.is_letter() or byte.is_digit() or byte == '$') {
        text
      } else {
        none
      }
    })
    else => []
  }
}

// Positions, filters and parts. Unlike a constant, one of these may be a rival when it was seen
// once.
fn Part.lone_choices(self) -> List<Text> {
  var found = @sources().filter(source => @is_lone_position(source)).map(source => "{source}")
  if @mapping is :for_each(head, _) and head.filter is some(filter) and not @backs(filter, head) {
    found.push("{filter}")
  }

  if @mapping is :converted(_, _) { found.append(@lone_parts()) }
  found
}

fn Part.is_lone_position(self, source: Source) -> Bool {
  source.path.steps.any(step => step is :index(_)) and not @sees_two_values(source)
}

fn Part.backs(self, filter: Filter, head: Loop) -> Bool {
  // A list that's met again, in a repeated example or from another entry, shows nothing new.
  var lists = List<(Size, List<Value>)>()
  for seen in @sightings {
    items = seen.items(head)
    is_known = lists.any(((origin, known)) => {
      origin == seen.origin and model.is_same_key(Value.of_list(known), Value.of_list(items))
    })

    if not is_known { lists.push((seen.origin, items)) }
  }

  items = lists.flat_map(((_, list)) => list)
  passing = items.count(item => model.passes(item, filter) == true)
  match filter.test {
    :present | :absent | :equal(:bool(_) | :null) | :not_equal(:bool(_) | :null) => true
    :equal(_) => passing >= 2
    :not_equal(_) => items.size - passing >= 2
    :compare(_, _) => {
      numbers = items.count(item => model.part_at(filter.path.steps, item) is some(:number(_)))
      passing >= 2 and numbers - passing >= 2
    }
  }
}
