// What a mapping can say. It's plain data, so a caller can inspect one, or build one by hand.

part conversions, loop_proofs, loops, meaning, printing, running

import json
import unicode
import ./paths { Path, Step, part_at }
import ./values { Value }

// The name by which a mapping refers to the record that it's run on.
pub const input_name = "input"

pub type Mapping =
  | source(Source)
  | converted(Source, Conversion)
  | constant(Value)
  | join(List<Piece>)
  | record(List<Field>)
  | list(List<Mapping>)
  | for_each(Loop, Mapping)

// A part of the input, or of what an enclosing loop has named. If the path ends in a position and
// the source `is_last`, a list that goes on past that position is refused.
pub data Source { name: Text = input_name, path: Path = Path {}, is_last: Bool = false }

// A joined source has to be a text or a number, and one that's converted has to be a text.
pub type Piece = literal(Text) | source(Source) | converted(Source, TextConversion)

// An optional field is left out if none of the sources that it reads is there.
pub data Field { name: Text, mapping: Mapping, is_optional: Bool = false }

// What counts against a mapping's simplicity: each source, constant, literal text, position, join,
// record, list, loop, filter, key, conversion and row of a table.
pub spec fn Mapping.parts(self) -> Int {
  match self {
    :source(source) => 1 + positions_in(source.path)
    :converted(source, :lookup(rows)) => 2 + positions_in(source.path) + rows.size
    :converted(source, _) => 2 + positions_in(source.path)
    :constant(_) => 1
    :join(pieces) => 1 + pieces.sum(piece => match piece {
      :literal(_) => 1
      :source(source) => 1 + positions_in(source.path)
      :converted(source, _) => 2 + positions_in(source.path)
    })
    :record(fields) => 1 + fields.sum(field => field.mapping.parts())
    :list(items) => 1 + items.sum(item => item.parts())
    :for_each(head, body) => {
      for_filter = if head.filter is some(filter) { 1 + positions_in(filter.path) } else { 0 }
      for_key = if head.grouping is some(grouping) { 1 + positions_in(grouping.key) } else { 0 }
      1 + positions_in(head.over.path) + for_filter + for_key + body.parts()
    }
  }
}

spec fn positions_in(path: Path) -> Int { path.steps.count(step => step is :index(_)) }

// Counts the mapping's parts. The simplest mapping is the one with the fewest.
pub fn Mapping.size(self) -> Int {
  claim result == @parts()

  match self {
    :source(source) => source.size()
    :converted(source, conversion) => source.size() + conversion.size()
    :constant(_) => 1
    :join(pieces) => 1 + pieces.sum(piece => piece.size())
    :record(fields) => 1 + fields.sum(field => field.mapping.size())
    :list(items) => 1 + items.sum(item => item.size())
    :for_each(head, body) => head.size() + body.size()
  }
}

pub fn Piece.size(self) -> Int {
  match self {
    :literal(_) => 1
    :source(source) => source.size()
    :converted(source, _) => source.size() + 1
  }
}

// A position in a list is a weaker reason than a field's name, so each one counts as a part.
fn size_with(path: Path) -> Int { 1 + path.steps.count(step => step is :index(_)) }

pub fn Source.size(self) -> Int { size_with(@path) }

pub fn Source.has_position(self) -> Bool { @path.steps.any(step => step is :index(_)) }

// Whether `other` is this source, or a part of it.
pub fn Source.holds(self, other: Source) -> Bool { @name == other.name and @path.holds(other.path) }

pub fn Loop.size(self) -> Int {
  var size = @over.size()
  if @filter is some(filter) { size += size_with(filter.path) }
  if @grouping is some(grouping) { size += size_with(grouping.key) }
  size
}

// Whether any source in the mapping starts at `name`.
pub fn Mapping.reads(self, name: Str) -> Bool {
  match self {
    :source(source) | :converted(source, _) => source.name == name
    :constant(_) => false
    :join(pieces) =>
      pieces.any(piece => piece is :source(source) | :converted(source, _) and source.name == name)
    :record(fields) => fields.any(field => field.mapping.reads(name))
    :list(items) => items.any(item => item.reads(name))
    :for_each(head, body) => head.over.name == name or body.reads(name)
  }
}

// Whether the mapping refuses a record that has none of its sources.
pub fn Mapping.needs_a_source(self) -> Bool {
  match self {
    :source(_) | :converted(_, _) | :for_each(_, _) => true
    :constant(_) => false
    :join(pieces) => pieces.any(piece => piece is not :literal(_))
    :record(fields) => fields.any(field => not field.is_optional and field.mapping.needs_a_source())
    :list(items) => items.any(item => item.needs_a_source())
  }
}

// Whether any part of the mapping is a record of named fields.
pub fn Mapping.has_named_fields(self) -> Bool {
  match self {
    :source(_) | :converted(_, _) | :constant(_) | :join(_) => false
    :record(_) => true
    :list(items) => items.any(item => item.has_named_fields())
    :for_each(_, body) => body.has_named_fields()
  }
}

// Returns this mapping with `part` making the output at `path`, or none if it has no such part.
// Use it to settle a doubt in favor of a rival.
pub fn Mapping.replacing(take self, path: Path, take part: Mapping) -> Mapping? {
  var changed = self
  if changed.put(path.steps, part) { changed } else { none }
}

fn Mapping.put(edit self, steps: [Step], take part: Mapping) -> Bool {
  [step, ..] = steps else {
    self = part
    return true
  }

  match edit self {
    :record(fields) => {
      :field(name) = step else return false
      edit field = fields.first_where(field => field.name == name) else return false
      field.mapping.put(steps[1..], part)
    }
    :list(items) => step is :index(at) and at < items.size and items[at].put(steps[1..], part)
    :for_each(_, body) => step is :any_entry and body.put(steps[1..], part)
    else => false
  }
}
