// What a mapping can say. It's plain data, so a caller can inspect one, or build one by hand.

part printing, running

import ./paths { Path, Step }
import ./values { Value }

// The name by which a mapping refers to the record that it's run on.
pub const input_name = "input"

pub type Mapping = source(Source) | constant(Value) | record(List<Field>) | list(List<Mapping>)

// A part of the input.
pub data Source { name: Text = input_name, path: Path = Path {} }

pub data Field { name: Text, mapping: Mapping }

// Counts the mapping's parts. The simplest mapping is the one with the fewest.
pub fn Mapping.size(self) -> Int {
  match self {
    :source(source) => source.size()
    :constant(_) => 1
    :record(fields) => 1 + fields.sum(field => field.mapping.size())
    :list(items) => 1 + items.sum(item => item.size())
  }
}

// A position in a list is a weaker reason than a field's name, so each one counts as a part.
pub fn Source.size(self) -> Int { 1 + @path.steps.count(step => step is :index(_)) }
