// How far a search may go to explain an output.

import ../language/mappings { Mapping }

// Each allows what those before it do. A `plain` mapping has no conversions.
pub type Reach = plain | conversions

pub fn furthest(reaches: [Reach]) -> Reach { reaches.max_by(reach => Int(reach)) else :plain }

// Returns the least reach that allows the mapping.
pub fn reach_of(mapping: Mapping) -> Reach {
  match mapping {
    :source(_) | :constant(_) => :plain
    :converted(_, _) => :conversions
    :join(pieces) => if pieces.any(piece => piece is :converted(_, _)) {
      :conversions
    } else {
      :plain
    }
    :record(fields) => furthest(fields.map(field => reach_of(field.mapping)))
    :list(items) => furthest(items.map(item => reach_of(item)))
    :for_each(_, body) => reach_of(body)
  }
}
