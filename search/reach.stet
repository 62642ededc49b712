// How far a search may go to explain an output, and which mappings are last resorts.

import ../language/mappings { Mapping }

// Each allows what those before it do. A `plain` mapping has no conversions.
pub type Reach = plain | conversions | part_joins | tables

pub fn Reach.allows(self, other: Reach) -> Bool { Int(self) >= Int(other) }

pub fn Reach.is_last_resort(self) -> Bool { @allows(:part_joins) }

pub fn Reach.previous(self) -> Reach { Reach.all[Int(self) - 1] }

pub fn furthest(reaches: [Reach]) -> Reach { reaches.max_by(reach => Int(reach)) else :plain }

// Returns the least reach that allows the mapping.
pub fn reach_of(mapping: Mapping) -> Reach {
  match mapping {
    :source(_) | :constant(_) => :plain
    :converted(_, :lookup(_)) => :tables
    :converted(_, _) => :conversions
    :join(pieces) => furthest(pieces.map(piece => match piece {
      :literal(_) | :source(_) => Reach.plain
      :converted(_, :part(_)) => :part_joins
      :converted(_, _) => :conversions
    }))
    :record(fields) => furthest(fields.map(field => reach_of(field.mapping)))
    :list(items) => furthest(items.map(item => reach_of(item)))
    :for_each(_, body) => reach_of(body)
  }
}
