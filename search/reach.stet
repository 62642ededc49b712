// How far a search may go to explain an output, and which mappings are last resorts.

import ../language/mappings { Mapping }
import ../language/paths { Path }

// Each allows what those before it do. A `plain` mapping has no conversions.
pub type Reach = plain | conversions | part_joins | tables

pub fn Reach.allows(self, other: Reach) -> Bool { Int(self) >= Int(other) }

pub fn Reach.is_last_resort(self) -> Bool { @allows(:part_joins) }

pub fn Reach.previous(self) -> Reach { Reach.all[Int(self) - 1] }

pub fn furthest(reaches: [Reach]) -> Reach { reaches.max_by(reach => Int(reach)) else :plain }

// Returns the least reach that allows the mapping.
pub fn reach_of(mapping: Mapping) -> Reach {
  match mapping {
    :source(_) | :constant(_) => :plain
    :converted(_, :lookup(_)) => :tables
    :converted(_, _) => :conversions
    :join(pieces) => furthest(pieces.map(piece => match piece {
      :literal(_) | :source(_) => Reach.plain
      :converted(_, :part(_)) => :part_joins
      :converted(_, _) => :conversions
    }))
    :record(fields) => furthest(fields.map(field => reach_of(field.mapping)))
    :list(items) => furthest(items.map(item => reach_of(item)))
    :for_each(_, body) => reach_of(body)
  }
}

// An output that a mapping makes by a last resort.
pub data Resort { path: Path, reach: Reach }

pub fn resorts_in(mapping: Mapping, path: Path = Path {}) -> List<Resort> {
  var found = List<Resort>()
  match mapping {
    :record(fields) => for field in fields {
      found.append(resorts_in(field.mapping, path.then(:field(field.name))))
    }
    :list(items) => for at, item in items { found.append(resorts_in(item, path.then(:index(at)))) }
    :for_each(_, body) => found = resorts_in(body, path.then(:any_entry))
    :source(_) | :converted(_, _) | :constant(_) | :join(_) => {
      reach = reach_of(mapping)
      if reach.is_last_resort() { found.push(Resort { path, reach }) }
    }
  }

  found
}

// Takes the last resorts of several mappings for one output, and leaves out those of any mapping
// that needs all that another one does, and more.
pub fn fewest(needs: [List<Resort>]) -> Set<List<Resort>> {
  var kept = Set.of(needs)
  for own in kept.keys() {
    if kept.any(other => other != own and includes(own, other) and not includes(other, own)) {
      _ = kept.swap_remove(own)
    }
  }

  kept
}

fn includes(own: [Resort], others: [Resort]) -> Bool {
  others.all(one => own.any(each => each.reach.allows(one.reach) and each.path.overlaps(one.path)))
}
