// Takes a mapping apart, and says where the examples show each part at work.

import remap { Conversion, Example, Loop, Mapping, Path, Source, Value }
import ./model { Place }

// One run of a part. `origin` is the first example with the same input as the one that it's in.
pub data Sighting { origin: Size, place: Place }

// The mapping that makes the output at `path`.
pub data Part { path: Path, mapping: Mapping, sightings: List<Sighting> }

// The mapping has to run on every example's input.
pub fn parts_of(mapping: Mapping, examples: [Example]) -> List<Part> {
  sightings = examples.map(example => {
    origin = examples.find_where(other => model.is_same_key(other.input, example.input))
    Sighting { origin: origin else panic("it's among them"), place: Place.at_top(example.input) }
  })

  Part { path: Path {}, mapping, sightings }.with_inner_parts()
}

fn Part.with_inner_parts(self) -> List<Part> {
  var inner = List<Part>()
  match @mapping {
    :source(_) | :converted(_, _) | :constant(_) | :join(_) => {}
    :record(fields) => for field in fields {
      sightings =
        @sightings.filter(seen => not (field.is_optional and seen.place.leaves_out(field.mapping)))
      inner.push(Part { path: @path.then(:field(field.name)), mapping: field.mapping, sightings })
    }
    :list(items) => for at, mapping in items {
      inner.push(Part { path: @path.then(:index(at)), mapping, sightings: @sightings })
    }
    :for_each(head, mapping) => {
      sightings =
        @sightings.flat_map(seen => seen.entries(head).map(place => Sighting { ..seen, place }))
      inner.push(Part { path: @path.then(:any_entry), mapping, sightings })
    }
  }

  [self] + inner.flat_map(part => part.with_inner_parts())
}

// The sources that this part reads itself, and not through the parts inside it.
pub fn Part.sources(self) -> List<Source> {
  match @mapping {
    :source(source) | :converted(source, _) => [source]
    :join(pieces) => pieces.filter_map(piece => if piece is :source(own) | :converted(own, _) {
      own
    } else {
      none
    })
    :for_each(head, _) => [head.over]
    :constant(_) | :record(_) | :list(_) => []
  }
}

// The conversions that this part makes itself, alone or as pieces of a join.
pub fn Part.conversions(self) -> List<(Source, Conversion)> {
  if @mapping is :converted(source, conversion) { return [(source, conversion)] }
  :join(pieces) = @mapping else return []
  pieces.filter_map(piece => if piece is :converted(source, conversion) {
    (source, conversion)
  } else {
    none
  })
}

pub fn Part.has_two_inputs(self) -> Bool { Set.of(@sightings.map(seen => seen.origin)).size >= 2 }

pub fn Part.sees_two_values(self, source: Source) -> Bool {
  values = @sightings.map(seen => seen.value_of(:source(source)))
  values.any(value => value != values[0])
}

// Whether neither a copy nor `number` of the source would make what this part does.
pub fn Part.needs_an_amount_of(self, source: Source) -> Bool {
  [Mapping.source(source), :converted(source, :number)].all(other => {
    @sightings.any(seen => (seen.place.make(other) catch _ { none }) != seen.value_of(@mapping))
  })
}

pub fn Sighting.value_of(self, mapping: Mapping) -> Value {
  @place.make(mapping) catch e { panic("the mapping runs on its examples, but {e}") }
}

pub fn Sighting.items(self, head: Loop) -> List<Value> {
  @place.items(head) catch e { panic("the mapping runs on its examples, but {e}") }
}

pub fn Sighting.entries(self, head: Loop) -> List<Place> {
  @place.entries(head) catch e { panic("the mapping runs on its examples, but {e}") }
}
