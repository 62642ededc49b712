// A mapping together with its rivals, and how one is chosen from several.

import ../language/mappings { Mapping }
import ../language/paths { Path, Step }
import ./reach { reach_of }

// A part of the output that the examples let more than one mapping make. Each rival, simplest
// first, could replace `chosen` at `path`.
pub data Doubt { path: Path, chosen: Mapping, rivals: List<Mapping> }

pub Doubt is Shown {
  fn text(self) -> Text {
    "{@path} is {@chosen}, but could be {@rivals.map(rival => "{rival}").join(" or ")}"
  }
}

// The doubts' paths start at this mapping's output.
pub data Explanation { mapping: Mapping, doubts: List<Doubt> = [] }

// Returns the doubts as the mapping that holds this one sees them.
pub fn Explanation.doubts_under(self, step: Step) -> List<Doubt> {
  @doubts.map(doubt => Doubt { ..doubt, path: doubt.path.under(step) })
}

// Returns each mapping that differs from this one by a single rival.
pub fn Explanation.rivals(self) -> List<Mapping> {
  @doubts.flat_map(doubt => doubt.rivals.map(rival => replaced(copy @mapping, doubt.path, rival)))
}

// Returns a few mappings that between them have each of the rivals. A wide mapping can have as many
// doubts as parts, and as many rivals for each, so one for every rival could take gigabytes.
pub fn Explanation.variations(self) -> List<Mapping> {
  var shared = List<List<Swap>>(), alone = List<List<Swap>>()

  // The doubts that hold this one come before it. It can't share a variation with those, so this
  // has their paths, and the first variation that each has left free.
  var around = List<(Path, Size)>()
  for doubt in @doubts {
    around.retain(((path, _)) => path.holds(doubt.path))
    var next = around.last()?.1 else 0
    for rival in doubt.rivals {
      swap = Swap { path: doubt.path, rival }

      // Together, constants could leave an optional field no source to say when it's written.
      if not rival.needs_a_source() {
        alone.push([swap])
        continue
      }

      shared.grow_to(next + 1, [])
      shared[next].push(swap)
      next += 1
    }

    around.push((doubt.path, next))
  }

  (shared + alone).map(swaps => {
    var mapping = copy @mapping
    for swap in swaps { mapping = replaced(mapping, swap.path, swap.rival) }
    mapping
  })
}

type Swap { path: Path, rival: Mapping }

// Whether the mapping or any of its rivals has a conversion.
pub fn Explanation.converts(self) -> Bool {
  reach_of(@mapping) is not :plain
    or @doubts.any(doubt => doubt.rivals.any(rival => reach_of(rival) is not :plain))
}

// Whether the mapping or any of its rivals has a source that starts at `name`.
pub fn Explanation.reads(self, name: Str) -> Bool {
  @mapping.reads(name) or @doubts.any(doubt => doubt.rivals.any(rival => rival.reads(name)))
}

// Keeps just enough of the rivals that `converts`, and `reads` for these names, answer as before.
pub fn Explanation.abridged(self, names: [Text]) -> Explanation {
  var kept = Explanation { mapping: @mapping }
  for doubt in @doubts {
    for rival in doubt.rivals {
      is_needed = names.any(name => rival.reads(name) and not kept.reads(name))
        or (reach_of(rival) is not :plain and not kept.converts())
      if not is_needed { continue }
      if kept.doubts.last()?.path != doubt.path {
        kept.doubts.push(Doubt { path: doubt.path, chosen: doubt.chosen, rivals: [] })
      }

      kept.doubts[kept.doubts.size - 1].rivals.push(rival)
    }
  }

  kept
}

// Makes rivals of another explanation of the same output, and of its rivals.
pub fn Explanation.doubted_for(take self, other: Explanation) -> Explanation {
  known = [@mapping] + @rivals()
  var rivals = ([other.mapping] + other.variations()).filter(rival => not known.has(rival))
  var doubts = copy @doubts
  if doubts.first()?.path == Path {} { rivals = doubts.remove(0).rivals + rivals }
  rivals.sort_by_int(rival => rival.size())
  if not rivals.is_empty() {
    doubts.insert(0, Doubt { path: Path {}, chosen: @mapping, rivals })
  }

  Explanation { mapping: @mapping, doubts }
}

// Drops the rivals that would make the mapping fail a test. Returns none if it already does.
pub fn Explanation.keeping(self, passes: fn(Mapping) -> Bool) -> Explanation? {
  if not passes(@mapping) { return none }
  doubts = @doubts.map(doubt => Doubt {
    ..doubt,
    rivals: doubt.rivals.filter(rival => passes(replaced(copy @mapping, doubt.path, rival))),
  })

  Explanation { mapping: @mapping, doubts: doubts.filter(doubt => not doubt.rivals.is_empty()) }
}

pub fn replaced(take mapping: Mapping, path: Path, take rival: Mapping) -> Mapping {
  mapping.replacing(path, rival) else panic("a doubt's path leads to a part of its mapping")
}

// Picks the simplest candidate, or the earliest of several, and makes the rest its rivals. The
// `unbacked` mappings fit the examples too, but on too little evidence to be picked.
pub fn choose(candidates: [Explanation], take unbacked: List<Mapping>) -> Explanation? {
  claim (result is none) == candidates.is_empty()
  claim if result is some(picked) {
    any at, candidate in candidates {
      is_first_simplest(candidates, at)
        and identical(picked.mapping, candidate.mapping)
        and reports_the_rest(picked, candidates, at, old unbacked)
    }
  }

  simplest = try candidates.find_min_by(candidate => candidate.mapping.size())
  var rivals = List<Mapping>()
  for at, candidate in candidates {
    invariant every other in 0..at {
      other == simplest or is_among(candidates[other].mapping, rivals)
    }

    invariant if candidates.size == 1 { rivals.size == 0 }

    if at == simplest { continue }
    rivals.push(candidate.mapping)
    rivals.append(candidate.variations())
  }

  rivals.append(unbacked)
  rivals.sort_by_int(rival => rival.size())

  var chosen = candidates[simplest]
  if not rivals.is_empty() {
    chosen.doubts.insert(0, Doubt { path: Path {}, chosen: chosen.mapping, rivals })
  }

  chosen
}

spec fn is_first_simplest(candidates: [Explanation], at: Int) -> Bool {
  0 <= at < candidates.size and every other, candidate in candidates {
    least = candidates[at].mapping.parts()
    if other < at { least < candidate.mapping.parts() } else { least <= candidate.mapping.parts() }
  }
}

// A choice between mappings is never made in silence. The first doubt lists every other mapping,
// simplest first, and the doubts inside the one that was picked follow it.
spec fn reports_the_rest(
  picked: Explanation,
  candidates: [Explanation],
  at: Int,
  unbacked: [Mapping],
) -> Bool {
  own = candidates.get(at) else return false
  if candidates.size + unbacked.size == 1 { return identical(picked.doubts, own.doubts) }

  doubt = picked.doubts.first() else return false
  doubt.path.steps.size == 0
    and identical(doubt.chosen, picked.mapping)
    and (every other, candidate in candidates {
      other == at or is_among(candidate.mapping, doubt.rivals)
    })
    and (every mapping in unbacked { is_among(mapping, doubt.rivals) })
    and doubt.rivals.sorted((a, b) => a.size() < b.size())
    and identical(picked.doubts[1..], own.doubts[..])
}

spec fn is_among(mapping: Mapping, rivals: [Mapping]) -> Bool {
  any rival in rivals { identical(rival, mapping) }
}
