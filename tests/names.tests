// Names that come from the data aren't learned as fields.

import random
import remap { Value }
import ./helpers { gaps, learn, report }
import ./rules { are_mostly_lone }

const web = `{"name": "web", "deps": {"react": {"v": "18"}, "vite": {"v": "5"}}}`
const api = `{"name": "api", "deps": {"express": {"v": "4"}, "pg": {"v": "8"}}}`
const web_versions = web + ` -> {"app": "web", "versions": {"react": "18", "vite": "5"}}`
const api_versions = api + ` -> {"app": "api", "versions": {"express": "4", "pg": "8"}}`

test "a record whose names are mostly lone is one gap" {
  expect gaps([web_versions, api_versions]) == [".versions seen_once"]
  expect gaps([web_versions, api_versions.replace("express", "vite")]) == [".versions seen_once"]
}

test "a repeated example counts once" {
  expect gaps([web_versions, api_versions, api_versions, web_versions]) == [".versions seen_once"]
  expect report([web_versions, web_versions])
    == [`{app: input.name, versions: {react: input.deps.react.v, vite: input.deps.vite.v}}`]
}

test "each entry of a list or a grouping shows a record" {
  input = `[{"id": 1, "m": {"a": {"v": 7}}}, {"id": 2, "m": {"b": {"v": 8}}}]`
  expect gaps([input + ` -> [{"id": 1, "m": {"a": 7}}, {"id": 2, "m": {"b": 8}}]`])
    == ["[*].m seen_once"]
  expect gaps([input + ` -> {"1": {"a": 7}, "2": {"b": 8}}`]) == ["[*] seen_once"]
}

test "the gap has the record's own path in a filtered list too" {
  expect gaps([
    `[{"on": true, "a": 7}, {"on": false}, {"on": true, "b": 8}] -> [{"m": {"a": 7}}, {"m": {"b": 8}}]`,
  ]) == ["[*].m seen_once"]
}

test "lone names that nothing would explain are one gap too" {
  expect gaps([web_versions, api + ` -> {"app": "api", "versions": {"express": "4", "pg": "9"}}`])
    == [".versions no_mapping"]
}

test "fields are optional while no more than half of the names are lone" {
  expect report([
    `{"id": 1, "pw": "a", "n": "Al", "nick": "x"} -> {"id": 1, "n": "Al", "nick": "x"}`,
    `{"id": 2, "pw": "b", "n": "Bo", "tel": "5"} -> {"id": 2, "n": "Bo", "tel": "5"}`,
  ]) == [`{id: input.id, n: input.n, nick?: input.nick, tel?: input.tel}`]
}

test "each position in a list of fixed length is a place of its own" {
  expect report([`{"x": 1, "y": 2} -> [{"a": 1}, {"b": 2}]`]) == [`[{a: input.x}, {b: input.y}]`]
}

test "a list mapping with lone names isn't covered up by listing its positions" {
  items = `"xs": [{"a": {"v": 1}}, {"b": {"v": 2}}]`
  output = ` -> [{"a": 1}, {"b": 2}]`
  expect gaps([`{"x": 1, "y": 2, ` + items + `}` + output]) == ["[*] seen_once"]
  expect report([`{"x": {"a": 1}, "y": {"b": 2}, ` + items + `}` + output])[0]
    == `[input.x, input.y]`
}

test "a record with lone names can be copied whole" {
  expect report([
    web + ` -> {"app": "web", "needs": {"react": {"v": "18"}, "vite": {"v": "5"}}}`,
    api + ` -> {"app": "api", "needs": {"express": {"v": "4"}, "pg": {"v": "8"}}}`,
  ]) == [`{app: input.name, needs: input.deps}`]
}

test "lone names aren't a rival to a record that's keyed by data" {
  expect report([
    `{"xs": [{"k": "a", "v": 1}], "a": 1} -> {"a": 1}`,
    `{"xs": [{"k": "b", "v": 2}], "b": 2} -> {"b": 2}`,
  ]) == [`{for group, members in input.xs by .k: group.v}`]
}

test "where a keyed grouping fits, with or without a filter, the gap is inside its entries" {
  first = `[{"k": "a", "on": true}, {"k": "b", "on": false}, {"k": "a", "on": true}]`
  second = `[{"k": "c", "on": true}] -> {"c": 1}`
  expect gaps([first + ` -> {"a": 2, "b": 1}`, second]) == ["[*] no_mapping"]
  expect gaps([first + ` -> {"a": 2}`, second]) == ["[*] no_mapping"]
}

// Where the examples show their records.
table Place      | path: Str {
  whole_output   | "."
  field          | ".versions"
  list           | "[*]"
  filtered_list  | "[*].versions"
  keyed_grouping | "[*]"
}

// One manifest's dependencies, and the record that they become. Both are JSON.
data Manifest { id: Int, deps: Text, versions: Text }

fn random_manifest(edit rng: random.Rng, id: Int) -> Manifest {
  var deps = List<Text>(), versions = List<Text>()
  for at, name in ["a", "b", "c", "d", "e"] {
    // Each name is rarer than the one before, and the first is always there.
    if rng.below(at + 1) > 0 { continue }
    deps.push("\"{name}\": \{\"v\": \"{name}{id}\"}")
    versions.push("\"{name}\": \"{name}{id}\"")
  }

  Manifest { id, deps: "\{{deps.join(", ")}}", versions: "\{{versions.join(", ")}}" }
}

fn Place.lines(self, manifests: [Manifest]) -> List<Text> {
  items = manifests.map(one => "\{\"id\": {one.id}, \"on\": true, \"deps\": {one.deps}}").join(", ")
  bare = manifests.map(one => one.versions)
  wrapped = bare.map(versions => "\{\"versions\": {versions}}")
  keyed = manifests.map(one => "\"{one.id}\": {one.versions}")
  match self {
    :whole_output => manifests.map(one => "{one.deps} -> {one.versions}")
    :field => List.filled_by(manifests.size, at => "{manifests[at].deps} -> {wrapped[at]}")
    :list => ["[{items}] -> [{bare.join(", ")}]"]
    :filtered_list => ["[\{\"on\": false}, {items}] -> [{wrapped.join(", ")}]"]
    :keyed_grouping => ["[{items}] -> \{{keyed.join(", ")}}"]
  }
}

test "a record is refused just if its names are mostly lone, wherever it is" (
  seed: u64,
  place: Place,
) {
  var rng = random.new(seed), manifests = List<Manifest>()
  for id in 0..1 + rng.below(3) { manifests.push(random_manifest(edit rng, id)) }

  lines = place.lines(manifests)
  given = lines + lines.first_items(rng.below(3))
  if are_mostly_lone(manifests.map(one => Value.parse(one.versions))) {
    expect gaps(given) == ["{place.path} seen_once"]
  } else {
    _ = learn(given)
  }
}
