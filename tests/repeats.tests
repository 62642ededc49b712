// Repeating an example changes nothing, and two keys that make the same groups are a doubt.

import random { Rng }
import remap { Example, Grouping, Loop, Mapping, Path, Value }
import ./drawing { damaged, random_task }
import ./helpers { gaps_of, learn, report, rivals }
import ./model
import ./parts { Part, Sighting, parts_of }

const teams = `[{"team": "a", "lead": "Old", "on": false, "tags": ["x"]}, {"team": "a", "lead": "Ada", "on": true, "tags": ["x"]}, {"team": "a", "lead": "Ada", "on": true, "tags": ["x"]}, {"team": "b", "lead": "Max", "on": true, "tags": ["y"]}]`
const first = teams + ` -> [{"lead": "Ada", "tags": ["x"]}, {"lead": "Max", "tags": ["y"]}]`
const second = `[{"team": "c", "lead": "Tu", "on": true, "tags": ["p", "q"]}] -> [{"lead": "Tu", "tags": ["p", "q"]}]`

test "a repeat changes neither a grouping's key, nor the doubt about it, nor the question" {
  lines = each<List<Str>>([first, second], [first, second, second], [first, first, second])
  body = `{lead: group.lead, tags: group.tags}`
  expect report(lines)[0] == "[for group, members in input where .on == true by .team: {body}]"
  expect rivals(lines).has("[for group, members in input where .on == true by .lead: {body}]")
  expect report(lines) == report([first, second])

  inputs = [
    Value.parse(
      `[{"team": "d", "lead": "Bo", "on": true, "tags": ["z"]}, {"team": "e", "lead": "Bo", "on": true, "tags": ["z"]}]`
    ),
  ]
  question = learn(lines).question(inputs)
  expect question is not none and question == learn([first, second]).question(inputs)
}

test "a key that makes the same groups is found, though the filter removes none of its own" {
  line = teams + ` -> ["Ada", "Max"]`
  expect report([line])[0] == `[for group, members in input where .on == true by .team: group.lead]`
  expect rivals([line]).has(`[for group, members in input where .on == true by .lead: group.lead]`)
}

test "a repeat that respells a number has to fit too, so it can rule a mapping out" {
  once = `{"a": 1, "b": 1} -> 1`
  expect report([once]) == [`input.a`, `. is input.a, but could be input.b`]
  expect report([once, `{"a": 1.0, "b": 1} -> 1`]) == [`input.b`]
}

// A member's lead and tags go by its team, unless it's off. Nothing reads `n`.
data Member { team: Text, lead: Text, on: Bool, n: Int }

fn Member.tags(self) -> Text {
  if @lead == "A" { `["x", "y"]` } else { `["x"]` }
}

fn random_members(edit rng: Rng) -> List<Member> {
  List.filled_by(1 + rng.below(5), _ => {
    team = ["a", "b", "c"][rng.below(3)]
    on = rng.below(3) > 0
    lead = if on { team.upper_ascii() } else { ["A", "B", "Old"][rng.below(3)] }
    Member { team, lead, on, n: rng.below(3) }
  })
}

// What becomes of each team of the members that are on.
type Layout = leads | with_tags | keyed | unexplained

// `fraction` follows each number in the input.
fn Layout.example(self, members: [Member], fraction: Str = "") -> Example {
  input = members.map(one => {
    "\{\"team\": \"{one.team}\", \"lead\": \"{one.lead}\", \"on\": {one.on}, \"tags\": {one.tags()}, \"n\": {one.n}{fraction}}"
  })

  entries = members.filter(one => one.on).group_by(one => one.team).map((team, own) => match self {
    :leads => "\"{own[0].lead}\""
    :with_tags => "\{\"lead\": \"{own[0].lead}\", \"tags\": {own[0].tags()}}"
    :keyed => "\"{team}\": {own[0].tags()}"
    :unexplained => "\{\"tags\": {own[0].tags()}, \"size\": \"{"I".repeat(own.size)}\"}"
  })

  output = if self == :keyed { "\{{entries.join(",")}}" } else { "[{entries.join(",")}]" }
  Example.parse("[{input.join(",")}]", output)
}

// Returns the mapping and its doubts, or else the gaps.
fn result_of(given: [Example]) -> Text {
  learned = remap.learn(given) catch _ { return "{gaps_of(given)}" }
  "{learned.mapping} {learned.doubts}"
}

test "a repeat changes nothing about groups, however its numbers are spelled" (
  seed: u64,
  layout: Layout,
) {
  var rng = random.new(seed)
  for _ in 0..10 {
    lists = List.filled_by(1 + rng.below(3), _ => random_members(edit rng))
    given = lists.map(members => layout.example(members))
    repeat = layout.example(lists[rng.below(lists.size)], ["", ".0"][rng.below(2)])
    expect result_of(given + [repeat]) == result_of(given)
  }
}

test "repeats change nothing about any drawn mapping, or its gaps" (seed: u64, converts: Bool) {
  var rng = random.new(seed)
  for _ in 0..5 {
    var given = random_task(edit rng, converts).random_examples(1 + rng.below(3), edit rng)
    if rng.below(3) == 0 { given[0].output = damaged(given[0].output, edit rng) }
    repeated = given.flat_map(example => List.filled(1 + rng.below(3), example))
    expect result_of(repeated) == result_of(given)
  }
}

// Returns each entry's members, and its place in the output. It's none if the loop is refused.
fn Sighting.groups(self, head: Loop) -> List<(remap.Step?, List<Value>)>? {
  entries = @place.entries(head) catch _ { return none }
  entries.map(entry => (entry.output.last(), entry.names[entry.names.size - 1].values))
}

// Returns the part's loop with each other key that makes the same groups of the kept items.
fn Part.twin_heads(self) -> List<Loop> {
  :for_each(head, _) = @mapping else return []
  grouping = head.grouping else return []
  ["team", "lead", "on", "n"].filter_map(name => {
    key = Path { steps: [:field(name)] }
    twin = Loop { ..head, grouping: Grouping { ..grouping, key } }
    is_alike = @sightings.all(seen => seen.groups(twin) == seen.groups(head))
    if is_alike and key != grouping.key { twin } else { none }
  })
}

test "each key that makes the same groups of the kept items is a rival" (
  seed: u64,
  layout: Layout,
) {
  var rng = random.new(seed)
  for _ in 0..10 {
    given = List.filled_by(1 + rng.below(3), _ => layout.example(random_members(edit rng)))
    learned = remap.learn(given) catch _ { continue }
    for part in parts_of(learned.mapping, given) {
      shown =
        learned.doubts.filter(doubt => doubt.path == part.path).flat_map(doubt => doubt.rivals)
      for twin in part.twin_heads() {
        expect shown.any(rival => rival is :for_each(head, _) and head == twin)
      }
    }
  }
}
