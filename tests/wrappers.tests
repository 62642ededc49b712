// A loop that keeps one item of a list is found, whichever way its body reads that item.

import random { Rng }
import remap { Conversion, Example, Split, Value }
import ./drawing { random_task }
import ./helpers { gaps, report }
import ./rules { has_last_resort }

// Reads lines of `item -> entry`, and returns examples that pick that item from a list.
fn picking(lines: [Str]) -> List<Text> {
  List.filled_by(lines.size, at => {
    (item, entry) = lines[at].cut_text(" -> ")
    input = "\{\"xs\": [\{\"on\": false}, \{\"on\": true, \"v\": {item}}], \"n\": {50 + at}}"
    "{input} -> [{entry else panic("a line has an arrow")}]"
  })
}

// Returns the body of the loop that's learned.
fn body_for(lines: [Str]) -> Text {
  mapping = report(picking(lines))[0]
  mapping.trim_prefix("[for item in input.xs where .on == true: ").trim_suffix("]")
}

test "the item may be copied, converted or joined" {
  expect body_for([`[] -> []`, `{} -> {}`]) == `item.v`
  expect body_for([`"é" -> "É"`, `null -> null`]) == `upper(item.v)`
  expect body_for([`"7.50" -> 7.5`, `8 -> 8`]) == `amount(item.v)`
  expect body_for([`"a-b" -> "b"`, `"c-" -> ""`]) == `part(item.v, "-", 2 of 2)`
  expect body_for([`"A" -> "a:50"`, `"" -> ":51"`]) == `join(lower(item.v), ":", input.n)`
}

// A new conversion breaks this match, so that whoever adds one checks that its loop isn't skipped.
test "it may be read by any kind of conversion" {
  part = Conversion.part(Split { cut: 'T', nth: 1, count: 2 })
  match each(Conversion.upper, :lower, :number, :amount, part, :lookup([])) {
    :upper => expect body_for([`"a" -> "A"`, `"b" -> "B"`]) == `upper(item.v)`
    :lower => expect body_for([`"A" -> "a"`, `"B" -> "b"`]) == `lower(item.v)`
    :number => expect body_for([`"7" -> 7`, `"8.0" -> 8.0`]) == `number(item.v)`
    :amount => expect body_for([`"7.0" -> 7`, `"8.0" -> 8`]) == `amount(item.v)`
    :part(_) => expect body_for([`"aTb" -> "a"`, `"cTd" -> "c"`]) == `part(item.v, "T", 1 of 2)`
    :lookup(_) => expect body_for([`"a" -> 1`, `"b" -> 2`, `"a" -> 1`, `"b" -> 2`])
      == `lookup(item.v, "a" => 1, "b" => 2)`
  }
}

test "it may only be read by a last resort" {
  expect body_for([`"a-b" -> "#b"`, `"c-d" -> "#d"`]) == `join("#", part(item.v, "-", 2 of 2))`
  expect body_for([`1 -> "x"`, `2 -> "y"`, `1 -> "x"`, `2 -> "y"`])
    == `lookup(item.v, 1 => "x", 2 => "y")`
  expect body_for([`[1, 2] -> ["x", "y"]`, `[2, 1] -> ["y", "x"]`])
    == `[for item2 in item.v: lookup(item2, 1 => "x", 2 => "y")]`
}

test "it may only be read in an optional field, or in one position" {
  expect body_for([`{"a": 7} -> {"n": 50, "a": 7}`, `{} -> {"n": 51}`])
    == `{n: input.n, a?: item.v.a}`
  expect body_for([`7 -> [50, 7]`, `8 -> [51, 8]`]) == `[input.n, item.v]`
}

test "a list in it may only give a length, or a record's names" {
  expect body_for([`[1, 2] -> [0, 0]`, `[3] -> [0]`]) == `[for item2 in item.v: 0]`
  expect body_for([`["a"] -> {"a": 0}`, `["b", "c"] -> {"b": 0, "c": 0}`])
    == `{for group, members in item.v by .: 0}`
}

test "it may only be read by a rival" {
  expect report(picking([`50 -> 50`, `51 -> 51`]))[1]
    .contains(`[for item in input.xs where .on == true: item.v]`)
}

test "a gap is named inside the loop, if something there is explained or counted by the item" {
  read = picking([`1 -> {"v": 1, "x": "p"}`, `2 -> {"v": 2, "x": "q"}`])
  expect gaps(read) == ["[*].x no_mapping"]

  counted = picking([`[1] -> {"x": ["p"]}`, `[2] -> {"x": ["q"]}`])
  expect gaps(counted) == ["[*].x[*] no_mapping"]
}

// Makes the input the one item of a list that's on, or each member of the one group that is.
fn in_a_list(example: Example, is_grouped: Bool) -> Example {
  item = "\{\"on\": true, \"v\": {example.input}}"
  kept = if is_grouped { "{item}, {item}" } else { item }
  Example.parse("[\{\"on\": false}, {kept}]", "[{example.output}]")
}

test "whatever is learned from a record is learned from the one item of a list that's kept" (
  seed: u64,
  converts: Bool,
  is_grouped: Bool,
) {
  var rng = random.new(seed)
  for _ in 0..5 {
    given = random_task(edit rng, converts).random_examples(2 + rng.below(5), edit rng)
    mapping = remap.learn(given).mapping catch _ { continue }

    // Only the outermost loop can be over a list that's reached by a position.
    if not mapping.reads("input") or "{mapping}".contains("[0]") { continue }
    wrapped = remap.learn(given.map(example => in_a_list(example, is_grouped))).mapping
    expect has_last_resort(mapping) or wrapped.size() <= mapping.size() + 3
  }
}
