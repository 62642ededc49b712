// The limits of the search, as README.md gives them. Within these, it has no excuse.

import random { Rng }
import remap { Example, Loop, Mapping, Path, Source, Step, Value }
import ./drawing { Task, random_task }
import ./model
import ./parts { Part, Sighting, parts_of }
import ./rules { has_last_resort, memorized, remembers_names }

// A mapping, and examples of it that none of the limits stands in the way of.
pub data Lesson { task: Task, examples: List<Example> }

pub fn random_lesson(count: Int, edit rng: Rng, converts: Bool = false) -> Lesson {
  loop {
    task = random_task(edit rng, converts)
    examples = task.random_examples(count, edit rng)
    if is_within_limits(task.mapping, examples) { return Lesson { task, examples } }
  }
}

// Whether the examples show everything in the mapping often enough for it to be picked.
pub fn Lesson.has_enough_evidence(self) -> Bool {
  mapping = @task.mapping
  var outputs = List<Value>()
  for at, example in @examples {
    if not @examples[..at].has(example) { outputs.push(example.output) }
  }

  memorized(mapping, @examples).is_empty()
    and not remembers_names(mapping, outputs)
    and parts_of(mapping, @examples).all(part => removes_a_group_if_it_must(part))
}

// Whether the examples show each filter dropping an item, each optional field left out, each loop
// doing more than copy its list, and each amount doing what neither a copy nor a number would. If
// they don't, nothing suggests that there's anything to ask.
pub fn Lesson.shows_every_choice(self) -> Bool {
  parts_of(@task.mapping, @examples).all(part => match part.mapping {
    :record(fields) => fields.all(field => {
      not field.is_optional or part.sightings.any(seen => seen.place.leaves_out(field.mapping))
    })
    :for_each(head, _) => part.sightings.any(seen => drops_if_it_filters(head, seen))
      and part.sightings.any(
        seen => seen.value_of(part.mapping) != seen.value_of(:source(head.over))
      )
    :converted(source, :amount) => part.needs_an_amount_of(source)
    :list(items) => not goes_along_a_row(part, items)
    else => true
  })
}

// If each entry reads its own position, a loop may fit, and isn't doubted for being picked by
// position.
fn goes_along_a_row(part: Part, items: [Mapping]) -> Bool {
  every at, item in items {
    Part { ..part, mapping: item }.sources()
      .any(source => source.path.steps.last() == Step.index(at))
  }
}

fn drops_if_it_filters(head: Loop, seen: Sighting) -> Bool {
  filter = head.filter else return true
  seen.items(head).any(item => model.passes(item, filter) == false)
}

fn removes_a_group_if_it_must(part: Part) -> Bool {
  :for_each(head, body) = part.mapping else return true
  grouping = head.grouping else return true
  if head.filter is none or lists_all(Source { name: grouping.members }, body) { return true }
  unfiltered = Loop { ..head, filter: none }
  part.sightings.any(seen => seen.entries(head).size < seen.entries(unfiltered).size)
}

pub fn is_within_limits(mapping: Mapping, examples: [Example]) -> Bool {
  parts_of(mapping, examples).all(part => {
    if part.sightings.is_empty() { return false }
    if not part.backs_half_of_its_rows() { return false }
    if part.mapping is :list(items) { return not items.any(item => is_whole_row_of(item, part)) }
    :for_each(head, body) = part.mapping else return true
    has_plain_paths(head)
      and is_tied_to_its_list(part, head, body)
      and not passes_for_a_copy(part, head, body)
      and not may_lose_its_last_resort(part, head, body)
      and merges_if_it_must(part, head)
      and may_filter(part, head, body)
  })
}

// A table that met a code has to have two results, and two inputs for at least half of its rows.
fn Part.backs_half_of_its_rows(self) -> Bool {
  :converted(source, :lookup(_)) = @mapping else return true
  rows = @sightings.group_by(seen => seen.value_of(:source(source)).identity())
  backed = rows.count((_, showing) => showing.any(seen => seen.origin != showing[0].origin))
  results = @sightings.map(seen => seen.value_of(@mapping))
  2 * backed >= rows.size and results.any(result => result != results[0])
}

// A list that happens to equal the row that it picks from is copied whole, and not part by part.
fn is_whole_row_of(item: Mapping, part: Part) -> Bool {
  :source(cell) = item else return false
  [.., :index(_)] = cell.path.steps else return false
  row = Source { ..cell, path: Path { steps: cell.path.steps[..cell.path.steps.size - 1] } }
  part.sightings.all(seen => seen.value_of(part.mapping) == seen.value_of(:source(row)))
}

// A list that's copied whole is only looped over to spell it out. So if a loop only repeats another
// loop's item, and that happens to give its own list, nothing shows the other item being read.
fn passes_for_a_copy(part: Part, head: Loop, body: Mapping) -> Bool {
  not reads_entry(head, body)
    and part.sightings.all(seen => seen.value_of(part.mapping) == seen.value_of(:source(head.over)))
}

// If a list's entries are all alike, something that ignores the item may explain them. A last
// resort then gives way, and a loop with a filter or a key can't ignore its item.
fn may_lose_its_last_resort(part: Part, head: Loop, body: Mapping) -> Bool {
  if not has_last_resort(body) or (head.filter is none and head.grouping is none) { return false }
  part.sightings.all(seen => {
    seen.value_of(part.mapping) is :list(entries) and entries.all(entry => entry == entries[0])
  })
}

// A filter or a key only reads a position if the item itself is a list.
fn has_plain_paths(head: Loop) -> Bool {
  paths = [head.filter?.path, head.grouping?.key].filter_map(path => path)
  paths.all(path => path.steps.size < 2 or path.steps.all(step => step is :field(_)))
}

fn is_tied_to_its_list(part: Part, head: Loop, body: Mapping) -> Bool {
  if reads_entry(head, body) { return true }
  if head.grouping is some(grouping) { return grouping.is_keyed }
  head.filter is none and Set.of(part.sightings.map(seen => seen.items(head).size)).size > 1
}

pub fn reads_entry(head: Loop, body: Mapping) -> Bool {
  body.reads(head.name) or (head.grouping is some(grouping) and body.reads(grouping.members))
}

fn merges_if_it_must(part: Part, head: Loop) -> Bool {
  if head.grouping?.is_keyed != false { return true }
  ungrouped = Loop { ..head, grouping: none }
  part.sightings.any(seen => seen.entries(head).size < seen.entries(ungrouped).size)
}

fn may_filter(part: Part, head: Loop, body: Mapping) -> Bool {
  filter = head.filter else return true
  grouping = head.grouping else return true
  lists_all(Source { name: grouping.members }, body)
    or (filter.test is not :compare(_, _)
      and (not entries_have_lists(part) or removes_a_group_if_it_must(part)))
}

fn lists_all(members: Source, body: Mapping) -> Bool {
  match body {
    :source(source) => source == members
    :record(fields) =>
      fields.any(field => not field.is_optional and lists_all(members, field.mapping))
    :for_each(head, _) => head.over == members and head.filter is none and head.grouping is none
    else => false
  }
}

fn entries_have_lists(part: Part) -> Bool {
  part.sightings.any(seen => match seen.value_of(part.mapping) {
    :list(entries) => entries.any(entry => has_list(entry))
    keyed => has_list(keyed)
  })
}

fn has_list(value: Value) -> Bool {
  value is :list(_) or (value is :record(fields) and fields.any((_, part) => has_list(part)))
}
