// Paths to the parts of a value, such as `.lines[0].sku`.

import json
import ./values { Value }

// `any_entry` stands for all the entries that a loop writes. It's only used in a path to an output.
pub type Step = field(Text) | index(Size) | any_entry

pub data Path { steps: List<Step> = [] }

pub Path is Shown {
  fn text(self) -> Text {
    if @steps.is_empty() { "." } else { @suffix() }
  }
}

const name_characters = ascii_set_where(c => c is 'a'..='z' | 'A'..='Z' | '0'..='9' | '_')

// Returns a field's name, in quotes if it could otherwise be misread.
internal fn written_name(name: Str) -> Text {
  is_plain = not name.is_empty() and name.bytes.all(byte => name_characters.has(byte))
  if is_plain { name } else { json.quote(name) }
}

// Returns the path as it's written after a name.
internal fn Path.suffix(self) -> Text {
  @steps
    .map(step => match step {
      :field(name) => ".{written_name(name)}"
      :index(at) => "[{at}]"
      :any_entry => "[*]"
    })
    .join("")
}

pub fn Path.then(self, take step: Step) -> Path {
  var steps = copy @steps
  steps.push(step)
  Path { steps }
}

// Returns the same path, starting one step further out.
pub fn Path.under(self, take step: Step) -> Path {
  var steps = copy @steps
  steps.insert(0, step)
  Path { steps }
}

// Whether `other` leads to the same part as this path, or to something inside it.
pub fn Path.holds(self, other: Path) -> Bool { other.steps.first_items(@steps.size) == @steps }

// Whether one output is the other, or is inside it.
pub fn Path.overlaps(self, other: Path) -> Bool {
  for at, step in @steps {
    theirs = other.steps.get(at) else break
    if step != theirs and step is not :any_entry and theirs is not :any_entry { return false }
  }

  true
}

// Returns the part of `whole` that the path leads to, if it has one.
pub fn Path.find_in(self, whole: Value) -> Value? { follow(@steps, whole) }

// Whether the path ends in a position, and the list there goes on past it.
pub fn Path.has_more_after(self, whole: Value) -> Bool {
  [.., :index(at)] = @steps else return false
  follow(@steps[..@steps.size - 1], whole) is some(:list(items)) and items.size - 1 > at
}

// What a path means, for claims.
pub spec fn part_at(steps: [Step], whole: Value) -> Value? {
  if steps.size == 0 { return whole }
  match (steps[0], whole) {
    (:field(name), :record(fields)) if fields.has(name) => part_at(steps[1..], fields.value[name])
    (:index(at), :list(items)) if at < items.size => part_at(steps[1..], items.value[at])
    else => none
  }
}

fn follow(steps: [Step], value: Value) -> Value? {
  claim identical(result, part_at(steps, value))

  [step, ..] = steps else return value
  follow(steps[1..], try step.find_in(value))
}

pub fn Step.find_in(self, whole: Value) -> read Value? {
  from whole

  match self {
    :field(name) => whole.field(name)
    :index(at) => (try whole.items()).get(at)
    :any_entry => none
  }
}
