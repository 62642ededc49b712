// The nested records that mappings read and write.

import json

// A JSON value. `==` ignores the order of a record's fields, but not the spelling of a number.
// Lists and records are shared, so a copy is cheap.
pub type Value =
  | null
  | bool(Bool)
  | number(json.Number)
  | text(Text)
  | list(Frozen<List<Value>>)
  | record(Frozen<Map<Text, Value>>)

pub Value is Shown {
  fn text(self) -> Text { @tree().json() }
}

pub fn Value.parse(source: [u8]) -> Value fails json.Error {
  Value.of_tree(json.parse(source).tree())
}

pub fn Value.of_list(take items: List<Value>) -> Value { :list(Frozen.of(items)) }

pub fn Value.of_fields(take fields: Map<Text, Value>) -> Value { :record(Frozen.of(fields)) }

pub fn Value.of_tree(tree: json.Tree) -> Value {
  match tree {
    :null => :null
    :bool(flag) => :bool(flag)
    :number(number) => :number(number)
    :text(text) => :text(text)
    :list(items) => Value.of_list(items.map(item => Value.of_tree(item)))
    :object(members) => {
      var fields = Map<Text, Value>()
      for at, name in members.names { fields[name] = Value.of_tree(members.values[at]) }
      Value.of_fields(fields)
    }
  }
}

pub fn Value.tree(self) -> json.Tree {
  match self {
    :null => :null
    :bool(flag) => :bool(flag)
    :number(number) => :number(number)
    :text(text) => :text(text)
    :list(items) => :list(items.map(item => item.tree()))
    :record(fields) => {
      var members = List<(Str, json.Tree)>()
      for name, value in fields.value { members.push((name, value.tree())) }
      json.from_members(members)
    }
  }
}

// Returns none if there's no such field, or if this isn't a record.
pub fn Value.field(self, name: Str) -> read Value? {
  :record(fields) = self else return none
  fields.get(name)
}

// Returns none if this isn't a list.
pub fn Value.items(self) -> [Value]? {
  :list(items) = self else return none
  items.value[..]
}

// Returns a text or a number as it would appear inside a longer text.
pub fn Value.spelling(self) -> Str? {
  match self {
    :text(text) => text
    :number(number) => number.source
    else => none
  }
}

pub fn Value.is_scalar(self) -> Bool { self is not :list(_) | :record(_) }

// Counts a list's items or a record's fields. Any other value has none.
pub fn Value.part_count(self) -> Size {
  match self {
    :list(items) => items.size
    :record(fields) => fields.size
    else => 0
  }
}

// Returns a text that two values share if they differ only in the order of their fields or the
// spelling of their numbers.
pub fn Value.identity(self) -> Text {
  if self is :text(text) { return "'{text}" }  // This is quicker, and no JSON starts this way.
  json.normalize("{self}") catch _ { panic("a value is written as valid JSON") }
}

// Like `==`, except that two numbers are compared by their values, so that 1.0 matches 1.
pub fn Value.matches(self, other: Value) -> Bool {
  claim if self is :number(a) and other is :number(b) {
    result == (a == b or a.compare(b) == 0)
  } else {
    if result { self == other }
  }

  claim if @is_scalar() and identical(self, other) { result }

  self == other or (self is :number(a) and other is :number(b) and a.compare(b) == 0)
}
