// How a mapping is shown to a person.

part of mappings

pub Source is Shown {
  fn text(self) -> Text { "{@name}{@path.suffix()}{if @is_last { "$" } else { "" }}" }
}

pub Loop is Shown {
  fn text(self) -> Text {
    var text = "for {@name}"
    if @grouping is some(grouping) { text.add(", {grouping.members}") }
    text.add(" in {@over}")
    if @filter is some(filter) { text.add(" where {filter}") }
    if @grouping is some(grouping) { text.add(" by {grouping.key}") }
    text
  }
}

pub Filter is Shown {
  fn text(self) -> Text {
    mark = if @is_strict { "" } else { "?" }
    match @test {
      :equal(value) => "{@path}{mark} == {value}"
      :not_equal(value) => "{@path}{mark} != {value}"
      :present => "{@path} is present"
      :absent => "{@path} is absent"
      :compare(comparison, limit) => "{@path}{mark} {comparison.symbol} {limit.source}"
    }
  }
}

pub Mapping is Shown {
  fn text(self) -> Text { @written(none) }
}

// Returns the mapping with a line for each field of a record.
pub fn Mapping.pretty(self) -> Text { @written("") }

// Writes all on one line if `indent` is none.
fn Mapping.written(self, indent: Str?) -> Text {
  match self {
    :source(source) => "{source}"
    :converted(source, conversion) => conversion.written(source)
    :constant(value) => "{value}"
    :join(pieces) => "join({pieces.map(piece => piece.written()).join(", ")})"
    :record(fields) => written_record(fields, indent)
    :list(items) => "[{items.map(item => item.written(indent)).join(", ")}]"
    :for_each(head, body) if head.is_keyed() => "\{{head}: {body.written(indent)}}"
    :for_each(head, body) => "[{head}: {body.written(indent)}]"
  }
}

fn written_record(fields: [Field], indent: Str?) -> Text {
  outer = indent else return "\{{fields.map(field => field.written(none)).join(", ")}}"
  inner = "{outer}  "
  "\{\n{fields.map(field => "{inner}{field.written(inner)}\n").join("")}{outer}}"
}

fn Field.written(self, indent: Str?) -> Text {
  "{paths.written_name(@name)}{if @is_optional { "?" } else { "" }}: {@mapping.written(indent)}"
}

fn Conversion.written(self, source: Source) -> Text {
  match self {
    :upper => "upper({source})"
    :lower => "lower({source})"
    :number => "number({source})"
    :amount => "amount({source})"
    :part(split) => "part({source}, {json.quote("{split.cut}")}, {split.nth} of {split.count})"
    :lookup(rows) => "lookup({source}{rows.map(row => ", {row.code} => {row.result}").join("")})"
  }
}

fn Piece.written(self) -> Text {
  match self {
    :literal(text) => json.quote(text)
    :source(source) => "{source}"
    :converted(source, conversion) => conversion.written(source)
  }
}
