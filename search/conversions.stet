// Finds the conversions that make the outputs from the texts at one source.

import unicode
import ../language/mappings { Conversion, Source, Split, TextConversion, is_cut }
import ./goals { Goal }

// A conversion that fits. It's backed if there's enough evidence to pick it.
pub data Converted { source: Source, conversion: Conversion, is_backed: Bool }

// Returns them with the likeliest source first. Each changes some example's value.
pub fn conversions(goal: Goal) -> List<Converted> {
  if goal.reach is :plain { return [] }
  are_numbers = goal.cases.all(case => case.output is :number(_) | :null)
  if not (are_numbers or goal.cases.all(case => case.output is :text(_) | :null)) { return [] }
  sample = goal.cases.find_where(case => case.output is not :null) else return []
  outputs = goal.cases.filter_map(case => Text(try case.output.spelling()))

  var found = List<Converted>()
  for source in goal.sources_where(
    value => value is :text(text) and may_give(text, outputs[0]),
    sample,
  ) {
    texts = texts_behind_outputs(source, goal) else continue
    is_backed = goal.backs_source(source)
    if are_numbers {
      if texts == outputs {
        found.push(Converted { source, conversion: :number, is_backed })
      }

      continue
    }

    for each in recasings(texts, outputs, (made, output) => made == output) {
      found.push(Converted { source, conversion: each.conversion, is_backed })
    }

    for each in parts(texts, outputs, (made, output) => made == output) {
      found.push(Converted {
        source,
        conversion: each.conversion,
        is_backed: goal.backs_parts(texts),
      })
    }
  }

  found
}

// Rules out most texts without converting them.
fn may_give(text: Str, output: Str) -> Bool {
  text.equals_no_case_ascii(output) or text.contains(output) or not text.is_ascii()
}

// Returns none unless the source is null just where the output is, and is otherwise a text.
fn texts_behind_outputs(source: Source, goal: Goal) -> List<Text>? {
  var texts = List<Text>()
  for case in goal.cases {
    match try case.scope.find(source) {
      :null if case.output is :null => {}
      :text(text) if case.output is not :null => texts.push(text)
      else => return none
    }
  }

  texts
}

// What a conversion makes of each of a source's texts.
pub data Rewriting { conversion: TextConversion, texts: List<Text> }

// Returns the changes of case that alter some text, and leave each one fitting its output.
pub fn recasings(texts: [Text], outputs: [Text], fits: fn(Str, Str) -> Bool) -> List<Rewriting> {
  [Conversion.upper, :lower].filter_map(conversion => {
    var made = List<Text>()
    for at, text in texts {
      own = if conversion is :upper { unicode.upper(text) } else { unicode.lower(text) }
      if not fits(own, outputs[at]) { return none }
      made.push(own)
    }

    if made == texts { none } else { Rewriting { conversion, texts: made } }
  })
}

// Returns the parts that all the texts have, and that fit their outputs.
pub fn parts(texts: [Text], outputs: [Text], fits: fn(Str, Str) -> Bool) -> List<Rewriting> {
  var cuts = Set<Char>()
  for character in texts[0].chars {
    if is_cut(character) { cuts.add(character) }
  }

  cuts.keys().flat_map(cut => {
    count = texts[0].count("{cut}") + 1
    var fitting = List<Size>.filled_by(count, nth => nth), rows = List<List<Str>>()
    for at, text in texts {
      row = text.split_text("{cut}")
      fitting.retain(nth => row.size == count and fits(row[nth], outputs[at]))
      if fitting.is_empty() { break }
      rows.push(row)
    }

    fitting.map(nth => Rewriting {
      conversion: :part(Split { cut, nth: nth + 1, count }),
      texts: rows.map(row => Text(row[nth])),
    })
  })
}
