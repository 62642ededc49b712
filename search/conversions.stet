// Finds the conversions that make the outputs from the values at one source.
//
// If this comes to find more, `may_copy_or_convert` has to allow that too. Otherwise it won't be
// found in the item of a loop that writes a one-item list.

import unicode
import ../language/mappings { Conversion, Source, Split, TextConversion, is_cut }
import ../language/values { Value }
import ./goals { Goal }
import ./traces { Trace }

// A conversion that fits. It's backed if there's enough evidence to pick it.
pub data Converted { source: Source, conversion: Conversion, is_backed: Bool }

// Returns them with the likeliest source first. Each changes some example's value.
pub fn conversions(goal: Goal) -> List<Converted> {
  if goal.reach is :plain { return [] }
  are_numbers = goal.cases.all(case => case.output is :number(_) | :null)
  if not (are_numbers or goal.cases.all(case => case.output is :text(_) | :null)) { return [] }
  sample = goal.cases.find_where(case => case.output is not :null) else return []
  wanted = goal.cases[sample].output.spelling() else panic("it's a text or a number")

  if are_numbers {
    return goal
      .sources_where(value => value.spelling() is some(own) and may_shorten_to(own, wanted), sample)
      .filter_map(source => Converted {
        source,
        conversion: try number_or_amount(source, goal),
        is_backed: goal.backs_source(source),
      })
  }

  sources = goal.sources_where(
    value => value is :text(text) and (text.contains(wanted) or may_recase_within(text, wanted)),
    sample,
  )
  sources.flat_map(source => {
    found = recasings(source, goal, (made, output) => made == output)
      + parts(source, goal, (made, output) => made == output)
    found.map(each => Converted { source, conversion: each.conversion, is_backed: each.is_backed })
  })
}

// Rules out most values without converting them: all but those that are the output, apart from one
// run of zeros and points.
fn may_shorten_to(given: [u8], output: [u8]) -> Bool {
  extra = given.size - output.size
  if extra <= 0 { return given == output }
  var at = 0
  while at < output.size and given[at] == output[at] { at += 1 }
  given[at..at + extra].all(byte => byte is '0' | '.') and given[at + extra..] == output[at..]
}

// An amount is only considered if neither a copy nor `number` fits, or every quantity would be
// doubted.
fn number_or_amount(source: Source, goal: Goal) -> Conversion? {
  claim if result is some(:amount) {
    every case in goal.cases {
      if case.scope.find(source) is some(:number(given)) { case.output == Value.number(given) }
    }
  }

  if all_texts(source, goal, (text, output) => text == output) { return :number }

  var changes = false
  for case in goal.cases {
    value = try case.scope.find(source)
    if value != case.output {
      // An input of 1.0 doesn't explain an output of 1.
      if value is not :text(_) { return none }
      changes = true
    }

    if Conversion.amount.apply(value) != case.output { return none }
  }

  if changes { :amount } else { none }
}

// Rules out most texts without converting them: those whose ASCII isn't in the output, in order and
// in either case.
pub fn may_recase_within(text: Str, output: Str) -> Bool {
  var at = 0
  for byte in text.bytes {
    if byte >= 0x80 { continue }
    skipped = output.bytes[at..].find_where(own => own.lower_ascii() == byte.lower_ascii())
      else return false
    at += skipped + 1
  }

  true
}

// Whether the source is null just where the output is, and otherwise has a text that passes a test
// along with the output's. Most sources fail on the first few cases, so this stops there.
fn all_texts(source: Source, goal: Goal, passes: fn(Str, Str) -> Bool) -> Bool {
  goal.cases.all(case => {
    value = case.scope.find(source) else return false
    output = case.output.spelling() else return value is :null
    value is :text(text) and passes(text, output)
  })
}

// What a conversion makes of a source's text, in each case whose output isn't null.
pub data Rewriting { conversion: TextConversion, texts: List<Text>, is_backed: Bool }

// Returns the changes of case that alter some text, and leave each one fitting its output.
pub fn recasings(source: Source, goal: Goal, fits: fn(Str, Str) -> Bool) -> List<Rewriting> {
  [Conversion.upper, :lower].filter_map(conversion => {
    var texts = List<Text>(), changes = false
    all_fit = all_texts(source, goal, (text, output) => {
      made = if conversion is :upper { unicode.upper(text) } else { unicode.lower(text) }
      if not fits(made, output) { return false }
      if made != text { changes = true }
      texts.push(made)
      true
    })

    if not (all_fit and changes) { return none }
    Rewriting { conversion, texts, is_backed: goal.backs_source(source) }
  })
}

// Returns the parts that all the source's texts have, and that fit their outputs. A part is only
// trusted once it has been cut from two different texts.
pub fn parts(source: Source, goal: Goal, fits: fn(Str, Str) -> Bool) -> List<Rewriting> {
  sample = goal.cases.first_where(case => case.output is not :null) else return []
  :text(first) = sample.scope.find(source) else return []
  cuts_in(first).flat_map(cut => {
    count = first.count("{cut}") + 1
    var fitting = List<(Size, List<Text>)>.filled_by(count, at => (at, [])), varies = false
    all_fit = all_texts(source, goal, (text, output) => {
      row = text.split_text("{cut}")
      fitting.retain(((at, _)) => row.size == count and fits(row[at], output))
      for edit each in fitting { each.1.push(row[each.0]) }
      if text != first { varies = true }
      not fitting.is_empty()
    })

    if not all_fit { return [] }
    fitting.map(((at, texts)) => Rewriting {
      conversion: :part(Split { cut, nth: at + 1, count }),
      texts,
      is_backed: varies or goal.may_memorize(),
    })
  })
}

// Returns each cut that the text has, once.
fn cuts_in(text: Str) -> List<Char> {
  var cuts = Set<Char>()
  for character in text.chars {
    if is_cut(character) { cuts.add(character) }
  }

  cuts.keys()
}

// Whether each output is a value of the trace, or what `conversions` may make of one.
pub fn may_copy_or_convert(trace: Trace) -> Bool {
  trace.all((value, output) => {
    if value == output { return true }
    given = value.spelling() else return false
    match output {
      :number(number) => may_shorten_to(given, number.source)
      :text(made) => recasings_within(value, made).has(made)
        or (value is :text(text) and text.contains(made) and every_part(text).has(made))
      else => false
    }
  })
}

// Returns the value as it's spelled and in each case, unless none of those could be in the output.
pub fn recasings_within(value: Value, output: Str) -> List<Text> {
  given = value.spelling() else return []
  if may_recase_within(given, output) {
    [given, unicode.upper(given), unicode.lower(given)]
  } else {
    []
  }
}

// Returns all that `part` could take from the text, at any of its cuts.
pub fn every_part(text: Str) -> List<Text> {
  cuts_in(text).flat_map(cut => text.split_text("{cut}").map(part => Text(part)))
}
