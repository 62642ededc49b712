// The ways in which a value can change between its source and the output.
//
// To learn a new one, search/conversions.stet needs both a search for it and a quick test of it.

part of mappings

// All but `lookup` take a text, and leave null as it is. `amount` also takes a number.
pub type Conversion = upper | lower | number | amount | part(Split) | lookup(List<Row>)

// Only these can be pieces of a join.
pub type TextConversion = Conversion where it is :upper | :lower | :part(_)

// A text has to have `count` parts between its cuts, and this takes the `nth`, counting from 1.
pub data Split { cut: Char, nth: Size, count: Size } where is_cut(cut) and 1 <= nth <= count

// A code matches as a filter's value does. If several rows match, the first one wins.
pub data Row { code: Value, result: Value } where code.is_scalar() and result.is_scalar()

// A timestamp has a T between its day and its time.
pub fn is_cut(character: Char) -> Bool { character == 'T' or is_separator(character) }

// Punctuation, spaces, controls, mathematical signs such as |, and the two accents that ASCII has.
pub fn is_separator(character: Char) -> Bool {
  kind = unicode.category(character).label
  kind[..1] is "P" | "Z" or kind is "Cc" | "Cf" | "Sm" or character is '^' | '`'
}

// What the conversion adds to the size of its source.
pub fn Conversion.size(self) -> Int {
  if self is :lookup(rows) { 1 + rows.size } else { 1 }
}

// Returns none if the value is refused.
pub fn Conversion.apply(self, value: Value) -> Value? {
  match (self, value) {
    (:lookup(rows), _) => rows.first_where(row => value.matches(row.code))?.result
    (_, :null) => Value.null
    (:upper, :text(text)) => :text(unicode.upper(text))
    (:lower, :text(text)) => :text(unicode.lower(text))
    (:number, :text(text)) => :number(try json.Number.of(text))
    (:amount, :text(text)) => :number(without_last_zeros(try json.Number.of(text)))
    (:amount, :number(number)) => :number(without_last_zeros(number))
    (:part(split), :text(text)) => {
      parts = text.split_text("{split.cut}")
      if parts.size == split.count { :text(parts[split.nth - 1]) } else { none }
    }
    else => none
  }
}

// Drops the zeros at the end of the fraction, and the point if no digit is left after it.
fn without_last_zeros(number: json.Number) -> json.Number {
  claim result.source == amount_of(number.source)

  spelled = number.source.bytes
  exponent = spelled.find_where(byte => byte is 'e' | 'E') else spelled.size
  point = spelled[..exponent].find('.') else return number

  var end = exponent
  while spelled[end - 1] == '0' { end -= 1 }
  if end - 1 == point { end = point }
  json.Number.of(number.source[..end] + number.source[exponent..]) else panic("it's still a number")
}

// Says what's wrong with a value that the conversion refuses.
fn Conversion.problem_with(self, value: Value) -> Problem {
  match self {
    :lookup(_) => :no_row
    :amount if value is not :text(_) => :not_text
    _ if value is not :text(_) => :not_plain_text
    :number | :amount => :not_numeral
    else => :wrong_part_count
  }
}
