// Runs conversions that are built by hand.

import json
import remap { Conversion, Field, Mapping, Path, Row, Source, Split, Value }
import ./helpers { outcome }
import ./model

fn field(name: Str) -> Source { Source { path: Path { steps: [:field(name)] } } }

// Returns what the conversion makes of a JSON value, or what's wrong with it.
fn converted(conversion: Conversion, value: Str) -> Text {
  outcome(:converted(Source {}, conversion), value).trim_prefix("can't make .: input ")
}

fn day() -> Conversion { :part(Split { cut: 'T', nth: 1, count: 2 }) }

fn lookup(pairs: [(Str, Str)]) -> Conversion {
  :lookup(pairs.map(((code, result)) => Row {
    code: Value.parse(code),
    result: Value.parse(result),
  }))
}

test "case changes by Unicode's full rules" {
  expect converted(:upper, `"straße ǆ ﬁn"`) == `"STRASSE Ǆ FIN"`
  expect converted(:lower, `"ΟΔΟΣ Σ İ"`) == `"οδος σ i̇"`
  expect converted(each(Conversion.upper, :lower), `""`) == `""`
}

test "a text that's exactly a JSON number becomes one, and keeps its spelling" {
  good = each("12", "0.50", "-0", "1E+400", "123456789012345678901234567890")
  expect converted(:number, "\"{good}\"") == good
}

test "any other text isn't a number" {
  bad = each("012", " 12", "12 ", "12\\n", "12 kg", "", "+1", "1.", ".5", "-", "1e", "NaN", "١٢")
  expect converted(each(Conversion.number, :amount), "\"{bad}\"") == "doesn't spell a number"
}

test "an amount loses the zeros that end its fraction, whether it's a text or a number" {
  (given, wanted) = each(
    ("12.50", "12.5"),
    ("7.00", "7"),
    ("100", "100"),
    ("100.0", "100"),
    ("0.0010", "0.001"),
    ("-0.0", "-0"),
    ("1.50e10", "1.5e10"),
    ("10.0E+010", "10E+010"),
    ("10e-10", "10e-10"),
    ("1.10e1000000000000000", "1.1e1000000000000000"),
  )
  expect converted(:amount, each("{given}", "\"{given}\"")) == wanted
}

test "an amount leaves null as it is, and refuses what's neither a text nor a number" {
  expect converted(:amount, `null`) == `null`
  expect converted(:amount, each(`true`, `["1"]`, `{}`)) == "isn't a text or a number"
}

test "an amount is shown as a call, and is the size of a number" {
  price = Mapping.converted(field("price"), :amount)
  expect "{price}" == "amount(input.price)"
  expect price.size() == Mapping.converted(field("price"), :number).size()
}

test "an amount of 200,000 digits isn't rounded" {
  digits = "1234567809".repeat(10_000)
  given = "{digits}.{digits}{"0".repeat(100_000)}"
  expect converted(:amount, each("{given}", "\"{given}\"")) == "{digits}.{digits}"
}

// Half of these are zeros.
fn digits_from(bytes: [u8]) -> Text { bytes.map(byte => "{max(Int(byte) % 18 - 8, 0)}").join("") }

test "an amount has its source's value, and is spelled as the model spells it" (
  is_negative: Bool,
  whole: List<u8>,
  fraction: List<u8>,
) {
  var given = if is_negative { "-" } else { "" }
  given.add(if whole.is_empty() { "0" } else { "1" + digits_from(whole) })
  if not fraction.is_empty() { given.add("." + digits_from(fraction)) }
  given.add(each("", "e0", "E+100", "e-020"))

  mapping = Mapping.converted(Source {}, :amount)
  input = each(Value.text(given), Value.parse(given))
  made = mapping.run(input)
  expect json.normalize("{made}") == json.normalize(given)
  expect made == model.run(mapping, input)
}

test "a text is split at every cut, and has to have just that many parts" {
  expect converted(day(), `"2026-03-15T10:00:00Z"`) == `"2026-03-15"`
  expect converted(day(), each(`"2026-03-15"`, `"aTbTc"`, `""`)) == "has the wrong number of parts"

  middle = Conversion.part(Split { cut: '—', nth: 2, count: 3 })
  expect converted(middle, `"é—ü–x—ö"`) == `"ü–x"`
  expect converted(middle, `"——"`) == `""`
}

test "a case, a number and a part leave null as it is, and refuse anything else that isn't a text" {
  conversion = each(Conversion.upper, :lower, :number, day())
  expect converted(conversion, `null`) == `null`
  expect converted(conversion, each(`12`, `true`, `["a"]`, `{}`)) == "isn't a text"
}

test "a table matches codes as a filter does, and refuses one with no row" {
  codes = lookup([(`1`, `1.50`), (`"1"`, `null`), (`true`, `"y"`), (`1.0`, `"late"`)])
  expect [`1`, `1.0`, `"1"`, `true`].map(code => converted(codes, code))
    == [`1.50`, `1.50`, `null`, `"y"`]
  expect converted(codes, each(`2`, `"1.0"`, `false`, `null`, `[1]`)) == "has no row in the table"
  expect converted(lookup([(`null`, `0`)]), `null`) == `0`
}

fn card() -> Mapping {
  :record([
    Field { name: "c", mapping: :converted(field("cur"), :upper), is_optional: true },
    Field { name: "d", mapping: :converted(field("at"), day()) },
    Field {
      name: "s",
      mapping: :converted(field("st"), lookup([(`"paid"`, `"P"`), (`0`, `null`)])),
    },
  ])
}

test "a conversion is shown as a call, and counts as a part, as does each row" {
  expect "{card()}"
    == `{c?: upper(input.cur), d: part(input.at, "T", 1 of 2), s: lookup(input.st, "paid" => "P", 0 => null)}`
  expect card().size() == 9
}

test "a refusal names the source and the output, and only a missing source leaves a field out" {
  expect outcome(card(), `{"at": "aTb", "st": 0}`) == `{"d":"a","s":null}`
  expect outcome(card(), `{"cur": null, "at": "aTb", "st": 0}`) == `{"c":null,"d":"a","s":null}`
  expect outcome(card(), `{"cur": 1}`) == "can't make .c: input.cur isn't a text"
  expect outcome(card(), `{"at": "aTb"}`) == "can't make .s: input.st is missing"
}

test "a join's pieces can be converted, and it still refuses null" {
  label =
    Mapping.join([:converted(field("cur"), :upper), :literal(" "), :converted(field("at"), day())])
  expect "{label}" == `join(upper(input.cur), " ", part(input.at, "T", 1 of 2))`
  expect label.size() == 6
  expect outcome(label, `{"cur": "usd", "at": "aTb"}`) == `"USD a"`
  expect outcome(label, each(`{"cur": null}`, `{"cur": 1}`))
    == "can't make .: input.cur isn't a text"
  expect outcome(label, `{"cur": "usd", "at": "a"}`)
    == "can't make .: input.at has the wrong number of parts"

  optional = Mapping.record([Field { name: "v", mapping: label, is_optional: true }])
  expect outcome(optional, `{}`) == `{}`
  expect outcome(optional, `{"at": "aTb"}`) == "can't make .v: input.cur is missing"
}
