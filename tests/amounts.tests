// Learns prices that lose their last zeros.

import remap { Example, Mapping, Source, Value }
import ./helpers { gaps, learn, outcome, report }
import ./model { is_same_key, output_of }

const price = `{"p": "12.50"} -> {"n": 12.5}`

test "one example shows an amount" {
  expect report([price]) == [`{n: amount(input.p)}`]

  (given, wanted) = each(
    (`"7.00"`, "7"),
    (`"0.10"`, "0.1"),
    (`"100"`, "100"),
    (`"-3.250"`, "-3.25"),
    (`"1.50e10"`, "1.5e10"),
    (`"12345678901234567890.10"`, "12345678901234567890.1"),
    (`null`, "null"),
  )
  expect outcome(learn([price]).mapping, "\{\"p\": {given}}") == "\{\"n\":{wanted}}"
}

test "an amount's refusal names the source and the output" {
  mapping = learn([price]).mapping
  expect outcome(mapping, each(`{"p": "12,50"}`, `{"p": ""}`))
    == "can't make .n: input.p doesn't spell a number"
  expect outcome(mapping, `{"p": true}`) == "can't make .n: input.p isn't a text or a number"
  expect outcome(mapping, `{}`) == "can't make .n: input.p is missing"
}

test "a field that's a text in one record and a number in the next is an amount" {
  var lines: List<Str> = [`{"p": "3.25"} -> {"n": 3.25}`, `{"p": 8} -> {"n": 8}`]
  if each(false, true) { lines.reverse() }
  expect report(lines) == [`{n: amount(input.p)}`]

  mapping = learn(lines).mapping
  expect outcome(mapping, `{"p": 100}`) == `{"n":100}`
  expect outcome(mapping, each(`{"p": "2.40"}`, `{"p": 2.40}`)) == `{"n":2.4}`
}

test "an amount is no rival to a copy or a number of the same source" {
  texts = [`{"p": "12.75"} -> {"n": 12.75}`, `{"p": "3.25"} -> {"n": 3.25}`]
  expect report(texts) == [`{n: number(input.p)}`]
  expect outcome(learn(texts).mapping, `{"p": "1.10"}`) == `{"n":1.10}`
  expect report([`{"p": 12.75} -> {"n": 12.75}`, `{"p": 3.25} -> {"n": 3.25}`]) == [`{n: input.p}`]
}

test "an amount and another source's number are rivals, and a tie goes to the likelier source" {
  lines = [`{"net": "12.50", "gross": "12.5"} -> {"n": 12.5}`]
  expect report(lines)
    == [`{n: amount(input.net)}`, `.n is amount(input.net), but could be number(input.gross)`]
  expect learn(lines).question([Value.parse(`{"net": "4.00", "gross": "4.8"}`)]) is not none
  expect learn(lines).question([Value.parse(`{"net": "4.00", "gross": "4"}`)]) is none

  expect report([`{"gross": "12.5", "net": "12.50"} -> {"n": 12.5}`])[0]
    == `{n: number(input.gross)}`
  expect report([`{"gross": "12.5", "net": "12.50"} -> {"net": 12.5}`])[0]
    == `{net: amount(input.net)}`
}

test "an amount is a rival to what's simpler, even from a position that was seen once" {
  expect report([`{"a": "2.0", "b": 2, "c": ["2.00"]} -> 2`])
    == [`input.b`, `. is input.b, but could be amount(input.a) or amount(input.c[0])`]
  expect report([`"2.0" -> 2`, `"2.00" -> 2`]) == [`2`, `. is 2, but could be amount(input)`]
  expect gaps([`["1.0", "2.0"] -> 2`]) == [". seen_once"]
}

test "an amount stands in a loop, an optional field and a group" {
  expect report([
    `{"l": [{"sku": "tea", "price": "4.50", "off": "1.00"}, {"sku": "jam", "price": "10.00"}]} -> [{"code": "tea", "each": 4.5, "less": 1}, {"code": "jam", "each": 10}]`,
  ])
    == [
      `[for item in input.l: {code: item.sku, each: amount(item.price), less?: amount(item.off)}]`,
    ]
  expect report([`[{"p": "1.50"}, {"p": 2}, {"p": "1.50"}] -> [1.5, 2]`])
    == [`[for group, members in input by .p: amount(group.p)]`]
}

test "an amount is found with an exponent, and with null in the examples" {
  expect report([`null -> null`, each(`"1.50e10" -> 1.5e10`, `"-0.0E+0" -> -0E+0`)])
    == [`amount(input)`]
}

test "an amount comes before a table" {
  expect report([`[1, "1.0"] -> 1`, `[2, "2.0"] -> 2`, `[2, "1.0"] -> 1`, `[1, "2.0"] -> 2`])
    == [`amount(input[1]$)`]
}

test "a price that's rounded, or that keeps a zero, isn't an amount" {
  other = each(
    `{"p": "3.999"} -> {"n": 4}`,
    `{"p": "3.10"} -> {"n": 3.10}`,
    `{"p": 3.10} -> {"n": 3.10}`,
    `{"p": "3.10"} -> {"n": null}`,
  )
  expect gaps([price, other]) == [".n no_mapping"]
}

test "a number that loses its zeros doesn't show an amount, even beside a text that does" {
  expect gaps([`{"p": 7.0} -> {"n": 7}`, `{"p": 2.50} -> {"n": 2.5}`]) == [".n no_mapping"]
  expect gaps([price, `{"p": 7.0} -> {"n": 7}`]) == [".n no_mapping"]
  expect report([`{"a": 1.0, "b": "1.0"} -> 1`]) == [`amount(input.b)`]
}

test "for any two spellings, the first of a copy, a number and an amount that fits is learned" {
  spellings = ["0", "0.0", "-0.00", "10", "10.00", "1.010", "1.01", "1.0e10", "1e10", "1.50E+0"]
  values = spellings.flat_map(own => [Value.text(own), Value.parse(own)]) + [Value.null]
  amount = Mapping.converted(Source {}, :amount)
  given = [each(values), each(values)].map(input => Example {
    input,
    output: output_of(amount, input) else panic("each is a number or null"),
  })

  breaks_rule_8 = given.any(own => own.input != own.output and is_same_key(own.input, own.output))
  expected = [Mapping.source(Source {}), :converted(Source {}, :number), amount].first_where(
    mapping => given.all(own => output_of(mapping, own.input) == own.output)
  )
  found = (remap.learn(given) catch _ { none }).map(learned => [learned.mapping] + learned.rivals())
  reading = (found else []).filter(mapping => mapping.reads("input"))
  expect reading == if expected is some(mapping) and not breaks_rule_8 { [mapping] } else { [] }
}
