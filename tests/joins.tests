import ./helpers { gaps, learn, outcome, report }

test "one example shows a join whose separators are punctuation" {
  lines = [`{"first": "Zoë", "last": "Ng", "no": 1.50} -> "Ng, Zoë — #1.50"`]
  expect report(lines) == [`join(input.last, ", ", input.first, " — #", input.no)`]

  mapping = learn(lines).mapping
  expect outcome(mapping, `{"first": "", "last": 4, "no": "x"}`) == `"4,  — #x"`
  expect outcome(mapping, `{"first": null, "last": "Ng", "no": 1}`)
    == "can't make .: input.first isn't a text or a number"
}

test "words around a field need two examples" {
  first = `{"id": 17} -> "Ordré 17!"`
  expect gaps([first]) == [". seen_once"]
  expect report([first, `{"id": 4} -> "Ordré 4!"`]) == [`join("Ordré ", input.id, "!")`]
}

test "stars, a flag, a fraction or a vowel sign isn't taken for a separator" {
  expect gaps([`{"name": "tea", "rating": 3} -> "tea ★★★"`]) == [". seen_once"]
  expect gaps([`{"name": "Al", "country": "NO"} -> "Al 🇳🇴"`]) == [". seen_once"]
  expect gaps([`{"name": "tea", "qty": 0.5} -> "½ tea"`]) == [". seen_once"]
  expect gaps([`{"name": "कमल"} -> "कमला"`]) == [". seen_once"]
}

test "a currency sign needs two examples, and a minus sign doesn't" {
  first = `{"amount": 5, "cur": "EUR"} -> {"price": "€5"}`
  expect gaps([first]) == [".price seen_once"]
  expect report([first, `{"amount": 9, "cur": "EUR"} -> {"price": "€9"}`])
    == [`{price: join("€", input.amount)}`]
  expect gaps([`5 -> "$5"`]) == [". seen_once"]
  expect report([`{"n": 5, "sign": "$"} -> "$5"`]) == [`join(input.sign, input.n)`]
  expect report([`5 -> "-5"`]) == [`join("-", input)`]
  expect report([`5 -> "−5"`]) == [`join("−", input)`]
}

test "a number isn't spelled out of digits that happen to be in one example" {
  first = `{"a": 1, "b": 0} -> "10.00"`
  expect gaps([first]) == [". seen_once"]
  expect report([first, `{"a": 2, "b": 5} -> "25.00"`]) == [`join(input.a, input.b, ".00")`]
}

test "a number can be turned into text" {
  expect report([`{"zip": 150} -> "150"`]) == [`join(input.zip)`]
}

test "each piece that another field could supply has a rival" {
  expect report([`{"a": "x", "b": "x", "c": "y", "d": "y"} -> "x-y"`]) == [
    `join(input.a, "-", input.c)`,
    `. is join(input.a, "-", input.c), but could be join(input.b, "-", input.c) or join(input.a, "-", input.d)`,
  ]
}

test "a copy is simpler than a join, which is its rival" {
  expect report([`{"first": "A", "last": "B", "full": "A B"} -> "A B"`])
    == [`input.full`, `. is input.full, but could be join(input.first, " ", input.last)`]
}

test "a joined field that never varied could be literal text" {
  learned = learn([`{"u": "al", "host": "x"} -> "al@x"`, `{"u": "bo", "host": "x"} -> "bo@x"`])
  expect "{learned.mapping}" == `join(input.u, "@x")`
  expect learned.rivals().map(rival => "{rival}") == [`join(input.u, "@", input.host)`]
}

test "a field may be empty in some examples" {
  expect report([`{"a": "", "b": "y", "c": ""} -> "/y"`, `{"a": "x", "b": "", "c": ""} -> "x/"`])
    == [`join(input.a, "/", input.b)`]
}

test "text that differs for no reason isn't explained" {
  expect gaps([`{"n": "Al"} -> "Mr Al"`, `{"n": "Bea"} -> "Ms Bea"`]) == [". no_mapping"]
}

test "a text with very many ways to be joined is quick" {
  learned = learn([`{"a": "x", "b": "x", "c": "xx"} -> "` + "x".repeat(60) + `"`])
  expect learned.mapping.size() == 31
}

test "a joined field can be in another case" {
  lines = [
    `{"last": "Byron", "first": "Ada", "vat": "gb1"} -> {"name": "BYRON, Ada", "vat": "GB1"}`,
    `{"last": "Born", "first": "Max"} -> {"name": "BORN, Max"}`,
  ]
  expect report(lines)
    == [`{name: join(upper(input.last), ", ", input.first), vat?: upper(input.vat)}`]

  mapping = learn(lines).mapping
  expect outcome(mapping, `{"last": "Lin", "first": "Tu", "vat": null}`)
    == `{"name":"LIN, Tu","vat":null}`
  expect outcome(mapping, `{"last": null, "first": "Tu"}`)
    == "can't make .name: input.last isn't a text"
}

test "a piece is only converted if that changes it, and if it was always a text" {
  expect report([`{"a": "X", "b": "Éß"} -> "X-ÉSS"`]) == [`join(input.a, "-", upper(input.b))`]
  expect report([`"x" -> "#x"`, `"Y" -> "#y"`]) == [`join("#", lower(input))`]
  expect gaps([`"x" -> "#X"`, `1 -> "#1"`]) == [". no_mapping"]
}

test "a converted piece has its twins as rivals, and loses to one that needs no converting" {
  expect report([`{"a": "x", "b": "x"} -> "#X"`])[1]
    == `. is join("#", upper(input.a)), but could be join("#", upper(input.b))`
  expect report([`{"a": "x", "b": "X"} -> "#X"`])[1]
    == `. is join("#", input.b), but could be join("#", upper(input.a))`
}
