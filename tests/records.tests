import remap { Path }
import ./helpers { examples, gaps, learn, outcome, report }

test "fields are renamed and moved" {
  lines = [`{"id": 7, "at": {"city": "Oslo"}} -> {"town": "Oslo", "key": {"n": 7}}`]
  expect report(lines) == [`{town: input.at.city, key: {n: input.id}}`]
  expect outcome(learn(lines).mapping, `{"at": {"city": "Rome"}, "id": [8]}`)
    == `{"town":"Rome","key":{"n":[8]}}`
}

test "two fields that explain an output equally well are a doubt, until an example parts them" {
  same = `{"login": "a@x", "email": "a@x"} -> {"to": {"email": "a@x"}}`
  expect report([same])
    == [`{to: {email: input.email}}`, `.to.email is input.email, but could be input.login`]
  expect report([same, `{"login": "b", "email": "b@x"} -> {"to": {"email": "b"}}`])
    == [`{to: {email: input.login}}`]
}

test "a doubt can be settled by putting a rival in its place" {
  learned = learn([`{"a": 1, "b": 1} -> {"n": 1}`])
  doubt = learned.doubts[0]
  settled = learned.mapping.replacing(doubt.path, doubt.rivals[0]) else panic("it has that part")
  expect outcome(settled, `{"a": 1, "b": 2}`) == `{"n":2}`
  expect learned.mapping.replacing(Path { steps: [:field("m")] }, doubt.rivals[0]) is none
}

test "a constant needs two different inputs" {
  first = `{"id": 1, "n": 5} -> {"id": 1, "v": "two"}`
  expect gaps([first]) == [".v seen_once"]
  expect gaps([first, `{"n": 5, "id": 1} -> {"id": 1, "v": "two"}`]) == [".v seen_once"]
  expect report([first, `{"id": 2, "n": 5} -> {"id": 2, "v": "two"}`])
    == [`{id: input.id, v: "two"}`]
}

test "a field that never varied could be a constant" {
  expect report([`{"id": 1, "in": "UK"} -> "UK"`, `{"id": 2, "in": "UK"} -> "UK"`])
    == [`input.in`, `. is input.in, but could be "UK"`]
}

test "a record is copied whole, and its rivals are other sources and itself spelled out" {
  expect report([`{"at": {"x": 1, "y": 2}} -> {"y": 2, "x": 1}`])
    == [`input.at`, `. is input.at, but could be {y: input.at.y, x: input.at.x}`]
  expect report([`{"at": {"x": 1}, "n": 1} -> {"x": 1}`])
    == [`input.at`, `. is input.at, but could be {x: input.n} or {x: input.at.x}`]
}

test "a position in a list is a rival at once, but is only picked after two values" {
  expect report([`{"main": "a", "all": ["a"]} -> "a"`])
    == [`input.main`, `. is input.main, but could be input.all[0]`]
  expect gaps([`[3, 4] -> {"y": 4}`]) == [".y seen_once"]
  expect report([`[3, 4] -> {"y": 4}`, `[5, 6] -> {"y": 6}`]) == [`{y: input[1]$}`]
}

test "a cell that's null in one row and a record in another is copied, whichever comes first" {
  blank = `["a", null] -> {"at": null}`
  filled = `["b", {"x": 1}] -> {"at": {"x": 1}}`
  expect report([blank, filled]) == [`{at: input[1]$}`]
  expect report([filled, blank]) == [`{at: input[1]$}`]
}

test "every unexplained output is named by its path" {
  lines = [
    `{"n": 2, "s": "a"} -> {"n": 2, "more": {"double": 4}, "next": "b"}`,
    `{"n": 3, "s": "b"} -> {"n": 3, "more": {"double": 6}, "next": "c"}`,
  ]
  expect gaps(lines) == [".more.double no_mapping", ".next no_mapping"]

  given = examples(lines)
  _ = remap.learn(given) catch e {
    expect "{e}" == "can't explain .more.double: nothing explains it; .next: nothing explains it"
  }
}

test "a list of the output's names doesn't get all of its fields blamed" {
  expect gaps([
    `{"show": ["name", "total"], "name": "Al"} -> {"name": "Al", "total": 9}`,
    `{"show": ["name", "total"], "name": "Bo"} -> {"name": "Bo", "total": 7}`,
  ]) == [".total no_mapping"]
}

test "examples that contradict each other are refused where they differ" {
  expect gaps([`{"a": 1, "b": 2} -> {"x": 1, "y": 1}`, `{"a": 1, "b": 2} -> {"x": 1, "y": 2}`])
    == [".y no_mapping"]
}

test "a number isn't explained by another spelling" {
  expect gaps([`1.0 -> 1`, `2.0 -> 2`]) == [". no_mapping"]
}

test "the check on a learned mapping rejects a wrong output and a failed run" {
  mapping = learn([`{"a": 1} -> 1`]).mapping
  expect remap.reproduces(mapping, examples([`{"a": 2} -> 2`]))
  expect not remap.reproduces(mapping, examples([`{"a": 2} -> 2`, `{"a": 2} -> 3`]))
  expect not remap.reproduces(mapping, examples([`{"b": 2} -> 2`]))
}

expect remap.learn([]) fails :no_examples
