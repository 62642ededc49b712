// Each case in README.md where `no_mapping` is said of something that its tables allow.

import ./helpers { gaps }

test "a record or a list is only picked by position if it's first, and not in a fixed list" {
  first = `{"phones": [{"number": "1"}, {"number": "2"}]}`
  second = `{"phones": [{"number": "3"}, {"number": "4"}]}`
  expect gaps([first + ` -> "2"`, second + ` -> "4"`]) == [". no_mapping"]
  expect gaps([first + ` -> ["1"]`, second + ` -> ["3"]`]) == [". no_mapping"]
}

test "a loop's body doesn't pick from its list by position" {
  expect gaps([
    `{"names": ["a", "b"]} -> [{"n": "a", "lead": "a"}, {"n": "b", "lead": "a"}]`,
    `{"names": ["c", "d", "e"]} -> [{"n": "c", "lead": "c"}, {"n": "d", "lead": "c"}, {"n": "e", "lead": "c"}]`,
  ]) == ["[*].lead no_mapping"]
}

test "an inner loop isn't over a list that's being walked, or that's reached by a position" {
  expect gaps([`["a", "b"] -> [["a-a", "a-b"], ["b-a", "b-b"]]`, `["c"] -> [["c-c"]]`])
    == ["[*] no_mapping"]
  expect gaps([
    `[{"n": 1, "at": [[5, 6]]}, {"n": 2, "at": [[7]]}] -> [["1:5", "1:6"], ["2:7"]]`,
    `[{"n": 3, "at": [[8, 9, 4]]}] -> [["3:8", "3:9", "3:4"]]`,
  ]) == ["[*] no_mapping"]
}

test "a filter or a key doesn't read a position in a field" {
  first = `[{"n": "a", "at": [0, true]}, {"n": "b", "at": [0, false]}, {"n": "c", "at": [0, true]}, {"n": "d", "at": [0, false]}]`
  second = `[{"n": "e", "at": [0, true]}]`
  expect gaps([first + ` -> ["a", "c"]`, second + ` -> ["e"]`]) == [". no_mapping"]
  expect gaps([first + ` -> [["a", "c"], ["b", "d"]]`, second + ` -> [["e"]]`]) == [". no_mapping"]
}

test "a filter's value, or a key, isn't a list or a record" {
  first = `[{"n": "a", "t": []}, {"n": "b", "t": [1]}, {"n": "c", "t": []}, {"n": "d", "t": [1]}]`
  second = `[{"n": "e", "t": []}]`
  expect gaps([first + ` -> ["a", "c"]`, second + ` -> ["e"]`]) == [". no_mapping"]
  expect gaps([first + ` -> [["a", "c"], ["b", "d"]]`, second + ` -> [["e"]]`]) == [". no_mapping"]
}

test "a filtered loop, or a list of groups, doesn't ignore its item" {
  first = `[{"on": true}, {"on": false}, {"on": true}, {"on": true}]`
  second = `[{"on": true}]`
  expect gaps([first + ` -> [0, 0, 0]`, second + ` -> [0]`]) == [". no_mapping"]
  expect gaps([first + ` -> [0, 0]`, second + ` -> [0]`]) == [". no_mapping"]
}

test "nor does a plain loop, until the examples' lengths differ" {
  first = `{"xs": [1, 2]} -> {"ys": [0, 0]}`
  expect gaps([first, `{"xs": [3, 4]} -> {"ys": [0, 0]}`, `{} -> {}`]) == [".ys no_mapping"]
}

test "a field that was always empty isn't joined" {
  expect gaps([`{"a": "", "n": 1} -> {"v": "-"}`, `{"a": "", "n": 2} -> {"v": "-"}`, `{} -> {}`])
    == [".v no_mapping"]
}

test "a loop over a group's members doesn't read the group's spelling of a number" {
  expect gaps([
    `[{"k": 1, "n": "a"}, {"k": 2, "n": "b"}, {"k": 1.0, "n": "c"}] -> [["1/a", "1/c"], ["2/b"]]`,
    `[{"k": 3, "n": "d"}] -> [["3/d"]]`,
  ]) == ["[*][*] no_mapping"]
}

test "a list of groups isn't found until it merges items or lists its members" {
  expect gaps([
    `[{"k": "a", "n": 1, "on": true}, {"k": "b", "n": 2, "on": false}] -> [{"k": "a", "ns": [1]}, {"k": "b", "ns": []}]`,
    `[{"k": "c", "n": 3, "on": true}] -> [{"k": "c", "ns": [3]}]`,
  ]) == ["[*].ns no_mapping"]
}

test "a threshold doesn't come before groups that don't list their members" {
  expect gaps([
    `[{"k": "a", "n": 7}, {"k": "b", "n": 1}, {"k": "a", "n": 8}, {"k": "c", "n": 9}, {"k": "d", "n": 2}] -> ["a", "c"]`,
    `[{"k": "e", "n": 6}, {"k": "f", "n": 3}] -> ["e"]`,
  ]) == [". no_mapping"]
}

test "a filter that leaves every group isn't found if the entries have other lists, or never vary" {
  expect gaps([
    `[{"k": "a", "m": "x", "on": false}, {"k": "b", "m": "y", "on": true}, {"k": "a", "m": "z", "on": true}, {"k": "a", "m": "z", "on": true}] -> [["y"], ["z"]]`,
    `[{"k": "c", "m": "w", "on": true}, {"k": "c", "m": "v", "on": true}] -> [["w", "v"]]`,
  ]) == ["[*][*] no_mapping"]
  expect gaps([
    `[{"k": 1, "s": "paid"}, {"k": 1, "s": "paid"}] -> ["paid"]`,
    `[{"k": 2, "s": "paid"}, {"k": 2, "s": "open"}, {"k": 3, "s": "paid"}] -> ["paid", "paid"]`,
  ]) == [". no_mapping"]
}

test "an optional list that was always empty isn't explained" {
  expect gaps([`{"xs": [1]} -> {"ys": []}`, `{"xs": [2]} -> {"ys": []}`, `{} -> {}`])
    == [".ys no_mapping"]
}

test "a filter that leaves every group may not be found if the entries need a table" {
  expect gaps([
    `[{"k": "a", "z": 1, "on": true}, {"k": "b", "z": 2, "on": true}, {"k": "c", "z": 1, "on": true}, {"k": "c", "z": 2, "on": false}, {"k": "c", "z": 1, "on": true}] -> {"a": "x", "b": "y", "c": "x"}`,
    `[{"k": "d", "z": 2, "on": true}, {"k": "e", "z": 1, "on": true}] -> {"d": "y", "e": "x"}`,
  ]) == ["[*] no_mapping"]
}

test "a last resort gives way to a constant, even if a field or a loop around it then fails" {
  expect gaps([
    `{"a": "x-1"} -> {"r": {"v": "#x"}}`,
    `{"a": "x-2"} -> {"r": {"v": "#x"}}`,
    `{} -> {}`,
  ]) == [".r no_mapping"]
  expect gaps([
    `[{"a": "x-1", "on": true}, {"a": "y-1", "on": false}, {"a": "x-2", "on": true}] -> ["#x", "#x"]`,
    `[{"a": "x-3", "on": true}] -> ["#x"]`,
  ]) == [". no_mapping"]
}
