// A gap only says that nothing explains it if more evidence wouldn't.

import ./helpers { gaps, report }

const shelf_dropped = `{"lines": [{"sku": "tea", "shelf": "A", "qty": 5}, {"sku": "jam", "shelf": "B", "qty": 7}, {"sku": "rye", "shelf": "A", "qty": 9}, {"sku": "oat", "shelf": "C", "qty": 0}]}`
const line_dropped = `{"lines": [{"sku": "oat", "shelf": "A", "qty": 0}, {"sku": "tea", "shelf": "A", "qty": 5}, {"sku": "rye", "shelf": "A", "qty": 9}, {"sku": "jam", "shelf": "B", "qty": 7}, {"sku": "gum", "shelf": "B", "qty": 2}]}`
const none_dropped = `{"lines": [{"sku": "fig", "shelf": "D", "qty": 3}]}`

const another_dropped =
  `{"lines": [{"sku": "nut", "shelf": "A", "qty": 0}, {"sku": "pot", "shelf": "B", "qty": 2}]}`

test "a keyed grouping whose filter was seen once only needs another example" {
  first = shelf_dropped + ` -> {"pick": {"A": ["tea", "rye"], "B": ["jam"]}}`
  second = none_dropped + ` -> {"pick": {"D": ["fig"]}}`
  expect gaps([first, second]) == [".pick seen_once"]
  expect report([first, second, another_dropped + ` -> {"pick": {"B": ["pot"]}}`])[0]
    == `{pick: {for group, members in input.lines where .qty != 0 by .shelf: [for item in members: item.sku]}}`
}

test "a gap inside a list of groups takes its reason from the list" {
  expect gaps([
    line_dropped
      + ` -> {"pick": [{"shelf": "A", "skus": ["tea", "rye"]}, {"shelf": "B", "skus": ["jam", "gum"]}]}`,
    none_dropped + ` -> {"pick": [{"shelf": "D", "skus": ["fig"]}]}`,
  ]) == [".pick[*].skus seen_once"]
}

test "a part that the filter would explain is told from one that nothing would" {
  expect gaps([
    line_dropped
      + ` -> [{"at": "A", "skus": ["tea", "rye"], "total": 14}, {"at": "B", "skus": ["jam", "gum"], "total": 9}]`,
    none_dropped + ` -> [{"at": "D", "skus": ["fig"], "total": 3}]`,
  ]) == ["[*].skus seen_once", "[*].total no_mapping"]
}

test "groups that don't list their members only need another example too" {
  first = shelf_dropped + ` -> ["A", "B"]`
  second = none_dropped + ` -> ["D"]`
  expect gaps([first, second]) == [". seen_once"]
  expect report([first, second, another_dropped + ` -> ["B"]`])[0]
    == `[for group, members in input.lines where .qty != 0 by .shelf: group.shelf]`
}

test "so do they if the dropped line only changes their order, or what a group agrees on" {
  moved = `[{"k": "A", "qty": 0}, {"k": "B", "qty": 7}, {"k": "A", "qty": 9}, {"k": "B", "qty": 8}] -> ["B", "A"]`
  expect gaps([moved, `[{"k": "D", "qty": 3}] -> ["D"]`]) == [". seen_once"]

  agreed = `[{"k": "A", "z": "dry", "qty": 4}, {"k": "A", "z": "wet", "qty": 0}, {"k": "A", "z": "dry", "qty": 9}] -> {"A": "dry"}`
  expect gaps([agreed, `[{"k": "D", "z": "hot", "qty": 3}] -> {"D": "hot"}`]) == ["[*] seen_once"]
}

test "an optional output whose filter was seen once only needs another example" {
  lines =
    `{"lines": [{"sku": "tea", "shelf": "A", "qty": 5}, {"sku": "oat", "shelf": "C", "qty": 0}]}`
  expect gaps([lines + ` -> {"pick": {"A": ["tea"]}}`, `{} -> {}`]) == [".pick.A seen_once"]
  expect gaps([lines + ` -> {"pick": ["tea"]}`, `{} -> {}`]) == [".pick seen_once"]
}

test "entries that nothing would explain still say so" {
  expect gaps([
    shelf_dropped + ` -> {"pick": {"A": ["TEA", "RYE"], "B": ["JAM"], "C": ["OAT"]}}`,
    none_dropped + ` -> {"pick": {"D": ["FIG"]}}`,
  ]) == [".pick[*][*] no_mapping"]
}
