// Proposes the filters that keep a given number of items.

import json
import ../language/mappings { Filter, Test }
import ../language/paths { Path }
import ../language/values { Value }

// An item that's met again has the same `sighting`, and counts as one piece of evidence. `count` is
// how many cases see it here, and every total counts it that often.
pub data Item { value: Value, sighting: Size, count: Int }

// A filter is backed unless its value could just be memorizing a single item.
// `among` has the positions of the only items that it could keep, if the tallies show them.
pub data Proposal { filter: Filter, is_backed: Bool, kept: Int, among: List<Size>? = none }

// The items that have one value at some path.
pub data Tally {
  value: Value,
  count: Int = 0,
  positions: List<Size> = [],
  sightings: Set<Size> = Set(),
}

// The values that the items have at a path, other than null. `has_holes` says that some item has
// nothing there, not even null.
pub data Column { path: Path, tallies: List<Tally>, present: Int, is_scalar: Bool, has_holes: Bool }

pub fn columns(items: [Item]) -> List<Column> {
  var found = Map<Path, ColumnSoFar>()
  for at, item in items {
    var path = Path {}
    tally(item.value, at, item, edit path, edit found)
  }

  found.map((path, column) => Column {
    path,
    tallies: column.tallies.values(),
    present: column.present,
    is_scalar: column.tallies.values().sum(each => each.count) == column.present,
    has_holes: items.any(item => path.find_in(item.value) is none),
  })
}

type ColumnSoFar { tallies: Map<Text, Tally> = Map(), present: Int = 0 }

fn tally(
  value: Value,
  position: Size,
  item: Item,
  edit path: Path,
  edit found: Map<Path, ColumnSoFar>,
) {
  if value is :null { return }
  edit column = found.get_or_insert(path, ColumnSoFar {})
  column.present += item.count

  match value {
    :record(fields) => for name, part in fields.value {
      path.steps.push(:field(name))
      tally(part, position, item, edit path, edit found)
      _ = path.steps.pop()
    }
    // An item that's a list is a row, and its positions are its fields.
    :list(cells) => if path.steps.is_empty() {
      for at, cell in cells.value {
        path.steps.push(:index(at))
        tally(cell, position, item, edit path, edit found)
        _ = path.steps.pop()
      }
    }
    else => {
      edit same = column.tallies.get_or_insert(value.identity(), Tally { value })
      same.positions.push(position)
      same.sightings.add(item.sighting)
      same.count += item.count
    }
  }
}

// Returns every filter on the columns that drops some of their `total` items, likeliest first.
pub fn proposals(columns: [Column], total: Int) -> List<Proposal> {
  var found = List<Proposal>()
  for column in columns {
    found.append(column.presence_tests(total))
    found.append(column.value_tests(total))
    found.append(column.thresholds())
  }

  found.retain(proposal => 0 < proposal.kept < total)
  found.sort_by_int(proposal => rank(proposal.filter.test))
  found
}

fn rank(test: Test) -> Int {
  match test {
    :equal(:bool(_)) => 0
    :present | :absent | :equal(:null) | :not_equal(:null) => 2
    :equal(_) => 1
    :not_equal(_) => 3
    :compare(_, _) => 4
  }
}

// Only an item that lacks the field shows what a filter should do with one.
fn Column.propose(self, take test: Test, kept: Int, is_backed: Bool) -> Proposal {
  Proposal { filter: Filter { path: @path, test, is_strict: not @has_holes }, is_backed, kept }
}

// `present` and `absent` never refuse an item, so without holes these are tests of null.
fn Column.presence_tests(self, total: Int) -> List<Proposal> {
  [
    @propose(if @has_holes { :present } else { :not_equal(:null) }, @present, true),
    @propose(if @has_holes { :absent } else { :equal(:null) }, total - @present, true),
  ]
}

fn Column.value_tests(self, total: Int) -> List<Proposal> {
  // For a field that's always a flag, "isn't false" would only repeat "is true".
  is_flag = @tallies.sum(each => if each.value is :bool(_) { each.count } else { 0 }) == total

  var found = List<Proposal>()
  for each in @tallies {
    is_backed = each.value is :bool(_) or each.sightings.size >= 2
    count = each.count
    found.push(Proposal { ..@propose(:equal(each.value), count, is_backed), among: each.positions })
    if not is_flag {
      found.push(@propose(:not_equal(each.value), total - count, is_backed))
    }
  }

  found
}

// One of a column's numbers. An item has one value in a column, so sightings can be added up.
type Level { number: json.Number, count: Int, sightings: Int }

// Returns the column's numbers in rising order, or none if it holds anything else.
fn Column.levels(self) -> List<Level>? {
  if not @is_scalar { return none }
  var levels = List<Level>()
  for each in @tallies {
    :number(number) = each.value else return none
    _ = try number.compare(number)
    levels.push(Level { number, count: each.count, sightings: each.sightings.size })
  }

  levels.sort_with((a, b) => a.number.compare(b.number) == -1)
  levels
}

// The true limit could be anywhere between two neighboring numbers, so both ends are proposed.
fn Column.thresholds(self) -> List<Proposal> {
  levels = @levels() else return []
  all_sightings = levels.sum(level => level.sightings)
  is_whole = levels.all(level => level.number.int() is not none)

  var found = List<Proposal>(), below = 0, sightings_below = 0
  for at in 1..levels.size {
    low = levels[at - 1].number
    high = levels[at].number
    below += levels[at - 1].count
    sightings_below += levels[at - 1].sightings
    is_backed = sightings_below >= 2 and all_sightings - sightings_below >= 2

    found.push(@propose(:compare(:at_least, high), @present - below, is_backed))
    found.push(@propose(:compare(:at_most, low), below, is_backed))

    // Among whole numbers, "over 17" would only repeat "at least 18".
    if is_whole and low.int()?.checked_add(1) == high.int() { continue }
    found.push(@propose(:compare(:over, low), @present - below, is_backed))
    found.push(@propose(:compare(:under, high), below, is_backed))
  }

  found
}
