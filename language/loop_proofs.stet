// The code keeps track of items by their positions. This ties those to the values that meaning.stet
// speaks of, for the proofs in loops.stet.

part of mappings

// Whether `values` are the items at these positions.
spec fn are_at(positions: [Size], items: [Value], values: [Value]) -> Bool {
  positions.size == values.size
    and every i, at in positions { at < items.size and identical(items[at], values[i]) }
}

spec fn are_groups(found: [Pick], items: [Value], grouping: Grouping, kept: [Value]) -> Bool {
  labels = labels_of(grouping, kept)
  found.size == labels.size
    and every at, pick in found { is_group(pick, labels[at], items, grouping, kept) }
}

spec fn is_group(
  pick: Pick,
  label: [u8],
  items: [Value],
  grouping: Grouping,
  kept: [Value],
) -> Bool {
  are_at(pick.positions, items, group_of(label, grouping, kept))
    and if grouping.is_keyed {
      pick.step is :field(name) and name == label
    } else {
      pick.step is :index(_)
    }
}

proof fn group_of_new_label(label: [u8], grouping: Grouping, items: [Value]) {
  claim labels_of(grouping, items).has(label) or group_of(label, grouping, items).size == 0

  if items.size > 0 { group_of_new_label(label, grouping, items[..items.size - 1]) }
}

spec fn is_entry_for(entry: Entry, visit: Visit, head: Loop) -> Bool {
  identical(entry.scope.bindings, visit.names)
    and if head.is_keyed() {
      entry.step is :field(name) and name == visit.label
    } else {
      entry.step is :index(_)
    }
}

// The next item goes at the end of its own group, and leaves the others alone.
proof fn one_more_item(grouping: Grouping, items: [Value], done: Int) {
  require 0 <= done < items.size
  claim every label: Text {
    is_its_own = label_of(grouping, items[done]) is some(own) and own == label
    before = group_of(label, grouping, items[..done])
    identical(
      group_of(label, grouping, items[..done + 1]),
      if is_its_own { before + [items[done]] } else { before },
    )
  }
}
