// Pairs up the items of several lists by their labels.

import ./terms/orders { are_rows, is_row, stands_for }

pub data Labeled<Label, Item> { label: Label, item: Item }

pub data Pairing<Label: Key, Item> {
  // The items that have each label. Labels and items are both in the order they were first seen.
  groups: Map<Label, List<Item>>,

  // For each list, its labels' positions in `groups`. A repeated label counts where it first is.
  rows: List<List<Size>>,
}

pub fn pair<Label: Key + Copy + Owned, Item>(
  take lists: List<List<Labeled<Label, Item>>>,
) -> Pairing<Label, Item> {
  // Each item is in the group for its own label, once, and in no other.
  claim every label: Label {
    identical(group(result.groups, label), (old lists).flat_map(list => with_label(list, label)))
  }

  claim every _, items in result.groups { items.size > 0 }

  // Each row stands for the order that its list has.
  claim result.rows.size == lists.size, are_rows(result.rows, result.groups.size)
  claim every at, row in result.rows {
    stands_for(row, labels_of(result.groups), order_of(lists[at]))
  }

  var groups = Map<Label, List<Item>>(), rows = List<List<Size>>()
  for done, list in take lists {
    invariant every label: Label {
      identical(group(groups, label), (old lists)[..done].flat_map(each => with_label(each, label)))
    }

    invariant every _, items in groups { items.size > 0 }
    invariant rows.size == done and are_rows(rows, groups.size)
    invariant every at, row in rows {
      stands_for(row, labels_of(groups), order_of((old lists)[at]))
    }

    spec before = groups
    var row = Set<Size>()
    for at, labeled in take list {
      invariant every label: Label {
        identical(
          group(groups, label),
          group(before, label) + with_label((old lists)[done][..at], label),
        )
      }

      invariant every _, items in groups { items.size > 0 }
      invariant labels_of(before).is_prefix_of(labels_of(groups))
      invariant stands_for(row.keys(), labels_of(groups), order_of((old lists)[done][..at]))

      position = groups.position_or_insert(labeled.label, [])
      groups.value_at(position).push(take labeled.item)
      row.add(position)
    }

    rows.push(row.keys())
  }

  Pairing { groups, rows }
}

// Takes the groups at these positions.
internal fn in_order<Label: Key + Copy + Owned, Item>(
  take groups: Map<Label, List<Item>>,
  positions: [Size],
) -> List<Labeled<Label, List<Item>>> {
  spec entries = (old groups).entry_list()
  proved require is_row(positions, groups.size)
  claim result.size == positions.size
  claim every at, position in positions {
    identical(result[at].label, entries[position].key)
      and identical(result[at].item, entries[position].value)
  }

  var taken = List<Labeled<Label, List<Item>>>()
  for done, position in positions {
    invariant groups.size == entries.size and taken.size == done
    invariant every at in done..positions.size {
      identical(groups.entry_list()[positions[at]], entries[positions[at]])
    }

    item = replace(edit groups.value_at(position), [])
    taken.push(Labeled { label: groups.key_at(position), item })
  }

  taken
}

pub spec fn group<Label: Key, Item>(groups: Map<Label, List<Item>>, label: Label) -> [Item] {
  groups.get(label) else []
}

pub spec fn with_label<Label: Key, Item>(list: [Labeled<Label, Item>], label: Label) -> [Item] {
  list.filter(each => each.label == label).map(each => each.item)
}

pub spec fn labels_of<Label: Key, Item>(groups: Map<Label, List<Item>>) -> [Label] {
  groups.entry_list().map(entry => entry.key)
}

// A list's labels, each where it first occurs.
pub spec fn order_of<Label: Key, Item>(list: [Labeled<Label, Item>]) -> [Label] {
  last = list.last() else return []
  before = order_of(list[..list.size - 1])
  if before.has(last.label) { before } else { before + [last.label] }
}
