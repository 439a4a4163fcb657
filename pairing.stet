// Pairs up the items of several lists by their labels.

pub data Labeled<Label, Item> { label: Label, item: Item }

pub data Pairing<Label: Key, Item> {
  // The items that have each label. Labels and items are both in the order they were first seen.
  groups: Map<Label, List<Item>>,

  // For each list, its labels' positions in `groups`. A repeated label counts where it first is.
  rows: List<List<Size>>,
}

pub fn pair<Label: Key + Copy + Owned, Item>(
  take lists: List<List<Labeled<Label, Item>>>,
) -> Pairing<Label, Item> {
  var groups = Map<Label, List<Item>>(), rows = List<List<Size>>()
  for list in take lists {
    var row = Set<Size>()
    for labeled in take list {
      position = groups.position_or_insert(labeled.label, [])
      groups.value_at(position).push(take labeled.item)
      row.add(position)
    }

    rows.push(row.keys())
  }

  Pairing { groups, rows }
}
