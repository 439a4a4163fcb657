// The terms in which the claims in lockstep.stet state the rules in NOTES.md.
part of lockstep

// Below, `lists` has the children of each branch at one path.

// The children that a segment leads to, list by list.
spec fn nodes_at<K: Key, Node>(lists: [Siblings<K, Node>], segment: Segment<K>) -> [Held<Node>] {
  lists.flat_map(list => with_label(list, segment))
}

spec fn trees_of<Node>(held: [Held<Node>]) -> [Size] { held.map(each => each.tree) }

// Some tree has the segment, and the join says to visit it.
spec fn is_joined<K: Key, Node>(
  lists: [Siblings<K, Node>],
  segment: Segment<K>,
  join: Join,
  tree_count: Size,
) -> Bool {
  held = nodes_at(lists, segment)
  held.size > 0 and join.includes(trees_of(held), tree_count)
}

// There's one place for each segment that the join says to visit, with just the nodes it leads to.
spec fn are_paired<K: Key, Node>(
  places: [Meeting<K, Node>],
  lists: [Siblings<K, Node>],
  join: Join,
  tree_count: Size,
) -> Bool {
  segments = places.map(each => each.label)
  segments.all_distinct(segment => segment)
    and (every segment: Segment<K> {
      segments.has(segment) == is_joined(lists, segment, join, tree_count)
    })
    and every each in places { identical(each.item, nodes_at(lists, each.label)) }
}

// The order that each list has for the segments that are visited.
spec fn orders_of<K: Key, Node>(
  lists: [Siblings<K, Node>],
  join: Join,
  tree_count: Size,
) -> [List<Segment<K>>] {
  lists.map(list => order_of(list).filter(segment => is_joined(lists, segment, join, tree_count)))
}

// All the orders are respected if they can be. Otherwise the earlier ones win, if the rules allow.
spec fn is_merged<K: Key>(
  merged: [Segment<K>],
  orders: [List<Segment<K>>],
  policy: ClashingOrders,
) -> Bool {
  lets_earlier_win(merged, orders)
    and (policy is :earlier_wins or respects(merged, orders))
    and every other: List<Segment<K>> {
      if respects(other, orders) { respects(merged, orders) }
    }
}
