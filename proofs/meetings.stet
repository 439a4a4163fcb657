// Lemmas for the claims in meetings.stet.
part of lockstep

// Each group has the nodes that its segment leads to, and is admitted just if the join says so.
spec fn Joined.has_the_groups_of(
  self,
  lists: [Siblings<K, Node>],
  join: Join,
  tree_count: Size,
) -> Bool {
  (every segment: Segment<K> { identical(group(@groups, segment), nodes_at(lists, segment)) })
    and every at, entry in @groups.entry_list() {
      identical(entry.value, nodes_at(lists, entry.key))
        and @is_admitted[at] == is_joined(lists, entry.key, join, tree_count)
    }
}

spec fn Joined.is_merged_as(self, order: [Size]) -> Bool {
  is_complete(order, @groups.size)
    and lets_earlier_win(order, @rows)
    and keeps_every_new_run(order, @rows)
}

// The meetings are the admitted groups, once each.
spec fn Joined.has_just(self, meetings: [Meeting<K, Node>]) -> Bool {
  named = meetings.map(each => each.label)
  named.all_distinct(segment => segment)
    and (every at, entry in @groups.entry_list() { named.has(entry.key) == @is_admitted[at] })
    and every each in meetings {
      @groups.has(each.label) and identical(each.item, group(@groups, each.label))
    }
}

proof fn admits_the_joined<K: Key, Node>(
  lists: [Siblings<K, Node>],
  groups: Map<Segment<K>, List<Held<Node>>>,
  rows: [List<Size>],
  is_admitted: [Bool],
  join: Join,
  tree_count: Size,
) {
  spec segments = labels_of(groups)
  spec orders = orders_of(lists, join, tree_count)

  require rows.size == lists.size, is_admitted.size == groups.size
  require every segment: Segment<K> { identical(group(groups, segment), nodes_at(lists, segment)) }
  require every at, row in rows { stands_for(row, segments, order_of(lists[at])) }
  require every at, entry in groups.entry_list() {
    is_admitted[at] == join.includes(trees_of(entry.value), tree_count) and entry.value.size > 0
  }

  claim every at, entry in groups.entry_list() {
    identical(entry.value, nodes_at(lists, segments[at]))
      and is_admitted[at] == is_joined(lists, segments[at], join, tree_count)
  }

  claim every at, row in rows {
    stands_for(row.filter(position => is_admitted[position]), segments, orders[at])
  } by {
    filters_alike(
      row,
      segments,
      order_of(lists[at]),
      is_admitted,
      segment => is_joined(lists, segment, join, tree_count),
    )
  }
}

// What's proved of an order of all the groups holds of the admitted ones' segments too.
proof fn Joined.merges_by_name(self, order: [Size], named: [Segment<K>]) {
  spec segments = labels_of(@groups)

  require @is_merged_as(order), is_row(order, @groups.size)
  require stands_for(order.filter(position => @is_admitted[position]), segments, named)

  claim is_merged(named, @orders, :earlier_wins), respects(named, @orders) == respects(order, @rows)
  claim every position, segment in segments {
    if @is_admitted[position] { named.has(segment) }
  }

  agrees_when_filtered(order, @rows, segments, named, @orders, @is_admitted)
  wins_by_name(order, @rows, segments, named, @orders)
  keeps_runs_by_name(order, @rows, segments, named, @orders)
  none_is_torn_away(named, @orders)
}
