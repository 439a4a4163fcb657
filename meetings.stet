// Turns the lists of children at one path into the visits beneath it.
part of lockstep

// The nodes that one segment leads to, from all the trees.
type Meeting<K, Node> = Labeled<Segment<K>, List<Held<Node>>>

// The meetings to visit, in order, and the tree of each child that's in none of them.
data Joined<K, Node> { meetings: List<Meeting<K, Node>>, left_out: List<Size> }

// Pairs up the children at `path`.
fn child_meetings<K: Key + Copy + Owned, Node>(
  take lists: List<Siblings<K, Node>>,
  path: [Segment<K>],
  rules: Rules,
  tree_count: Size,
) -> Joined<K, Node> fails Conflict<K> {
  spec orders = orders_of(old lists, rules.join, tree_count)

  claim if succeeds { are_paired(result.meetings, lists, rules.join, tree_count) }
  claim if succeeds {
    every tree: Size {
      result.left_out.has(tree) == leaves_out(lists, tree, rules.join, tree_count)
    }
  }

  claim if succeeds {
    is_merged(result.meetings.map(each => each.label), orders, rules.clashing_orders)
  }

  claim if fails conflict {
    conflict.path == path and is_clash_among(conflict, lists, rules, tree_count)
  }

  tree_of_list = lists.map(siblings => siblings.first()?.item.tree)
  Pairing { groups, rows } = take pairing.pair(lists)
  is_admitted = admitted(groups, rules.join, tree_count)
  spec segments = labels_of(groups)
  prove every at, entry in groups.entry_list() {
    identical(entry.value, nodes_at(old lists, segments[at]))
      and is_admitted[at] == is_joined(old lists, segments[at], rules.join, tree_count)
  } by {
    prove identical(group(groups, segments[at]), entry.value)
  }

  left_out = trees_left_out(groups, is_admitted)

  // A sibling that isn't visited has no say in the order of those that are.
  spec all_rows = rows
  visited_rows = only_admitted(rows, is_admitted)
  prove every at, row in visited_rows { stands_for(row, segments, orders[at]) } by {
    filters_alike(
      all_rows[at],
      segments,
      order_of((old lists)[at]),
      is_admitted,
      segment => is_joined(old lists, segment, rules.join, tree_count),
    )
  }

  var order = match rules.clashing_orders {
    :earlier_wins => merging.merge(groups.size, visited_rows)
    :refuse => merging.common_order(groups.size, visited_rows) else {
      clash = merging.first_clash(groups.size, visited_rows)
      proof clashes_by_name(visited_rows, segments, orders, clash.row, clash.before, clash.after)
      problem = Problem<K>.clashing_order(groups.key_at(clash.before), groups.key_at(clash.after))
      tree = tree_of_list[clash.row] else impossible("an empty list clashed")
      fail Conflict<K> { path, tree, problem }
    }
  }

  spec whole_order = order
  proof complete_is_row(order, groups.size)
  order.retain(position => is_admitted[position])
  meetings = pairing.in_order(groups, order)
  proof {
    named = meetings.map(each => each.label)
    agrees_when_filtered(whole_order, visited_rows, segments, named, orders, is_admitted)
    wins_by_name(whole_order, visited_rows, segments, named, orders)
    keeps_runs_by_name(whole_order, visited_rows, segments, named, orders)
    none_is_torn_away(named, orders)
    prove every segment: Segment<K> {
      if is_joined(old lists, segment, rules.join, tree_count) { named.has(segment) }
    } by {
      prove segments.has(segment)
      position = place(segments, segment)
      prove whole_order.has(position) and is_admitted[position]
    }
  }

  Joined { meetings, left_out }
}

// Says of each group whether the join visits it.
fn admitted<K: Key, Node>(
  groups: Map<Segment<K>, List<Held<Node>>>,
  join: Join,
  tree_count: Size,
) -> List<Bool> {
  claim result.size == groups.size
  claim every at, entry in groups.entry_list() {
    result[at] == join.includes(trees_of(entry.value), tree_count)
  }

  groups.map((_, held) => join.admits(held.map(each => each.tree), tree_count))
}

fn trees_left_out<K: Key, Node>(
  groups: Map<Segment<K>, List<Held<Node>>>,
  is_admitted: [Bool],
) -> List<Size> {
  proved require is_admitted.size == groups.size
  claim every tree: Size {
    result.has(tree) == any at, entry in groups.entry_list() {
      not is_admitted[at] and trees_of(entry.value).has(tree)
    }
  }

  var trees = List<Size>()
  for position, is_visited in is_admitted {
    invariant every tree: Size {
      trees.has(tree) == any at in 0..position {
        not is_admitted[at] and trees_of(groups.entry_list()[at].value).has(tree)
      }
    }

    if not is_visited {
      trees.append(groups.value_at(position).map(each => each.tree))
    }
  }

  trees
}

fn only_admitted(take rows: List<List<Size>>, is_admitted: [Bool]) -> List<List<Size>> {
  proved require are_rows(rows, is_admitted.size)
  claim result.size == rows.size, are_rows(result, is_admitted.size)
  claim every at, row in rows { result[at] == row.filter(position => is_admitted[position]) }

  for edit row in rows { row.retain(position => is_admitted[position]) }
  rows
}
