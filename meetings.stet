// Turns the lists of children at one path into the visits beneath it.
part of lockstep

// The nodes that one segment leads to, from all the trees.
type Meeting<K, Node> = Labeled<Segment<K>, List<Held<Node>>>

// The meetings to visit, in order, and the tree of each child that's in none of them. Only a
// rolling walk reads `left_out`.
data Arranged<K, Node> { meetings: List<Meeting<K, Node>>, left_out: List<Size> }

// Joins the children at `path` and puts them in order, or fails if the rules refuse their orders.
fn arrange_children<K: Key + Copy + Owned, Node>(
  take lists: List<Siblings<K, Node>>,
  path: [Segment<K>],
  rules: Rules,
  tree_count: Size,
) -> Arranged<K, Node> fails Conflict<K> {
  spec orders = orders_of(old lists, rules.join, tree_count)

  claim if succeeds { are_paired(result.meetings, lists, rules.join, tree_count) }
  claim if succeeds {
    every tree: Size {
      result.left_out.has(tree) == leaves_out(lists, tree, rules.join, tree_count)
    }
  }

  claim if succeeds {
    is_merged(result.meetings.map(each => each.label), orders, rules.clashing_orders)
  }

  claim if fails conflict {
    conflict.path == path and is_clash_among(conflict, lists, rules, tree_count)
  }

  joined = join_children(lists, rules.join, tree_count)
  order = joined.choose_order(rules.clashing_orders) else fail joined.name_clash(path)
  left_out = joined.trees_left_out()
  Arranged { meetings: joined.into_meetings(order), left_out }
}

// One path's children, grouped by their segments. A group goes by its position in `groups`.
type Joined<K: Key, Node> {
  groups: Map<Segment<K>, List<Held<Node>>>,

  // Whether the join visits each group.
  is_admitted: List<Bool>,

  // Each list's order of the admitted groups, and the list's tree, which is none if it's empty.
  rows: List<List<Size>>,
  tree_of_row: List<Size?>,

  // The rows as the claims speak of them, with a segment for each position.
  orders: ProofOnly<List<List<Segment<K>>>>,
}
  claim @is_admitted.size == @groups.size and @tree_of_row.size == @rows.size
  claim are_rows(@rows, @groups.size) and stand_for(@rows, labels_of(@groups), @orders)
  claim every at, row in @rows {
    every position in row {
      @is_admitted.get(position) == true and @tree_of_row[at] is not none
    }
  }

// Pairs the children by their segments, and applies the join.
fn join_children<K: Key + Copy + Owned, Node>(
  take lists: List<Siblings<K, Node>>,
  join: Join,
  tree_count: Size,
) -> Joined<K, Node> {
  claim result.has_the_groups_of(lists, join, tree_count)
  claim identical(result.orders, orders_of(lists, join, tree_count))
  claim result.tree_of_row == lists.map(siblings => siblings.first()?.item.tree)

  spec orders = orders_of(old lists, join, tree_count)
  tree_of_row = lists.map(siblings => siblings.first()?.item.tree)
  Pairing { groups, rows } = take pairing.pair(lists)
  is_admitted = admitted(groups, join, tree_count)
  proof admits_the_joined(old lists, groups, rows, is_admitted, join, tree_count)

  // A sibling that isn't visited has no say in the order of those that are.
  visited_rows = only_admitted(rows, is_admitted)
  Joined { groups, is_admitted, rows: visited_rows, tree_of_row, orders: proof_only(orders) }
}

// Says of each group whether the join visits it.
fn admitted<K: Key, Node>(
  groups: Map<Segment<K>, List<Held<Node>>>,
  join: Join,
  tree_count: Size,
) -> List<Bool> {
  claim result.size == groups.size
  claim every at, entry in groups.entry_list() {
    result[at] == join.includes(trees_of(entry.value), tree_count)
  }

  groups.map((_, held) => join.admits(held.map(each => each.tree), tree_count))
}

fn only_admitted(take rows: List<List<Size>>, is_admitted: [Bool]) -> List<List<Size>> {
  proved require are_rows(rows, is_admitted.size)
  claim result.size == rows.size, are_rows(result, is_admitted.size)
  claim every at, row in rows { result[at] == row.filter(position => is_admitted[position]) }

  for edit row in rows { row.retain(position => is_admitted[position]) }
  rows
}

// Lists the tree of each child that the join leaves out.
fn Joined.trees_left_out(self) -> List<Size> {
  claim every tree: Size {
    result.has(tree) == any at, entry in @groups.entry_list() {
      not @is_admitted[at] and trees_of(entry.value).has(tree)
    }
  }

  var trees = List<Size>()
  for position, is_visited in @is_admitted {
    invariant every tree: Size {
      trees.has(tree) == any at in 0..position {
        not @is_admitted[at] and trees_of(@groups.entry_list()[at].value).has(tree)
      }
    }

    if not is_visited {
      trees.append(@groups.value_at(position).map(each => each.tree))
    }
  }

  trees
}

// Orders all the groups, or returns none if the rows clash and the policy refuses that.
fn Joined.choose_order(self, policy: ClashingOrders) -> List<Size>? {
  claim if result is some(order) {
    @is_merged_as(order) and (policy is :earlier_wins or respects(order, @rows))
  } else {
    policy is :refuse and clash_somewhere(@rows)
  }

  match policy {
    :earlier_wins => merging.merge(@groups.size, @rows)
    :refuse => merging.common_order(@groups.size, @rows)
  }
}

// Takes the admitted groups, in this order.
fn Joined.into_meetings<K: Key + Copy + Owned, Node>(
  take self,
  take order: List<Size>,
) -> List<Meeting<K, Node>> {
  proved require @is_merged_as(order)
  claim @has_just(result)
  claim is_merged(result.map(each => each.label), @orders, :earlier_wins)
  claim respects(result.map(each => each.label), @orders) == respects(order, @rows)

  spec (whole, whole_order) = (self, order)
  Joined { groups, is_admitted, .. } = take self
  proof complete_is_row(order, groups.size)
  order.retain(position => is_admitted[position])
  meetings = pairing.in_order(groups, order)
  proof whole.merges_by_name(whole_order, meetings.map(each => each.label))
  meetings
}
