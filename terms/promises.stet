// The terms in which claims state the rules in NOTES.md. The claims about a whole walk are in
// plain.stet and rolling.stet, and those about its steps are in walker.stet, listing.stet,
// meetings.stet and refusals.stet. lockstep.stet has the one about `Visit.nodes`.
part of lockstep

// ## What both walks promise
// A rule that's added here is claimed of both.

// This holds of every walk that has roots, and finishes or stops.
spec fn Record.keeps_the_rules<K: Key, Node, Value>(self, roots: [Node], rules: Rules) -> Bool {
  @starts_at(roots)
    and @has_each_path_once()
    and is_depth_first(@steps)
    and @steps.all(step => step.obeys(rules, roots.size))
    and @has_the_children_in_order(rules, roots.size)
    and @accounts_for_every_node(roots, rules.join)
    and @keeps_to_the_limit(rules)
}

// The record has just what the caller's functions answer. This is claimed apart from the rules,
// since it's only proved of functions that have no effects.
spec fn Record.has_the_answers<K: Key, Node, Value, E>(
  self,
  key: fn(Node) -> K fails E,
  is_branch: fn(Node) -> Bool fails E,
  children: fn(take Node) -> List<Node> fails E,
) -> Bool {
  first = @steps.first() else return false
  describes_roots(first, key, is_branch) and every step in @steps {
    step.lists.is_empty()
      or come_from(step.lists, branches_in(step.spot.item), key, is_branch, children)
  }
}

// Trees that have nothing wrong with them are never refused, and nor is anything that's beyond the
// depth limit.
spec fn Record.justifies<K: Key, Node, Value>(
  self,
  conflict: Conflict<K>,
  roots: [Node],
  rules: Rules,
) -> Bool {
  is_refused_by(conflict.problem, rules)
    and is_within_limit(conflict.depth(), rules)
    and @starts_at(roots)
    and @has_the_children_in_order(rules, roots.size)
    and @has_reached(conflict, rules, roots.size)
}

// ## The nodes at one path

spec fn trees_of<Node>(held: [Held<Node>]) -> [Size] { held.map(each => each.tree) }

spec fn branches_in<Node>(held: [Held<Node>]) -> [Held<Node>] {
  held.filter(each => each.is_branch)
}

spec fn is_in_tree_order<Node>(held: [Held<Node>]) -> Bool {
  every j in 0..held.size {
    every i in 0..j { held[i].tree <= held[j].tree }
  }
}

spec fn are_roots<Node>(held: [Held<Node>], roots: [Node]) -> Bool {
  held.size == roots.size
    and every tree, each in held { each.tree == tree and identical(each.node, roots[tree]) }
}

// Each is a branch just if the caller says so.
spec fn are_marked<Node, E>(held: [Held<Node>], is_branch: fn(Node) -> Bool fails E) -> Bool {
  every each in held {
    is_branch(each.node) returns answer and answer == each.is_branch
  }
}

spec fn has_leaf_and_branch<Node>(held: [Held<Node>]) -> Bool {
  (any each in held { each.is_branch }) and any each in held { not each.is_branch }
}

spec fn is_above_limit(depth: Int, rules: Rules) -> Bool {
  if rules.depth_limit is some(limit) { depth < limit }
}

spec fn is_within_limit(depth: Int, rules: Rules) -> Bool {
  if rules.depth_limit is some(limit) { depth <= limit }
}

// No policy refuses to visit these together.
spec fn may_meet<Node>(held: [Held<Node>], depth: Int, rules: Rules) -> Bool {
  (rules.repeated_keys is not :refuse or held.all_distinct(each => each.tree))
    and (rules.leaf_and_branch is not :refuse
      or not has_leaf_and_branch(held)
      or not is_above_limit(depth, rules))
}

// What the conflict says of its tree is true, and the rules refuse that.
spec fn is_conflict_among<K, Node>(
  conflict: Conflict<K>,
  held: [Held<Node>],
  rules: Rules,
) -> Bool {
  match conflict.problem {
    :repeated_key =>
      rules.repeated_keys is :refuse and held.count(each => each.tree == conflict.tree) > 1
    :leaf_and_branch => {
      rules.leaf_and_branch is :refuse
        and is_above_limit(conflict.path.size, rules)
        and has_leaf_and_branch(held)
        and any each in held { each.tree == conflict.tree and not each.is_branch }
    }
    :clashing_order(_, _) => false
  }
}

// They're above any depth limit and aren't collapsed, and the join could use their children.
spec fn is_worth_opening<Node>(
  held: [Held<Node>],
  depth: Int,
  rules: Rules,
  tree_count: Size,
) -> Bool {
  is_above_limit(depth, rules)
    and not (rules.leaf_and_branch is :collapse and has_leaf_and_branch(held))
    and rules.join.includes(trees_of(branches_in(held)), tree_count)
}

// ## Their children
// `lists` has the children of each branch at the path.

spec fn keys_in<K, Node>(siblings: [Labeled<Segment<K>, Held<Node>>]) -> [K] {
  siblings.map(each => each.label.key)
}

// They're all from this tree, and any repeats are numbered as the rules say.
spec fn is_list_for<K: Key, Node>(siblings: Siblings<K, Node>, tree: Size, rules: Rules) -> Bool {
  every at, each in siblings {
    repeats = keys_in(siblings)[..at].count(key => key == each.label.key)
    each.item.tree == tree
      and each.label.occurrence == if rules.repeated_keys is :pair_in_order { repeats } else { 0 }
  }
}

spec fn are_lists_for<K: Key, Node>(
  lists: [Siblings<K, Node>],
  branches: [Held<Node>],
  rules: Rules,
) -> Bool {
  lists.size == branches.size
    and every at, siblings in lists { is_list_for(siblings, branches[at].tree, rules) }
}

// They're just these nodes, with what the caller's functions say of each.
spec fn holds_nodes<K: Key, Node, E>(
  siblings: Siblings<K, Node>,
  nodes: [Node],
  key: fn(Node) -> K fails E,
  is_branch: fn(Node) -> Bool fails E,
) -> Bool {
  siblings.size == nodes.size and every at, each in siblings {
    identical(each.item.node, nodes[at])
      and key(nodes[at]) returns its_key
      and its_key == each.label.key
      and is_branch(nodes[at]) returns answer
      and answer == each.item.is_branch
  }
}

spec fn come_from<K: Key, Node, E>(
  lists: [Siblings<K, Node>],
  branches: [Held<Node>],
  key: fn(Node) -> K fails E,
  is_branch: fn(Node) -> Bool fails E,
  children: fn(take Node) -> List<Node> fails E,
) -> Bool {
  lists.size == branches.size and every at, siblings in lists {
    children(branches[at].node) returns nodes and holds_nodes(siblings, nodes, key, is_branch)
  }
}

// The children that a segment leads to, list by list.
spec fn nodes_at<K: Key, Node>(lists: [Siblings<K, Node>], segment: Segment<K>) -> [Held<Node>] {
  lists.flat_map(list => with_label(list, segment))
}

// Some tree has the segment, and the join says to visit it.
spec fn is_joined<K: Key, Node>(
  lists: [Siblings<K, Node>],
  segment: Segment<K>,
  join: Join,
  tree_count: Size,
) -> Bool {
  held = nodes_at(lists, segment)
  held.size > 0 and join.includes(trees_of(held), tree_count)
}

// There's one meeting for each segment that the join says to visit, with just the nodes it leads
// to.
spec fn are_paired<K: Key, Node>(
  meetings: [Meeting<K, Node>],
  lists: [Siblings<K, Node>],
  join: Join,
  tree_count: Size,
) -> Bool {
  segments = meetings.map(each => each.label)
  segments.all_distinct(segment => segment)
    and (every segment: Segment<K> {
      segments.has(segment) == is_joined(lists, segment, join, tree_count)
    })
    and every each in meetings { identical(each.item, nodes_at(lists, each.label)) }
}

// The order that each list has for the segments that are visited.
spec fn orders_of<K: Key, Node>(
  lists: [Siblings<K, Node>],
  join: Join,
  tree_count: Size,
) -> [List<Segment<K>>] {
  lists.map(list => order_of(list).filter(segment => is_joined(lists, segment, join, tree_count)))
}

// All the orders are respected if they can be. Otherwise the earlier ones win, if the rules allow.
// Either way, new siblings stay beside their neighbors.
spec fn is_merged<K: Key>(
  merged: [Segment<K>],
  orders: [List<Segment<K>>],
  policy: ClashingOrders,
) -> Bool {
  lets_earlier_win(merged, orders)
    and keeps_every_new_run(merged, orders)
    and tears_none_away(merged, orders)
    and (policy is :earlier_wins or respects(merged, orders))
    and every other: List<Segment<K>> {
      if respects(other, orders) { respects(merged, orders) }
    }
}

// The conflict names the first list whose order can't be kept, and the rules refuse that.
spec fn is_clash_among<K: Key, Node>(
  conflict: Conflict<K>,
  lists: [Siblings<K, Node>],
  rules: Rules,
  tree_count: Size,
) -> Bool {
  rules.clashing_orders is :refuse
    and conflict.problem is :clashing_order(before, after)
    and any index, siblings in lists {
      siblings.first() is some(first)
        and first.item.tree == conflict.tree
        and is_first_clash(orders_of(lists, rules.join, tree_count), index, before, after)
    }
}

// These are the meetings that lie directly beneath a path, in the order for visiting them.
spec fn are_children<K: Key, Node>(
  meetings: [Meeting<K, Node>],
  lists: [Siblings<K, Node>],
  rules: Rules,
  tree_count: Size,
) -> Bool {
  are_paired(meetings, lists, rules.join, tree_count)
    and is_merged(
      meetings.map(each => each.label),
      orders_of(lists, rules.join, tree_count),
      rules.clashing_orders,
    )
}

// ## A whole walk

// A path, and the nodes that are there.
type Spot<K, Node> = agenda.Spot<Segment<K>, List<Held<Node>>>

// One call of `visit`: what it was given, what it decided, and the children then requested.
spec data Step<K, Node, Value> {
  spot: Spot<K, Node>,
  key: K,
  tree_count: Int,
  decision: Decision<Value>,
  lists: List<Siblings<K, Node>> = [],
}

spec fn step_for<K, Node, Value>(
  visit: Visit<K, Node>,
  decision: Decision<Value>,
) -> Step<K, Node, Value> {
  spot = Spot<K, Node> { path: visit.path, item: visit.held }
  Step<K, Node, Value> { spot, key: visit.key, tree_count: visit.tree_count, decision }
}

// The visits of a walk in order, and those that were still to come if it was stopped. If it was
// refused, the first of those is where, and `unpaired` has any children that were requested there.
spec data Record<K, Node, Value> {
  steps: List<Step<K, Node, Value>> = [],
  unvisited: List<Spot<K, Node>> = [],
  unpaired: List<Siblings<K, Node>> = [],
}

spec fn Record.spots(self) -> [Spot<K, Node>] { @steps.map(step => step.spot) + @unvisited }

spec fn Record.starts_at(self, roots: [Node]) -> Bool {
  @spots().first() is some(first) and first.path.is_empty() and are_roots(first.item, roots)
}

// The visit has its first node's key, and takes no branch for a leaf, nor a leaf for a branch.
spec fn describes_roots<K: Key, Node, Value, E>(
  step: Step<K, Node, Value>,
  key: fn(Node) -> K fails E,
  is_branch: fn(Node) -> Bool fails E,
) -> Bool {
  step.spot.item.first() is some(first)
    and key(first.node) returns its_key
    and its_key == step.key
    and are_marked(step.spot.item, is_branch)
}

spec fn Record.has_each_path_once<K: Key, Node, Value>(self) -> Bool {
  @spots().all_distinct(spot => spot.path)
}

// Each visit is to a child of the one before, or of one of that one's ancestors.
spec fn is_depth_first<K, Node, Value>(steps: [Step<K, Node, Value>]) -> Bool {
  every at in 1..steps.size { hangs_from(steps[at].spot.path, steps[at - 1].spot.path) }
}

// No policy refuses the visit. If it said `:combine`, each of its branches had its children
// requested once, unless the rules would leave them all out. Otherwise none did.
spec fn Step.obeys<K: Key, Node, Value>(self, rules: Rules, tree_count: Size) -> Bool {
  (held, depth) = (@spot.item, @spot.path.size)
  is_opened = @decision is :combine(_) and is_worth_opening(held, depth, rules, tree_count)
  (@spot.path.last()?.key else @key) == @key
    and @tree_count == tree_count
    and may_meet(held, depth, rules)
    and if is_opened { are_lists_for(@lists, branches_in(held), rules) } else { @lists.is_empty() }
}

// Those of the spots that are directly beneath a path, each with its last segment.
spec fn beneath<K: Key, Node>(spots: [Spot<K, Node>], parent: [Segment<K>]) -> [Meeting<K, Node>] {
  spots.flat_map(spot => if is_beneath(spot.path, parent) {
    [Meeting<K, Node> { label: spot.path[spot.path.size - 1], item: spot.item }]
  } else {
    []
  })
}

// Beneath each visit are just the children that were requested there, paired, joined and ordered
// by the rules. Nothing else is visited, apart from the roots.
spec fn Record.has_the_children_in_order<K: Key, Node, Value>(
  self,
  rules: Rules,
  tree_count: Size,
) -> Bool {
  (every step in @steps {
    are_children(beneath(@spots(), step.spot.path), step.lists, rules, tree_count)
  })
    and every spot in @spots() {
      is_in_tree_order(spot.item)
        and (spot.path.is_empty() or any step in @steps { is_beneath(spot.path, step.spot.path) })
    }
}

// A visit's path leaves out the roots, but the combined tree's begins with its own root.
spec fn from_root<K>(path: [Segment<K>], root_key: K) -> [Segment<K>] {
  [Segment<K> { key: root_key }] + path
}

// What a visit puts in the combined tree.
spec fn Step.kept(self, root_key: K) -> [Entry<K, Value>] {
  match @decision {
    :combine(value) | :prune(value) => [
      Entry<K, Value> { path: from_root(@spot.path, root_key), value },
    ]
    :skip | :stop => []
  }
}

// Only the last visit can be a stop, and without one nothing is left unvisited.
spec fn Record.ends(self, is_stopped: Bool) -> Bool {
  last = @steps.last() else return false
  (every step in @steps[..@steps.size - 1] { step.decision is not :stop })
    and is_stopped == (last.decision is :stop)
    and (is_stopped or @unvisited.is_empty())
}

spec fn tree_in<K, Value>(outcome: Outcome<K, Value>) -> Tree<K, Value>? {
  match outcome {
    :finished(tree) | :stopped(tree) => tree
  }
}

// Read depth first, the combined tree has just the values that were kept, in the order of their
// visits and at their paths.
spec fn Record.builds(self, tree: Tree<K, Value>?) -> Bool {
  entries = if tree is some(root) { entries_of(root, []) } else { [] }
  identical(entries, @steps.flat_map(step => step.kept(@steps[0].key)))
}

spec fn is_refused_by<K>(problem: Problem<K>, rules: Rules) -> Bool {
  match problem {
    :repeated_key => rules.repeated_keys is :refuse
    :leaf_and_branch => rules.leaf_and_branch is :refuse
    :clashing_order(_, _) => rules.clashing_orders is :refuse
  }
}

// The conflict has the path that the walk had reached, and is among the nodes or the children
// there.
spec fn Record.has_reached<K: Key, Node, Value>(
  self,
  conflict: Conflict<K>,
  rules: Rules,
  tree_count: Size,
) -> Bool {
  spot = @unvisited.first() else return false
  conflict.path == spot.path
    and (is_conflict_among(conflict, spot.item, rules)
      or (are_lists_for(@unpaired, branches_in(spot.item), rules)
        and is_clash_among(conflict, @unpaired, rules, tree_count)))
}

spec fn times_held<Node>(held: [Held<Node>], node: Node) -> Int {
  held.count(each => identical(each.node, node))
}

spec fn times_listed<K, Node>(lists: [Siblings<K, Node>], node: Node) -> Int {
  lists.sum(siblings => siblings.count(each => identical(each.item.node, node)))
}

// This is about the harm, and says nothing of keys or paths. No node is visited more often than the
// caller handed it over, as a root or a child, and in an outer join none is visited less often.
spec fn Record.accounts_for_every_node(self, roots: [Node], join: Join) -> Bool {
  every node: Node {
    given = roots.count(root => identical(root, node))
      + @steps.sum(step => times_listed(step.lists, node))
    visited = @spots().sum(spot => times_held(spot.item, node))
    if join is :outer { visited == given } else { visited <= given }
  }
}

// This is about the harm too. No visit is deeper than the limit, and nor is any requested child.
spec fn Record.keeps_to_the_limit(self, rules: Rules) -> Bool {
  (every spot in @spots() { is_within_limit(spot.path.size, rules) }) and every step in @steps {
    step.lists.is_empty() or is_within_limit(step.spot.path.size + 1, rules)
  }
}

// The depth of the nodes that are refused. A clash is among the children of its path.
spec fn Conflict.depth(self) -> Int {
  @path.size + if @problem is :clashing_order(_, _) { 1 } else { 0 }
}

// ## A rolling walk
// history.stet has the rules for its closings. These tie that history to the visits.

spec fn Step.value(self) -> Value? {
  match @decision {
    :combine(value) | :prune(value) => some(value)
    :skip | :stop => none
  }
}

// The join leaves out one of the tree's children.
spec fn leaves_out<K: Key, Node>(
  lists: [Siblings<K, Node>],
  tree: Size,
  join: Join,
  tree_count: Size,
) -> Bool {
  any segment: Segment<K> {
    trees_of(nodes_at(lists, segment)).has(tree) and not is_joined(lists, segment, join, tree_count)
  }
}

// The tree has a branch here whose children weren't requested.
spec fn Step.leaves_unopened(self, tree: Size) -> Bool {
  @lists.is_empty() and trees_of(branches_in(@spot.item)).has(tree)
}

// The arrivals are at the first of the spots, in order, each with the value that its visit gave.
spec fn Record.begins_with<K: Key, Node, Value>(
  self,
  arrivals: [Arrival<K, Value>],
  join: Join,
  tree_count: Size,
) -> Bool {
  arrivals.size <= @spots().size and every at, arrival in arrivals {
    arrival.path == @spots()[at].path
      and if @steps.get(at) is some(step) and step.value() is not none {
        identical(arrival.value, step.value()) and every tree: Size {
          arrival.short.has(tree)
            == (step.leaves_unopened(tree) or leaves_out(step.lists, tree, join, tree_count))
        }
      } else {
        arrival.value is none and arrival.short == trees_of(@spots()[at].item)
      }
  }
}

spec fn Record.gave_a_value<K: Key, Node, Value>(self, path: [Segment<K>]) -> Bool {
  any step in @steps { step.spot.path == path and step.value() is not none }
}

// One of the tree's children was requested at this visit, and gave no value.
spec fn Record.misses_a_child<K: Key, Node, Value>(
  self,
  step: Step<K, Node, Value>,
  tree: Size,
) -> Bool {
  any segment: Segment<K> {
    trees_of(nodes_at(step.lists, segment)).has(tree)
      and not @gave_a_value(step.spot.path + [segment])
  }
}

// A tree is short in just the three cases that README.md gives.
spec fn Record.explains_short_trees<K: Key, Node, Value, Final>(
  self,
  history: History<K, Value, Final>,
) -> Bool {
  every each in history.closed {
    @steps.get(each.opened_at) is some(step) and step.spot.path == each.path and every tree: Size {
      each.short.has(tree)
        == (step.leaves_unopened(tree)
          or @misses_a_child(step, tree)
          or history.is_short_at_a_child(each.path, tree))
    }
  }
}

// This is about the harm. If a branch's tree isn't reported short, its children were requested, and
// each one's path was closed without that tree being short. So the same holds all the way down.
spec fn Record.omits_nothing_silently<K: Key, Node, Value, Final>(
  self,
  history: History<K, Value, Final>,
) -> Bool {
  every each in history.closed {
    @steps.get(each.opened_at) is some(step) and every at, branch in branches_in(step.spot.item) {
      each.short.has(branch.tree)
        or (at < step.lists.size and every child in step.lists[at] {
          any below in history.closed {
            below.path == each.path + [child.label] and not below.short.has(branch.tree)
          }
        })
    }
  }
}
