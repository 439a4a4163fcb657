// Lemmas for the claims about a whole walk.
part of lockstep

// The part of `keeps_the_rules` that `one_more_step` carries from one visit to the next.
spec fn is_under_way<K: Key, Node, Value>(
  steps: [Step<K, Node, Value>],
  waiting: [Spot<K, Node>],
  roots: [Node],
  rules: Rules,
) -> Bool {
  record = Record<K, Node, Value> { steps, unvisited: waiting }
  record.starts_at(roots)
    and record.has_each_path_once()
    and steps.all(step => step.obeys(rules, roots.size))
    and record.has_the_children_in_order(rules, roots.size)
}

// All that holds between any two visits, whatever tree is being built.
spec fn Record.is_sound<K: Key, Node, Value>(self, roots: [Node], rules: Rules) -> Bool {
  roots.size <= Size.max_items()
    and @keeps_the_rules(roots, rules)
    and if @steps.last() is some(last) and @unvisited.first() is some(next) {
      hangs_from(next.path, last.spot.path)
    }
}

// Like `has_the_answers`, but it also covers the time before the first visit.
spec fn Record.has_the_answers_so_far<K: Key, Node, Value, E>(
  self,
  root_key: K,
  key: fn(Node) -> K fails E,
  is_branch: fn(Node) -> Bool fails E,
  children: fn(take Node) -> List<Node> fails E,
) -> Bool {
  if not @steps.is_empty() { return @has_the_answers(key, is_branch, children) }
  @unvisited.first() is some(spot)
    and spot.item.first() is some(root)
    and key(root.node) returns its_key
    and its_key == root_key
    and are_marked(spot.item, is_branch)
}

// The record has one more step than before, which made this decision at the spot that was next.
// Only a `:combine` adds spots.
spec fn Record.is_one_step_after<K: Key, Node, Value>(
  self,
  before: Record<K, Node, Value>,
  decision: Decision<Value>,
  root_key: K,
) -> Bool {
  step = @steps.last() else return false
  next = before.unvisited.first() else return false
  identical(@steps, before.steps + [step])
    and identical(step.spot, next)
    and identical(step.key, next.path.last()?.key else root_key)
    and identical(step.decision, decision)
    and (decision is :combine(_) or identical(@unvisited, before.unvisited[1..]))
}

spec fn Walker.is_for(self, roots: [Node], rules: Rules) -> Bool {
  identical(@roots, roots) and @rules == rules
}

// What's left to visit, when `held` has been taken from the agenda.
spec fn Walker.unvisited(self, held: [Held<Node>]) -> [Spot<K, Node>] {
  [Spot<K, Node> { path: @agenda.path, item: held }] + @agenda.waiting()
}

// The walk has gone as the record says, and its next visit is to these nodes.
spec fn Walker.is_at<K: Key, Node, Value>(
  self,
  held: [Held<Node>],
  record: Record<K, Node, Value>,
) -> Bool {
  @tree_count > 0
    and @tree_count == @roots.size
    and record.is_sound(@roots, @rules)
    and identical(record.unvisited, @unvisited(held))
    and every step in record.steps { step.decision is not :stop }
}

proof fn has_no_children<K: Key, Node>(
  meetings: [Meeting<K, Node>],
  lists: [Siblings<K, Node>],
  rules: Rules,
  tree_count: Size,
) {
  require meetings.is_empty(), lists.is_empty()
  claim are_children(meetings, lists, rules, tree_count)
}

proof fn stay_in_tree_order<K: Key, Node>(
  lists: [Siblings<K, Node>],
  branches: [Held<Node>],
  segment: Segment<K>,
) {
  require is_in_tree_order(branches), lists.size <= branches.size
  require every at, siblings in lists {
    every each in siblings { each.item.tree == branches[at].tree }
  }

  decreases lists.size
  claim is_in_tree_order(nodes_at(lists, segment))
  claim every each in nodes_at(lists, segment) {
    lists.size > 0 and each.tree <= branches[lists.size - 1].tree
  }

  if lists.last() is some(last) {
    stay_in_tree_order(lists[..lists.size - 1], branches, segment)
    prove every each in with_label(last, segment) { each.tree == branches[lists.size - 1].tree }
  }
}

proof fn beneath_both<K: Key, Node>(
  first: [Spot<K, Node>],
  second: [Spot<K, Node>],
  parent: [Segment<K>],
) {
  claim identical(beneath(first + second, parent), beneath(first, parent) + beneath(second, parent))
}

proof fn all_beneath<K: Key, Node>(meetings: [Meeting<K, Node>], parent: [Segment<K>]) {
  decreases meetings.size
  claim identical(beneath(spots_under(parent, meetings), parent), meetings)

  if meetings.last() is some(last) {
    rest = meetings[..meetings.size - 1]
    all_beneath(rest, parent)
  }
}

// Putting children under a path that had none changes what's beneath that path alone.
proof fn beneath_after_adding<K: Key, Node>(
  done: [Spot<K, Node>],
  waiting: [Spot<K, Node>],
  path: [Segment<K>],
  meetings: [Meeting<K, Node>],
  parent: [Segment<K>],
) {
  require every spot in done + waiting { not is_beneath(spot.path, path) }
  claim identical(
    beneath(done + (spots_under(path, meetings) + waiting), parent),
    if parent == path { meetings } else { beneath(done + waiting, parent) },
  )

  added = spots_under(path, meetings)
  beneath_both(done, added + waiting, parent)
  if parent == path { all_beneath(meetings, path) }
}

proof fn adds_new_paths<K: Key, Node>(
  done: [Spot<K, Node>],
  waiting: [Spot<K, Node>],
  path: [Segment<K>],
  meetings: [Meeting<K, Node>],
) {
  require every spot in done + waiting { not is_beneath(spot.path, path) }
  require (done + waiting).all_distinct(spot => spot.path),
    meetings.map(each => each.label).all_distinct(segment => segment)
  claim (done + (spots_under(path, meetings) + waiting)).all_distinct(spot => spot.path)
}

proof fn one_more_step<K: Key, Node, Value>(
  steps: [Step<K, Node, Value>],
  step: Step<K, Node, Value>,
  waiting: [Spot<K, Node>],
  meetings: [Meeting<K, Node>],
  roots: [Node],
  rules: Rules,
) {
  require is_under_way(steps, [step.spot] + waiting, roots, rules)
  require step.obeys(rules, roots.size), are_children(meetings, step.lists, rules, roots.size)
  claim is_under_way(steps + [step], spots_under(step.spot.path, meetings) + waiting, roots, rules)

  path = step.spot.path
  added = spots_under(path, meetings)
  before = Record<K, Node, Value> { steps, unvisited: [step.spot] + waiting }
  after = Record<K, Node, Value> { steps: steps + [step], unvisited: added + waiting }
  done = after.steps.map(each => each.spot)
  prove identical(before.spots(), done + waiting)

  // This path hasn't been visited before, so nothing is beneath it yet.
  prove every at, each in steps { each.spot.path != path } by {
    prove before.spots()[at].path != before.spots()[steps.size].path
  }

  adds_new_paths(done, waiting, path, meetings)
  prove every each in after.steps {
    are_children(beneath(after.spots(), each.spot.path), each.lists, rules, roots.size)
  } by {
    beneath_after_adding(done, waiting, path, meetings, each.spot.path)
  }

  prove every each in meetings { is_in_tree_order(each.item) } by {
    stay_in_tree_order(step.lists, branches_in(step.spot.item), each.label)
  }
}

spec fn is_built<K, Node, Value>(
  entries: [Entry<K, Value>],
  steps: [Step<K, Node, Value>],
  root_key: K,
) -> Bool {
  identical(entries, steps.flat_map(step => step.kept(root_key)))
    and (steps.is_empty() or identical(steps[0].key, root_key))
}

// The parent of each waiting path is on the builder's unfinished branch, which has these segments.
spec fn can_add<K, Node>(branch: [Segment<K>], waiting: [Spot<K, Node>], root_key: K) -> Bool {
  every spot in waiting { hangs_from(from_root(spot.path, root_key), branch) }
}

proof fn one_more_entry<K: Key, Node, Value>(
  steps: [Step<K, Node, Value>],
  step: Step<K, Node, Value>,
  waiting: [Spot<K, Node>],
  now_waiting: [Spot<K, Node>],
  root_key: K,
  before: Builder<K, Value>,
  after: Builder<K, Value>,
) {
  require step.spot.path.size <= Size.max_items()

  spec branch = before.path()
  spec entries = before.entries()
  spec new_branch = after.path()
  spec new_entries = after.entries()
  spec path = step.spot.path

  require is_built(entries, steps, root_key), can_add(branch, [step.spot] + waiting, root_key)
  require every spot in now_waiting { hangs_from(spot.path, path) }
  require identical(step.key, path.last()?.key else root_key), steps.size > 0 or path.is_empty()
  require match step.decision {
    :combine(value) | :prune(value) => {
      identical(
        new_branch,
        branch.first_items(path.size) + [path.last() else Segment<K> { key: root_key }],
      ) and identical(new_entries, entries + [Entry<K, Value> { path: new_branch, value }])
    }
    :skip | :stop => identical(new_branch, branch)
      and identical(new_entries, entries)
      and identical(now_waiting, waiting)
  }

  claim is_built(new_entries, steps + [step], root_key), can_add(new_branch, now_waiting, root_key)
}

// Counts a node under each of some segments in turn.
spec fn times_labeled<K: Key, Node>(
  siblings: [Labeled<Segment<K>, Held<Node>>],
  segments: [Segment<K>],
  node: Node,
) -> Int {
  segments.sum(segment => times_held(with_label(siblings, segment), node))
}

proof fn counts_each_once<K: Key, Node>(
  siblings: [Labeled<Segment<K>, Held<Node>>],
  segments: [Segment<K>],
  node: Node,
) {
  require segments.all_distinct(segment => segment)
  decreases segments.size
  claim times_labeled(siblings, segments, node)
    == siblings.count(each => segments.has(each.label) and identical(each.item.node, node))

  if segments.last() is some(last) {
    rest = segments[..segments.size - 1]
    counts_each_once(siblings, rest, node)
    prove not rest.has(last)
    prove times_held(with_label(siblings, last), node)
      == siblings.count(each => each.label == last and identical(each.item.node, node))
  }
}

proof fn counts_in_all_lists<K: Key, Node>(
  lists: [Siblings<K, Node>],
  segments: [Segment<K>],
  node: Node,
) {
  require segments.all_distinct(segment => segment)
  decreases lists.size

  spec counted = segments.sum(segment => times_held(nodes_at(lists, segment), node))
  claim counted <= times_listed(lists, node)
  claim if (every siblings in lists {
    every each in siblings { segments.has(each.label) }
  }) {
    counted == times_listed(lists, node)
  }

  if lists.last() is some(last) {
    rest = lists[..lists.size - 1]
    counts_in_all_lists(rest, segments, node)
    counts_each_once(last, segments, node)

    prove counted
      == segments.sum(segment => times_held(nodes_at(rest, segment), node))
        + times_labeled(last, segments, node)
  }
}

proof fn loses_no_node<K: Key, Node, Value>(
  steps: [Step<K, Node, Value>],
  step: Step<K, Node, Value>,
  waiting: [Spot<K, Node>],
  meetings: [Meeting<K, Node>],
  roots: [Node],
  join: Join,
) {
  spec added = spots_under(step.spot.path, meetings)
  spec before = Record<K, Node, Value> { steps, unvisited: [step.spot] + waiting }
  spec after = Record<K, Node, Value> { steps: steps + [step], unvisited: added + waiting }

  require before.accounts_for_every_node(roots, join),
    are_paired(meetings, step.lists, join, roots.size)

  claim after.accounts_for_every_node(roots, join)

  segments = meetings.map(each => each.label)
  if join is :outer {
    prove every siblings in step.lists {
      every each in siblings { segments.has(each.label) }
    }
  }

  prove every node: Node {
    gained = after.spots().sum(spot => times_held(spot.item, node))
      - before.spots().sum(spot => times_held(spot.item, node))
    if join is :outer {
      gained == times_listed(step.lists, node)
    } else {
      gained <= times_listed(step.lists, node)
    }
  } by {
    counts_in_all_lists(step.lists, segments, node)
    prove added.sum(spot => times_held(spot.item, node))
      == segments.sum(segment => times_held(nodes_at(step.lists, segment), node))
  }
}
