// Lemmas for the claims about a rolling walk.
part of lockstep

spec fn Visited.tells_of<Node, Value, K: Key>(
  self,
  step: Step<K, Node, Value>,
  join: Join,
  tree_count: Size,
) -> Bool {
  (if step.lists.is_empty() { identical(@unopened, step.spot.item) } else { @unopened.is_empty() })
    and (step.decision is :combine(_) or step.lists.is_empty())
    and every tree: Size {
      @left_out.has(tree) == leaves_out(step.lists, tree, join, tree_count)
    }
}

spec fn Visited.arrival<Node, Value, K>(self, path: [Segment<K>]) -> Arrival<K, Value> {
  match @decision {
    :combine(value) | :prune(value) => {
      Arrival<K, Value> {
        path,
        value: some(value),
        short: @left_out + trees_of(branches_in(@unopened)),
      }
    }
    :skip | :stop => Arrival<K, Value> { path, value: none, short: trees_of(@unopened) }
  }
}

// What the roller has been told so far agrees with the record.
spec fn Walker.has_told<K: Key, Node, Value, Final>(
  self,
  roller: Roller<K, Value, Final>,
  record: Record<K, Node, Value>,
) -> Bool {
  roller.is_valid()
    and @agenda.has_nothing_deeper(roller.depth())
    and identical(roller.root_key, @root_key)
    and identical(record.steps.first()?.key else @root_key, @root_key)
    and record.begins_with(roller.history.arrivals, @rules.join, @tree_count)
}

// The roller has been told of every visit, and of all else that's no longer on the agenda.
spec fn Walker.is_passing_over<K: Key, Node, Value, Final>(
  self,
  roller: Roller<K, Value, Final>,
  record: Record<K, Node, Value>,
) -> Bool {
  told = roller.history.arrivals.size
  @has_told(roller, record)
    and roller.is_ready_for(@agenda.path)
    and record.steps.size <= told <= record.spots().size
    and identical(@agenda.waiting(), record.spots()[told..])
}

proof fn lists_what_is_beneath<K: Key, Node>(spots: [Spot<K, Node>], parent: [Segment<K>]) {
  claim every meeting in beneath(spots, parent) {
    any spot in spots {
      spot.path == parent + [meeting.label] and identical(spot.item, meeting.item)
    }
  }

  claim every spot in spots {
    if is_beneath(spot.path, parent) {
      any meeting in beneath(spots, parent) {
        spot.path == parent + [meeting.label] and identical(spot.item, meeting.item)
      }
    }
  }
}

// A segment leads to a spot just if the join includes it, and then that has its nodes.
proof fn leads_to_a_spot<K: Key, Node>(
  spots: [Spot<K, Node>],
  parent: [Segment<K>],
  lists: [Siblings<K, Node>],
  segment: Segment<K>,
  join: Join,
  tree_count: Size,
) {
  require are_paired(beneath(spots, parent), lists, join, tree_count)
  claim is_joined(lists, segment, join, tree_count)
    == any spot in spots { spot.path == parent + [segment] }
  claim every spot in spots {
    if spot.path == parent + [segment] { identical(spot.item, nodes_at(lists, segment)) }
  }

  lists_what_is_beneath(spots, parent)
}

// A requested child gives no value just if the join leaves it out or the walk passes over it.
proof fn Record.finds_missed_children<K: Key, Node, Value, Final>(
  self,
  history: History<K, Value, Final>,
  step: Step<K, Node, Value>,
  tree: Size,
  join: Join,
  tree_count: Size,
) {
  spec path = step.spot.path
  spec is_found = leaves_out(step.lists, tree, join, tree_count) or history.passes_over(path, tree)

  require @has_each_path_once(), are_paired(beneath(@spots(), path), step.lists, join, tree_count)
  require history.arrivals.size == @spots().size, @begins_with(history.arrivals, join, tree_count)

  claim @misses_a_child(step, tree) == is_found

  prove every segment: Segment<K> {
    if trees_of(nodes_at(step.lists, segment)).has(tree) and not @gave_a_value(path + [segment]) {
      is_found
    }
  } by {
    leads_to_a_spot(@spots(), path, step.lists, segment, join, tree_count)
  }

  prove every segment: Segment<K> {
    is_joined(step.lists, segment, join, tree_count) or not @gave_a_value(path + [segment])
  } by {
    leads_to_a_spot(@spots(), path, step.lists, segment, join, tree_count)
  }

  prove every each in history.arrivals {
    if each.value is none and is_beneath(each.path, path) and each.short.has(tree) {
      @misses_a_child(step, tree)
    }
  } by {
    segment = each.path[each.path.size - 1]
    leads_to_a_spot(@spots(), path, step.lists, segment, join, tree_count)
  }
}

proof fn Record.loses_nothing<K: Key, Node, Value, Final>(
  self,
  history: History<K, Value, Final>,
  root_key: K,
  rules: Rules,
  tree_count: Size,
) {
  require @has_each_path_once(), @has_the_children_in_order(rules, tree_count)
  require @steps.all(step => step.obeys(rules, tree_count)), history.is_complete(root_key)
  require history.arrivals.size == @spots().size,
    @begins_with(history.arrivals, rules.join, tree_count)
  claim @explains_short_trees(history),
    @omits_nothing_silently(history),
    history.hands_up_each_value_once()

  history.loses_no_value(root_key)
  prove every step in @steps {
    every tree: Size {
      @misses_a_child(step, tree)
        == (leaves_out(step.lists, tree, rules.join, tree_count)
          or history.passes_over(step.spot.path, tree))
    }
  } by {
    @finds_missed_children(history, step, tree, rules.join, tree_count)
  }

  @reports_every_omission(history, rules, tree_count)
}

proof fn Record.reports_every_omission<K: Key, Node, Value, Final>(
  self,
  history: History<K, Value, Final>,
  rules: Rules,
  tree_count: Size,
) {
  require @explains_short_trees(history), @steps.all(step => step.obeys(rules, tree_count))
  require every step in @steps {
    step.value() is none or any each in history.closed { each.path == step.spot.path }
  }

  claim @omits_nothing_silently(history)

  prove every step in @steps {
    every siblings in step.lists {
      every child in siblings {
        @gave_a_value(step.spot.path + [child.label]) or @misses_a_child(step, child.item.tree)
      }
    }
  } by {
    prove trees_of(nodes_at(step.lists, child.label)).has(child.item.tree)
  }
}
