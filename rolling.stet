// The loop of `rolling_walk`, which also closes each path after its children.
part of lockstep

// The rolling walk, with a record of its visits and a history of its closings, for claims to speak
// of. Those cost nothing at run time.
fn recorded_rolling_walk<K: Key + Copy + Owned, Node, Value: Owned, Final: Owned, E>(
  take roots: List<Node>,
  key: fn(Node) -> K fails E,
  is_branch: fn(Node) -> Bool fails E,
  children: fn(take Node) -> List<Node> fails E,
  visit: fn(Visit<K, Node>) -> Decision<Value> fails E,
  close: fn(take Closing<K, Value, Final>) -> Choice<Final> fails E,
  rules: Rules,
  edit record: ProofOnly<Record<K, Node, Value>>,
  edit history: ProofOnly<History<K, Value, Final>>,
) -> Outcome<K, Final> fails Conflict<K> | E {
  // Both walks promise these, whose terms are in terms/promises.stet.
  claim if succeeds and roots.is_empty() { result is :finished(none) }
  claim if succeeds and not roots.is_empty() {
    record.keeps_the_rules(roots, rules) and record.ends(is_stopped: result is :stopped(_))
  }

  claim if succeeds and not roots.is_empty() { record.has_the_answers(key, is_branch, children) }
  claim if fails Conflict(conflict) { record.justifies(conflict, roots, rules) }

  // Each path that gave a value is closed once, with its children and its short trees, and the tree
  // has what the closings chose.
  claim if succeeds and not roots.is_empty() {
    history.arrivals.size == record.spots().size
      and record.begins_with(history.arrivals, rules.join, roots.size)
      and history.is_complete(record.steps[0].key)
      and history.gives(tree_in(result))
  }

  // No final value is lost or counted twice, and no total leaves out a node without saying so.
  claim if succeeds and not roots.is_empty() {
    history.hands_up_each_value_once()
      and record.explains_short_trees(history)
      and record.omits_nothing_silently(history)
  }

  if roots.is_empty() { return :finished(none) }
  var walker = Walker<K, Node>.new(roots, key(roots[0]), rules)
  var roller = Roller<K, Value, Final>.new(walker.root_key), held = hold_roots(roots, is_branch)
  record = proof_only(Record<K, Node, Value> { unvisited: walker.unvisited(held) })
  loop {
    invariant walker.is_at(held, record) and walker.is_for(old roots, rules)
    invariant roller.is_ready_for(walker.agenda.path) and walker.has_told(roller, record)
    invariant roller.history.arrivals.size == record.steps.size

    // As in a plain walk, each step records just what the caller's functions answered.
    invariant record.has_the_answers_so_far(walker.root_key, key, is_branch, children)

    visited = walker.step(held, key, is_branch, children, visit, edit record)
    is_stop = visited.decision is :stop
    visited.tell(edit roller, walker.agenda.path)
    prove walker.has_told(roller, record)
    if is_stop { break }
    held = roller.advance(edit walker.agenda, close) else {
      history = roller.history
      proof record.loses_nothing(history, roller.root_key, rules, old roots.size)
      return :finished(roller.finish())
    }
  }

  walker.pass_over_the_rest(edit roller, close, record)
  history = roller.history

  // Every open path has now been closed, just as if the walk had finished.
  proof record.loses_nothing(history, roller.root_key, rules, old roots.size)
  :stopped(roller.finish())
}

// Tells the roller of a visit. If that gave no value, none of its nodes was opened.
fn Visited.tell<Node, Value: Owned, K: Key + Copy + Owned, Final: Owned>(
  take self,
  edit roller: Roller<K, Value, Final>,
  path: [Segment<K>],
) {
  claim if (old roller).expects(path) {
    roller.is_valid()
      and roller.is_along(path)
      and roller.depth() == path.size + if @decision is :skip | :stop { 0 } else { 1 }
  }

  claim identical(roller.root_key, old roller.root_key)
  claim identical(roller.history.arrivals, old roller.history.arrivals + [@arrival(path)])

  Visited { decision, unopened, left_out } = take self
  match take decision {
    :combine(value) | :prune(value) =>
      roller.add(path, value, left_out + trees_with_branches(unopened))
    :skip | :stop => roller.pass_over(path, unopened.map(each => each.tree))
  }
}

// After a stop, what's left on the agenda gives no value, and the paths above it are closed.
fn Walker.pass_over_the_rest<K: Key + Copy + Owned, Node, Value: Owned, Final: Owned, E>(
  take self,
  edit roller: Roller<K, Value, Final>,
  close: fn(take Closing<K, Value, Final>) -> Choice<Final> fails E,
  record: ProofOnly<Record<K, Node, Value>>,
) fails E {
  spec is_in_step = record.has_each_path_once() and (old self).is_passing_over(old roller, record)

  claim if succeeds and is_in_step {
    roller.is_valid()
      and roller.depth() == 0
      and identical(roller.root_key, old roller.root_key)
      and roller.history.arrivals.size == record.spots().size
      and record.begins_with(roller.history.arrivals, @rules.join, @tree_count)
  }

  var walker = take self
  while roller.advance(edit walker.agenda, close) is some(held) {
    invariant if is_in_step { walker.is_passing_over(roller, record) }

    roller.pass_over(walker.agenda.path, held.map(each => each.tree))
  }
}
