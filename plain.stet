// The loop of `walk`, which puts each visit's value straight into the combined tree.
part of lockstep

// The walk, with a record of its visits for claims to speak of. That costs nothing at run time.
fn recorded_walk<K: Key + Copy + Owned, Node, Value: Owned, E>(
  take roots: List<Node>,
  key: fn(Node) -> K fails E,
  is_branch: fn(Node) -> Bool fails E,
  children: fn(take Node) -> List<Node> fails E,
  visit: fn(Visit<K, Node>) -> Decision<Value> fails E,
  rules: Rules,
  edit record: ProofOnly<Record<K, Node, Value>>,
) -> Outcome<K, Value> fails Conflict<K> | E {
  claim if succeeds and roots.is_empty() { result is :finished(none) }
  claim if succeeds and not roots.is_empty() {
    record.starts_at(roots)
      and record.has_each_path_once()
      and is_depth_first(record.steps)
      and record.steps.all(step => step.obeys(rules, roots.size))
      and record.has_the_children_in_order(rules, roots.size)
      and record.ends_with(result)
  }

  claim if succeeds and not roots.is_empty() { record.accounts_for_every_node(roots, rules.join) }

  // Nothing beyond the depth limit is requested, visited or refused.
  claim if succeeds and not roots.is_empty() { record.keeps_to_the_limit(rules) }
  claim if fails Conflict(conflict) { is_within_limit(conflict.depth(), rules) }

  // The record has just what the caller's functions answer, if those have no effects.
  claim if succeeds and not roots.is_empty() { describes_roots(record.steps[0], key, is_branch) }
  claim if succeeds and not roots.is_empty() {
    every step in record.steps {
      step.lists.is_empty()
        or come_from(step.lists, branches_in(step.spot.item), key, is_branch, children)
    }
  }

  // Trees that have nothing wrong with them are never refused.
  claim if fails Conflict(conflict) { is_refused_by(conflict.problem, rules) }
  claim if fails Conflict(conflict) {
    record.starts_at(roots)
      and record.has_the_children_in_order(rules, roots.size)
      and record.has_reached(conflict, rules, roots.size)
  }

  if roots.is_empty() { return :finished(none) }
  var walker = Walker<K, Node>.new(roots, key(roots[0]), rules), builder = Builder<K, Value>.new()
  var held = hold_roots(roots, is_branch)
  record = proof_only(Record<K, Node, Value> { unvisited: walker.unvisited(held) })
  loop {
    invariant walker.is_at(held, record) and walker.is_for(old roots, rules)
    invariant record.has_the_answers(walker.root_key, key, is_branch, children)
    invariant is_built(builder.entries(), record.steps, walker.root_key)
    invariant can_add(builder.path(), record.unvisited, walker.root_key)

    spec (steps, waiting, built) = (record.steps, walker.agenda.waiting(), builder)
    Visited { decision, .. } = take walker.step(held, key, is_branch, children, visit, edit record)
    is_stop = decision is :stop
    match take decision {
      :combine(value) | :prune(value) => {
        path = walker.agenda.path[..]
        builder.add(path.size, last_segment(path, walker.root_key), value)
      }
      :skip | :stop => {}
    }

    proof walker.agenda.waits_along_its_path()
    proof one_more_entry(
      steps,
      record.steps[steps.size],
      waiting,
      record.unvisited,
      walker.root_key,
      built,
      builder,
    )
    if is_stop { return :stopped(builder.finish()) }
    held = walker.agenda.advance() else return :finished(builder.finish())
  }
}
