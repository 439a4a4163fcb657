// The loop of `walk`, which puts each visit's value straight into the combined tree.
part of lockstep

// The walk, with a record of its visits for claims to speak of. That costs nothing at run time.
fn recorded_walk<K: Key + Copy + Owned, Node, Value: Owned, E>(
  take roots: List<Node>,
  key: fn(Node) -> K fails E,
  is_branch: fn(Node) -> Bool fails E,
  children: fn(take Node) -> List<Node> fails E,
  visit: fn(Visit<K, Node>) -> Decision<Value> fails E,
  rules: Rules,
  edit record: ProofOnly<Record<K, Node, Value>>,
) -> Outcome<K, Value> fails Conflict<K> | E {
  // Both walks promise these, whose terms are in terms/promises.stet.
  claim if succeeds and roots.is_empty() { result is :finished(none) }
  claim if succeeds and not roots.is_empty() {
    record.keeps_the_rules(roots, rules) and record.ends(is_stopped: result is :stopped(_))
  }

  claim if succeeds and not roots.is_empty() { record.has_the_answers(key, is_branch, children) }
  claim if fails Conflict(conflict) { record.justifies(conflict, roots, rules) }

  // The tree has just the values that the visits kept.
  claim if succeeds and not roots.is_empty() { record.builds(tree_in(result)) }

  if roots.is_empty() { return :finished(none) }
  var walker = Walker<K, Node>.new(roots, key(roots[0]), rules), builder = Builder<K, Value>.new()
  var held = hold_roots(roots, is_branch)
  record = proof_only(Record<K, Node, Value> { unvisited: walker.unvisited(held) })
  loop {
    invariant walker.is_at(held, record) and walker.is_for(old roots, rules)
    invariant record.has_the_answers_so_far(walker.root_key, key, is_branch, children)
    invariant is_built(builder.entries(), record.steps, walker.root_key)
    invariant can_add(builder.path(), record.unvisited, walker.root_key)

    spec (steps, waiting, built) = (record.steps, walker.agenda.waiting(), builder)
    Visited { decision, .. } = take walker.step(held, key, is_branch, children, visit, edit record)
    is_stop = decision is :stop
    match take decision {
      :combine(value) | :prune(value) => {
        path = walker.agenda.path[..]
        builder.add(path.size, last_segment(path, walker.root_key), value)
      }
      :skip | :stop => {}
    }

    proof walker.agenda.waits_along_its_path()
    proof one_more_entry(
      steps,
      record.steps[steps.size],
      waiting,
      record.unvisited,
      walker.root_key,
      built,
      builder,
    )
    if is_stop { return :stopped(builder.finish()) }
    held = walker.agenda.advance() else return :finished(builder.finish())
  }
}
