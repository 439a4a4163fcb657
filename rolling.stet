// A walk that also closes each path, so that totals can be rolled up from the children.
part of lockstep

// What a closing function is given: the `path`, `key` and `value` of a visit, the closed
// `children`, and the numbers of the trees that are `short` there. A tree is short if:
//
// - it has a branch at the path whose children weren't requested,
// - one of its requested children there gave no value, or
// - it's short at one of the path's children.
pub type Closing<K, Value, Final> = closings.Closing<K, Value, Final>

// A closed child, which has a `key`, an `occurrence`, its final `value`, and `is_hidden`.
pub type Child<K, Final> = closings.Child<K, Final>

// A final value, which the combined tree has with the children that weren't hidden (`:keep`), with
// nothing beneath it (`:fold`), or not at all (`:hide`).
pub type Choice<Final> = closings.Choice<Final>

// Makes the same visits, requests and refusals as `walk`, and calls `close` once for each path
// whose visit gave a value. That's after all that's beneath the path has been closed, and before
// the walk goes on to any other. The combined tree has the final values that `close` returns.
//
// After a stop, the paths that are still open are closed, innermost first. After a failure or a
// refusal, nothing more is closed. If `close` fails, the walk ends with the same failure.
pub fn rolling_walk<K: Key + Copy + Owned, Node, Value: Owned, Final: Owned, E>(
  take roots: List<Node>,
  key: fn(Node) -> K fails E,
  is_branch: fn(Node) -> Bool fails E,
  children: fn(take Node) -> List<Node> fails E,
  visit: fn(Visit<K, Node>) -> Decision<Value> fails E,
  close: fn(take Closing<K, Value, Final>) -> Choice<Final> fails E,
  rules: Rules = Rules {},
) -> Outcome<K, Final> fails Conflict<K> | E {
  var record: ProofOnly<Record<K, Node, Value>> = proof_only(Record<K, Node, Value> {})
  recorded_rolling_walk(roots, key, is_branch, children, visit, close, rules, edit record)
}

// The rolling walk, with a record for claims to speak of. That costs nothing at run time.
fn recorded_rolling_walk<K: Key + Copy + Owned, Node, Value: Owned, Final: Owned, E>(
  take roots: List<Node>,
  key: fn(Node) -> K fails E,
  is_branch: fn(Node) -> Bool fails E,
  children: fn(take Node) -> List<Node> fails E,
  visit: fn(Visit<K, Node>) -> Decision<Value> fails E,
  close: fn(take Closing<K, Value, Final>) -> Choice<Final> fails E,
  rules: Rules,
  edit record: ProofOnly<Record<K, Node, Value>>,
) -> Outcome<K, Final> fails Conflict<K> | E {
  // These are the claims of `recorded_walk`, apart from what's in the tree.
  claim if succeeds and roots.is_empty() { result is :finished(none) }
  claim if succeeds and not roots.is_empty() {
    record.starts_at(roots)
      and record.has_each_path_once()
      and is_depth_first(record.steps)
      and record.steps.all(step => step.obeys(rules, roots.size))
      and record.has_the_children_in_order(rules, roots.size)
      and record.ends(is_stopped: result is :stopped(_))
      and record.accounts_for_every_node(roots, rules.join)
  }

  claim if succeeds and not roots.is_empty() {
    describes_roots(record.steps[0], key, is_branch) and every step in record.steps {
      step.lists.is_empty()
        or come_from(step.lists, branches_in(step.spot.item), key, is_branch, children)
    }
  }

  claim if fails Conflict(conflict) {
    is_refused_by(conflict.problem, rules)
      and record.starts_at(roots)
      and record.has_the_children_in_order(rules, roots.size)
      and record.has_reached(conflict, rules, roots.size)
  }

  if roots.is_empty() { return :finished(none) }
  var walker = Walker<K, Node>.new(roots, key(roots[0]), rules)
  var roller = Roller<K, Value, Final>.new(walker.root_key), held = hold_roots(roots, is_branch)
  record = proof_only(Record<K, Node, Value> { unvisited: walker.unvisited(held) })
  loop {
    invariant walker.is_at(held, record) and walker.is_for(old roots, rules)
    invariant record.has_the_answers(walker.root_key, key, is_branch, children)

    Visited { decision, unopened, left_out } =
      take walker.step(held, key, is_branch, children, visit, edit record)
    is_stop = decision is :stop
    match take decision {
      :combine(value) | :prune(value) => roller.add(value, left_out + trees_with_branches(unopened))
      :skip | :stop => roller.pass_over(unopened.map(each => each.tree))
    }

    if is_stop { break }
    held = roller.advance(edit walker.agenda, close) else return :finished(roller.finish())
  }

  // After a stop, what's left is passed over without a visit.
  while roller.advance(edit walker.agenda, close) is some(unvisited) {
    roller.pass_over(unvisited.map(each => each.tree))
  }

  :stopped(roller.finish())
}
