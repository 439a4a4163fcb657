// One step of a walk, which plain and rolling walks share.
part of lockstep

// Makes a walk's visits, requests and refusals. Its caller builds the tree.
type Walker<K, Node> {
  agenda: Agenda<Segment<K>, List<Held<Node>>>,
  root_key: K,
  tree_count: Size,
  rules: Rules,
  roots: ProofOnly<List<Node>>,
}

fn Walker.new(roots: [Node], take root_key: K, rules: Rules) -> Walker<K, Node> {
  Walker { agenda: Agenda.new(), root_key, tree_count: roots.size, rules, roots: proof_only(roots) }
}

// What a visit decided, and what the walk goes no further into. Only a rolling walk reads
// `unopened` and `left_out`, from which it works out the trees that are short.
data Visited<Node, Value> {
  decision: Decision<Value>,

  // The visit's nodes, unless their children were requested.
  unopened: List<Held<Node>>,

  // The tree of each requested child that the join leaves out.
  left_out: List<Size>,
}

// Visits the nodes at the agenda's path, and adds to the agenda any children that are to be
// visited.
//
// Its claims have a condition in place of a `proved require`, as do those of the rolling walk's
// helpers. A claim about the caller's functions would have to prove each `require` again, which is
// too slow.
fn Walker.step<K: Key + Copy + Owned, Node, Value: Owned, E>(
  edit self,
  take held: List<Held<Node>>,
  key: fn(Node) -> K fails E,
  is_branch: fn(Node) -> Bool fails E,
  children: fn(take Node) -> List<Node> fails E,
  visit: fn(Visit<K, Node>) -> Decision<Value> fails E,
  edit record: ProofOnly<Record<K, Node, Value>>,
) -> Visited<Node, Value> fails Conflict<K> | E {
  spec is_in_step = (old self).is_at(old held, old record)

  claim identical(self, Walker<K, Node> { ..old self, agenda: @agenda })
  claim identical(@agenda.path, old @agenda.path)
  claim if is_in_step and succeeds {
    record.is_sound(@roots, @rules)
      and identical(record.unvisited, @agenda.waiting())
      and record.is_one_step_after(old record, result.decision, @root_key)
      and record.steps.last() is some(last)
      and result.tells_of(last, @rules.join, @tree_count)
  }

  claim if is_in_step
      and succeeds
      and (old record).has_the_answers_so_far(@root_key, key, is_branch, children) {
    record.has_the_answers_so_far(@root_key, key, is_branch, children)
  }

  claim if is_in_step and fails Conflict(conflict) { record.justifies(conflict, @roots, @rules) }

  path = @agenda.path[..]
  check_nodes(held, path, @rules)

  here = Visit { path, key: last_segment(path, @root_key).key, held, tree_count: @tree_count }
  decision = visit(here)
  spec var step = step_for(here, decision), added = List<Meeting<K, Node>>()
  spec (steps, waiting) = (record.steps, @agenda.waiting())
  proof @agenda.waits_along_its_path()
  proof has_no_children(added, step.lists, @rules, @tree_count)
  var unopened = List<Held<Node>>(), left_out = List<Size>()
  if decision is :combine(_) and should_open(held, path.size, @rules, @tree_count) {
    lists = list_children(take held, key, is_branch, children, @rules)
    spec step.lists = lists
    record = proof_only(Record<K, Node, Value> { ..record, unpaired: lists })
    arranged = arrange_children(lists, path, @rules, @tree_count)
    spec added = arranged.meetings
    @agenda.add(take arranged.meetings)
    left_out = take arranged.left_out
  } else {
    unopened = take held
  }

  proof if is_in_step {
    one_more_step(steps, step, waiting, added, @roots, @rules)
    loses_no_node(steps, step, waiting, added, @roots, @rules.join)
  }

  record =
    proof_only(Record<K, Node, Value> { steps: steps + [step], unvisited: @agenda.waiting() })
  Visited { decision, unopened, left_out }
}

fn hold_roots<Node, E>(
  take roots: List<Node>,
  is_branch: fn(Node) -> Bool fails E,
) -> List<Held<Node>> fails E {
  claim if succeeds { are_roots(result, roots) }
  claim if succeeds { are_marked(result, is_branch) }

  var held = List<Held<Node>>()
  for tree, node in take roots { held.push(Held { tree, is_branch: is_branch(node), node }) }
  held
}

// Children aren't requested if the rules would leave them all out.
fn should_open<Node>(held: [Held<Node>], depth: Size, rules: Rules, tree_count: Size) -> Bool {
  claim if tree_count > 0 { result == is_worth_opening(held, depth, rules, tree_count) }

  if rules.stops_at(depth) { return false }
  if rules.leaf_and_branch is :collapse and held.any(each => not each.is_branch) { return false }
  rules.join.admits(trees_with_branches(held), tree_count)
}

fn trees_with_branches<Node>(held: [Held<Node>]) -> List<Size> {
  claim result == trees_of(branches_in(held))

  held.filter_map(each => if each.is_branch { each.tree } else { none })
}
