// Walks any number of keyed trees side by side, pairing their children by key, and builds one
// combined tree. Start with `walk`, or with `rolling_walk` for totals.

pub module

part rolling, listing, meetings, refusals, terms/promises, proofs/rolling, proofs/walk

import ./agenda { Agenda, hangs_from, is_beneath, spots_under }
import ./closings { Arrival, History, Roller }
import ./combined { Builder, Entry, entries_of }
import ./impossible { impossible }
import ./joins
import ./merging
import ./terms/orders {
  are_rows, clashes_by_name, complete_is_row, filters_alike, is_first_clash, place,
  lets_earlier_win, respects, stand_for, stands_for, wins_by_name, agrees_when_filtered,
  keeps_every_new_run, keeps_runs_by_name, none_is_torn_away, tears_none_away,
}
import ./pairing { Labeled, Pairing, group, labels_of, order_of, with_label }
import ./paths { last_segment, with_occurrence }

// A combined tree. Each node has its last segment's `key` and `occurrence`, a `value` and a list of
// `children`.
pub type Tree<K, Value> = combined.Tree<K, Value>

// Which paths to visit: those that any tree has (`:outer`), that every tree has (`:inner`), or that
// the first tree has (`:leading`).
pub type Join = joins.Join

// What to do when a node has several children with the same key. In an outer walk, none of these
// drops a node. But under `:pair_in_order`, an inner or leading walk leaves out the repeats that
// have no partner where the join needs one. To keep those, use `:group`.
pub type RepeatedKeys =
  | refuse         // Fail with a Conflict.
  | pair_in_order  // Pair each tree's first with the others' first, then the second, and so on.
  | group          // Put them all in one visit, where the first one is, and pool their children.

// What to do when no order of siblings suits every tree. A tree that gives way still keeps its new
// siblings beside their neighbors, as README.md says.
pub type ClashingOrders =
  | earlier_wins  // Each tree in turn gives up only the pairs that contradict what has been kept.
  | refuse        // Fail with a Conflict.

// What to do where a leaf meets a branch. An empty branch is still a branch. Collapsing leaves out
// any amounts that are held only beneath the branch, and only a rolling walk reports that.
pub type LeafAndBranch =
  | descend   // Visit them together, and go on to the branch's children.
  | collapse  // Visit them together, and skip all that's beneath, as `:prune` does.
  | refuse    // Fail with a Conflict.

// How many steps a path has. The roots are at depth 0, and their children are at depth 1.
pub type Depth = Int where it >= 0

pub data Rules {
  join: Join = :outer,
  repeated_keys: RepeatedKeys = :refuse,
  clashing_orders: ClashingOrders = :earlier_wins,
  leaf_and_branch: LeafAndBranch = :descend,

  // The deepest level to visit. No children are requested there, so `:combine` does just what
  // `:prune` does, and a leaf that meets a branch there is never refused.
  depth_limit: Depth? = none,
}

fn Rules.stops_at(self, depth: Size) -> Bool { @depth_limit is some(limit) and depth >= limit }

// One step down a path, which has a `key` and an `occurrence`. Under `:pair_in_order`, that counts
// the earlier siblings with the same key, so that each has a path of its own. Otherwise it's 0.
pub type Segment<K> = paths.Segment<K>

// Something in the trees that the rules say to refuse, and where it is.
pub data Conflict<K> { path: List<Segment<K>>, tree: Size, problem: Problem<K> }

pub type Problem<K> =
  | repeated_key     // The tree has more than one node at the path.
  | leaf_and_branch  // The tree has a leaf at the path, and there's a branch there too.

  // The tree's order of the path's children can't be reconciled with the earlier orders. It has
  // these two in this order, and the earlier orders, taken together, have them the other way round.
  | clashing_order(Segment<K>, Segment<K>)

// A node, and the tree that it's from. Trees are numbered from 0, in the order of their roots.
pub data Held<Node> { tree: Size, node: Node, is_branch: Bool }

// What the trees hold at one path.
pub type Visit<K, Node> {
  // The steps from the roots down to here. The roots' own path is empty.
  pub readonly path: [Segment<K>],

  // The last key in the path. For the roots, it's the first root's key.
  pub readonly key: K,

  // Every node that's here, with the earlier trees' first. There's at least one.
  pub readonly held: [Held<Node>],

  pub readonly tree_count: Size,
}

// Returns what one tree holds here, which is empty if it doesn't have this path. There's at most
// one node, unless repeated keys are grouped.
pub fn Visit.nodes(self, tree: Size) -> List<read Node> {
  require tree < @tree_count
  spec own = @held.filter(each => each.tree == tree)
  claim if is_in_tree_order(@held) {
    result.size == own.size and every at, each in own { identical(result[at], each.node) }
  }

  start = @held.partition_point(each => each.tree < tree)
  var nodes = List<read Node>()
  for done, held in @held[start..] {
    invariant nodes.size == done and every at in 0..done {
      @held[start + at].tree == tree and identical(nodes[at], @held[start + at].node)
    }

    if held.tree != tree { break }
    nodes.push(held.node)
  }

  spec end = start + nodes.size
  prove if is_in_tree_order(@held) { identical(own, @held[start..end]) }

  nodes
}

// What to do about a visit.
pub type Decision<Value> =
  | combine(Value)  // Put this value in the combined tree, and go on to the children.
  | prune(Value)    // Put this value in the combined tree, and skip all that's beneath it.
  | skip            // Leave out this path and all that's beneath it.
  | stop            // Leave out this path, and end the walk.

// How a walk ended, with the tree that it had built by then. That's none if there were no roots, or
// if their visit gave no value.
pub type Outcome<K, Value> = finished(Tree<K, Value>?) | stopped(Tree<K, Value>?)

// Visits each path of the trees once, depth first, with each parent before its children. The roots
// are paired whatever their keys are.
//
// - `key` pairs a node with those of the other trees, among the children of paired parents.
// - `is_branch` says whether a node can have children, even if it has none now. It shouldn't have
//   to fetch them.
// - `children` is called at most once for a branch, and only after its visit has returned
//   `:combine`. It's never called for a leaf, or at the depth limit. The walk has finished with the
//   node by then, so `node => node.children` moves the list and doesn't copy it.
// - `visit` decides what goes in the combined tree.
//
// If one of those fails, the walk ends with the same failure. It fails with a Conflict when it
// reaches something that the rules refuse, so it may have made visits by then.
pub fn walk<K: Key + Copy + Owned, Node, Value: Owned, E>(
  take roots: List<Node>,
  key: fn(Node) -> K fails E,
  is_branch: fn(Node) -> Bool fails E,
  children: fn(take Node) -> List<Node> fails E,
  visit: fn(Visit<K, Node>) -> Decision<Value> fails E,
  rules: Rules = Rules {},
) -> Outcome<K, Value> fails Conflict<K> | E {
  var record: ProofOnly<Record<K, Node, Value>> = proof_only(Record<K, Node, Value> {})
  recorded_walk(roots, key, is_branch, children, visit, rules, edit record)
}

// The walk, with a record of its visits for claims to speak of. That costs nothing at run time.
fn recorded_walk<K: Key + Copy + Owned, Node, Value: Owned, E>(
  take roots: List<Node>,
  key: fn(Node) -> K fails E,
  is_branch: fn(Node) -> Bool fails E,
  children: fn(take Node) -> List<Node> fails E,
  visit: fn(Visit<K, Node>) -> Decision<Value> fails E,
  rules: Rules,
  edit record: ProofOnly<Record<K, Node, Value>>,
) -> Outcome<K, Value> fails Conflict<K> | E {
  claim if succeeds and roots.is_empty() { result is :finished(none) }
  claim if succeeds and not roots.is_empty() {
    record.starts_at(roots)
      and record.has_each_path_once()
      and is_depth_first(record.steps)
      and record.steps.all(step => step.obeys(rules, roots.size))
      and record.has_the_children_in_order(rules, roots.size)
      and record.ends_with(result)
  }

  claim if succeeds and not roots.is_empty() { record.accounts_for_every_node(roots, rules.join) }

  // Nothing beyond the depth limit is requested, visited or refused.
  claim if succeeds and not roots.is_empty() { record.keeps_to_the_limit(rules) }
  claim if fails Conflict(conflict) { is_within_limit(conflict.depth(), rules) }

  // The record has just what the caller's functions answer, if those have no effects.
  claim if succeeds and not roots.is_empty() { describes_roots(record.steps[0], key, is_branch) }
  claim if succeeds and not roots.is_empty() {
    every step in record.steps {
      step.lists.is_empty()
        or come_from(step.lists, branches_in(step.spot.item), key, is_branch, children)
    }
  }

  // Trees that have nothing wrong with them are never refused.
  claim if fails Conflict(conflict) { is_refused_by(conflict.problem, rules) }
  claim if fails Conflict(conflict) {
    record.starts_at(roots)
      and record.has_the_children_in_order(rules, roots.size)
      and record.has_reached(conflict, rules, roots.size)
  }

  if roots.is_empty() { return :finished(none) }
  var walker = Walker<K, Node>.new(roots, key(roots[0]), rules), builder = Builder<K, Value>.new()
  var held = hold_roots(roots, is_branch)
  record = proof_only(Record<K, Node, Value> { unvisited: walker.unvisited(held) })
  loop {
    invariant walker.is_at(held, record) and walker.is_for(old roots, rules)
    invariant record.has_the_answers(walker.root_key, key, is_branch, children)
    invariant is_built(builder.entries(), record.steps, walker.root_key)
    invariant can_add(builder.path(), record.unvisited, walker.root_key)

    spec (steps, waiting, built) = (record.steps, walker.agenda.waiting(), builder)
    Visited { decision, .. } = take walker.step(held, key, is_branch, children, visit, edit record)
    is_stop = decision is :stop
    match take decision {
      :combine(value) | :prune(value) => {
        path = walker.agenda.path[..]
        builder.add(path.size, last_segment(path, walker.root_key), value)
      }
      :skip | :stop => {}
    }

    proof walker.agenda.waits_along_its_path()
    proof one_more_entry(
      steps,
      record.steps[steps.size],
      waiting,
      record.unvisited,
      walker.root_key,
      built,
      builder,
    )
    if is_stop { return :stopped(builder.finish()) }
    held = walker.agenda.advance() else return :finished(builder.finish())
  }
}

// Makes a walk's visits, requests and refusals. Its caller builds the tree.
type Walker<K, Node> {
  agenda: Agenda<Segment<K>, List<Held<Node>>>,
  root_key: K,
  tree_count: Size,
  rules: Rules,
  roots: ProofOnly<List<Node>>,
}

fn Walker.new(roots: [Node], take root_key: K, rules: Rules) -> Walker<K, Node> {
  Walker { agenda: Agenda.new(), root_key, tree_count: roots.size, rules, roots: proof_only(roots) }
}

// What a visit decided, and what the walk goes no further into.
data Visited<Node, Value> {
  decision: Decision<Value>,

  // The visit's nodes, unless their children were requested.
  unopened: List<Held<Node>>,

  // The tree of each requested child that the join leaves out.
  left_out: List<Size>,
}

// Visits the nodes at the agenda's path, and adds to the agenda any children that are to be
// visited.
//
// Its claims have a condition in place of a `proved require`, as do those of the rolling walk's
// helpers. A claim about the caller's functions would have to prove each `require` again, which is
// too slow.
fn Walker.step<K: Key + Copy + Owned, Node, Value: Owned, E>(
  edit self,
  take held: List<Held<Node>>,
  key: fn(Node) -> K fails E,
  is_branch: fn(Node) -> Bool fails E,
  children: fn(take Node) -> List<Node> fails E,
  visit: fn(Visit<K, Node>) -> Decision<Value> fails E,
  edit record: ProofOnly<Record<K, Node, Value>>,
) -> Visited<Node, Value> fails Conflict<K> | E {
  spec is_in_step = (old self).is_at(old held, old record)

  claim identical(self, Walker<K, Node> { ..old self, agenda: @agenda })
  claim identical(@agenda.path, old @agenda.path)
  claim if is_in_step and succeeds {
    record.is_sound(@roots, @rules)
      and identical(record.unvisited, @agenda.waiting())
      and record.is_one_step_after(old record, result.decision, @root_key)
      and record.steps.last() is some(last)
      and result.tells_of(last, @rules.join, @tree_count)
  }

  claim if is_in_step
      and succeeds
      and (old record).has_the_answers(@root_key, key, is_branch, children) {
    record.has_the_answers(@root_key, key, is_branch, children)
  }

  claim if is_in_step and fails Conflict(conflict) {
    is_refused_by(conflict.problem, @rules)
      and is_within_limit(conflict.depth(), @rules)
      and record.starts_at(@roots)
      and record.has_the_children_in_order(@rules, @tree_count)
      and record.has_reached(conflict, @rules, @tree_count)
  }

  path = @agenda.path[..]
  check_nodes(held, path, @rules)

  here = Visit { path, key: last_segment(path, @root_key).key, held, tree_count: @tree_count }
  decision = visit(here)
  spec var step = step_for(here, decision), added = List<Meeting<K, Node>>()
  spec (steps, waiting) = (record.steps, @agenda.waiting())
  proof @agenda.waits_along_its_path()
  proof has_no_children(added, step.lists, @rules, @tree_count)
  var unopened = List<Held<Node>>(), left_out = List<Size>()
  if decision is :combine(_) and should_open(held, path.size, @rules, @tree_count) {
    lists = list_children(take held, key, is_branch, children, @rules)
    spec step.lists = lists
    record = proof_only(Record<K, Node, Value> { ..record, unpaired: lists })
    joined = child_meetings(lists, path, @rules, @tree_count)
    spec added = joined.meetings
    @agenda.add(take joined.meetings)
    left_out = take joined.left_out
  } else {
    unopened = take held
  }

  proof if is_in_step {
    one_more_step(steps, step, waiting, added, @roots, @rules)
    loses_no_node(steps, step, waiting, added, @roots, @rules.join)
  }

  record =
    proof_only(Record<K, Node, Value> { steps: steps + [step], unvisited: @agenda.waiting() })
  Visited { decision, unopened, left_out }
}

fn hold_roots<Node, E>(
  take roots: List<Node>,
  is_branch: fn(Node) -> Bool fails E,
) -> List<Held<Node>> fails E {
  claim if succeeds { are_roots(result, roots) }
  claim if succeeds { are_marked(result, is_branch) }

  var held = List<Held<Node>>()
  for tree, node in take roots { held.push(Held { tree, is_branch: is_branch(node), node }) }
  held
}

// Children aren't requested if the rules would leave them all out.
fn should_open<Node>(held: [Held<Node>], depth: Size, rules: Rules, tree_count: Size) -> Bool {
  claim if tree_count > 0 { result == is_worth_opening(held, depth, rules, tree_count) }

  if rules.stops_at(depth) { return false }
  if rules.leaf_and_branch is :collapse and held.any(each => not each.is_branch) { return false }
  rules.join.admits(trees_with_branches(held), tree_count)
}

fn trees_with_branches<Node>(held: [Held<Node>]) -> List<Size> {
  claim result == trees_of(branches_in(held))

  held.filter_map(each => if each.is_branch { each.tree } else { none })
}
