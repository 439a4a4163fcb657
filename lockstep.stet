// Walks any number of keyed trees side by side, pairing their children by key, and builds one
// combined tree. Start with `walk`, or with `rolling_walk` for totals.

pub module

part plain, rolling, walker, listing, meetings, refusals
part terms/promises, proofs/meetings, proofs/rolling, proofs/walk

import ./agenda { Agenda, hangs_from, is_beneath, spots_under }
import ./closings { Arrival, History, Roller }
import ./combined { Builder, Entry, entries_of }
import ./impossible { impossible }
import ./joins
import ./merging { Clash }
import ./terms/orders {
  are_rows, clash_somewhere, is_complete, is_row, clashes_by_name, complete_is_row, filters_alike,
  is_first_clash, place, lets_earlier_win, respects, stand_for, stands_for, wins_by_name,
  agrees_when_filtered, keeps_every_new_run, keeps_runs_by_name, none_is_torn_away, tears_none_away,
}
import ./pairing { Labeled, Pairing, group, labels_of, order_of, with_label }
import ./paths { last_segment, with_occurrence }

// A combined tree. Each node has its last segment's `key` and `occurrence`, a `value` and a list of
// `children`.
pub type Tree<K, Value> = combined.Tree<K, Value>

// Which paths to visit: those that any tree has (`:outer`), that every tree has (`:inner`), or that
// the first tree has (`:leading`).
pub type Join = joins.Join

// What to do when a node has several children with the same key. In an outer walk, none of these
// drops a node. But under `:pair_in_order`, an inner or leading walk leaves out the repeats that
// have no partner where the join needs one. To keep those, use `:group`.
pub type RepeatedKeys =
  | refuse         // Fail with a Conflict.
  | pair_in_order  // Pair each tree's first with the others' first, then the second, and so on.
  | group          // Put them all in one visit, where the first one is, and pool their children.

// What to do when no order of siblings suits every tree. A tree that gives way still keeps its new
// siblings beside their neighbors, as README.md says.
pub type ClashingOrders =
  | earlier_wins  // Each tree in turn gives up only the pairs that contradict what has been kept.
  | refuse        // Fail with a Conflict.

// What to do where a leaf meets a branch. An empty branch is still a branch. Collapsing leaves out
// any amounts that are held only beneath the branch, and only a rolling walk reports that.
pub type LeafAndBranch =
  | descend   // Visit them together, and go on to the branch's children.
  | collapse  // Visit them together, and skip all that's beneath, as `:prune` does.
  | refuse    // Fail with a Conflict.

// How many steps a path has. The roots are at depth 0, and their children are at depth 1.
pub type Depth = Int where it >= 0

pub data Rules {
  join: Join = :outer,
  repeated_keys: RepeatedKeys = :refuse,
  clashing_orders: ClashingOrders = :earlier_wins,
  leaf_and_branch: LeafAndBranch = :descend,

  // The deepest level to visit. No children are requested there, so `:combine` does just what
  // `:prune` does, and a leaf that meets a branch there is never refused.
  depth_limit: Depth? = none,
}

fn Rules.stops_at(self, depth: Size) -> Bool { @depth_limit is some(limit) and depth >= limit }

// One step down a path, which has a `key` and an `occurrence`. Under `:pair_in_order`, that counts
// the earlier siblings with the same key, so that each has a path of its own. Otherwise it's 0.
pub type Segment<K> = paths.Segment<K>

// Something in the trees that the rules say to refuse, and where it is.
pub data Conflict<K> { path: List<Segment<K>>, tree: Size, problem: Problem<K> }

pub type Problem<K> =
  | repeated_key     // The tree has more than one node at the path.
  | leaf_and_branch  // The tree has a leaf at the path, and there's a branch there too.

  // The tree's order of the path's children can't be reconciled with the earlier orders. It has
  // these two in this order, and the earlier orders, taken together, have them the other way round.
  | clashing_order(Segment<K>, Segment<K>)

// A node, and the tree that it's from. Trees are numbered from 0, in the order of their roots.
pub data Held<Node> { tree: Size, node: Node, is_branch: Bool }

// What the trees hold at one path.
pub type Visit<K, Node> {
  // The steps from the roots down to here. The roots' own path is empty.
  pub readonly path: [Segment<K>],

  // The last key in the path. For the roots, it's the first root's key.
  pub readonly key: K,

  // Every node that's here, with the earlier trees' first. There's at least one.
  pub readonly held: [Held<Node>],

  pub readonly tree_count: Size,
}

// Returns what one tree holds here, which is empty if it doesn't have this path. There's at most
// one node, unless repeated keys are grouped.
pub fn Visit.nodes(self, tree: Size) -> List<read Node> {
  require tree < @tree_count
  spec own = @held.filter(each => each.tree == tree)
  claim if is_in_tree_order(@held) {
    result.size == own.size and every at, each in own { identical(result[at], each.node) }
  }

  start = @held.partition_point(each => each.tree < tree)
  var nodes = List<read Node>()
  for done, held in @held[start..] {
    invariant nodes.size == done and every at in 0..done {
      @held[start + at].tree == tree and identical(nodes[at], @held[start + at].node)
    }

    if held.tree != tree { break }
    nodes.push(held.node)
  }

  spec end = start + nodes.size
  prove if is_in_tree_order(@held) { identical(own, @held[start..end]) }

  nodes
}

// What to do about a visit.
pub type Decision<Value> =
  | combine(Value)  // Put this value in the combined tree, and go on to the children.
  | prune(Value)    // Put this value in the combined tree, and skip all that's beneath it.
  | skip            // Leave out this path and all that's beneath it.
  | stop            // Leave out this path, and end the walk.

// How a walk ended, with the tree that it had built by then. That's none if there were no roots, or
// if their visit gave no value.
pub type Outcome<K, Value> = finished(Tree<K, Value>?) | stopped(Tree<K, Value>?)

// Visits each path of the trees once, depth first, with each parent before its children. The roots
// are paired whatever their keys are.
//
// - `key` pairs a node with those of the other trees, among the children of paired parents.
// - `is_branch` says whether a node can have children, even if it has none now. It shouldn't have
//   to fetch them.
// - `children` is called at most once for a branch, and only after its visit has returned
//   `:combine`. It's never called for a leaf, or at the depth limit. The walk has finished with the
//   node by then, so `node => node.children` moves the list and doesn't copy it.
// - `visit` decides what goes in the combined tree.
//
// If one of those fails, the walk ends with the same failure. It fails with a Conflict when it
// reaches something that the rules refuse, so it may have made visits by then.
pub fn walk<K: Key + Copy + Owned, Node, Value: Owned, E>(
  take roots: List<Node>,
  key: fn(Node) -> K fails E,
  is_branch: fn(Node) -> Bool fails E,
  children: fn(take Node) -> List<Node> fails E,
  visit: fn(Visit<K, Node>) -> Decision<Value> fails E,
  rules: Rules = Rules {},
) -> Outcome<K, Value> fails Conflict<K> | E {
  var record: ProofOnly<Record<K, Node, Value>> = proof_only(Record<K, Node, Value> {})
  recorded_walk(roots, key, is_branch, children, visit, rules, edit record)
}

// What a closing function is given: the `path`, `key` and `value` of a visit, the closed
// `children`, and the numbers of the trees that are `short` there. A tree is short if:
//
// - it has a branch at the path whose children weren't requested,
// - one of its requested children there gave no value, or
// - it's short at one of the path's children.
pub type Closing<K, Value, Final> = closings.Closing<K, Value, Final>

// A closed child, which has a `key`, an `occurrence`, its final `value`, and `is_hidden`.
pub type Child<K, Final> = closings.Child<K, Final>

// A final value, which the combined tree has with the children that weren't hidden (`:keep`), with
// nothing beneath it (`:fold`), or not at all (`:hide`).
pub type Choice<Final> = closings.Choice<Final>

// Makes the same visits, requests and refusals as `walk`, and calls `close` once for each path
// whose visit gave a value. That's after all that's beneath the path has been closed, and before
// the walk goes on to any other. The combined tree has the final values that `close` returns.
//
// After a stop, the paths that are still open are closed, innermost first. After a failure or a
// refusal, nothing more is closed. If `close` fails, the walk ends with the same failure.
pub fn rolling_walk<K: Key + Copy + Owned, Node, Value: Owned, Final: Owned, E>(
  take roots: List<Node>,
  key: fn(Node) -> K fails E,
  is_branch: fn(Node) -> Bool fails E,
  children: fn(take Node) -> List<Node> fails E,
  visit: fn(Visit<K, Node>) -> Decision<Value> fails E,
  close: fn(take Closing<K, Value, Final>) -> Choice<Final> fails E,
  rules: Rules = Rules {},
) -> Outcome<K, Final> fails Conflict<K> | E {
  var record: ProofOnly<Record<K, Node, Value>> = proof_only(Record<K, Node, Value> {})
  var history: ProofOnly<History<K, Value, Final>> = proof_only(History<K, Value, Final> {})
  recorded_rolling_walk(
    roots,
    key,
    is_branch,
    children,
    visit,
    close,
    rules,
    edit record,
    edit history,
  )
}
