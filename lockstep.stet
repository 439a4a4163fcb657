// Walks any number of keyed trees side by side, pairing their children by key, and builds one
// combined tree. Start with `walk`.

pub module

import ./combined { Builder }
import ./joins
import ./ordering
import ./pairing { Labeled }

// A combined tree. Each node has a `key`, a `value` and a list of `children`.
pub type Tree<K, Value> = combined.Tree<K, Value>

// Which paths to visit: those that any tree has (`:outer`), that every tree has (`:inner`), or that
// the first tree has (`:leading`).
pub type Join = joins.Join

pub data Rules { join: Join = :outer }

// One step down a path.
pub data Segment<K> { key: K }

// A node, and the tree that it's from. Trees are numbered from 0, in the order of their roots.
pub data Held<Node> { tree: Size, node: Node, is_branch: Bool }

// What the trees hold at one path.
pub type Visit<K, Node> {
  // The steps from the roots down to here. The roots' own path is empty.
  pub readonly path: [Segment<K>],

  // The last key in the path. For the roots, it's the first root's key.
  pub readonly key: K,

  // Every node that's here, with the earlier trees' first. There's at least one.
  pub readonly held: [Held<Node>],

  pub readonly tree_count: Size,
}

// Returns what one tree holds here, which is empty if it doesn't have this path.
pub fn Visit.nodes(self, tree: Size) -> List<read Node> {
  require tree < @tree_count

  var nodes = List<read Node>()
  for held in @held[@held.partition_point(each => each.tree < tree)..] {
    if held.tree != tree { break }
    nodes.push(held.node)
  }

  nodes
}

// What to do about a visit.
pub type Decision<Value> =
  | combine(Value)  // Put this value in the combined tree, and go on to the children.
  | prune(Value)    // Put this value in the combined tree, and skip all that's beneath it.
  | skip            // Leave out this path and all that's beneath it.
  | stop            // Leave out this path, and end the walk.

// How a walk ended, with the tree that it had built by then. That's none if there were no roots, or
// if their visit gave no value.
pub type Outcome<K, Value> = finished(Tree<K, Value>?) | stopped(Tree<K, Value>?)

// A path that's waiting for its visit.
type Place<K, Node> { depth: Size, segment: Segment<K>, held: List<Held<Node>> }

// Visits each path of the trees once, depth first, with each parent before its children. The roots
// are paired whatever their keys are.
//
// - `key` pairs a node with those of the other trees, among the children of paired parents.
// - `is_branch` says whether a node can have children. It shouldn't have to fetch them.
// - `children` is called at most once for a branch, and only after its visit has returned
//   `:combine`. It's never called for a leaf. The walk has finished with the node by then, so
//   `node => node.children` moves the list and doesn't copy it.
// - `visit` decides what goes in the combined tree.
//
// If one of those fails, the walk ends with the same failure.
pub fn walk<K: Key + Copy + Owned, Node, Value: Owned, E>(
  take roots: List<Node>,
  key: fn(Node) -> K fails E,
  is_branch: fn(Node) -> Bool fails E,
  children: fn(take Node) -> List<Node> fails E,
  visit: fn(Visit<K, Node>) -> Decision<Value> fails E,
  rules: Rules = Rules {},
) -> Outcome<K, Value> fails E {
  if roots.is_empty() { return :finished(none) }
  tree_count = roots.size

  // The next place to visit is last. A stack in place of recursion lets trees be of any depth.
  var pending: List<Place<K, Node>> = [root_place(roots, key, is_branch)]

  // The current path, after a segment for the roots.
  var trail = List<Segment<K>>()
  var builder = Builder<K, Value>.new()
  while pending.pop() is some(place) {
    Place { depth, segment, held } = take place
    trail.truncate(depth)
    trail.push(segment)

    match take visit(Visit { path: trail[1..], key: segment.key, held, tree_count }) {
      :combine(value) => {
        builder.add(depth, segment.key, value)
        if should_open(held, rules, tree_count) {
          lists = list_children(held, key, is_branch, children)
          var places = child_places(lists, depth + 1, rules, tree_count)
          places.reverse()
          pending.append(places)
        }
      }
      :prune(value) => builder.add(depth, segment.key, value)
      :skip => {}
      :stop => return :stopped(builder.finish())
    }
  }

  :finished(builder.finish())
}

fn root_place<K: Owned, Node, E>(
  take roots: List<Node>,
  key: fn(Node) -> K fails E,
  is_branch: fn(Node) -> Bool fails E,
) -> Place<K, Node> fails E {
  segment = Segment { key: key(roots[0]) }
  var held = List<Held<Node>>()
  for tree, node in take roots { held.push(Held { tree, is_branch: is_branch(node), node }) }
  Place { depth: 0, segment, held }
}

// Children aren't requested if the join would leave them all out.
fn should_open<Node>(held: [Held<Node>], rules: Rules, tree_count: Size) -> Bool {
  trees_with_branches = held.filter_map(each => if each.is_branch { each.tree } else { none })
  rules.join.admits(trees_with_branches, tree_count)
}

// The children of one branch, each with the segment that leads to it.
type Siblings<K, Node> = List<Labeled<Segment<K>, Held<Node>>>

// Requests the children of each branch among `parents`.
fn list_children<K: Key + Copy + Owned, Node, E>(
  take parents: List<Held<Node>>,
  key: fn(Node) -> K fails E,
  is_branch: fn(Node) -> Bool fails E,
  children: fn(take Node) -> List<Node> fails E,
) -> List<Siblings<K, Node>> fails E {
  var lists = List<Siblings<K, Node>>()
  for parent in take parents {
    if not parent.is_branch { continue }
    var siblings: Siblings<K, Node> = []
    for node in take children(take parent.node) {
      label = Segment { key: key(node) }
      item = Held { tree: parent.tree, is_branch: is_branch(node), node }
      siblings.push(Labeled { label, item })
    }

    lists.push(siblings)
  }

  lists
}

// Pairs up the children of one place, and returns the places to visit, in order.
fn child_places<K: Key + Copy + Owned, Node>(
  take lists: List<Siblings<K, Node>>,
  depth: Size,
  rules: Rules,
  tree_count: Size,
) -> List<Place<K, Node>> {
  var paired = pairing.pair(lists)
  is_admitted =
    paired.groups.map((_, held) => { rules.join.admits(held.map(each => each.tree), tree_count) })

  // A sibling that isn't visited has no say in the order of those that are.
  for edit row in paired.rows { row.retain(position => is_admitted[position]) }

  var places = List<Place<K, Node>>()
  for position in ordering.merge(paired.groups.size, paired.rows) {
    if not is_admitted[position] { continue }
    held = replace(edit paired.groups.value_at(position), [])
    places.push(Place { depth, segment: paired.groups.key_at(position), held })
  }

  places
}
