// The tree that a walk builds.

import ./paths { Segment }

pub data Tree<K, Value> {
  key: K,
  occurrence: Size = 0,
  value: Value,
  children: List<Tree<K, Value>> = [],
}

spec fn segment_of<K, Value>(tree: Tree<K, Value>) -> Segment<K> {
  Segment<K> { key: tree.key, occurrence: tree.occurrence }
}

// A node's value, and the segments that lead to it, beginning with the root's.
pub spec data Entry<K, Value> { path: List<Segment<K>>, value: Value }

// Lists a tree's nodes depth first. `above` has the segments of its ancestors.
pub spec fn entries_of<K, Value>(tree: Tree<K, Value>, above: [Segment<K>]) -> [Entry<K, Value>] {
  path = above + [segment_of(tree)]
  [Entry<K, Value> { path, value: tree.value }]
    + tree.children.flat_map(child => entries_of(child, path))
}

// Builds a tree from nodes that arrive depth first, with each parent before its children. It
// doesn't recurse, so a tree can be of any depth.
pub type Builder<K, Value> {
  // The latest node and its ancestors, from the root down. These may still get more children.
  unfinished: List<Tree<K, Value>>,
}

// The segments that lead to the latest node.
pub spec fn Builder.path(self) -> [Segment<K>] { @unfinished.map(tree => segment_of(tree)) }

// All that has been added.
pub spec fn Builder.entries(self) -> [Entry<K, Value>] { nested_entries(@unfinished) }

// Lists the nodes of some trees, each of which is to be the last child of the one before.
spec fn nested_entries<K, Value>(trees: [Tree<K, Value>]) -> [Entry<K, Value>] {
  last = trees.last() else return []
  above = trees[..trees.size - 1]
  nested_entries(above) + entries_of(last, above.map(tree => segment_of(tree)))
}

pub fn Builder.new() -> Builder<K, Value> {
  claim result.path().is_empty() and result.entries().is_empty()

  Builder { unfinished: [] }
}

// Adds a child to the latest node at `depth - 1`. The root comes first, at depth 0.
pub fn Builder.add(edit self, depth: Size, take segment: Segment<K>, take value: Value) {
  require depth <= @unfinished.size, depth > 0 or @unfinished.is_empty()
  claim identical(@path(), (old self).path()[..depth] + [segment])
  claim identical(@entries(), (old self).entries() + [Entry<K, Value> { path: @path(), value }])

  @finish_below(depth)
  Segment { key, occurrence } = take segment
  @unfinished.push(Tree { key, occurrence, value })
}

// Returns the tree, or none if no node was added.
pub fn Builder.finish(take self) -> Tree<K, Value>? {
  claim if result is some(tree) {
    identical(entries_of(tree, []), @entries())
  } else {
    @entries().is_empty()
  }

  var builder = take self
  builder.finish_below(1)
  builder.unfinished.pop()
}

// Moves each unfinished node at `depth` or deeper into its parent.
fn Builder.finish_below(edit self, depth: Size) {
  claim identical(@path(), (old self).path().first_items(depth))
  claim identical(@entries(), (old self).entries())

  while @unfinished.size > depth {
    invariant @unfinished.size <= old @unfinished.size
      and identical(@path(), (old self).path()[..@unfinished.size])
    invariant identical(@entries(), (old self).entries())

    child = @unfinished.remove(@unfinished.size - 1)
    @unfinished[@unfinished.size - 1].children.push(child)
  }
}
