// The tree that a walk builds.

pub data Tree<K, Value> { key: K, value: Value, children: List<Tree<K, Value>> = [] }

// Builds a tree from nodes that arrive depth first, with each parent before its children. It
// doesn't recurse, so a tree can be of any depth.
pub type Builder<K, Value> {
  // The latest node and its ancestors, from the root down. These may still get more children.
  unfinished: List<Tree<K, Value>>,
}

pub fn Builder.new() -> Builder<K, Value> { Builder { unfinished: [] } }

// Adds a child to the latest node at `depth - 1`. The root comes first, at depth 0.
pub fn Builder.add(edit self, depth: Size, take key: K, take value: Value) {
  require depth <= @unfinished.size, depth > 0 or @unfinished.is_empty()

  @finish_below(depth)
  @unfinished.push(Tree { key, value })
}

// Returns the tree, or none if no node was added.
pub fn Builder.finish(take self) -> Tree<K, Value>? {
  var builder = take self
  builder.finish_below(1)
  builder.unfinished.pop()
}

// Moves each unfinished node at `depth` or deeper into its parent.
fn Builder.finish_below(edit self, depth: Size) {
  while @unfinished.size > depth {
    child = @unfinished.remove(@unfinished.size - 1)
    @unfinished[@unfinished.size - 1].children.push(child)
  }
}
