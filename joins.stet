// The rules for which paths a walk visits.

pub type Join =
  | outer    // Visit the paths that any tree has.
  | inner    // Visit the paths that every tree has.
  | leading  // Visit the paths that the first tree has.

// The joins as the spec words them.
pub spec fn Join.includes(self, trees: [Size], tree_count: Size) -> Bool {
  match self {
    :outer => trees.size > 0
    :inner => every tree in 0..tree_count { trees.has(tree) }
    :leading => trees.has(0)
  }
}

// Says whether to visit a path that these trees have. A tree may be listed more than once.
pub fn Join.admits(self, trees: [Size], tree_count: Size) -> Bool {
  claim result == @includes(trees, tree_count)

  match self {
    :outer => not trees.is_empty()
    :inner => has_every_tree(trees, tree_count)
    :leading => trees.has(0)
  }
}

fn has_every_tree(trees: [Size], tree_count: Size) -> Bool {
  claim result == every tree in 0..tree_count { trees.has(tree) }

  prove if (every tree in 0..tree_count { trees.has(tree) }) { trees.size >= tree_count } by {
    pigeonhole(range_list(0, tree_count), tree => tree, trees)
  }

  // This keeps a path that few trees have from costing a step for every tree.
  if trees.size < tree_count { return false }

  var is_present = List.filled(tree_count, false)
  for at, tree in trees {
    invariant every other in 0..tree_count { is_present[other] == trees[..at].has(other) }

    is_present[tree] = true
  }

  not is_present.has(false)
}
