// The rules for which paths a walk visits.

pub type Join =
  | outer    // Visit the paths that any tree has.
  | inner    // Visit the paths that every tree has.
  | leading  // Visit the paths that the first tree has.

// Says whether to visit a path that these trees have. A tree may be listed more than once.
pub fn Join.admits(self, trees: [Size], tree_count: Size) -> Bool {
  match self {
    :outer => not trees.is_empty()
    :inner => has_every_tree(trees, tree_count)
    :leading => trees.has(0)
  }
}

fn has_every_tree(trees: [Size], tree_count: Size) -> Bool {
  // This keeps a path that few trees have from costing a step for every tree.
  if trees.size < tree_count { return false }

  var is_present = List.filled(tree_count, false)
  for tree in trees { is_present[tree] = true }
  not is_present.has(false)
}
