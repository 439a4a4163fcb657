// Finds what the rules refuse, and prints it.
part of lockstep

// Fails if the rules refuse to visit these nodes together.
fn check_nodes<K: Copy + Owned, Node>(held: [Held<Node>], path: [Segment<K>], rules: Rules)
    fails Conflict<K> {
  claim if is_in_tree_order(held) { succeeds == may_meet(held, path.size, rules) }
  claim if fails conflict {
    conflict.path == path and is_conflict_among(conflict, held, rules)
  }

  if rules.repeated_keys is :refuse {
    for at in 1..held.size {
      tree = held[at].tree
      if tree == held[at - 1].tree { fail Conflict<K> { path, tree, problem: :repeated_key } }
    }
  }

  if rules.stops_at(path.size) { return }
  if rules.leaf_and_branch is :refuse and held.any(each => each.is_branch) {
    leaf = held.first_where(each => not each.is_branch) else return
    fail Conflict<K> { path, tree: leaf.tree, problem: :leaf_and_branch }
  }
}

// Names the first tree that can't have its order of the children at `path`, and two that it loses.
fn Joined.name_clash<K: Key + Copy + Owned, Node>(self, path: [Segment<K>]) -> Conflict<K> {
  proved require clash_somewhere(@rows)
  claim result.path == path
  claim result.problem is :clashing_order(before, after) and any index, tree in @tree_of_row {
    tree == result.tree and is_first_clash(@orders, index, before, after)
  }

  Clash { row, before, after } = merging.first_clash(@groups.size, @rows)
  proof clashes_by_name(@rows, labels_of(@groups), @orders, row, before, after)
  problem = Problem<K>.clashing_order(@groups.key_at(before), @groups.key_at(after))
  tree = @tree_of_row[row] else impossible("an empty list clashed")
  Conflict<K> { path, tree, problem }
}

Conflict<K: Shown> is Shown {
  fn text(self) -> Text {
    path = "/" + @path.map(segment => quote_if_needed(segment)).join("/")
    match @problem {
      :repeated_key => "tree {@tree} has more than one node at {path}"
      :leaf_and_branch => "tree {@tree} has a leaf at {path}, where there's also a branch"
      :clashing_order(before, after) => {
        pair = "{quote_if_needed(before)} before {quote_if_needed(after)}"
        "tree {@tree} has {pair} in {path}, which clashes with an earlier order"
      }
    }
  }
}

// What a printed refusal uses to show where a key ends.
const delimiters = ascii_set(` /#"`)

// Prints a segment for a refusal, with its key in quotes if it could be misread there.
fn quote_if_needed<K: Shown>(segment: Segment<K>) -> Text {
  var key = "{segment.key}"
  if key.is_empty() or key.bytes.find_in(delimiters) is not none {
    key = `"` + key.replace(`"`, `""`) + `"`
  }

  with_occurrence(key, segment.occurrence)
}
