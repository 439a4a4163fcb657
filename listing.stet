// Requests the children of branches, and labels each with the segment that leads to it.
part of lockstep

// The children of one branch, each with the segment that leads to it.
type Siblings<K, Node> = List<Labeled<Segment<K>, Held<Node>>>

// Requests the children of each branch among `parents`.
fn list_children<K: Key + Copy + Owned, Node, E>(
  take parents: List<Held<Node>>,
  key: fn(Node) -> K fails E,
  is_branch: fn(Node) -> Bool fails E,
  children: fn(take Node) -> List<Node> fails E,
  rules: Rules,
) -> List<Siblings<K, Node>> fails E {
  claim if succeeds { are_lists_for(result, branches_in(parents), rules) }
  claim if succeeds {
    come_from(result, branches_in(parents), key, is_branch, children)
  }

  var lists = List<Siblings<K, Node>>()
  for parent in take parents {
    if not parent.is_branch { continue }
    nodes = children(take parent.node)
    lists.push(label_siblings(nodes, parent.tree, key, is_branch, rules))
  }

  lists
}

fn label_siblings<K: Key + Copy + Owned, Node, E>(
  take nodes: List<Node>,
  tree: Size,
  key: fn(Node) -> K fails E,
  is_branch: fn(Node) -> Bool fails E,
  rules: Rules,
) -> Siblings<K, Node> fails E {
  claim if succeeds { is_list_for(result, tree, rules) }
  claim if succeeds { holds_nodes(result, nodes, key, is_branch) }

  var siblings: Siblings<K, Node> = []
  for node in take nodes {
    label = Segment { key: key(node) }
    item = Held { tree, is_branch: is_branch(node), node }
    siblings.push(Labeled { label, item })
  }

  if rules.repeated_keys is :pair_in_order { number_repeats(edit siblings) }
  siblings
}

fn number_repeats<K: Key + Copy + Owned, Node>(edit siblings: Siblings<K, Node>) {
  spec before = old siblings

  claim siblings.size == before.size
  claim every at, each in siblings {
    identical(each.item, before[at].item) and identical(each.label.key, before[at].label.key)
  }

  claim identical(keys_in(siblings), keys_in(before))
  claim every at, each in siblings {
    each.label.occurrence == keys_in(before)[..at].count(key => key == each.label.key)
  }

  var counts = Map<K, Size>()
  for done, edit sibling in siblings {
    invariant every each: K {
      (counts.get(each) else 0) == keys_in(before)[..done].count(key => key == each)
    }

    invariant every at, each in siblings {
      identical(each.item, before[at].item) and identical(each.label.key, before[at].label.key)
    }

    invariant every at in 0..done {
      siblings[at].label.occurrence
        == keys_in(before)[..at].count(key => key == before[at].label.key)
    }

    edit count = counts.get_or_insert(sibling.label.key, 0)
    sibling.label.occurrence = count
    count += 1
  }
}
