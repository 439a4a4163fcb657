// Draws random trees, and what to do at their visits and closings.
import lockstep {
  Choice, ClashingOrders, Decision, Depth, Join, LeafAndBranch, RepeatedKeys, Rules,
}
import random
import ./outline { Node }
import ./recorder { Route }
import ./walk_model { Model }

// Few keys, so that trees overlap, repeat themselves and clash. Each node has a name of its own.
fn random_node(edit rng: random.Rng, key: Str, name: Str, depth: Int, has_repeats: Bool) -> Node {
  var node = Node {
    key,
    name,
    is_branch: depth < 3 and rng.below(if depth == 0 { 20 } else { 4 }) > 0,
  }

  if not node.is_branch { return node }
  var keys = if has_repeats { "aaabbcd".char_list() } else { "abcd".char_list() }
  rng.shuffle(edit keys)
  for at, letter in keys[..rng.below(5)] {
    node.children.push(
      random_node(edit rng, "{letter}", "{letter}{at}{name}", depth + 1, has_repeats)
    )
  }

  node
}

// Has enough children to lose a clash and bring new ones too. The key a repeats, and has children.
pub fn wide_node(edit rng: random.Rng, key: Str, name: Str, depth: Int) -> Node {
  var node = Node { key, name, is_branch: true }, keys = "aabcdefg".char_list()
  rng.shuffle(edit keys)
  for at, letter in keys[..5 + rng.below(3)] {
    child = Node { key: "{letter}", name: "{letter}{at}{name}", is_branch: false }
    is_wide = letter == 'a' and depth == 0
    node.children.push(if is_wide { wide_node(edit rng, child.key, child.name, 1) } else { child })
  }

  node
}

// What to walk. A visit's decision depends on its depth and its key.
pub data Case { roots: List<Node>, pruned: (Int, Text), skipped: (Int, Text) }

pub fn random_case(seed: u64) -> Case {
  var rng = random.new(seed), roots = List<Node>()
  has_repeats = rng.below(2) == 0
  for tree in 0..=rng.below(4) {
    roots.push(random_node(edit rng, "r", "r{tree}", 0, has_repeats))
  }

  Case { roots, pruned: (rng.below(4), "a"), skipped: (rng.below(4), "b") }
}

pub fn Case.decide(self, path: Route) -> Decision<Route> {
  here = (path.size, copy (path.last()?.key else ""))
  if here == @pruned { :prune(path) } else if here == @skipped { :skip } else { :combine(path) }
}

pub fn all_rules(depth_limit: Depth? = none) -> List<Rules> {
  var all = List<Rules>()
  for join in Join.all {
    for repeated_keys in RepeatedKeys.all {
      for clashing_orders in ClashingOrders.all {
        for leaf_and_branch in LeafAndBranch.all {
          all.push(Rules { join, repeated_keys, clashing_orders, leaf_and_branch, depth_limit })
        }
      }
    }
  }

  all
}

// Random trees go down to depth 3, so the last limit is deeper than any of them.
pub fn random_limit(seed: u64) -> Depth { Int(seed % 5) }

// A walk that may stop, and that folds and hides a key at some depths.
pub data Roll { case: Case, rules: Rules, stop_at: Route?, folded: Int, hidden: Int }

pub fn random_roll(seed: u64, rules: Rules) -> Roll {
  case = random_case(seed)
  var rng = random.new(~seed)
  entries = Model(case, rules).entries
  stop_at = entries.get(rng.below(2 * entries.size))?.path
  Roll { case, rules, stop_at, folded: rng.below(4), hidden: rng.below(4) }
}

pub fn Roll.decide(self, path: Route) -> Decision<Route> {
  if @stop_at == path { :stop } else { @case.decide(path) }
}

pub fn Roll.choose(self, path: Route) -> Choice<Text> {
  key = path.last()?.key else "a"
  if path.size == @hidden and key < "c" { return :hide("{path}") }
  if path.size == @folded and key != "b" { :fold("{path}") } else { :keep("{path}") }
}
