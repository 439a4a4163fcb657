// Times walks of very large trees, and checks that no node is lost.
import lockstep { Conflict, Outcome, Rules }
import random

const scale = 1_000_000

data Node { key: Int, children: List<Node> = [] }

fn leaves(keys: [Int]) -> Node { Node { key: 0, children: keys.map(key => Node { key }) } }

fn many_trees(count: Size, keys_of: fn(Int) -> List<Int>) -> List<Node> {
  List.filled_by(count, tree => leaves(keys_of(tree)))
}

// allow(may-not-terminate): each level has a tenth of the size of the one above.
fn bushy(key: Int, size: Int) -> Node {
  if size < 10 { return Node { key } }
  Node { key, children: List.filled_by(10, child => bushy(child, size / 10)) }
}

fn chain(depth: Int) -> Node {
  var node = Node { key: 0 }
  for key in 1..depth { node = Node { key, children: [node] } }
  node
}

// Adds up a number from each node of some trees, which may be too deep for recursion.
fn total<T>(roots: [T], children: fn(T) -> [T], number: fn(T) -> Int) -> Int {
  var sum = 0, pending = List<[T]>()
  pending.push(roots)
  while pending.pop() is some(nodes) {
    for node in nodes {
      sum += number(node)
      pending.push(children(node))
    }
  }

  sum
}

// Each value in the combined tree is the number of nodes that its visit had.
type Ending = walked(Outcome<Int, Int>) | refused(Conflict<Int>)

fn timed_walk(take roots: List<Node>, rules: Rules) -> (Duration, Ending) {
  start = Clock.monotonic()
  outcome = lockstep.walk(
    roots,
    node => node.key,
    node => not node.children.is_empty(),
    node => node.children,
    visit => :combine(visit.held.size),
    rules,
  ) catch conflict {
    return (Clock.monotonic() - start, :refused(conflict))
  }

  (Clock.monotonic() - start, :walked(outcome))
}

fn check_walk(name: Str, take roots: List<Node>) {
  node_count = total(roots, node => node.children, _ => 1)
  (elapsed, ending) = take timed_walk(roots, Rules {})
  :walked(:finished(some(tree))) = take ending else panic("{name}: the walk didn't finish")
  if total([tree], node => node.children, node => node.value) != node_count {
    panic("{name}: a node was lost or visited twice")
  }

  Console.print("{name}: {node_count.with_commas()} nodes in {elapsed.ms()} ms")
}

// The second tree has the first one's two keys the other way round, with all the rest between them.
fn check_wide_refusal(keys: [Int]) {
  roots: List<Node> = [leaves([scale - 1, 0]), leaves(keys)]
  (elapsed, ending) = timed_walk(roots, Rules { clashing_orders: :refuse })
  :refused(conflict) = ending else panic("a clash wasn't refused")
  if not "{conflict}".starts_with("tree 1 has 0 before {scale - 1} ") {
    panic("the wrong clash was named")
  }

  Console.print("wide, refused: in {elapsed.ms()} ms")
}

// The lists of children belong to a tree each, or else to one tree's repeats of a key.
fn trees_of(rows: [List<Int>], is_grouped: Bool) -> List<Node> {
  nodes = rows.map(row => leaves(row))
  if is_grouped { [Node { key: 0, children: nodes }] } else { nodes }
}

// Wherever a clash is, refusing it should take about as long as a walk of the same trees with their
// children in order. The margin is for a busy machine.
fn check_refusal_times(row_count: Size, key_count: Size, width: Size) {
  var rng = random.new(1)
  shuffled = List.filled_by(
    row_count,
    _ => Set.of(List.filled_by(width, _ => Int(rng.below(key_count)))).keys(),
  )

  sorted = shuffled.map(row => row.sorted())
  backward: List<List<Int>> = [List.filled_by(key_count, at => key_count - 1 - at)]
  clashing = [shuffled + backward, backward + sorted, sorted + backward]
  rules = Rules { clashing_orders: :refuse, repeated_keys: :group }
  name = "{row_count} lists of {width} keys out of {key_count}"
  for is_grouped in [false, true] {
    (usual, _) = timed_walk(trees_of(sorted, is_grouped), rules)
    for rows in clashing {
      (elapsed, ending) = timed_walk(trees_of(rows, is_grouped), rules)
      if ending is not :refused(_) { panic("{name}: a clash wasn't refused") }
      if elapsed > usual * 20 + 1s { panic("{name}: refused in {elapsed}, but walked in {usual}") }
    }
  }

  Console.print("{name}: refused in time")
}

fn main() {
  check_walk("bushy", List.filled_by(3, _ => bushy(0, scale)))
  check_walk("deep", List.filled_by(3, _ => chain(scale)))

  keys = List.filled_by(scale, key => key)
  check_walk("wide", List.filled_by(3, tree => leaves(keys.filter(key => key % 3 != tree))))
  check_walk("wide, clashing", [leaves(keys), leaves(keys.reversed()), leaves(keys)])
  check_walk("wide, clashing, half new", [
    leaves(keys.filter(key => key % 2 == 0)),
    leaves([scale - 2] + keys[..scale - 2]),
  ])

  check_wide_refusal(keys)
  for row_count in [100, 20_000] {
    for key_count in [10, 10_000] {
      for width in [3, 20] { check_refusal_times(row_count, key_count, width) }
    }
  }

  check_walk("many trees", many_trees(scale / 10, tree => [0, 1, 2 + tree]))
  check_walk("many trees, same keys", many_trees(scale / 10, tree => [tree % 5, 5, (tree + 1) % 5]))
  check_walk("many trees, one clash", many_trees(scale / 10, tree => [
    tree % 2,
    1 - tree % 2,
    2 + tree,
  ]))

  // Every tree takes part in a clash that involves every key. README.md has a far slower case.
  few_keys = keys.first_items(scale.isqrt())
  var rng = random.new(1)
  check_walk("many trees, shuffled", many_trees(few_keys.size, _ => {
    var shuffled = copy few_keys
    rng.shuffle(edit shuffled)
    shuffled
  }))
}
