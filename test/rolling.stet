// Checks the time and memory that rolling walks take, on very large trees that are made on demand.
import lockstep { Choice, Closing, Decision, Outcome, Rules, Tree, Visit }
import unix

data Node { tree: Int, key: Int, depth: Int }

// Each branch has `width` children. Each tree's keys start `shift` after those of the tree before.
data Shape { trees: Size, depth: Int, width: Size, shift: Int = 0 }

fn Shape.roots(self) -> List<Node> {
  List.filled_by(@trees, tree => Node { tree, key: 0, depth: 0 })
}

fn Shape.children(self, node: Node) -> List<Node> {
  List.filled_by(@width, at => Node { ..node, key: at + node.tree * @shift, depth: node.depth + 1 })
}

// Each visit gives 1, except that those at the deepest level decide `at_leaves`.
data Job { shape: Shape, at_leaves: Decision<Int> = :combine(1), rules: Rules = Rules {} }

fn Job.decide(self, visit: Visit<Int, Node>) -> Decision<Int> {
  if visit.path.size == @shape.depth { @at_leaves } else { :combine(1) }
}

fn Job.walk(self) -> Outcome<Int, Int> {
  lockstep.walk(
    @shape.roots(),
    node => node.key,
    node => node.depth < @shape.depth,
    node => @shape.children(node),
    visit => @decide(visit),
    @rules,
  )
}

fn Job.roll(self, close: fn(Closing<Int, Int, Int>) -> Choice<Int>) -> Outcome<Int, Int> {
  lockstep.rolling_walk(
    @shape.roots(),
    node => node.key,
    node => node.depth < @shape.depth,
    node => @shape.children(node),
    visit => @decide(visit),
    closing => close(closing),
    @rules,
  )
}

fn total(closing: Closing<Int, Int, Int>) -> Int {
  closing.value + closing.children.sum(child => child.value)
}

fn is_lone_root(outcome: Outcome<Int, Int>, value: Int) -> Bool {
  outcome == :finished(Tree<Int, Int> { key: 0, value })
}

fn peak_bytes() -> Int {
  :ok(_, _, bytes) = Process.resource_usage() else panic("couldn't measure memory")
  bytes
}

// Each level has one child to go into, after a thousand that are skipped. The join leaves out as
// many.
fn roll_comb(depth: Int) -> Outcome<Int, Int> {
  shape = Shape { trees: 2, depth, width: 1_001, shift: 1_000 }
  lockstep.rolling_walk(
    shape.roots(),
    node => node.key,
    node => node.depth < depth,
    node => shape.children(node),
    visit => if visit.path.is_empty() or visit.key == 1_000 { :combine(1) } else { :skip },
    closing => :fold(total(closing)),
    Rules { join: :leading },
  )
}

fn check_memory() {
  job = Job { shape: Shape { trees: 2, depth: 7, width: 10 } }
  before = peak_bytes()
  folded = job.roll(closing => :fold(total(closing)))
  hidden = job.roll(closing => {
    if closing.path.is_empty() { :keep(total(closing)) } else { :hide(total(closing)) }
  })

  if not (is_lone_root(folded, 11_111_111) and is_lone_root(hidden, 11_111_111)) {
    panic("a small report on huge trees is wrong")
  }

  if not is_lone_root(roll_comb(5_000), 5_001) { panic("a comb's total is wrong") }

  growth = peak_bytes() - before
  if growth > 40_000_000 {
    panic("a small report on huge trees took {growth} more bytes")
  }
}

fn check_chain() {
  job = Job { shape: Shape { trees: 1, depth: 4_999_999, width: 1 } }
  :finished(some(tree)) =
    job.roll(closing => :keep(total(closing))) else panic("a chain has no tree")
  if tree.value != 5_000_000 { panic("a chain has the total {tree.value}") }

  // This lets go of the whole chain at once.
  folded = job.roll(closing => {
    if closing.path.is_empty() { :fold(total(closing)) } else { :keep(total(closing)) }
  })

  if not is_lone_root(folded, 5_000_000) { panic("a folded chain is wrong") }
}

// These trees are as good as endless.
fn check_depth_limit() {
  for (width, depth_limit, path_count) in [(10, 6, 1_111_111), (1, 999_999, 1_000_000)] {
    shape = Shape { trees: 2, depth: Int.max_value(), width }
    job = Job { shape, rules: Rules { depth_limit } }
    if job.walk() is not :finished(some(_)) { panic("a walk to depth {depth_limit} has no tree") }
    if not is_lone_root(job.roll(closing => :fold(total(closing))), path_count) {
      panic("a rolling walk to depth {depth_limit} has the wrong total")
    }
  }
}

// It should take about twice as long as a plain walk at most. The margin is for a busy machine.
fn check_time(name: Str, job: Job) {
  start = Clock.monotonic()
  _ = job.walk()
  middle = Clock.monotonic()
  _ = job.roll(closing => :keep(total(closing)))
  (plain, rolling) = (middle - start, Clock.monotonic() - middle)
  Console.print("{name}: rolled in {rolling.ms()} ms, and walked in {plain.ms()} ms")
  if rolling > plain * 5 + 1s { panic("{name}: a rolling walk is too slow") }
}

fn main() {
  // This comes first, since the others raise the peak.
  check_memory()
  check_chain()
  check_depth_limit()

  shapes: List<(Text, Shape)> = [
    ("bushy", Shape { trees: 3, depth: 6, width: 10 }),
    ("deep", Shape { trees: 1, depth: 1_000_000, width: 1 }),
    ("wide", Shape { trees: 2, depth: 1, width: 500_000, shift: 250_000 }),
    ("many deep trees", Shape { trees: 5_000, depth: 200, width: 1 }),
    ("many trees, same keys", Shape { trees: 5_000, depth: 1, width: 200 }),
    ("many trees, own keys", Shape { trees: 100_000, depth: 2, width: 2, shift: 2 }),
  ]

  for (name, shape) in shapes {
    check_time(name, Job { shape })
    check_time("{name}, leaves skipped", Job { shape, at_leaves: :skip })
    check_time("{name}, stopped", Job { shape, at_leaves: :stop })
    check_time("{name}, leading", Job { shape, rules: Rules { join: :leading } })
  }
}
