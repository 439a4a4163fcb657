// Walks of just the top levels of small ledgers, in which each line has its own total.
import lockstep { Decision, Join, LeafAndBranch, Outcome, Rules, Visit }
import sim
import tasks
import ./outline { show }

data Line { name: Text, total: Int, parts: List<Line> }

fn line(name: Str, take parts: List<Line> = [], total: Int = 0) -> Line {
  Line { name, total, parts }
}

fn root(take parts: List<Line>, total: Int = 0) -> Line { line("Root", parts, total) }
fn section(name: Str, leaves: [Str]) -> Line { line(name, leaves.map(leaf => line(leaf))) }

// Only the second breaks Travel down.
fn two_ledgers() -> List<Line> {
  office = line("Office", [line("Rent", total: 100)], total: 100)
  travel = line("Travel", [line("Flights", total: 60), line("Hotels", total: 35)], total: 95)
  [root([line("Travel", total: 80), office], total: 180), root([travel, office], total: 195)]
}

fn totals(visit: Visit<Text, Line>) -> Decision<Text> {
  by_tree = List.filled_by(visit.tree_count, tree => "{visit.nodes(tree).sum(node => node.total)}")
  :combine("{visit.key} {by_tree.join("/")}")
}

data Report { tree: Text, visits: Text, requests: Text }

fn walk(take roots: List<Line>, rules: Rules) -> Report {
  var visits = List<Text>(), requests = List<Text>()
  outcome = lockstep.walk(
    roots,
    node => node.name,
    node => not node.parts.is_empty(),
    node => {
      requests.push(node.name)
      node.parts
    },
    visit => {
      visits.push(visit.key)
      totals(visit)
    },
    rules,
  )

  :finished(some(tree)) = outcome else panic("the walk didn't finish with a tree")
  Report { tree: show(tree), visits: visits.join(" "), requests: requests.join(" ") }
}

fn refused(take roots: List<Line>, rules: Rules) -> Text {
  _ = walk(roots, rules) catch conflict { return "{conflict}" }
  "nothing"
}

test "the sections can be compared without looking inside, even where a leaf meets a branch" {
  report = walk(two_ledgers(), Rules { depth_limit: 1, leaf_and_branch: each(LeafAndBranch.all) })
  expect report.tree == "Root 180/195(Travel 80/95 Office 100/100)"
  expect report.requests == "Root Root"
}

test "a limit of 0 visits just the roots" {
  rules = Rules { depth_limit: 0, leaf_and_branch: each(LeafAndBranch.all) }
  lone_root = Report { tree: "Root 180/195", visits: "Root", requests: "" }
  expect walk(two_ledgers(), rules) == lone_root
  expect walk([root([], total: 180), two_ledgers()[1]], rules) == lone_root
}

test "a limit that no tree goes beyond changes nothing" {
  report = walk(two_ledgers(), Rules { depth_limit: each(2, 9, Int.max_value()) })
  expect report.visits == "Root Travel Flights Hotels Office Rent"
  expect report == walk(two_ledgers(), Rules {})
}

test "a leaf that meets a branch above the limit is still refused" {
  expect refused(two_ledgers(), Rules { depth_limit: 2, leaf_and_branch: :refuse })
    == "tree 0 has a leaf at /Travel, where there's also a branch"
}

test "repeated keys are refused at the limit, and not beyond it" {
  roots: List<Line> = [root([section("A", ["x", "x"]), line("B")])]
  expect walk(roots, Rules { depth_limit: 1 }).tree == "Root 0(A 0 B 0)"
  expect refused(roots, Rules { depth_limit: 2 }) == "tree 0 has more than one node at /A/x"
}

test "clashing orders are refused at the limit, and not beyond it" {
  roots: List<Line> = [root([section("A", ["x", "y"])]), root([section("A", ["y", "x"])])]
  rules = Rules { clashing_orders: :refuse }
  expect walk(roots, Rules { ..rules, depth_limit: 1 }).tree == "Root 0/0(A 0/0)"
  expect refused(roots, Rules { ..rules, depth_limit: 2 })
    == "tree 1 has y before x in /A, which clashes with an earlier order"
}

test "the join applies to the siblings at the limit" {
  roots: List<Line> = [
    root([section("A", ["x"]), section("B", ["y"])]),
    root([line("B"), section("C", ["z"])]),
  ]

  (join, visits) =
    each((Join.outer, "Root A B C"), (Join.inner, "Root B"), (Join.leading, "Root A B"))
  expect walk(roots, Rules { join, depth_limit: 1 }).visits == visits
}

test "a visit at the limit can still tell a branch from a leaf" {
  outcome = lockstep.walk(
    two_ledgers(),
    node => node.name,
    node => not node.parts.is_empty(),
    node => node.parts,
    visit => :combine(visit.held.filter(held => held.is_branch).map(held => held.tree)),
    Rules { depth_limit: 1 },
  )

  expect outcome is :finished(some(tree))
    and tree.children.map(child => child.value) == [[1], [0, 1]]
}

test "a walk of endless trees ends at the limit" {
  var visits = 0, requests = 0
  outcome = lockstep.walk(
    [0, 0],
    key => key,
    _ => true,
    _ => {
      requests += 1
      List.filled_by(10, key => key)
    },
    visit => {
      visits += 1
      :combine(visit.key)
    },
    Rules { depth_limit: 3 },
  )

  expect outcome is :finished(some(_))
  expect (visits, requests) == (1_111, 222)
}

// Rolls up the number of paths at and beneath each path of the two ledgers.
fn count_paths(rules: Rules) -> Outcome<Text, Int> {
  lockstep.rolling_walk(
    two_ledgers(),
    node => node.name,
    node => not node.parts.is_empty(),
    node => node.parts,
    _ => :combine(1),
    closing => :keep(closing.value + closing.children.sum(child => child.value)),
    rules,
  )
}

test "a rolling walk closes the paths at the limit" {
  outcome = count_paths(Rules { depth_limit: 2 })
  expect outcome == count_paths(Rules {})
  :finished(some(tree)) = outcome else panic("the walk didn't finish with a tree")
  expect tree.value == 6
  expect tree.children.map(child => "{child.key} {child.value}") == ["Travel 3", "Office 2"]
}

fn limited_to(depth_limit: Int) -> Rules { Rules { depth_limit } }

test "a negative limit is a mistake" {
  sim.allow_panics(1)
  expect tasks.isolated(() => limited_to(-1)) fails tasks.StopReport { .. }
}
