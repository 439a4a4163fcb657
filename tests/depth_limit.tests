// Walks of just the top levels of small ledgers, in which each line has its own total.
import lockstep { Join, LeafAndBranch, Outcome, Rules }
import sim
import tasks
import ./helpers/outline { amounts_at, finished_tree, parse, show_amounts }
import ./helpers/recorder { Recorder, refused }

// Only the second breaks Travel down.
const two_ledgers: List<Str> = [
  "Root=180(Travel=80 Office=100(Rent=100))",
  "Root=195(Travel=95(Flights=60 Hotels=35) Office=100(Rent=100))",
]

data Report { tree: Text, visits: Text, requests: Text }

fn walk(outlines: [Str], rules: Rules) -> Report {
  var recorder = Recorder {}
  outcome = recorder.walk(parse(outlines), visit => :combine(amounts_at(visit)), rules)
  Report {
    tree: show_amounts(finished_tree(outcome)),
    visits: recorder.visited_keys(),
    requests: recorder.requests().join(" "),
  }
}

test "the sections can be compared without looking inside, even where a leaf meets a branch" {
  report = walk(two_ledgers, Rules { depth_limit: 1, leaf_and_branch: each(LeafAndBranch.all) })
  expect report.tree == "Root=180/195(Travel=80/95 Office=100/100)"
  expect report.requests == "Root Root"
}

test "a limit of 0 visits just the roots" {
  rules = Rules { depth_limit: 0, leaf_and_branch: each(LeafAndBranch.all) }
  lone_root = Report { tree: "Root=180/195", visits: "Root", requests: "" }
  expect walk(two_ledgers, rules) == lone_root
  expect walk([each("Root=180", "Root=180()"), two_ledgers[1]], rules) == lone_root
}

test "a limit that no tree goes beyond changes nothing" {
  report = walk(two_ledgers, Rules { depth_limit: each(2, 9, Int.max_value()) })
  expect report.visits == "Root Travel Flights Hotels Office Rent"
  expect report == walk(two_ledgers, Rules {})
}

test "a leaf that meets a branch above the limit is still refused" {
  expect refused(two_ledgers, Rules { depth_limit: 2, leaf_and_branch: :refuse })
    == "tree 0 has a leaf at /Travel, where there's also a branch"
}

test "repeated keys are refused at the limit, and not beyond it" {
  ledgers: List<Str> = ["Root(A(x x) B)"]
  expect walk(ledgers, Rules { depth_limit: 1 }).tree == "Root=0(A=0 B=0)"
  expect refused(ledgers, Rules { depth_limit: 2 }) == "tree 0 has more than one node at /A/x"
}

test "clashing orders are refused at the limit, and not beyond it" {
  ledgers: List<Str> = ["Root(A(x y))", "Root(A(y x))"]
  rules = Rules { clashing_orders: :refuse }
  expect walk(ledgers, Rules { ..rules, depth_limit: 1 }).tree == "Root=0/0(A=0/0)"
  expect refused(ledgers, Rules { ..rules, depth_limit: 2 })
    == "tree 1 has y before x in /A, which clashes with an earlier order"
}

test "the join applies to the siblings at the limit" {
  ledgers: List<Str> = ["Root(A(x) B(y))", "Root(B C(z))"]
  (join, visits) =
    each((Join.outer, "Root A B C"), (Join.inner, "Root B"), (Join.leading, "Root A B"))
  expect walk(ledgers, Rules { join, depth_limit: 1 }).visits == visits
}

test "a visit at the limit can still tell a branch from a leaf" {
  outcome = lockstep.walk(
    parse(two_ledgers),
    node => node.key,
    node => node.is_branch,
    node => node.children,
    visit => :combine(visit.held.filter(held => held.is_branch).map(held => held.tree)),
    Rules { depth_limit: 1 },
  )

  expect outcome is :finished(some(tree))
    and tree.children.map(child => child.value) == [[1], [0, 1]]
}

test "a walk of endless trees ends at the limit" {
  var visits = 0, requests = 0
  outcome = lockstep.walk(
    [0, 0],
    key => key,
    _ => true,
    _ => {
      requests += 1
      List.filled_by(10, key => key)
    },
    visit => {
      visits += 1
      :combine(visit.key)
    },
    Rules { depth_limit: 3 },
  )

  expect outcome is :finished(some(_))
  expect (visits, requests) == (1_111, 222)
}

// Rolls up the number of paths at and beneath each path of the two ledgers.
fn count_paths(rules: Rules) -> Outcome<Text, Int> {
  lockstep.rolling_walk(
    parse(two_ledgers),
    node => node.key,
    node => node.is_branch,
    node => node.children,
    _ => :combine(1),
    closing => :keep(closing.value + closing.children.sum(child => child.value)),
    rules,
  )
}

test "a rolling walk closes the paths at the limit" {
  outcome = count_paths(Rules { depth_limit: 2 })
  expect outcome == count_paths(Rules {})
  tree = finished_tree(outcome)
  expect tree.value == 6
  expect tree.children.map(child => "{child.key} {child.value}") == ["Travel 3", "Office 2"]
}

fn limited_to(depth_limit: Int) -> Rules { Rules { depth_limit } }

test "a negative limit is a mistake" {
  sim.allow_panics(1)
  expect tasks.isolated(() => limited_to(-1)) fails tasks.StopReport { .. }
}
