import sim
import tasks
import ./tests/helpers/outline { Node, borrow_all, finished_tree, parse, show }
import ./tests/helpers/recorder { Recorder, refused }

// Joins the names of the nodes in a visit, as in "a1+a2".
fn names(visit: Visit<Text, Node>) -> Text { visit.held.map(held => held.node.name).join("+") }

// Walks the trees, and returns the outcome and the branches whose children were requested.
fn trace_walk(
  outlines: [Str],
  decide: fn(Visit<Text, Node>) -> Decision<Text>,
  rules: Rules = Rules {},
) -> (Outcome<Text, Text>, Text) {
  var recorder = Recorder {}
  outcome = recorder.walk(parse(outlines), decide, rules)
  (outcome, recorder.requests().join(" "))
}

// Returns the tree that has each visit's names as its values.
fn merged(outlines: [Str], rules: Rules = Rules {}) -> Text {
  (outcome, _) = trace_walk(outlines, visit => :combine(names(visit)), rules)
  show(finished_tree(outcome))
}

expect merged(["r(a b(c))"]) == "r(a b(c))"
expect merged(["r(a1 b1(c1))", "r(b2(c2 d2) e2)"]) == "r+r(a1 b1+b2(c1+c2 d2) e2)"

// Roots are paired whatever their keys are, and other nodes only if their parents are.
expect merged(["x(a(c1))", "y(b(c2))"]) == "x+y(a(c1) b(c2))"

// Compatible orders are all respected, and otherwise the earlier tree wins.
expect merged(["r(a1 d1)", "r(c2 d2)", "r(a3 b3 c3)"]) == "r+r+r(a1+a3 b3 c2+c3 d1+d2)"
expect merged(["r(b1 a1)", "r(c2 a2 b2)"]) == "r+r(c2 b1+b2 a1+a2)"

// Returns the keys in the order of their visits, and checks that the combined tree has that order.
fn order_of_visits(outlines: [Str], rules: Rules = Rules {}) -> Text {
  var visits = List<Text>()
  (outcome, _) = trace_walk(outlines, visit => {
    name = if visit.path.last() is some(segment) { "{segment}" } else { "r" }
    visits.push(name)
    :combine(name)
  }, rules)

  tree = finished_tree(outcome)
  expect show(tree).replace("(", " ").replace(")", "") == visits.join(" ")
  visits[1..].join(" ")
}

const one_line_moved: List<Str> = ["r(a b c d e)", "r(e a x b y c d)"]

test "a tree that loses a clash keeps its new lines between their neighbors" {
  expect order_of_visits(one_line_moved) == "a x b y c d e"
  expect order_of_visits(["r(a b)", "r(b c)", "r(c a x y b)"]) == "a x y b c"
}

test "a new line whose neighbors are the other way round follows the one before it" {
  expect order_of_visits(["r(a b c d)", "r(d x a y b c)"]) == "a y b c d x"
}

test "a new line doesn't overrule its own tree without need" {
  expect order_of_visits(["r(a b c)", "r(b a x c)"]) == "a b x c"
}

test "a later tree can't pull a new line away from its neighbors" {
  expect order_of_visits(one_line_moved + ["r(c x a)"]) == "a x b y c d e"
  expect order_of_visits(["r(a b c d e)", "r(e a x b c d)", "r(a b x c d e)"]) == "a x b c d e"
}

test "a new line that has several places takes the last" {
  expect order_of_visits(["r(a b c d e)", "r(e c a x d b)"]) == "a b c x d e"
  expect order_of_visits(["r(a b c d)", "r(d b x a c)"]) == "a b c d x"
}

test "a repeat of a key can be a new line" {
  rules = Rules { repeated_keys: :pair_in_order }
  expect order_of_visits(["r(a b c)", "r(c a a b)"], rules) == "a a#2 b c"
}

test "a grouped node keeps its new lines between their neighbors" {
  rules = Rules { repeated_keys: :group }
  expect order_of_visits(["r(t(a b c d e) t(e a x b y c d))"], rules) == "t a x b y c d e"
}

test "new lines change nothing where they're left out, or the clash is refused" {
  expect order_of_visits(one_line_moved, Rules { join: each(Join.inner, :leading) }) == "a b c d e"
  expect refused(one_line_moved, Rules { clashing_orders: :refuse })
    == "tree 1 has e before d in /, which clashes with an earlier order"
}

// Where the trees leave the order open, the first sibling seen comes as early as it can.
expect merged(["r(d1 b1)", "r(c2)", "r(a3 d3)"]) == "r+r+r(a3 d1+d3 b1 c2)"

expect trace_walk([], _ => panic("there's nothing to visit")) == (:finished(none), "")

test "a visit has its path, and what each tree holds there" {
  var visits = List<Text>()
  _ = trace_walk(["x(a1(b1) c1)", "y()", "z(a3(b3))"], visit => {
    path = visit.path.map(segment => segment.key).join("/")
    by_tree = List.filled_by(3, tree => visit.nodes(tree).map(node => node.name).join("+"))
    visits.push("/{path} {visit.key} {by_tree.join(",")}")
    :combine("")
  })

  expect visits == ["/ x x,y,z", "/a a a1,,a3", "/a/b b b1,,b3", "/c c c1,,"]
}

test "the combined tree has the paths' keys" {
  (outcome, _) = trace_walk(["x(a1)", "y(a2)"], visit => :combine(names(visit)))
  leaf = Tree<Text, Text> { key: "a", value: "a1+a2" }
  expect outcome == :finished(Tree<Text, Text> { key: "x", value: "x+y", children: [leaf] })
}

const two_trees: List<Str> = ["r1(a1(x1) b1(c1(d1)) e1(y1))", "r2(b2(c2()) e2())"]

// Walks two_trees with one decision for the key b.
fn deciding_b(decision: Decision<Text>) -> (Outcome<Text, Text>, Text) {
  trace_walk(two_trees, visit => if visit.key == "b" { decision } else { :combine(visit.key) })
}

test "a skipped branch is left out, and its children aren't requested" {
  (outcome, requested) = deciding_b(:skip)
  expect outcome is :finished(some(tree)) and show(tree) == "r(a(x) e(y))"
  expect requested == "r1 r2 a1 e1 e2"
}

test "a skipped line still counts for repeats and for order" {
  expect skipping_s(["r(a s b s)"]) fails Conflict { problem: :repeated_key, .. }
  expect skipping_s(["r(a s)", "r(s b)", "r(b a)"]) is :finished(some(tree))
    and show(tree) == "r(a b)"

  expect order_of_visits(["r(a)", "r(b)", "r(b a)"]) == "b a"
}

fn skipping_s(outlines: [Str]) -> Outcome<Text, Text> {
  trace_walk(outlines, visit => if visit.key == "s" { :skip } else { :combine(visit.key) }).0
}

test "a pruned branch keeps its value, and its children aren't requested" {
  (outcome, requested) = deciding_b(:prune("total"))
  expect outcome is :finished(some(tree)) and show(tree) == "r(a(x) total e(y))"
  expect requested == "r1 r2 a1 e1 e2"
}

test "a stop returns what was built, and requests nothing more" {
  (outcome, requested) = deciding_b(:stop)
  expect outcome is :stopped(some(tree)) and show(tree) == "r(a(x))"
  expect requested == "r1 r2 a1"
}

expect trace_walk(two_trees, _ => :skip) == (:finished(none), "")
expect trace_walk(two_trees, _ => :stop) == (:stopped(none), "")

data Unavailable { call: Text }

test "a failure of any of the caller's functions ends the walk" {
  failing = each("key", "is_branch", "children", "visit")
  expect walk(
    parse(two_trees),
    node => fail_at(failing, "key", node).key,
    node => fail_at(failing, "is_branch", node).is_branch,
    node => fail_at(failing, "children", node).children,
    visit => :combine(fail_at(failing, "visit", visit.held[0].node).name),
  ) fails Unavailable { call: failing }
}

fn fail_at(failing: Str, call: Str, node: Node) -> Node {
  if call == failing and node.name == "c1" { fail Unavailable { call } }
  node
}

test "a tree can be endless, since only what's visited is requested" {
  var visits = 0
  _ = walk(
    [1],
    n => n,
    _ => true,
    n => [2 * n, 2 * n + 1],
    visit => {
      visits += 1
      if visit.path.size < 3 { :combine(visit.key) } else { :prune(visit.key) }
    },
  )

  expect visits == 15
}

test "nodes can be borrowed" {
  roots = parse(["r(a1 b1)", "r(b2)"])
  outcome = walk(
    borrow_all(roots),
    node => node.key,
    node => node.is_branch,
    node => borrow_all(node.children),
    visit => :combine("{visit.key}{visit.held.size}"),
  )

  expect outcome is :finished(some(tree)) and show(tree) == "r2(a1 b2)"
}

unique type Ticket { code: (Int, Text), parts: List<Ticket> = [] }

// The proofs are for keys, nodes and values that are simpler than these.
test "keys can have parts, and nodes and values needn't be copyable" {
  first = Ticket { code: (0, "r"), parts: [Ticket { code: (1, "a") }, Ticket { code: (1, "b") }] }
  second = Ticket { code: (0, "r"), parts: [Ticket { code: (2, "a") }, Ticket { code: (1, "b") }] }
  outcome = walk(
    [first, second],
    ticket => ticket.code,
    _ => true,
    ticket => ticket.parts,
    visit => :combine(Ticket { code: (visit.held.size, "") }),
  )

  tree = finished_tree(outcome)
  expect tree.children.map(child => "{child.key.0}{child.key.1}") == ["1a", "2a", "1b"]
  expect tree.children.map(child => child.value.code.0) == [1, 1, 2]
}

const three_trees: List<Str> = ["r(a1(x1 y1) b1 c1)", "r(d2 c2 a2(y2 z2))", "r(a3(y3) c3 d3)"]

expect merged(three_trees, Rules { join: :inner }) == "r+r+r(a1+a2+a3(y1+y2+y3) c1+c2+c3)"
expect merged(three_trees, Rules { join: :leading }) == "r+r+r(a1+a2+a3(x1 y1+y2+y3) b1 c1+c2+c3)"

// Lists the branches whose children a walk requests.
fn requests(outlines: [Str], rules: Rules) -> Text {
  trace_walk(outlines, _ => :combine(""), rules).1
}

test "children aren't requested where the join could use none of them" {
  trees = ["r1(a1 b1(x) c1(x))", "r2(a2(x) b2 d2(x))"]
  expect requests(trees, Rules { join: :inner }) == "r1 r2"
  expect requests(trees, Rules { join: :leading }) == "r1 r2 b1 c1"
}

const with_repeats: List<Str> = ["r(a1(x1) b1 a2(y2 x2))", "r(a3(x3) a4(y4) a5())"]

expect refused(["r(a(b))", "r(a(b c b))"]) == "tree 1 has more than one node at /a/b"
expect merged(with_repeats) fails Conflict { tree: 0, problem: :repeated_key, .. }

// A repeat that the join leaves out does no harm.
expect merged(["r(a1)", "r(b2 a2 b3)"], Rules { join: :leading }) == "r+r(a1+a2)"

test "repeats can be paired in order, each at a path of its own" {
  rules = Rules { repeated_keys: :pair_in_order }
  expect merged(with_repeats, rules) == "r+r(a1+a3(x1+x3) b1 a2+a4(y2+y4 x2) a5)"

  (outcome, _) = trace_walk(with_repeats, visit => :combine("{visit.path}"), rules)
  expect outcome is :finished(some(tree))
    and show(tree) == "[]([a]([a, x]) [b] [a#2]([a#2, y] [a#2, x]) [a#3])"
}

// Walks a tree that has the key a twice, and leaves out one of them.
fn skipping_repeat(occurrence: Size) -> Outcome<Text, Text> {
  trace_walk(
    ["r(a a)"],
    visit => if visit.path.last()?.occurrence == occurrence { :skip } else { :combine("kept") },
    Rules { repeated_keys: :pair_in_order },
  ).0
}

test "the combined tree says which repeat of a key a value is for" {
  (skipped, kept) = each((0, 1), (1, 0))
  expect skipping_repeat(skipped) is :finished(some(tree))
    and tree.children == [Tree<Text, Text> { key: "a", occurrence: kept, value: "kept" }]
}

test "repeats can be grouped, and then each one's order of children counts" {
  rules = Rules { repeated_keys: :group }
  expect merged(with_repeats, rules) == "r+r(a1+a2+a3+a4+a5(y2+y4 x1+x2+x3) b1)"

  (outcome, _) = trace_walk(with_repeats, visit => :combine("{visit.nodes(0).size}"), rules)
  expect outcome is :finished(some(tree)) and show(tree) == "1(2(1 2) 1)"
}

const with_mixed_shapes: List<Str> = ["r1(a1(x1) b1(y1))", "r2(a2 b2())", "r3(a3(x3))"]

expect merged(with_mixed_shapes) == "r1+r2+r3(a1+a2+a3(x1+x3) b1+b2(y1))"

test "a branch that meets a leaf can be collapsed, and its children aren't requested" {
  rules = Rules { leaf_and_branch: :collapse }
  expect merged(with_mixed_shapes, rules) == "r1+r2+r3(a1+a2+a3 b1+b2(y1))"
  expect requests(with_mixed_shapes, rules) == "r1 r2 r3 b1 b2"
}

test "a branch that meets a leaf can be refused, even at the root" {
  rules = Rules { leaf_and_branch: :refuse }
  expect refused(with_mixed_shapes, rules) == "tree 1 has a leaf at /a, where there's also a branch"
  expect refused(["r", "r()"], rules) == "tree 0 has a leaf at /, where there's also a branch"
  expect refused(["r(a b(c))", "r(a b())", "r()"], rules) == "nothing"
}

test "clashing orders can be refused, naming the first tree that can't have its way" {
  rules = Rules { clashing_orders: :refuse }
  expect refused(["r(p(a b))", "r(p())", "r(p(b c))", "r(p(c a))", "r(p(b a))"], rules)
    == "tree 3 has c before a in /p, which clashes with an earlier order"

  expect merged(["r(a1 c1)", "r(b2 c2)"], rules) == "r+r(a1 b2 c1+c2)"
}

test "a refused clash names two siblings that the earlier trees have the other way round" {
  rules = Rules { clashing_orders: :refuse }
  expect refused(["r(rent travel)", "r(travel fixes rent)"], rules)
    == "tree 1 has travel before rent in /, which clashes with an earlier order"

  // An earlier tree has x too, but says nothing about its order.
  expect refused(["r(a b)", "r(x)", "r(b x a)"], rules)
    == "tree 2 has b before a in /, which clashes with an earlier order"
}

// Lists the keys that a walk visits before it's refused.
fn visits_before_refusal(outlines: [Str], rules: Rules) -> Text {
  var recorder = Recorder {}
  expect recorder.walk(parse(outlines), _ => :combine(0), rules) fails Conflict { .. }
  recorder.visited_keys()
}

test "a conflict is refused only when the walk reaches it, and nothing is visited after that" {
  rules = Rules { clashing_orders: :refuse, leaf_and_branch: :refuse }
  expect visits_before_refusal(["r(a(x) b b c)"], rules) == "r a x"
  expect visits_before_refusal(["r(a(x) b c)", "r(b())"], rules) == "r a x"
  expect visits_before_refusal(["r(a b(w x y) c)", "r(b(y x))"], rules) == "r a b"
}

test "the orders of two nodes that are grouped from one tree can clash" {
  trees: List<Str> = ["r(T(a b) U T(b a))"]
  rules = Rules { repeated_keys: :group }
  expect order_of_visits(trees, rules) == "T a b U"

  refusing = Rules { ..rules, clashing_orders: :refuse }
  expect visits_before_refusal(trees, refusing) == "r T"
  expect refused(trees, refusing)
    == "tree 0 has b before a in /T, which clashes with an earlier order"
}

test "a repeat that's paired in order can be part of a clash" {
  trees: List<Str> = ["r('Petty cash' 'Petty cash' Rent)", "r('Petty cash' Rent 'Petty cash')"]
  rules = Rules { repeated_keys: :pair_in_order }
  expect order_of_visits(trees, rules) == "Petty cash Petty cash#2 Rent"
  expect refused(trees, Rules { ..rules, clashing_orders: :refuse })
    == `tree 1 has Rent before "Petty cash"#2 in /, which clashes with an earlier order`
}

test "a clash among siblings that the join leaves out isn't refused" {
  rules = Rules { join: :leading, clashing_orders: :refuse }
  expect merged(["r(a1 b1)", "r(x2 y2 a2)", "r(b3 y3 x3)"], rules) == "r+r+r(a1+a2 b1+b3)"
}

test "asking for a tree that doesn't exist is a mistake, and not an absence" {
  sim.allow_panics(1)
  expect tasks.isolated(
    () => trace_walk(two_trees, visit => :combine("{visit.nodes(2).size}"))
  ) fails tasks.StopReport { .. }
}
