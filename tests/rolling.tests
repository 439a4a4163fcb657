// Rolling walks of small ledgers.
import lockstep {
  Choice, Closing, Conflict, Decision, Join, LeafAndBranch, Outcome, Rules, Segment, Tree, Visit,
}
import ./helpers/outline {
  Amounts, Node, amounts_at, borrow_all, finished_tree, parse, show_amounts,
}
import ./helpers/recorder { Recorder }

const two_ledgers: List<Str> = [
  "Root(Travel(Flights=50 Hotels=30) Office(Rent=100))",
  "Other(Travel(Flights=60 Hotels=30 Taxis=5) Office(Rent=100))",
]

// The third has a leaf where the others have a branch.
const with_travel_leaf: List<Str> = two_ledgers + ["Third(Travel=70)"]

// `tree` has the outcome or the refusal, and `calls` has the visits and closings.
data Report { tree: Text, calls: Text = "", short: List<Text> = [] }

fn show_outcome(outcome: Outcome<Text, Amounts>) -> Text {
  match outcome {
    :finished(tree) => tree.map(root => show_amounts(root)) else "none"
    :stopped(tree) => "stopped: {tree.map(root => show_amounts(root)) else "none"}"
  }
}

// The lines that aren't just combined and kept.
data Plan {
  pruned: Text = "",
  skipped: Text = "",
  stopped: Text = "",
  folded: Text = "",
  hidden: Text = "",
  hides_equal_lines: Bool = false,
}

fn Plan.decide(self, visit: Visit<Text, Node>) -> Decision<Amounts> {
  if visit.key == @skipped { return :skip }
  if visit.key == @stopped { return :stop }
  own = amounts_at(visit)
  if visit.key == @pruned { :prune(own) } else { :combine(own) }
}

fn Plan.choose(self, closing: Closing<Text, Amounts, Amounts>) -> Choice<Amounts> {
  totals = List.filled_by(closing.value.size, tree => {
    closing.value[tree] + closing.children.sum(child => child.value[tree])
  })

  name = "{closing.path.last() else Segment<Text> { key: closing.key }}"
  is_equal = totals.min() == totals.max() and closing.children.all(child => child.is_hidden)
  if name == @hidden or (@hides_equal_lines and is_equal) { return :hide(totals) }
  if name == @folded { :fold(totals) } else { :keep(totals) }
}

fn Plan.rolling_walk(
  self,
  outlines: [Str],
  rules: Rules,
  edit recorder: Recorder,
) -> Outcome<Text, Amounts> {
  roots = parse(outlines)
  recorder.rolling_walk(roots, visit => @decide(visit), closing => @choose(closing), rules)
}

fn roll(outlines: [Str], plan: Plan = Plan {}, rules: Rules = Rules {}) -> Report {
  var recorder = Recorder {}
  tree = show_outcome(plan.rolling_walk(outlines, rules, edit recorder)) catch Conflict(conflict) {
    "{conflict}"
  }

  Report { tree, calls: recorder.visits_and_closings(), short: recorder.short_closings() }
}

const travel = "Travel=80/95(Flights=50/60 Hotels=30/30 Taxis=0/5)"
const office = "Office=100/100(Rent=100/100)"

test "each path is closed after its children, and before the next visit" {
  report = roll(two_ledgers)
  expect report.tree == "Root=180/195({travel} {office})"
  expect report.short.is_empty()
  expect report.calls
    == "+Root +Travel +Flights -Flights +Hotels -Hotels +Taxis -Taxis -Travel "
      + "+Office +Rent -Rent -Office -Root"
}

test "hidden lines still count toward their parents' totals" {
  expect roll(two_ledgers, Plan { hides_equal_lines: true }).tree
    == "Root=180/195(Travel=80/95(Flights=50/60 Taxis=0/5))"
  expect roll(two_ledgers, Plan { hidden: "Travel" }).tree == "Root=180/195({office})"
}

test "the tree is none if the roots are hidden" {
  ledger = two_ledgers[0]
  expect roll([ledger, ledger], Plan { hides_equal_lines: true }).tree == "none"
}

test "a folded section has its children's total, and no children" {
  report = roll(two_ledgers, Plan { folded: "Travel" })
  expect report.tree == "Root=180/195(Travel=80/95 {office})"
  expect report.short.is_empty()
}

test "a pruned section is closed without its children" {
  report = roll(two_ledgers, Plan { pruned: "Travel" })
  expect report.tree == "Root=100/100(Travel=0/0 {office})"
  expect report.short == ["Travel [0, 1]", "Root [0, 1]"]
}

expect roll(two_ledgers, Plan { pruned: "Rent" }) == roll(two_ledgers)

test "a branch at the depth limit makes its tree short, and a leaf there doesn't" {
  rules = Rules { depth_limit: 1, leaf_and_branch: each(LeafAndBranch.all) }
  report = roll(with_travel_leaf, rules: rules)
  expect report.tree == "Root=0/0/70(Travel=0/0/70 Office=0/0/0)"
  expect report.short == ["Travel [0, 1]", "Office [0, 1]", "Root [0, 1]"]
  expect report == roll(with_travel_leaf, Plan { pruned: "Travel" }, rules)
}

expect roll(two_ledgers, rules: Rules { depth_limit: 0 }).short == ["Root [0, 1]"]
expect roll(two_ledgers, rules: Rules { depth_limit: 2 }) == roll(two_ledgers)

test "a line that's left out or skipped makes its tree short at each path above it" {
  (join, skipped) = each((Join.leading, ""), (Join.inner, ""), (Join.outer, "Taxis"))
  report = roll(two_ledgers, Plan { skipped }, Rules { join })
  expect report.tree == "Root=180/190(Travel=80/90(Flights=50/60 Hotels=30/30) {office})"
  expect report.short == ["Travel [1]", "Root [1]"]
}

test "a tree that's short at a hidden or folded path is short above it" {
  plan =
    each(Plan { skipped: "Taxis", hidden: "Travel" }, Plan { skipped: "Taxis", folded: "Travel" })
  expect roll(two_ledgers, plan).short == ["Travel [1]", "Root [1]"]
}

test "an empty branch is short just if its children weren't requested" {
  ledgers: List<Str> = ["Root(Gifts=1)", "Root(Gifts())"]
  expect roll(ledgers).short.is_empty()
  expect roll(ledgers, Plan { pruned: "Gifts" }).short == ["Gifts [1]", "Root [1]"]
  expect roll(ledgers, rules: Rules { join: each(Join.inner, :leading) }).short
    == ["Gifts [1]", "Root [1]"]
}

test "a stop closes the open paths, innermost first" {
  report = roll(two_ledgers, Plan { stopped: "Taxis" })
  expect report.tree == "stopped: Root=80/90(Travel=80/90(Flights=50/60 Hotels=30/30))"
  expect report.calls == "+Root +Travel +Flights -Flights +Hotels -Hotels +Taxis -Travel -Root"
  expect report.short == ["Travel [1]", "Root [0, 1]"]
}

test "nothing is closed unless the roots give a value" {
  expect roll([]) == Report { tree: "none" }
  expect roll(two_ledgers, Plan { skipped: "Root" }) == Report { tree: "none", calls: "+Root" }
  expect roll(two_ledgers, Plan { stopped: "Root" })
    == Report { tree: "stopped: none", calls: "+Root" }
}

test "a leaf that meets a branch counts toward the totals" {
  report = roll(with_travel_leaf, Plan { folded: "Travel" })
  expect report.tree == "Root=180/195/70(Travel=80/95/70 Office=100/100/0(Rent=100/100/0))"
  expect report.short.is_empty()
}

test "a collapsed branch is closed without its children" {
  report = roll(with_travel_leaf, rules: Rules { leaf_and_branch: :collapse })
  expect report.tree == "Root=100/100/70(Travel=0/0/70 Office=100/100/0(Rent=100/100/0))"
  expect report.short == ["Travel [0, 1]", "Root [0, 1]"]
}

test "what's finished is closed before a refusal, and nothing is after it" {
  report = roll(two_ledgers + ["Third(Office=70)"], rules: Rules { leaf_and_branch: :refuse })
  expect report.tree == "tree 2 has a leaf at /Office, where there's also a branch"
  expect report.calls == "+Root +Travel +Flights -Flights +Hotels -Hotels +Taxis -Taxis -Travel"
}

const with_repeats: List<Str> = ["Root(A(x=1) A(x=2 y=4))"]

test "hiding a repeat doesn't change the occurrence of the next" {
  report = roll(with_repeats, Plan { hidden: "A" }, Rules { repeated_keys: :pair_in_order })
  expect report.tree == "Root=7(A#2=6(x=2 y=4))"
}

test "grouped repeats are closed together" {
  rules = Rules { repeated_keys: :group }
  expect roll(with_repeats, rules: rules).tree == "Root=7(A=7(x=3 y=4))"
  expect roll(with_repeats, Plan { pruned: "A" }, rules).short == ["A [0]", "Root [0]"]
}

test "an inner or leading walk leaves out a repeat that has no partner, unless it's grouped" {
  ledgers: List<Str> = ["Root(Flights=1)", "Root(Flights=2 Flights=4)"]
  calls = "+Root +Flights -Flights -Root"
  join = each(Join.leading, :inner)
  expect roll(ledgers, rules: Rules { join, repeated_keys: :pair_in_order })
    == Report { tree: "Root=1/2(Flights=1/2)", calls, short: ["Root [1]"] }

  expect roll(ledgers, rules: Rules { join, repeated_keys: :group })
    == Report { tree: "Root=1/6(Flights=1/6)", calls }
}

test "a leaf and a branch that are grouped from one tree meet as any others do" {
  ledgers: List<Str> = ["Root(Travel=5 Travel(Flights=50))"]
  rules = Rules { repeated_keys: :group }
  whole = roll(ledgers, rules: rules)
  expect whole.tree == "Root=55(Travel=55(Flights=50))" and whole.short.is_empty()

  collapsed = roll(ledgers, rules: Rules { ..rules, leaf_and_branch: :collapse })
  expect collapsed.tree == "Root=5(Travel=5)" and collapsed.short == ["Travel [0]", "Root [0]"]

  expect roll(ledgers, rules: Rules { ..rules, leaf_and_branch: :refuse }).tree
    == "tree 0 has a leaf at /Travel, where there's also a branch"
}

test "an inner walk requests children that meet an empty branch, but not those that meet a leaf" {
  (first, requests) = each(("r1(T1())", "r1 r2 T1 T2"), ("r1(T1)", "r1 r2"))
  var recorder = Recorder {}
  outcome = Plan {}.rolling_walk([first, "r2(T2(x))"], Rules { join: :inner }, edit recorder)
  expect show_outcome(outcome) == "r=0/0(T=0/0)"
  expect recorder.requests().join(" ") == requests
  expect recorder.visited_keys() == "r T"
  expect recorder.short_closings() == ["T [1]", "r [1]"]
}

test "repeats at the depth limit aren't refused for their shapes, and their branches are short" {
  ledgers: List<Str> = ["r1(A1(x) A2)", "r2(A3 A4(y))"]
  rules = Rules { depth_limit: 1, leaf_and_branch: :refuse }
  paired = roll(ledgers, rules: Rules { ..rules, repeated_keys: :pair_in_order })
  expect paired.tree == "r=0/0(A=0/0 A#2=0/0)"
  expect paired.short == ["A [0]", "A [1]", "r [0, 1]"]

  var recorder = Recorder {}
  grouped = Plan {}.rolling_walk(ledgers, Rules { ..rules, repeated_keys: :group }, edit recorder)
  expect show_outcome(grouped) == "r=0/0(A=0/0)"
  expect recorder.visits().map(seen => seen.held.join(" ")) == ["r1 r2", "A1 A2 A3 A4"]
  expect recorder.short_closings() == ["A [0, 1]", "r [0, 1]"]
}

test "a refused clash leaves its parent and the roots unclosed" {
  ledgers: List<Str> = ["Root(A(x) B(p q))", "Root(A(x) B(q p))"]
  report = roll(ledgers, rules: Rules { clashing_orders: :refuse })
  expect report.tree == "tree 1 has q before p in /B, which clashes with an earlier order"
  expect report.calls == "+Root +A +x -x -A +B"
}

test "a path that's closed after a stop can still be hidden" {
  (hidden, tree) = each(("", "Root=0/0(A=0/0(x=0/0))"), ("A", "Root=0/0"), ("Root", "none"))
  plan = Plan { stopped: "y", hidden }
  var recorder = Recorder {}
  outcome = plan.rolling_walk(["Root(A(x y) B)", "Root(A(x))"], Rules {}, edit recorder)
  expect show_outcome(outcome) == "stopped: {tree}"
  expect recorder.visits_and_closings() == "+Root +A +x -x +y -A -Root"
  expect recorder.short_closings() == ["A [0]", "Root [0]"]
  expect recorder.calls.last() is some(:close(roots))
    and roots.children is [child]
    and child.segment.key == "A"
    and child.is_hidden == (hidden == "A")
}

unique type Voucher { name: Text }
unique type Bundle { voucher: Voucher, size: Int }

test "a closing takes the visit's value, and neither that nor the final value need be copyable" {
  outcome: Outcome<Text, Bundle> = lockstep.rolling_walk(
    parse(two_ledgers),
    node => node.key,
    node => node.is_branch,
    node => node.children,
    visit => :combine(Voucher { name: visit.key }),
    closing => {
      size = 1 + closing.children.sum(child => child.value.size)
      :keep(Bundle { voucher: closing.value, size })
    },
  )

  :finished(some(tree)) = outcome else panic("the walk didn't finish with a tree")
  expect tree.value.size == 7
  expect tree.children.map(child => child.value.voucher.name) == ["Travel", "Office"]
}

test "nodes can be borrowed, and none can be a value" {
  roots = parse(with_repeats)
  outcome = lockstep.rolling_walk(
    borrow_all(roots),
    node => node.key,
    node => node.is_branch,
    node => borrow_all(node.children),
    visit => :combine(visit.path.last()?.occurrence),
    (closing: Closing<Text, Size?, Size?>) => :fold(closing.value),
    Rules { repeated_keys: :group },
  )

  expect outcome == :finished(Tree<Text, Size?> { key: "Root", value: none })
}
