// Compares walks of random trees with a slow model of the rules in NOTES.md. The model doesn't walk
// trees side by side. It lists each tree's nodes with their paths, and then filters that list.
import lockstep {
  Choice, ClashingOrders, Closing, Conflict, Decision, Depth, Join, LeafAndBranch, Outcome,
  RepeatedKeys, Rules, Segment, Tree, Visit,
}
import random
import ./helpers/outline { Node }
import ./helpers/recorder { Broken, Call, Closed, ClosedChild, Recorder, Route, Seen }

// Few keys, so that trees overlap, repeat themselves and clash. Each node has a name of its own.
fn random_node(edit rng: random.Rng, key: Str, name: Str, depth: Int, has_repeats: Bool) -> Node {
  var node = Node {
    key,
    name,
    is_branch: depth < 3 and rng.below(if depth == 0 { 20 } else { 4 }) > 0,
  }

  if not node.is_branch { return node }
  var keys = if has_repeats { "aaabbcd".char_list() } else { "abcd".char_list() }
  rng.shuffle(edit keys)
  for at, letter in keys[..rng.below(5)] {
    node.children.push(
      random_node(edit rng, "{letter}", "{letter}{at}{name}", depth + 1, has_repeats)
    )
  }

  node
}

// What to walk. A visit's decision depends on its depth and its key.
data Case { roots: List<Node>, pruned: (Int, Text), skipped: (Int, Text) }

fn random_case(seed: u64) -> Case {
  var rng = random.new(seed), roots = List<Node>()
  has_repeats = rng.below(2) == 0
  for tree in 0..=rng.below(4) {
    roots.push(random_node(edit rng, "r", "r{tree}", 0, has_repeats))
  }

  Case { roots, pruned: (rng.below(4), "a"), skipped: (rng.below(4), "b") }
}

fn Case.decide(self, path: Route) -> Decision<Route> {
  here = (path.size, copy (path.last()?.key else ""))
  if here == @pruned { :prune(path) } else if here == @skipped { :skip } else { :combine(path) }
}

fn all_rules(depth_limit: Depth? = none) -> List<Rules> {
  var all = List<Rules>()
  for join in Join.all {
    for repeated_keys in RepeatedKeys.all {
      for clashing_orders in ClashingOrders.all {
        for leaf_and_branch in LeafAndBranch.all {
          all.push(Rules { join, repeated_keys, clashing_orders, leaf_and_branch, depth_limit })
        }
      }
    }
  }

  all
}

// Random trees go down to depth 3, so the last limit is deeper than any of them.
fn random_limit(seed: u64) -> Depth { Int(seed % 5) }

// The model.

data Entry { path: Route, tree: Size, name: Text, is_branch: Bool, child_paths: List<Route> }
data Model { case: Case, rules: Rules, entries: List<Entry> = [] }

fn Model.new(case: Case, rules: Rules) -> Model {
  var model = Model { case, rules }
  for tree, root in case.roots { model.add(root, tree, []) }
  model
}

fn Model.add(edit self, node: Node, tree: Size, path: Route) {
  var child_paths = List<Route>()
  for at, child in node.children {
    repeats = node.children[..at].count(other => other.key == child.key)
    occurrence = if @rules.repeated_keys is :pair_in_order { repeats } else { 0 }
    child_paths.push(path + [Segment<Text> { key: child.key, occurrence }])
    @add(child, tree, child_paths[at])
  }

  @entries.push(Entry { path, tree, name: node.name, is_branch: node.is_branch, child_paths })
}

fn Model.at(self, path: Route) -> List<Entry> { @entries.filter(entry => entry.path == path) }

fn Model.is_joined(self, entries: [Entry]) -> Bool {
  trees = Set.of(entries.map(entry => entry.tree))
  match @rules.join {
    :outer => trees.size > 0
    :inner => trees.size == @case.roots.size
    :leading => trees.has(0)
  }
}

// Every node at the depth limit is treated as a leaf.
fn Model.is_leaf(self, entry: Entry) -> Bool {
  not entry.is_branch or @rules.depth_limit == entry.path.size
}

fn Model.is_mixed(self, path: Route) -> Bool {
  Set.of(@at(path).map(entry => @is_leaf(entry))).size == 2
}

// Whether the walk goes beneath a path, once it has visited it.
fn Model.descends(self, path: Route) -> Bool {
  is_collapsed = @rules.leaf_and_branch is :collapse and @is_mixed(path)
  @case.decide(path) is :combine(_)
    and not is_collapsed
    and not @at(path).all(entry => @is_leaf(entry))
}

fn Model.is_visited(self, path: Route) -> Bool {
  if path.is_empty() { return true }
  parent = copy path[..path.size - 1]
  @is_joined(@at(path)) and @is_visited(parent) and @descends(parent)
}

// Each order that an input has for the visited children of a path, with the tree that it's from.
fn Model.orders(self, path: Route) -> List<(Size, List<Route>)> {
  @at(path).map(entry => {
    var order = List<Route>()
    for child in entry.child_paths {
      if @is_visited(child) { _ = order.push_unique(child) }
    }

    (entry.tree, order)
  })
}

// Orders are compatible if you can keep taking away a path that none has after another.
fn are_compatible(orders: [(Size, List<Route>)]) -> Bool {
  var left = orders.map(order => order.1)
  while left
        .flat_map(order => order)
        .first_where(path => { left.all(order => (order.find(path) else 0) == 0) })
      is some(free) {
    for edit order in left { order.retain(path => path != free) }
  }

  left.all(order => order.is_empty())
}

// The first tree whose order of a path's children clashes with those before it.
fn Model.clashing_tree(self, path: Route) -> Size? {
  orders = @orders(path)
  for at, (tree, _) in orders {
    if not are_compatible(orders[..at + 1]) { return tree }
  }

  none
}

// Whether an order has `before` ahead of `after`, and that alone contradicts the orders before it.
fn Model.is_clash(self, path: Route, tree: Size, before: Route, after: Route) -> Bool {
  orders = @orders(path)
  for at, (owner, order) in orders {
    if owner == tree
        and order.filter(child => child == before or child == after) == [before, after]
        and are_compatible(orders[..at])
        and not are_compatible(orders[..at] + [(tree, [before, after])]) {
      return true
    }
  }

  false
}

fn Model.is_real(self, conflict: Conflict<Text>) -> Bool {
  path = conflict.path
  own = @at(path).filter(entry => entry.tree == conflict.tree)
  @is_visited(path) and match conflict.problem {
    :repeated_key => @rules.repeated_keys is :refuse and own.size > 1
    :leaf_and_branch => {
      @rules.leaf_and_branch is :refuse and @is_mixed(path) and own.any(each => not each.is_branch)
    }
    :clashing_order(before, after) => {
      @rules.clashing_orders is :refuse
        and @clashing_tree(path) == conflict.tree
        and @is_clash(path, conflict.tree, path + [before], path + [after])
    }
  }
}

fn Model.refuses(self, path: Route) -> Bool {
  trees = @at(path).map(entry => entry.tree)
  (@rules.repeated_keys is :refuse and Set.of(trees).size < trees.size)
    or (@rules.leaf_and_branch is :refuse and @is_mixed(path))
    or (@rules.clashing_orders is :refuse and @clashing_tree(path) is not none)
}

// The real walk.

data Run { visits: List<Seen>, requests: List<Text>, outcome: Outcome<Text, Route> }

fn run(case: Case, rules: Rules, stop_at: Route? = none) -> Run {
  var recorder = Recorder {}
  outcome = recorder.walk(
    case.roots,
    visit => if stop_at == visit.path { :stop } else { case.decide(visit.path) },
    rules,
  )

  Run { visits: recorder.visits(), requests: recorder.requests(), outcome }
}

fn Run.paths(self) -> List<Route> { @visits.map(seen => seen.path) }

fn Run.is_ahead(self, first: Route, second: Route) -> Bool {
  @paths().filter(path => path == first or path == second) == [first, second]
}

// Lists a combined tree's values, depth first, and checks that each is at the path that it names.
fn values_of(tree: Tree<Text, Route>, path: Route) -> List<Route> {
  expect tree.value == path
  var values: List<Route> = [tree.value]
  for child in tree.children {
    segment = Segment<Text> { key: child.key, occurrence: child.occurrence }
    values.append(values_of(child, path + [segment]))
  }

  values
}

// The comparison.

fn expect_visits(model: Model, walked: Run) {
  expected = Set.of(model.entries.map(entry => entry.path).filter(path => model.is_visited(path)))
  expect Set.of(walked.paths()) == expected and walked.visits.size == expected.size
  for seen in walked.visits {
    expect not model.refuses(seen.path)
    for tree, names in seen.names {
      expect names == model.at(seen.path).filter(each => each.tree == tree).map(each => each.name)
    }
  }
}

fn expect_orders(model: Model, walked: Run) {
  paths = walked.paths()
  for parent in paths {
    orders = model.orders(parent)
    for at, (_, order) in orders {
      if are_compatible(orders[..at + 1]) { expect paths.filter(path => order.has(path)) == order }
    }
  }
}

// A new sibling comes after the one just before it in its list. It also comes before the next known
// one, unless that's visited ahead of the last known one.
fn expect_new_siblings(model: Model, walked: Run) {
  paths = walked.paths()
  for parent in paths {
    var known = Set<Route>()
    for (_, order) in model.orders(parent) {
      for at, path in order {
        if known.has(path) { continue }
        if at > 0 { expect walked.is_ahead(order[at - 1], path) }
        next = order[at..].first_where(other => known.has(other)) else continue
        last = order[..at].last_where(other => known.has(other))
        expect walked.is_ahead(path, next) or (last is some(other) and walked.is_ahead(next, other))
      }

      known.extend(order)
    }
  }
}

// The branches whose children the walk needs after visiting these paths.
fn Model.requests(self, paths: [Route]) -> List<Text> {
  paths.flat_map(path => {
    branches = @at(path).filter(entry => entry.is_branch)
    branches.filter(_ => @descends(path) and @is_joined(branches)).map(entry => entry.name)
  })
}

fn expect_tree(case: Case, tree: Tree<Text, Route>?, paths: [Route]) {
  kept = paths.filter(path => case.decide(path) is not :skip)
  expect (if tree is some(root) { values_of(root, []) } else { [] }) == kept
}

// A walk that stops is the same as one that doesn't, up to that point.
fn expect_stop(model: Model, walked: Run, stop: Size) {
  paths = walked.paths()
  stopped = run(model.case, model.rules, paths[stop])
  expect stopped.visits == walked.visits[..stop + 1]
  expect stopped.requests == model.requests(paths[..stop])
  :stopped(tree) = stopped.outcome else panic("the walk didn't stop")
  expect_tree(model.case, tree, paths[..stop])
}

fn expect_walk(case: Case, rules: Rules, stop: u8) {
  model = Model(case, rules)
  walked = run(case, rules) catch Conflict(conflict) {
    expect model.is_real(conflict)
    return
  }

  expect_visits(model, walked)
  expect_orders(model, walked)
  expect_new_siblings(model, walked)
  expect walked.requests == model.requests(walked.paths())
  :finished(tree) = walked.outcome else panic("the walk stopped")
  expect_tree(case, tree, walked.paths())
  expect_stop(model, walked, Int(stop) % walked.visits.size)
}

test "a walk agrees with the model under all rules" (seed: u64, stop: u8) {
  case = random_case(seed)
  for rules in all_rules() { expect_walk(case, rules, stop) }
}

test "a walk with a depth limit agrees with the model under all rules" (seed: u64, stop: u8) {
  case = random_case(seed)
  for rules in all_rules(random_limit(seed)) { expect_walk(case, rules, stop) }
}

// This states the second half of rule 6 without the model.
test "a walk with a depth limit makes the same visits down to it as one with none" (seed: u64) {
  case = random_case(seed)
  for rules in all_rules() {
    whole = run(case, rules) catch _ { continue }
    for depth_limit in 0..=4 {
      expect run(case, Rules { ..rules, depth_limit }).visits
        == whole.visits.filter(seen => seen.path.size <= depth_limit)
    }
  }
}

// Has enough children to lose a clash and bring new ones too. The key a repeats, and has children.
fn wide_node(edit rng: random.Rng, key: Str, name: Str, depth: Int) -> Node {
  var node = Node { key, name, is_branch: true }, keys = "aabcdefg".char_list()
  rng.shuffle(edit keys)
  for at, letter in keys[..5 + rng.below(3)] {
    child = Node { key: "{letter}", name: "{letter}{at}{name}", is_branch: false }
    is_wide = letter == 'a' and depth == 0
    node.children.push(if is_wide { wide_node(edit rng, child.key, child.name, 1) } else { child })
  }

  node
}

test "wide trees keep new siblings beside their neighbors under any join" (seed: u64) {
  var rng = random.new(seed)
  roots = List.filled_by(3, tree => wide_node(edit rng, "r", "r{tree}", 0))
  case = Case { roots, pruned: (0, "none"), skipped: (0, "none") }
  for join in Join.all {
    for repeated_keys in [RepeatedKeys.group, :pair_in_order] {
      rules = Rules { join, repeated_keys }
      (model, walked) = (Model(case, rules), run(case, rules))
      expect_orders(model, walked)
      expect_new_siblings(model, walked)
    }
  }
}

fn names_in(node: Node) -> List<Text> {
  var names: List<Text> = [node.name]
  for child in node.children { names.append(names_in(child)) }
  names
}

// This states rule 1 without the model.
test "a full outer walk has every input node in exactly one visit" (seed: u64) {
  case = Case { ..random_case(seed), pruned: (0, "none"), skipped: (0, "none") }
  walked = run(case, Rules { repeated_keys: each(RepeatedKeys.group, :pair_in_order) })
  visited = walked.visits.flat_map(seen => seen.names.flat_map(names => names))
  expect visited.sorted() == case.roots.flat_map(root => names_in(root)).sorted()
}

// Rolling walks. Their model takes the calls that a plain walk made, and works out each closing
// afresh from the list of all the nodes.

// A walk that may stop, and that folds and hides a key at some depths.
data Roll { case: Case, rules: Rules, stop_at: Route?, folded: Int, hidden: Int }

fn random_roll(seed: u64, rules: Rules) -> Roll {
  case = random_case(seed)
  var rng = random.new(~seed)
  entries = Model(case, rules).entries
  stop_at = entries.get(rng.below(2 * entries.size))?.path
  Roll { case, rules, stop_at, folded: rng.below(4), hidden: rng.below(4) }
}

fn Roll.decide(self, path: Route) -> Decision<Route> {
  if @stop_at == path { :stop } else { @case.decide(path) }
}

fn Roll.choose(self, path: Route) -> Choice<Text> {
  key = path.last()?.key else "a"
  if path.size == @hidden and key < "c" { return :hide("{path}") }
  if path.size == @folded and key != "b" { :fold("{path}") } else { :keep("{path}") }
}

fn Roll.walk(self, edit recorder: Recorder) -> Outcome<Text, Route> {
  recorder.walk(@case.roots, visit => @decide(visit.path), @rules)
}

fn Roll.rolling_walk(self, edit recorder: Recorder) -> Outcome<Text, Text> {
  recorder.rolling_walk(
    @case.roots,
    visit => @decide(visit.path),
    closing => @choose(closing.path),
    @rules,
  )
}

data RollModel { roll: Roll, model: Model, plain_calls: List<Call> }

// The paths whose visits gave a value, in order.
fn RollModel.valued(self) -> List<Route> {
  @plain_calls.filter_map(call => {
    :visit(seen) = call else return none
    if @roll.decide(seen.path) is :skip | :stop { none } else { copy seen.path }
  })
}

fn RollModel.closed_children(self, path: Route) -> List<Route> {
  @valued().filter(child => child.size == path.size + 1 and child[..path.size] == path)
}

fn RollModel.is_short(self, tree: Size, path: Route) -> Bool {
  @model.at(path).filter(entry => entry.tree == tree and entry.is_branch).any(branch => {
    not @plain_calls.has(:children(branch.name))
      or branch.child_paths.any(child => not @valued().has(child))
  }) or @closed_children(path).any(child => @is_short(tree, child))
}

fn RollModel.closing(self, path: Route) -> Closed {
  children = @closed_children(path).map(child => {
    is_hidden = @roll.choose(child) is :hide(_)
    ClosedChild { segment: child[path.size], value: "{child}", is_hidden }
  })

  trees = List.filled_by(@roll.case.roots.size, tree => Size(tree))
  short = trees.filter(tree => @is_short(tree, path))
  Closed { path, key: path.last()?.key else "r", value: "{path}", children, short }
}

// Closes each path so far that's still open and doesn't lead to `next`, the latest first.
fn RollModel.close_before(self, edit calls: List<Call>, next: Route?) {
  for path in reverse @valued() {
    is_open = calls.any(call => call is :visit(seen) and seen.path == path)
      and not calls.any(call => call is :close(closed) and closed.path == path)
    leads_to_next = next is some(route) and route.first_items(path.size) == path
    if is_open and not leads_to_next { calls.push(:close(@closing(path))) }
  }
}

fn RollModel.calls(self, refused_at: Route?) -> List<Call> {
  var calls = List<Call>()
  for call in @plain_calls {
    if call is :visit(seen) { @close_before(edit calls, seen.path) }
    calls.push(call)
  }

  @close_before(edit calls, refused_at)
  calls
}

fn RollModel.tree(self, path: Route) -> Tree<Text, Text>? {
  if not @valued().has(path) { return none }
  Segment { key, occurrence } = (path.last() else Segment<Text> { key: "r" })
  children = @closed_children(path).filter_map(child => @tree(child))
  match @roll.choose(path) {
    :keep(value) => Tree { key, occurrence, value, children }
    :fold(value) => Tree { key, occurrence, value }
    :hide(_) => none
  }
}

fn expect_roll(roll: Roll) {
  var plain = Recorder {}, rolling = Recorder {}
  model = Model(roll.case, roll.rules)
  walked = roll.walk(edit plain) catch Conflict(conflict) {
    expect roll.rolling_walk(edit rolling) fails Conflict(same) and same == conflict
    expect rolling.calls == RollModel { roll, model, plain_calls: plain.calls }.calls(conflict.path)
    return
  }

  outcome = roll.rolling_walk(edit rolling)
  expected = RollModel { roll, model, plain_calls: plain.calls }
  tree = expected.tree([])
  expect rolling.calls == expected.calls(none)
  expect outcome == if walked is :stopped(_) { :stopped(tree) } else { :finished(tree) }
}

test "a rolling walk makes a plain walk's calls and the model's closings under all rules" (
  seed: u64,
) {
  for rules in all_rules() { expect_roll(random_roll(seed, rules)) }
}

test "a rolling walk with a depth limit agrees with the model under all rules" (seed: u64) {
  for rules in all_rules(random_limit(seed)) { expect_roll(random_roll(seed, rules)) }
}

test "a rolling walk fails with whichever call fails, and makes no more" (seed: u64) {
  roll = random_roll(seed, Rules { repeated_keys: :group })
  var whole = Recorder {}
  _ = roll.rolling_walk(edit whole)
  for failing_call in 0..whole.calls.size {
    var recorder = Recorder { failing_call }
    expect roll.rolling_walk(edit recorder) fails Broken { call: failing_call }
    expect recorder.calls == whole.calls[..failing_call + 1]
  }
}

// This states rule 10 without the rule for short trees.
test "a count of a tree's nodes is only too low where that tree is short" (seed: u64) {
  for rules in all_rules() + all_rules(random_limit(seed)) {
    roll = random_roll(seed, rules)
    entries = Model(roll.case, rules).entries
    _ = lockstep.rolling_walk(
      roll.case.roots,
      node => node.key,
      node => node.is_branch,
      node => node.children,
      visit => roll.count_nodes(visit),
      (closing: Closing<Text, List<Int>, List<Int>>) => :fold(checked_counts(closing, entries)),
      rules,
    ) catch _ {
      continue
    }
  }
}

fn Roll.count_nodes(self, visit: Visit<Text, Node>) -> Decision<List<Int>> {
  counts = List.filled_by(visit.tree_count, tree => Int(visit.nodes(tree).size))
  match @decide(visit.path) {
    :combine(_) => :combine(counts)
    :prune(_) => :prune(counts)
    :skip => :skip
    :stop => :stop
  }
}

fn checked_counts(closing: Closing<Text, List<Int>, List<Int>>, entries: [Entry]) -> List<Int> {
  beneath = entries.filter(entry => entry.path.first_items(closing.path.size) == closing.path)
  List.filled_by(closing.value.size, tree => {
    count = closing.value[tree] + closing.children.sum(child => child.value[tree])
    whole = beneath.count(entry => entry.tree == tree)
    expect if closing.short.has(tree) { count <= whole } else { count == whole }
    count
  })
}
