// Plain walks of random trees, most of which are compared with the slow model.
import lockstep { Conflict, Join, Outcome, RepeatedKeys, Rules, Segment, Tree }
import random
import ./helpers/generators { Case, all_rules, random_case, random_limit, wide_node }
import ./helpers/outline { Node }
import ./helpers/recorder { Recorder, Route, Seen }
import ./helpers/walk_model { Model, are_compatible }

data Walked { visits: List<Seen>, requests: List<Text>, outcome: Outcome<Text, Route> }

fn walk(case: Case, rules: Rules, stop_at: Route? = none) -> Walked {
  var recorder = Recorder {}
  outcome = recorder.walk(
    case.roots,
    visit => if stop_at == visit.path { :stop } else { case.decide(visit.path) },
    rules,
  )

  Walked { visits: recorder.visits(), requests: recorder.requests(), outcome }
}

fn Walked.paths(self) -> List<Route> { @visits.map(seen => seen.path) }

fn Walked.is_ahead(self, first: Route, second: Route) -> Bool {
  @paths().filter(path => path == first or path == second) == [first, second]
}

// Lists a combined tree's values, depth first, and checks that each is at the path that it names.
fn values_of(tree: Tree<Text, Route>, path: Route) -> List<Route> {
  expect tree.value == path
  var values: List<Route> = [tree.value]
  for child in tree.children {
    segment = Segment<Text> { key: child.key, occurrence: child.occurrence }
    values.append(values_of(child, path + [segment]))
  }

  values
}

fn expect_visits(model: Model, walked: Walked) {
  expected = Set.of(model.entries.map(entry => entry.path).filter(path => model.is_visited(path)))
  expect Set.of(walked.paths()) == expected and walked.visits.size == expected.size
  for seen in walked.visits {
    expect not model.refuses(seen.path)
    for tree, names in seen.names {
      expect names == model.at(seen.path).filter(each => each.tree == tree).map(each => each.name)
    }
  }
}

fn expect_orders(model: Model, walked: Walked) {
  paths = walked.paths()
  for parent in paths {
    orders = model.orders(parent)
    for at, (_, order) in orders {
      if are_compatible(orders[..at + 1]) { expect paths.filter(path => order.has(path)) == order }
    }
  }
}

// A new sibling comes after the one just before it in its list. It also comes before the next known
// one, unless that's visited ahead of the last known one.
fn expect_new_siblings(model: Model, walked: Walked) {
  paths = walked.paths()
  for parent in paths {
    var known = Set<Route>()
    for (_, order) in model.orders(parent) {
      for at, path in order {
        if known.has(path) { continue }
        if at > 0 { expect walked.is_ahead(order[at - 1], path) }
        next = order[at..].first_where(other => known.has(other)) else continue
        last = order[..at].last_where(other => known.has(other))
        expect walked.is_ahead(path, next) or (last is some(other) and walked.is_ahead(next, other))
      }

      known.extend(order)
    }
  }
}

fn expect_tree(case: Case, tree: Tree<Text, Route>?, paths: [Route]) {
  kept = paths.filter(path => case.decide(path) is not :skip)
  expect (if tree is some(root) { values_of(root, []) } else { [] }) == kept
}

// A walk that stops is the same as one that doesn't, up to that point.
fn expect_stop(model: Model, walked: Walked, stop: Size) {
  paths = walked.paths()
  stopped = walk(model.case, model.rules, paths[stop])
  expect stopped.visits == walked.visits[..stop + 1]
  expect stopped.requests == model.requests(paths[..stop])
  :stopped(tree) = stopped.outcome else panic("the walk didn't stop")
  expect_tree(model.case, tree, paths[..stop])
}

fn expect_walk(case: Case, rules: Rules, stop: u8) {
  model = Model(case, rules)
  walked = walk(case, rules) catch Conflict(conflict) {
    expect model.is_real(conflict)
    return
  }

  expect_visits(model, walked)
  expect_orders(model, walked)
  expect_new_siblings(model, walked)
  expect walked.requests == model.requests(walked.paths())
  :finished(tree) = walked.outcome else panic("the walk stopped")
  expect_tree(case, tree, walked.paths())
  expect_stop(model, walked, Int(stop) % walked.visits.size)
}

test "a walk agrees with the model under all rules" (seed: u64, stop: u8) {
  case = random_case(seed)
  for rules in all_rules() { expect_walk(case, rules, stop) }
}

test "a walk with a depth limit agrees with the model under all rules" (seed: u64, stop: u8) {
  case = random_case(seed)
  for rules in all_rules(random_limit(seed)) { expect_walk(case, rules, stop) }
}

// This states the second half of rule 6 without the model.
test "a walk with a depth limit makes the same visits down to it as one with none" (seed: u64) {
  case = random_case(seed)
  for rules in all_rules() {
    whole = walk(case, rules) catch _ { continue }
    for depth_limit in 0..=4 {
      expect walk(case, Rules { ..rules, depth_limit }).visits
        == whole.visits.filter(seen => seen.path.size <= depth_limit)
    }
  }
}

test "wide trees keep new siblings beside their neighbors under any join" (seed: u64) {
  var rng = random.new(seed)
  roots = List.filled_by(3, tree => wide_node(edit rng, "r", "r{tree}", 0))
  case = Case { roots, pruned: (0, "none"), skipped: (0, "none") }
  for join in Join.all {
    for repeated_keys in [RepeatedKeys.group, :pair_in_order] {
      rules = Rules { join, repeated_keys }
      (model, walked) = (Model(case, rules), walk(case, rules))
      expect_orders(model, walked)
      expect_new_siblings(model, walked)
    }
  }
}

fn names_in(node: Node) -> List<Text> {
  var names: List<Text> = [node.name]
  for child in node.children { names.append(names_in(child)) }
  names
}

// This states rule 1 without the model.
test "a full outer walk has every input node in exactly one visit" (seed: u64) {
  case = Case { ..random_case(seed), pruned: (0, "none"), skipped: (0, "none") }
  walked = walk(case, Rules { repeated_keys: each(RepeatedKeys.group, :pair_in_order) })
  visited = walked.visits.flat_map(seen => seen.names.flat_map(names => names))
  expect visited.sorted() == case.roots.flat_map(root => names_in(root)).sorted()
}
