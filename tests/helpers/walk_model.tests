// A slow model of the rules in NOTES.md, which shares no code with the package. It doesn't walk
// trees side by side. It lists each tree's nodes with their paths, and then filters that list.
import lockstep { Conflict, Rules, Segment }
import ./generators { Case }
import ./outline { Node }
import ./recorder { Route }

pub data Entry { path: Route, tree: Size, name: Text, is_branch: Bool, child_paths: List<Route> }
pub data Model { case: Case, rules: Rules, entries: List<Entry> = [] }

pub fn Model.new(case: Case, rules: Rules) -> Model {
  var model = Model { case, rules }
  for tree, root in case.roots { model.add(root, tree, []) }
  model
}

fn Model.add(edit self, node: Node, tree: Size, path: Route) {
  var child_paths = List<Route>()
  for at, child in node.children {
    repeats = node.children[..at].count(other => other.key == child.key)
    occurrence = if @rules.repeated_keys is :pair_in_order { repeats } else { 0 }
    child_paths.push(path + [Segment<Text> { key: child.key, occurrence }])
    @add(child, tree, child_paths[at])
  }

  @entries.push(Entry { path, tree, name: node.name, is_branch: node.is_branch, child_paths })
}

pub fn Model.at(self, path: Route) -> List<Entry> { @entries.filter(entry => entry.path == path) }

fn Model.is_joined(self, entries: [Entry]) -> Bool {
  trees = Set.of(entries.map(entry => entry.tree))
  match @rules.join {
    :outer => trees.size > 0
    :inner => trees.size == @case.roots.size
    :leading => trees.has(0)
  }
}

// The walk can't go beneath a leaf, or a branch at the depth limit.
fn Model.is_dead_end(self, entry: Entry) -> Bool {
  not entry.is_branch or @rules.depth_limit == entry.path.size
}

fn Model.is_mixed(self, path: Route) -> Bool {
  Set.of(@at(path).map(entry => @is_dead_end(entry))).size == 2
}

// Whether the walk goes beneath a path, once it has visited it.
fn Model.descends(self, path: Route) -> Bool {
  is_collapsed = @rules.leaf_and_branch is :collapse and @is_mixed(path)
  @case.decide(path) is :combine(_)
    and not is_collapsed
    and not @at(path).all(entry => @is_dead_end(entry))
}

pub fn Model.is_visited(self, path: Route) -> Bool {
  if path.is_empty() { return true }
  parent = copy path[..path.size - 1]
  @is_joined(@at(path)) and @is_visited(parent) and @descends(parent)
}

// Each order that an input has for the visited children of a path, with the tree that it's from.
pub fn Model.orders(self, path: Route) -> List<(Size, List<Route>)> {
  @at(path).map(entry => {
    var order = List<Route>()
    for child in entry.child_paths {
      if @is_visited(child) { _ = order.push_unique(child) }
    }

    (entry.tree, order)
  })
}

// Orders are compatible if you can keep taking away a path that none has after another.
pub fn are_compatible(orders: [(Size, List<Route>)]) -> Bool {
  var left = orders.map(order => order.1)
  while left
        .flat_map(order => order)
        .first_where(path => { left.all(order => (order.find(path) else 0) == 0) })
      is some(free) {
    for edit order in left { order.retain(path => path != free) }
  }

  left.all(order => order.is_empty())
}

// The first tree whose order of a path's children clashes with those before it.
fn Model.clashing_tree(self, path: Route) -> Size? {
  orders = @orders(path)
  for at, (tree, _) in orders {
    if not are_compatible(orders[..at + 1]) { return tree }
  }

  none
}

// Whether an order has `before` ahead of `after`, and that alone contradicts the orders before it.
fn Model.is_clash(self, path: Route, tree: Size, before: Route, after: Route) -> Bool {
  orders = @orders(path)
  for at, (owner, order) in orders {
    if owner == tree
        and order.filter(child => child == before or child == after) == [before, after]
        and are_compatible(orders[..at])
        and not are_compatible(orders[..at] + [(tree, [before, after])]) {
      return true
    }
  }

  false
}

pub fn Model.is_real(self, conflict: Conflict<Text>) -> Bool {
  path = conflict.path
  own = @at(path).filter(entry => entry.tree == conflict.tree)
  @is_visited(path) and match conflict.problem {
    :repeated_key => @rules.repeated_keys is :refuse and own.size > 1
    :leaf_and_branch => {
      @rules.leaf_and_branch is :refuse and @is_mixed(path) and own.any(each => not each.is_branch)
    }
    :clashing_order(before, after) => {
      @rules.clashing_orders is :refuse
        and @clashing_tree(path) == conflict.tree
        and @is_clash(path, conflict.tree, path + [before], path + [after])
    }
  }
}

pub fn Model.refuses(self, path: Route) -> Bool {
  trees = @at(path).map(entry => entry.tree)
  (@rules.repeated_keys is :refuse and Set.of(trees).size < trees.size)
    or (@rules.leaf_and_branch is :refuse and @is_mixed(path))
    or (@rules.clashing_orders is :refuse and @clashing_tree(path) is not none)
}

// The branches whose children the walk needs after visiting these paths.
pub fn Model.requests(self, paths: [Route]) -> List<Text> {
  paths.flat_map(path => {
    branches = @at(path).filter(entry => entry.is_branch)
    branches.filter(_ => @descends(path) and @is_joined(branches)).map(entry => entry.name)
  })
}
