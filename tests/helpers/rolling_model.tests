// A slow model of a rolling walk, which shares no code with the package. It takes the calls that a
// plain walk made, and works out each closing afresh from the list of all the nodes.
import lockstep { Segment, Tree }
import ./generators { Roll }
import ./recorder { Call, Closed, ClosedChild, Route }
import ./walk_model { Model }

pub data RollModel { roll: Roll, model: Model, plain_calls: List<Call> }

// The paths whose visits gave a value, in order.
fn RollModel.valued(self) -> List<Route> {
  @plain_calls.filter_map(call => {
    :visit(seen) = call else return none
    if @roll.decide(seen.path) is :skip | :stop { none } else { copy seen.path }
  })
}

fn RollModel.closed_children(self, path: Route) -> List<Route> {
  @valued().filter(child => child.size == path.size + 1 and child[..path.size] == path)
}

fn RollModel.is_short(self, tree: Size, path: Route) -> Bool {
  @model.at(path).filter(entry => entry.tree == tree and entry.is_branch).any(branch => {
    not @plain_calls.has(:children(branch.name))
      or branch.child_paths.any(child => not @valued().has(child))
  }) or @closed_children(path).any(child => @is_short(tree, child))
}

fn RollModel.closing(self, path: Route) -> Closed {
  children = @closed_children(path).map(child => {
    is_hidden = @roll.choose(child) is :hide(_)
    ClosedChild { segment: child[path.size], value: "{child}", is_hidden }
  })

  trees = List.filled_by(@roll.case.roots.size, tree => Size(tree))
  short = trees.filter(tree => @is_short(tree, path))
  Closed { path, key: path.last()?.key else "r", value: "{path}", children, short }
}

// Closes each path so far that's still open and doesn't lead to `next`, the latest first.
fn RollModel.close_before(self, edit calls: List<Call>, next: Route?) {
  for path in reverse @valued() {
    is_open = calls.any(call => call is :visit(seen) and seen.path == path)
      and not calls.any(call => call is :close(closed) and closed.path == path)
    leads_to_next = next is some(route) and route.first_items(path.size) == path
    if is_open and not leads_to_next { calls.push(:close(@closing(path))) }
  }
}

pub fn RollModel.calls(self, refused_at: Route?) -> List<Call> {
  var calls = List<Call>()
  for call in @plain_calls {
    if call is :visit(seen) { @close_before(edit calls, seen.path) }
    calls.push(call)
  }

  @close_before(edit calls, refused_at)
  calls
}

pub fn RollModel.tree(self, path: Route) -> Tree<Text, Text>? {
  if not @valued().has(path) { return none }
  Segment { key, occurrence } = (path.last() else Segment<Text> { key: "r" })
  children = @closed_children(path).filter_map(child => @tree(child))
  match @roll.choose(path) {
    :keep(value) => Tree { key, occurrence, value, children }
    :fold(value) => Tree { key, occurrence, value }
    :hide(_) => none
  }
}
