// Closes the paths of a rolling walk, and builds the combined tree from their final values.

part terms/history, proofs/closings

import ./agenda { Agenda, Spot, is_beneath }
import ./combined { Tree }
import ./paths { Segment, last_segment }

// What's known of a path once all that's beneath it has been closed.
pub data Closing<K, Value, Final> {
  // The path and key that its visit had, and the value that the visit gave.
  path: [Segment<K>],
  key: K,
  value: Value,

  // Each child that was closed, even if it was hidden, in the order of their visits.
  children: [Child<K, Final>],

  // The trees that may have nodes beneath this path that no final value accounts for, in rising
  // order, once each.
  short: [Size],
}

// A closed path, as its parent's closing sees it.
pub type Child<K, Final> {
  pub readonly key: K,
  pub readonly occurrence: Size,
  pub readonly value: Final,
  pub readonly is_hidden: Bool,

  // What the combined tree is to have beneath it.
  beneath: List<Tree<K, Final>>,
}

// A path's final value, and what the combined tree has there. The parent's closing is given the
// value in all three cases.
pub type Choice<Final> =
  | keep(Final)  // The value, with the children that weren't hidden.
  | fold(Final)  // The value, and nothing beneath it.
  | hide(Final)  // Neither this path nor anything beneath it.

// Takes a walk's values depth first. It doesn't recurse, so a tree can be of any depth.
pub type Roller<K: Key, Value, Final> {
  pub readonly root_key: K,

  // The paths that have a value and aren't closed yet, from the roots down.
  open: List<Open<K, Value, Final>>,

  // The roots, once they're closed.
  root: Child<K, Final>?,

  pub readonly history: ProofOnly<History<K, Value, Final>>,

  // The position of each open path among the history's arrivals.
  origins: ProofOnly<Origins>,
}

// `short` is a set, so that a child that gave no value costs a step for each of its own trees, and
// leaves nothing behind if they were short already.
type Open<K, Value, Final> { value: Value, children: List<Child<K, Final>> = [], short: Set<Size> }

pub fn Roller.new(take root_key: K) -> Roller<K, Value, Final> {
  claim result.is_valid() and result.is_ready_for([]) and identical(result.root_key, root_key)
  claim result.history.arrivals.is_empty()

  Roller {
    root_key,
    open: [],
    root: none,
    history: proof_only(History<K, Value, Final> {}),
    origins: proof_only(Origins {}),
  }
}

// Opens the path that the walk is at, with the value that its visit gave.
internal fn Roller.add(edit self, path: [Segment<K>], take value: Value, short: [Size]) {
  spec arrival = Arrival<K, Value> { path, value: some(old value), short }

  claim if (old self).expects(path) {
    @is_valid() and @is_along(path) and @depth() == path.size + 1
  }

  claim identical(@root_key, old @root_key)
  claim identical(@history.arrivals, old @history.arrivals + [arrival])

  @origins = proof_only(Origins { at: @origins.at + [@history.arrivals.size] })
  @history = proof_only(@history.with_arrival(arrival))
  @open.push(Open { value, short: Set.of(short) })
}

// Passes over the path that the walk is at, which gave no value. These trees have nodes there, so
// they're short at its parent.
internal fn Roller.pass_over(edit self, path: [Segment<K>], trees: [Size]) {
  spec arrival = Arrival<K, Value> { path, value: none, short: trees }

  claim if (old self).expects(path) { @is_valid() and @is_ready_for(path) }
  claim identical(@root_key, old @root_key)
  claim identical(@history.arrivals, old @history.arrivals + [arrival])

  @history = proof_only(@history.with_arrival(arrival))
  if edit @open.last() is some(parent) { parent.short.extend(trees) }
}

// Closes the paths that the agenda has finished with, innermost first, and then moves it on.
internal fn Roller.advance<K: Key + Copy + Owned, Value, Final: Owned, Item, E>(
  edit self,
  edit agenda: Agenda<Segment<K>, Item>,
  close: fn(take Closing<K, Value, Final>) -> Choice<Final> fails E,
) -> Item? fails E {
  spec waiting = (old agenda).waiting()
  spec is_in_step = (old self).is_valid()
    and (old self).is_along(old agenda.path)
    and (old agenda).has_nothing_deeper((old self).depth())

  claim identical(@root_key, old @root_key) and identical(@history.arrivals, old @history.arrivals)
  claim if succeeds {
    if result is some(item) {
      identical(waiting, [Spot<Segment<K>, Item> { path: agenda.path, item }] + agenda.waiting())
    } else {
      waiting.is_empty()
    }
  }

  claim if succeeds and is_in_step {
    @is_valid()
      and agenda.has_nothing_deeper(@depth())
      and if result is none { @depth() == 0 } else { @is_ready_for(agenda.path) }
  }

  while @open.size > agenda.next_depth() {
    invariant if is_in_step {
      @is_valid() and @is_along(agenda.path) and @depth() >= agenda.next_depth()
    }

    @close_innermost(agenda.path[..@open.size - 1], close)
  }

  agenda.advance()
}

fn Roller.close_innermost<K: Key + Copy + Owned, Value, Final: Owned, E>(
  edit self,
  path: [Segment<K>],
  close: fn(take Closing<K, Value, Final>) -> Choice<Final> fails E,
) fails E {
  spec is_innermost =
    (old self).is_valid() and (old self).is_along(path) and (old self).depth() == path.size + 1

  claim identical(@root_key, old @root_key) and identical(@history.arrivals, old @history.arrivals)
  claim if succeeds and is_innermost { @is_valid() and @is_ready_for(path) }

  Open { value, children, short: short_set } = take @open.remove(@open.size - 1)
  short = in_rising_order(short_set)
  segment = last_segment(path, @root_key)
  closing = Closing { path, key: segment.key, value, children, short }
  spec given = closing
  choice = close(closing)
  spec chosen = choice
  child = Child<K, Final>.new(segment, choice, children)
  spec latest = @history.closing(@origins.at.last() else 0, given, chosen, child)
  proof if is_innermost { @history.closes_innermost(@origins.at, @root_key, latest) }
  @history = proof_only(@history.with_closing(latest))
  @origins = proof_only(Origins { at: @origins.at.first_items(path.size) })
  if edit @open.last() is some(parent) {
    parent.children.push(child)
    parent.short.extend(short)
  } else {
    @root = child
  }
}

fn in_rising_order(trees: Set<Size>) -> List<Size> {
  claim is_rising(result) and every tree: Size { result.has(tree) == trees.has(tree) }

  var rising = trees.keys()
  rising.sort()
  rising
}

// Returns the tree, or none if the roots are hidden or were never closed.
internal fn Roller.finish(take self) -> Tree<K, Final>? {
  claim if @is_valid() and @depth() == 0 {
    @history.is_complete(@root_key) and @history.gives(result)
  }

  (try take @root).into_tree()
}

// The children of a path that's folded or hidden are let go here.
fn Child.new(
  take segment: Segment<K>,
  take choice: Choice<Final>,
  take children: List<Child<K, Final>>,
) -> Child<K, Final> {
  claim identical(result.key, segment.key) and result.occurrence == segment.occurrence
  claim result.is_made_from(choice, children)

  Segment { key, occurrence } = take segment
  match take choice {
    :keep(value) => Child { key, occurrence, value, is_hidden: false, beneath: shown(children) }
    :fold(value) => Child { key, occurrence, value, is_hidden: false, beneath: [] }
    :hide(value) => Child { key, occurrence, value, is_hidden: true, beneath: [] }
  }
}

fn shown<K, Final>(take children: List<Child<K, Final>>) -> List<Tree<K, Final>> {
  claim identical(result, trees_for(children))

  var trees = List<Tree<K, Final>>()
  for child in take children { trees.push(child.into_tree() else continue) }

  trees
}

fn Child.into_tree(take self) -> Tree<K, Final>? {
  Child { key, occurrence, value, is_hidden, beneath } = take self
  if is_hidden { none } else { Tree { key, occurrence, value, children: beneath } }
}
