// Closes the paths of a rolling walk, and builds the combined tree from their final values.

import ./agenda { Agenda }
import ./combined { Tree }
import ./paths { Segment, last_segment }

// What's known of a path once all that's beneath it has been closed.
pub data Closing<K, Value, Final> {
  // The path and key that its visit had, and the value that the visit gave.
  path: [Segment<K>],
  key: K,
  value: Value,

  // Each child that was closed, even if it was hidden, in the order of their visits.
  children: [Child<K, Final>],

  // The trees that may have nodes beneath this path that no final value accounts for, in rising
  // order, once each.
  short: [Size],
}

// A closed path, as its parent's closing sees it.
pub type Child<K, Final> {
  pub readonly key: K,
  pub readonly occurrence: Size,
  pub readonly value: Final,
  pub readonly is_hidden: Bool,

  // What the combined tree is to have beneath it.
  beneath: List<Tree<K, Final>>,
}

// A path's final value, and what the combined tree has there. The parent's closing is given the
// value in all three cases.
pub type Choice<Final> =
  | keep(Final)  // The value, with the children that weren't hidden.
  | fold(Final)  // The value, and nothing beneath it.
  | hide(Final)  // Neither this path nor anything beneath it.

// Takes a walk's values depth first. It doesn't recurse, so a tree can be of any depth.
pub type Roller<K, Value, Final> {
  root_key: K,

  // The paths that have a value and aren't closed yet, from the roots down.
  open: List<Open<K, Value, Final>>,

  // The roots, once they're closed.
  root: Child<K, Final>?,
}

type Open<K, Value, Final> {
  value: Value,
  children: List<Child<K, Final>> = [],

  // This is in any order, and has repeats, until the path is closed. Keeping it sorted would cost a
  // step for each short tree at each child, which is too slow with thousands of both.
  short: List<Size>,
}

pub fn Roller.new(take root_key: K) -> Roller<K, Value, Final> {
  Roller { root_key, open: [], root: none }
}

// Opens the path that the walk is at, with the value that its visit gave.
internal fn Roller.add(edit self, take value: Value, take short: List<Size>) {
  @open.push(Open { value, short })
}

// Passes over the path that the walk is at, which gave no value. These trees have nodes there, so
// they're short at its parent.
internal fn Roller.pass_over(edit self, take trees: List<Size>) {
  if edit @open.last() is some(parent) { parent.short.append(trees) }
}

// Closes the paths that the agenda has finished with, innermost first, and then moves it on.
internal fn Roller.advance<K: Copy + Owned, Value, Final: Owned, Item, E>(
  edit self,
  edit agenda: Agenda<Segment<K>, Item>,
  close: fn(take Closing<K, Value, Final>) -> Choice<Final> fails E,
) -> Item? fails E {
  while @open.size > agenda.next_depth() { @close_innermost(agenda.path[..@open.size - 1], close) }
  agenda.advance()
}

fn Roller.close_innermost<K: Copy + Owned, Value, Final: Owned, E>(
  edit self,
  path: [Segment<K>],
  close: fn(take Closing<K, Value, Final>) -> Choice<Final> fails E,
) fails E {
  var innermost = @open.remove(@open.size - 1)
  innermost.short.sort()
  innermost.short.dedup()
  Open { value, children, short } = take innermost
  segment = last_segment(path, @root_key)
  choice = close(Closing { path, key: segment.key, value, children, short })
  child = Child<K, Final>.new(segment, choice, children)
  if edit @open.last() is some(parent) {
    parent.children.push(child)
    parent.short.append(short)
  } else {
    @root = child
  }
}

// Returns the tree, or none if the roots are hidden or were never closed.
pub fn Roller.finish(take self) -> Tree<K, Final>? { (try take @root).into_tree() }

// The children of a path that's folded or hidden are let go here.
fn Child.new(
  take segment: Segment<K>,
  take choice: Choice<Final>,
  take children: List<Child<K, Final>>,
) -> Child<K, Final> {
  Segment { key, occurrence } = take segment
  match take choice {
    :keep(value) => Child { key, occurrence, value, is_hidden: false, beneath: shown(children) }
    :fold(value) => Child { key, occurrence, value, is_hidden: false, beneath: [] }
    :hide(value) => Child { key, occurrence, value, is_hidden: true, beneath: [] }
  }
}

fn shown<K, Final>(take children: List<Child<K, Final>>) -> List<Tree<K, Final>> {
  var trees = List<Tree<K, Final>>()
  for child in take children { trees.push(child.into_tree() else continue) }
  trees
}

fn Child.into_tree(take self) -> Tree<K, Final>? {
  Child { key, occurrence, value, is_hidden, beneath } = take self
  if is_hidden { none } else { Tree { key, occurrence, value, children: beneath } }
}
