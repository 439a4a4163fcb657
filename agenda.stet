// Keeps track of where a depth-first walk is, and what it has yet to visit.

import ./pairing { Labeled }

// An item, and the labels that lead to it from the root.
pub spec data Spot<Label, Item> { path: List<Label>, item: Item }

// The path of the parent. For the root, it's the root's own.
pub spec fn parent_of<Label: Exact>(path: [Label]) -> [Label] { path[..max(path.size - 1, 0)] }

pub spec fn is_beneath<Label: Key>(path: [Label], parent: [Label]) -> Bool {
  path.size > 0 and parent_of(path) == parent
}

// `path` leads to a child of `other`, or of one of its ancestors.
pub spec fn hangs_from<Label: Exact>(path: [Label], other: [Label]) -> Bool {
  0 < path.size <= other.size + 1 and identical(parent_of(path), other[..path.size - 1])
}

pub spec fn spots_under<Label, Item>(
  path: [Label],
  children: [Labeled<Label, Item>],
) -> [Spot<Label, Item>] {
  children.map(child => Spot<Label, Item> { path: path + [child.label], item: child.item })
}

// A stack in spot of recursion lets trees be of any depth.
pub type Agenda<Label, Item> {
  // Where the walk is. It starts at the root, whose path is empty.
  pub readonly path: List<Label>,

  // The next to visit is last.
  pending: List<Pending<Label, Item>>,
}
  claim every each in @pending { each.depth <= @path.size }
  claim every j in 0..@pending.size {
    every i in 0..j { @pending[i].depth <= @pending[j].depth }
  }

// A child of whatever the first `depth` labels of the current path lead to.
type Pending<Label, Item> { depth: Size, label: Label, item: Item }

// What's left to visit, in order.
pub spec fn Agenda.waiting(self) -> [Spot<Label, Item>] {
  @pending.reversed().map(each => Spot<Label, Item> {
    path: @path.first_items(each.depth) + [each.label],
    item: each.item,
  })
}

pub spec fn Agenda.has_nothing_deeper(self, depth: Int) -> Bool {
  every spot in @waiting() { spot.path.size <= depth }
}

pub proof fn Agenda.waits_along_its_path(self) {
  claim every spot in @waiting() { hangs_from(spot.path, @path) }
}

pub fn Agenda.new() -> Agenda<Label, Item> {
  claim result.path.is_empty() and result.waiting().is_empty()

  Agenda { path: [], pending: [] }
}

// Adds children of the current path, to be visited before anything else.
pub fn Agenda.add(edit self, take children: List<Labeled<Label, Item>>) {
  claim identical(@path, old @path)
  claim identical(@waiting(), spots_under(@path, children) + (old self).waiting())

  while children.pop() is some(child) {
    // The last child moves to the front of what's waiting, so their order is kept.
    invariant identical(
      spots_under(@path, children) + @waiting(),
      spots_under(@path, old children) + (old self).waiting(),
    )

    Labeled { label, item } = take child
    @pending.push(Pending { depth: @path.size, label, item })
  }
}

// The size of the next spot's path, or 0 if there's none. That many of the spots on the current
// path, from the root down, still have something waiting beneath them.
pub fn Agenda.next_depth(self) -> Size {
  claim result == (@waiting().first()?.path.size else 0)

  if @pending.last() is some(next) { next.depth + 1 } else { 0 }
}

// Moves on to the next spot, and returns its item.
pub fn Agenda.advance(edit self) -> Item? {
  spec before = (old self).waiting()

  claim (result is none) == before.is_empty()
  claim if result is some(item) {
    identical(before, [Spot<Label, Item> { path: @path, item }] + @waiting())
  }

  claim @has_nothing_deeper(@path.size)

  Pending { depth, label, item } = take try @pending.pop()
  @path.truncate(depth)
  @path.push(label)
  item
}
