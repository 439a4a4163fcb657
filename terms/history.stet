// The terms in which claims state the rules for closing paths.
part of closings

// A path that the walk reached, and the value that it gave, if any. With a value, `short` has the
// trees that the walk went no further into there. Without one, it has all that have nodes there.
pub spec data Arrival<K, Value> { path: List<Segment<K>>, value: Value?, short: List<Size> }

// One call of `close`: what it was given, what it chose, and the child that was made of that.
pub spec data Closed<K, Value, Final> {
  path: List<Segment<K>>,
  key: K,
  value: Value,
  children: List<Child<K, Final>>,
  short: List<Size>,
  choice: Choice<Final>,
  child: Child<K, Final>,

  // How many arrivals came before this path's, and how many before this call.
  opened_at: Int,
  closed_at: Int,
}

pub spec data History<K, Value, Final> {
  arrivals: List<Arrival<K, Value>> = [],
  closed: List<Closed<K, Value, Final>> = [],
}

spec fn History.with_arrival(self, arrival: Arrival<K, Value>) -> History<K, Value, Final> {
  History<K, Value, Final> { ..self, arrivals: @arrivals + [arrival] }
}

spec fn History.with_closing(self, latest: Closed<K, Value, Final>) -> History<K, Value, Final> {
  History<K, Value, Final> { ..self, closed: @closed + [latest] }
}

// Describes a call of `close` that's made now.
spec fn History.closing(
  self,
  opened_at: Int,
  given: Closing<K, Value, Final>,
  choice: Choice<Final>,
  child: Child<K, Final>,
) -> Closed<K, Value, Final> {
  Closing { path, key, value, children, short } = given
  closed_at = @arrivals.size
  Closed<K, Value, Final> { path, key, value, children, short, choice, child, opened_at, closed_at }
}

// ## When paths are closed

// The walk only goes beneath a path that gave a value.
spec fn History.has_every_parent<K: Key, Value, Final>(self) -> Bool {
  every each in @arrivals {
    each.path.is_empty() or any parent in @arrivals {
      is_beneath(each.path, parent.path) and parent.value is not none
    }
  }
}

// Each closing has the path, key and value of an arrival.
spec fn History.closes_only_values<K: Key, Value, Final>(self, root_key: K) -> Bool {
  every each in @closed {
    0 <= each.opened_at < each.closed_at <= @arrivals.size
      and each.path == @arrivals[each.opened_at].path
      and identical(some(each.value), @arrivals[each.opened_at].value)
      and each.key == (each.path.last()?.key else root_key)
  }
}

spec fn History.closes_every_value(self) -> Bool {
  every at, arrival in @arrivals {
    arrival.value is none or any each in @closed { each.opened_at == at }
  }
}

// No path is closed twice, or before one of its children, and those of the same depth are closed in
// the order of their visits.
spec fn History.closes_in_order<K: Key, Value, Final>(self) -> Bool {
  every j, later in @closed {
    every i in 0..j {
      later.path != @closed[i].path
        and (@closed[i].opened_at < later.opened_at or later.path.size < @closed[i].path.size)
        and not is_beneath(later.path, @closed[i].path)
    }
  }
}

// Until a path is closed, the walk only reaches deeper ones.
spec fn History.closes_in_time(self) -> Bool {
  every each in @closed {
    every at, arrival in @arrivals {
      if each.opened_at < at < each.closed_at { arrival.path.size > each.path.size }
    }
  }
}

// ## What a closing is given

spec fn History.children_at<K: Key, Value, Final>(self, path: [Segment<K>]) -> [Child<K, Final>] {
  @closed.flat_map(each => if is_beneath(each.path, path) { [each.child] } else { [] })
}

spec fn is_rising(trees: [Size]) -> Bool {
  every at in 1..trees.size { trees[at - 1] < trees[at] }
}

pub spec fn History.is_short_at_a_child<K: Key, Value, Final>(
  self,
  path: [Segment<K>],
  tree: Size,
) -> Bool {
  any each in @closed { is_beneath(each.path, path) and each.short.has(tree) }
}

pub spec fn History.passes_over<K: Key, Value, Final>(
  self,
  path: [Segment<K>],
  tree: Size,
) -> Bool {
  any each in @arrivals {
    each.value is none and is_beneath(each.path, path) and each.short.has(tree)
  }
}

// The tree is short at an arrival's path.
spec fn History.is_short<K: Key, Value, Final>(self, at: Int, tree: Size) -> Bool {
  @arrivals.get(at) is some(arrival)
    and (arrival.short.has(tree)
      or @passes_over(arrival.path, tree)
      or @is_short_at_a_child(arrival.path, tree))
}

spec fn History.are_short<K: Key, Value, Final>(self, at: Int, trees: [Size]) -> Bool {
  every tree: Size { trees.has(tree) == @is_short(at, tree) }
}

spec fn History.hands_up_children<K: Key, Value, Final>(self) -> Bool {
  every each in @closed { identical(each.children, @children_at(each.path)) }
}

spec fn History.hands_up_short_trees<K: Key, Value, Final>(self) -> Bool {
  every each in @closed {
    is_rising(each.short) and @are_short(each.opened_at, each.short)
  }
}

// This is about the harm. Whatever a closing chose, its parent's comes later, and is given just one
// child with that key and occurrence, which has the final value.
pub spec fn History.hands_up_each_value_once<K: Key, Value, Final>(self) -> Bool {
  every i, each in @closed {
    each.path.is_empty() or any j, parent in @closed {
      i < j
        and is_beneath(each.path, parent.path)
        and identical(with_segment(parent.children, each.path[each.path.size - 1]), [each.child])
    }
  }
}

spec fn with_segment<K: Key, Final>(
  children: [Child<K, Final>],
  segment: Segment<K>,
) -> [Child<K, Final>] {
  children.filter(child => child.key == segment.key and child.occurrence == segment.occurrence)
}

// ## The combined tree

spec fn trees_for<K, Final>(children: [Child<K, Final>]) -> [Tree<K, Final>] {
  children.flat_map(child => {
    Child { key, occurrence, value, is_hidden, beneath } = child
    if is_hidden {
      []
    } else {
      [Tree<K, Final> { key, occurrence, value, children: beneath }]
    }
  })
}

spec fn Child.is_made_from(self, choice: Choice<Final>, children: [Child<K, Final>]) -> Bool {
  value = match choice {
    :keep(chosen) | :fold(chosen) | :hide(chosen) => chosen
  }

  identical(@value, value)
    and @is_hidden == (choice is :hide(_))
    and if choice is :keep(_) {
      identical(@beneath, trees_for(children))
    } else {
      @beneath.is_empty()
    }
}

spec fn Closed.honors_choice<K: Key, Value, Final>(self) -> Bool {
  @child.key == @key
    and @child.occurrence == (@path.last()?.occurrence else 0)
    and @child.is_made_from(@choice, @children)
}

// The tree is what the roots' closing made.
pub spec fn History.gives(self, tree: Tree<K, Final>?) -> Bool {
  last = @closed.last() else return tree is none
  last.path.is_empty() and identical(tree, trees_for([last.child]).first())
}

// ## All together

spec fn History.is_right_so_far<K: Key, Value, Final>(self, root_key: K) -> Bool {
  @closes_only_values(root_key)
    and @closes_in_order()
    and @closes_in_time()
    and @hands_up_children()
    and @hands_up_short_trees()
    and every each in @closed { each.honors_choice() }
}

pub spec fn History.is_complete<K: Key, Value, Final>(self, root_key: K) -> Bool {
  @is_right_so_far(root_key) and @has_every_parent() and @closes_every_value()
}
