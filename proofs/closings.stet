// What holds of a Roller between its calls.
part of closings

// In a bare `ProofOnly<List<Int>>`, each position would have to fit in 64 bits, and nothing limits
// how many arrivals a walk has. A spec type's Ints have no limit.
spec data Origins { at: List<Int> = [] }

pub spec fn Roller.depth(self) -> Int { @open.size }

// The open paths all lead toward this one.
pub spec fn Roller.is_along(self, path: [Segment<K>]) -> Bool {
  @origins.at.size <= path.size + 1 and every depth, at in @origins.at {
    0 <= at < @history.arrivals.size and @history.arrivals[at].path == path[..depth]
  }
}

// Just the path's ancestors are open.
pub spec fn Roller.is_ready_for(self, path: [Segment<K>]) -> Bool {
  @depth() == path.size and @is_along(path)
}

// The walk may arrive at this path next.
pub spec fn Roller.expects(self, path: [Segment<K>]) -> Bool {
  @is_valid() and @is_ready_for(path) and every each in @history.arrivals { each.path != path }
}

// Each arrival that has a value is either open or closed.
spec fn History.has_open<K: Key, Value, Final>(self, origins: [Int]) -> Bool {
  @arrivals.all_distinct(each => each.path)
    and (every depth, at in origins {
      0 <= at < @arrivals.size
        and @arrivals[at].path.size == depth
        and (every later in at + 1..@arrivals.size { @arrivals[later].path.size > depth })
        and every each in @closed { each.opened_at != at }
    })
    and every at, arrival in @arrivals {
      arrival.value is none or origins.has(at) or any each in @closed { each.opened_at == at }
    }
}

// This is `opaque` because it's large, and most steps only pass it along. Otherwise the proofs of
// `Roller.add` and `Roller.close_innermost` need longer searches.
pub spec fn Roller.is_valid(self) -> Bool {
  opaque

  @history.is_right_so_far(@root_key)
    and @history.has_open(@origins.at)
    and @open.size == @origins.at.size
    and (every depth, at in @origins.at {
      identical(some(@open[depth].value), @history.arrivals[at].value)
        and identical(@open[depth].children, @history.children_at(@history.arrivals[at].path))
        and every tree: Size { @open[depth].short.has(tree) == @history.is_short(at, tree) }
    })
    and @history.has_every_parent()
    and if @history.closed.last() is some(last) {
      @open.size > 0 or (last.path.is_empty() and identical(@root, some(last.child)))
    } else {
      @root is none
    }
}

proof fn History.closes_innermost<K: Key, Value, Final>(
  self,
  origins: [Int],
  root_key: K,
  latest: Closed<K, Value, Final>,
) {
  spec at = latest.opened_at
  spec after = @with_closing(latest)

  require @is_right_so_far(root_key), @has_open(origins), origins.last() == at
  require latest.path == @arrivals[at].path, identical(some(latest.value), @arrivals[at].value)
  require if origins.size > 1 {
    is_beneath(latest.path, @arrivals[origins[origins.size - 2]].path)
  }

  require latest.key == (latest.path.last()?.key else root_key), latest.closed_at == @arrivals.size
  require identical(latest.children, @children_at(latest.path))
  require is_rising(latest.short), @are_short(at, latest.short), latest.honors_choice()

  claim after.closes_only_values(root_key), after.closes_in_order(), after.closes_in_time()
  claim after.hands_up_children(), after.hands_up_short_trees(), after.is_right_so_far(root_key)
  claim after.has_open(origins[..origins.size - 1])

  prove every each in @closed {
    each.path != latest.path and not is_beneath(latest.path, each.path)
  }
}

// A closed path is among its parent's children once.
proof fn History.has_child_once<K: Key, Value, Final>(
  self,
  parent: [Segment<K>],
  segment: Segment<K>,
) {
  spec found = with_segment(@children_at(parent), segment)

  require @closed.all_distinct(each => each.path)
  require every each in @closed {
    if each.path.last() is some(last) {
      each.child.key == last.key and each.child.occurrence == last.occurrence
    }
  }

  decreases @closed.size

  claim every each in @closed {
    if each.path == parent + [segment] { identical(found, [each.child]) }
  }

  claim found.is_empty() or any each in @closed { each.path == parent + [segment] }

  if @closed.size > 0 {
    History<K, Value, Final> { closed: @closed[..@closed.size - 1] }.has_child_once(parent, segment)
  }
}

pub proof fn History.loses_no_value<K: Key, Value, Final>(self, root_key: K) {
  require @is_complete(root_key)
  claim @hands_up_each_value_once()

  prove every each in @closed {
    every parent in @closed {
      if is_beneath(each.path, parent.path) {
        identical(with_segment(parent.children, each.path[each.path.size - 1]), [each.child])
      }
    }
  } by {
    @has_child_once(parent.path, each.path[each.path.size - 1])
  }
}
