// Lemmas for the claims in constraints.stet.
part of constraints

// Counts the constraints that put a sibling before another.
spec fn mentions(earlier: [List<Size>], sibling: Size) -> Int {
  earlier.sum(siblings => siblings.count_of(sibling))
}

// Describes a sort that's under way. `placed` is the end of the order, backwards, and `unmet` is
// `earlier` without the constraints of the siblings that have been placed.
spec fn is_progress(earlier: [List<Size>], unmet: [List<Size>], placed: [Size]) -> Bool {
  unmet.size == earlier.size
    and (every later in 0..earlier.size {
      unmet[later] == if placed.has(later) { [] } else { earlier[later] }
    })
    and every later, siblings in earlier {
      every sibling in siblings {
        if placed.has(sibling) { place(placed, later) < place(placed, sibling) }
      }
    }
}

proof fn one_more_placed(earlier: [List<Size>], unmet: [List<Size>], placed: [Size], next: Size) {
  require is_progress(earlier, unmet, placed)
  require next < earlier.size, not placed.has(next), mentions(unmet, next) == 0
  claim is_progress(earlier, unmet.with_item_at(next, []), placed + [next])
  claim every sibling: Size {
    mentions(unmet.with_item_at(next, []), sibling)
      == mentions(unmet, sibling) - earlier[next].count_of(sibling)
  }

  claim every sibling: Size { mentions(unmet.with_item_at(next, []), sibling) >= 0 }
}

// If each sibling that isn't placed has to precede another such, they can't all have their way.
proof fn no_way_out(
  earlier: [List<Size>],
  unmet: [List<Size>],
  placed: [Size],
  order: [Size],
  sibling: Size,
) {
  require is_progress(earlier, unmet, placed)
  require every each in 0..earlier.size { placed.has(each) or mentions(unmet, each) != 0 }
  require sibling < earlier.size, not placed.has(sibling)
  decreases order.size - place(order, sibling)
  claim not meets(order, earlier)

  if meets(order, earlier) {
    if unmet.find_where(siblings => siblings.has(sibling)) is some(later) {
      no_way_out(earlier, unmet, placed, order, later)
    }
  }
}

proof fn when_none_is_free(earlier: [List<Size>], unmet: [List<Size>], placed: [Size]) {
  require is_progress(earlier, unmet, placed)
  require every siblings in earlier {
    every sibling in siblings { sibling < earlier.size }
  }

  require every sibling: Size {
    placed.count_of(sibling)
      == if sibling < earlier.size and mentions(unmet, sibling) == 0 { 1 } else { 0 }
  }

  claim if placed.size >= earlier.size {
    is_complete(placed.reversed(), earlier.size) and meets(placed.reversed(), earlier)
  }

  claim if placed.size < earlier.size {
    every order: List<Size> { not meets(order, earlier) }
  }

  if placed.size >= earlier.size {
    pigeonhole_in_range(placed, each => each, 0, earlier.size)
    prove is_complete(placed, earlier.size)
  } else if range_list(0, earlier.size).find_where(each => not placed.has(each)) is some(sibling) {
    prove every order: List<Size> { not meets(order, earlier) } by {
      no_way_out(earlier, unmet, placed, order, sibling)
    }
  } else {
    pigeonhole(range_list(0, earlier.size), each => each, placed)
  }
}
