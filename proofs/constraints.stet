// Lemmas for the claims in constraints.stet.
part of constraints

// Counts the constraints that put a sibling before another.
spec fn mentions(earlier: [List<Size>], sibling: Size) -> Int {
  earlier.sum(siblings => siblings.count_of(sibling))
}

// Describes a sort that's under way. `placed` is the end of the order, backwards, and `unmet` is
// `earlier` without the constraints of the siblings that have been placed.
spec fn is_progress(earlier: [List<Size>], unmet: [List<Size>], placed: [Size]) -> Bool {
  unmet.size == earlier.size
    and (every later in 0..earlier.size {
      unmet[later] == if placed.has(later) { [] } else { earlier[later] }
    })
    and every later, siblings in earlier {
      every sibling in siblings {
        if placed.has(sibling) { place(placed, later) < place(placed, sibling) }
      }
    }
}

proof fn one_more_placed(earlier: [List<Size>], unmet: [List<Size>], placed: [Size], next: Size) {
  require earlier.size <= Size.max_items()
  require is_progress(earlier, unmet, placed)
  require next < earlier.size, not placed.has(next), mentions(unmet, next) == 0
  claim is_progress(earlier, unmet.with_item_at(next, []), placed + [next])
  claim every sibling: Size {
    mentions(unmet.with_item_at(next, []), sibling)
      == mentions(unmet, sibling) - earlier[next].count_of(sibling)
  }

  claim every sibling: Size { mentions(unmet.with_item_at(next, []), sibling) >= 0 }
}

// If each sibling that isn't placed has to precede another such, they can't all have their way.
proof fn no_way_out(
  earlier: [List<Size>],
  unmet: [List<Size>],
  placed: [Size],
  order: [Size],
  sibling: Size,
) {
  require earlier.size <= Size.max_items()
  require is_progress(earlier, unmet, placed)
  require every each in 0..earlier.size { placed.has(each) or mentions(unmet, each) != 0 }
  require sibling < earlier.size, not placed.has(sibling)
  decreases order.size - place(order, sibling)
  claim not meets(order, earlier)

  if meets(order, earlier) {
    if unmet.find_where(siblings => siblings.has(sibling)) is some(later) {
      no_way_out(earlier, unmet, placed, order, later)
    }
  }
}

proof fn when_none_is_free(earlier: [List<Size>], unmet: [List<Size>], placed: [Size]) {
  require earlier.size <= Size.max_items()
  require is_progress(earlier, unmet, placed)
  require every siblings in earlier {
    every sibling in siblings { sibling < earlier.size }
  }

  require every sibling: Size {
    placed.count_of(sibling)
      == if sibling < earlier.size and mentions(unmet, sibling) == 0 { 1 } else { 0 }
  }

  claim if placed.size >= earlier.size {
    is_complete(placed.reversed(), earlier.size) and meets(placed.reversed(), earlier)
  }

  claim if placed.size < earlier.size {
    every order: List<Size> { not meets(order, earlier) }
  }

  if placed.size >= earlier.size {
    pigeonhole_in_range(placed, each => each, 0, earlier.size)
    prove is_complete(placed, earlier.size)
  } else if range_list(0, earlier.size).find_where(each => not placed.has(each)) is some(sibling) {
    prove every order: List<Size> { not meets(order, earlier) } by {
      no_way_out(earlier, unmet, placed, order, sibling)
    }
  } else {
    pigeonhole(range_list(0, earlier.size), each => each, placed)
  }
}

// These are the items of a heap that gives the highest rank first.
spec fn is_ranked(items: [Size], rank: fn(Size) -> Int) -> Bool {
  is_heap(items, (a, b) => rank(a) > rank(b))
}

// When each sibling was placed, all of higher rank had been placed too, or were still blocked.
spec fn is_placed_by_rank(earlier: [List<Size>], placed: [Size], rank: fn(Size) -> Int) -> Bool {
  every low in placed {
    every high: Size {
      if high < earlier.size
          and rank(high) > rank(low)
          and place(placed, low) < place(placed, high) {
        was_blocked(earlier, placed, high, place(placed, low))
      }
    }
  }
}

// The sibling has to precede one that isn't among the first `count` to be placed.
spec fn was_blocked(earlier: [List<Size>], placed: [Size], sibling: Size, count: Int) -> Bool {
  any later, siblings in earlier { siblings.has(sibling) and place(placed, later) >= count }
}

proof fn highest_is_placed(
  earlier: [List<Size>],
  unmet: [List<Size>],
  placed: [Size],
  next: Size,
  rank: fn(Size) -> Int,
) {
  require earlier.size <= Size.max_items()
  require is_progress(earlier, unmet, placed), is_placed_by_rank(earlier, placed, rank)
  require not placed.has(next)
  require every each: Size {
    if each < earlier.size and not placed.has(each) and mentions(unmet, each) == 0 {
      rank(each) <= rank(next)
    }
  }

  claim is_placed_by_rank(earlier, placed + [next], rank)
}

proof fn reversed_is_by_rank(earlier: [List<Size>], placed: [Size], rank: fn(Size) -> Int) {
  require is_complete(placed.reversed(), earlier.size), is_placed_by_rank(earlier, placed, rank)
  require earlier.size <= Size.max_items()
  claim is_by_rank(placed.reversed(), earlier, rank)

  complete_is_row(placed, earlier.size)
  complete_is_row(placed.reversed(), earlier.size)
}

// `fitted` has all of the row's indexes, in the order that `order` has their siblings.
spec fn is_sorted_by(order: [Size], row: [Size], fitted: [Size]) -> Bool {
  is_row(fitted, row.size) and is_complete(fitted, row.size) and every j in 0..fitted.size {
    every i in 0..j { place(order, row[fitted[i]]) < place(order, row[fitted[j]]) }
  }
}

proof fn picks_out_the_row(order: [Size], row: [Size], ranks: [Size], fitted: [Size]) {
  require ranks.size <= Size.max_items(), row.size <= Size.max_items()
  require is_complete(order, ranks.size), is_row(row, ranks.size)
  require every sibling in 0..ranks.size { ranks[sibling] == place(row, sibling) }
  require fitted == order.map(sibling => ranks[sibling]).filter(at => at < row.size)
  claim is_sorted_by(order, row, fitted)

  complete_is_row(order, ranks.size)
  ranked = order.map(sibling => ranks[sibling])
  prove every i, at in ranked {
    if at < row.size { place(order, row[at]) == i }
  }

  row_is_complete(fitted, row.size)
}

// If all from `high` up to `low` outrank `low`, each is held back by a later one of them.
proof fn held_in_a_chain(earlier: [List<Size>], order: [Size], row: [Size], high: Int, low: Int) {
  require earlier.size <= Size.max_items()
  require is_row(order, earlier.size), meets(order, earlier)
  require is_by_rank(order, earlier, sibling => place(row, sibling))
  require 0 <= high < low < order.size
  require every at in high..low { place(row, order[at]) > place(row, order[low]) }
  decreases low - high
  claim is_forced(earlier, order[high], order[low])

  prove every later, siblings in earlier {
    if siblings.has(order[high]) and place(order, later) <= low {
      is_forced(earlier, order[high], order[low])
    }
  } by {
    if place(order, later) < low {
      held_in_a_chain(earlier, order, row, place(order, later), low)
    }
  }
}

proof fn yields_only_by_force(earlier: [List<Size>], order: [Size], row: [Size], fitted: [Size]) {
  require earlier.size <= Size.max_items(), row.size <= Size.max_items()
  require is_complete(order, earlier.size), meets(order, earlier), is_row(row, earlier.size)
  require is_by_rank(order, earlier, sibling => place(row, sibling)),
    is_sorted_by(order, row, fitted)
  claim every at in 1..fitted.size {
    fitted[at - 1] < fitted[at] or is_forced(earlier, row[fitted[at - 1]], row[fitted[at]])
  }

  complete_is_row(order, earlier.size)
  complete_is_row(fitted, row.size)
  prove every at in 1..fitted.size {
    if fitted[at - 1] >= fitted[at] { is_forced(earlier, row[fitted[at - 1]], row[fitted[at]]) }
  } by {
    high = place(order, row[fitted[at - 1]])
    low = place(order, row[fitted[at]])
    prove every between in high + 1..low { place(row, order[between]) == row.size } by {
      if place(row, order[between]) < row.size {
        index = place(fitted, place(row, order[between]))
        prove index > at - 1
      }
    }

    held_in_a_chain(earlier, order, row, high, low)
  }
}

pub proof fn forces_every_order(earlier: [List<Size>], first: Size, second: Size) {
  require earlier.size <= Size.max_items()
  require first < earlier.size, second < earlier.size, is_forced(earlier, first, second)
  require every siblings in earlier {
    every sibling in siblings { sibling < earlier.size }
  }

  claim every order: List<Size> {
    if meets(order, earlier) { place(order, first) < place(order, second) }
  } by {
    layout = Layout { places: range_list(0, earlier.size).map(sibling => place(order, sibling)) }
    prove layout.meets(earlier)
  }
}
