// Lemmas for the claims in knots.stet.
part of knots

spec fn is_in_knot_order(row: [Size], knot_of: [Size]) -> Bool {
  every j in 0..row.size {
    every i in 0..j { (knot_of.get(row[i]) else 0) <= (knot_of.get(row[j]) else 0) }
  }
}

// The order has all of one knot before any of the next.
spec fn goes_by_knot(order: [Size], knot_of: [Size]) -> Bool {
  every a in 0..knot_of.size {
    every b in 0..knot_of.size {
      if knot_of[a] < knot_of[b] { place(order, a) < place(order, b) }
    }
  }
}

spec fn layout_of(members: [Size], order: [Size]) -> Layout {
  Layout { places: members.map(sibling => place(order, sibling)) }
}

// An order of all the siblings meets this knot's constraints.
spec fn Knot.allows(self, order: [Size]) -> Bool { layout_of(@members, order).meets(@kept.earlier) }

spec fn Knots.allow(self, order: [Size]) -> Bool {
  every knot in @all { knot.allows(order) }
}

// Its knot has no constraint that mentions the sibling.
spec fn Knots.is_free(self, sibling: Size) -> Bool {
  sibling < @knot_of.size
    and is_unconstrained(@all[@knot_of[sibling]].kept.earlier, @positions[sibling])
}

spec fn Knots.are_free(self, row: [Size], is_new: [Bool]) -> Bool {
  is_new.size == row.size and every at, sibling in row {
    if is_new[at] { @is_free(sibling) }
  }
}

// Only the row's siblings have lost their freedom.
spec fn only_binds(before: Knots, after: Knots, row: [Size]) -> Bool {
  every sibling: Size {
    if before.is_free(sibling) and not row.has(sibling) { after.is_free(sibling) }
  }
}

spec fn is_reordering(fitted: [Size], row: [Size]) -> Bool {
  fitted.size == row.size
    and fitted.all_distinct(sibling => sibling)
    and every sibling: Size { fitted.has(sibling) == row.has(sibling) }
}

// The order agrees with `fitted` about each two neighbors that are still in the row's order.
spec fn has_kept_pairs(order: [Size], fitted: [Size], row: [Size]) -> Bool {
  every at in 1..fitted.size {
    if place(row, fitted[at - 1]) < place(row, fitted[at]) {
      place(order, fitted[at - 1]) < place(order, fitted[at])
    }
  }
}

// The knots have gained just the order of `fitted`, which departs from the row only where they
// forced it to.
spec fn is_fitted_and_kept(before: Knots, after: Knots, row: [Size], fitted: [Size]) -> Bool {
  after.knot_of == before.knot_of
    and is_reordering(fitted, row)
    and (every order: List<Size> {
      if before.allow(order) and follows(order, fitted) { after.allow(order) }
    })
    and (every order: List<Size> {
      if after.allow(order) and goes_by_knot(order, before.knot_of) {
        before.allow(order) and follows(order, fitted)
      }
    })
    and every order: List<Size> {
      if before.allow(order) and has_kept_pairs(order, fitted, row) { follows(order, fitted) }
    }
}

// The knots' constraints, with the order of the knots, say the same as the rows settled so far.
spec fn say_the_same(knots: Knots, settled: [List<Size>]) -> Bool {
  (every order: List<Size> {
    if respects(order, settled) { knots.allow(order) }
  })
    and every order: List<Size> {
      if knots.allow(order) and goes_by_knot(order, knots.knot_of) { respects(order, settled) }
    }
}

// A settled row departs from its row only where the settled rows before it force that.
spec fn is_settled(fitted: [Size], row: [Size], earlier: [List<Size>]) -> Bool {
  is_reordering(fitted, row) and every order: List<Size> {
    if respects(order, earlier) and has_kept_pairs(order, fitted, row) { follows(order, fitted) }
  }
}

spec fn are_settled(settled: [List<Size>], rows: [List<Size>]) -> Bool {
  settled.size <= rows.size
    and every at, fitted in settled { is_settled(fitted, rows[at], settled[..at]) }
}

proof fn reorders(row: [Size], indexes: [Size]) {
  require row.size <= Size.max_items(),
    row.all_distinct(sibling => sibling),
    is_complete(indexes, row.size),
    is_row(indexes, row.size)
  claim is_reordering(indexes.map(at => row[at]), row)
}

// What an order has to do to follow two fitted parts of a row, one after the other.
proof fn joined_parts(order: [Size], head: [Size], tail: [Size], fitted: [Size], stretch: [Size]) {
  require is_reordering(fitted, head), is_reordering(stretch, tail), stretch.size > 0
  require every sibling in tail { not head.has(sibling) }

  spec is_joined =
    fitted.size == 0 or place(order, fitted[fitted.size - 1]) < place(order, stretch[0])
  claim follows(order, fitted + stretch)
    == (follows(order, fitted) and follows(order, stretch) and is_joined)
  claim if has_kept_pairs(order, fitted + stretch, head + tail) {
    has_kept_pairs(order, fitted, head) and has_kept_pairs(order, stretch, tail) and is_joined
  }

  prove every at, sibling in fitted {
    (fitted + stretch)[at] == sibling
      and place(head + tail, sibling) == place(head, sibling)
      and place(head, sibling) < head.size
  }

  prove every at, sibling in stretch {
    (fitted + stretch)[fitted.size + at] == sibling
      and place(head + tail, sibling) == head.size + place(tail, sibling)
  }
}

proof fn keeps_runs_by_index(row: [Size], indexes: [Size], is_new: [Bool]) {
  require row.size <= Size.max_items(), row.all_distinct(sibling => sibling)
  require is_complete(indexes, row.size), is_new.size == row.size
  require keeps_new_runs(indexes, indexes_of(is_new), is_new)
  claim keeps_new_runs(indexes.map(at => row[at]), row, is_new)

  fitted = indexes.map(at => row[at])
  keep_runs_alike(indexes, indexes_of(is_new), fitted, row, is_new)
}

// New siblings that stand together can be in two fitted parts of a row, which keep their order.
proof fn new_runs_when_joined(row: [Size], is_new: [Bool], first: [Size], second: [Size]) {
  spec (middle, size) = (first.size, first.size + second.size)

  require size <= row.size, is_new.size == row.size, row.all_distinct(sibling => sibling)
  require is_reordering(first, row[..middle]), is_reordering(second, row[middle..size])
  require keeps_new_runs(first, row[..middle], is_new[..middle])
  require keeps_new_runs(second, row[middle..size], is_new[middle..size])

  claim keeps_new_runs(first + second, row[..size], is_new[..size])

  both = first + second
  places_when_joined(first, second)

  prove every end in 1..size {
    every start in 0..end {
      if is_new_run(is_new[..size], start, end) {
        place(both, row[end - 1]) < place(both, row[end])
          or (start > 0 and place(both, row[end]) < place(both, row[start - 1]))
      }
    }
  } by {
    if end > middle {
      prove is_new_run(is_new[middle..size], max(start - middle, 0), end - middle)
    }
  }
}

proof fn one_more_stretch(
  first: Knots,
  before: Knots,
  after: Knots,
  row: [Size],
  fitted: [Size],
  stretch: [Size],
  end: Int,
) {
  require is_row(row, first.knot_of.size),
    is_in_knot_order(row, first.knot_of),
    fitted.size < end <= row.size
  require is_fitted_and_kept(first, before, row[..fitted.size], fitted)
  require is_fitted_and_kept(before, after, row[fitted.size..end], stretch)
  require fitted.size == 0 or first.knot_of[row[fitted.size - 1]] < first.knot_of[row[fitted.size]]
  claim is_fitted_and_kept(first, after, row[..end], fitted + stretch)

  head = row[..fitted.size]
  tail = row[fitted.size..end]
  prove row[..end] == head + tail
  prove every sibling in tail { not head.has(sibling) }
  prove is_reordering(fitted + stretch, head + tail)
  if fitted.size > 0 {
    prove head.has(fitted[fitted.size - 1]) and tail.has(stretch[0])
    prove first.knot_of[fitted[fitted.size - 1]] < first.knot_of[stretch[0]]
  }

  prove every order: List<Size> {
    if first.allow(order) and follows(order, fitted + stretch) { after.allow(order) }
  } by {
    joined_parts(order, head, tail, fitted, stretch)
  }

  prove every order: List<Size> {
    if first.allow(order) and has_kept_pairs(order, fitted + stretch, head + tail) {
      follows(order, fitted + stretch)
    }
  }
}

proof fn one_more_row(
  before: Knots,
  after: Knots,
  settled: [List<Size>],
  rows: [List<Size>],
  fitted: [Size],
) {
  require settled.size < rows.size, is_row(rows[settled.size], before.knot_of.size)
  require are_settled(settled, rows), say_the_same(before, settled)
  require is_fitted_and_kept(before, after, rows[settled.size], fitted)
  claim is_row(fitted, before.knot_of.size)
  claim are_settled(settled + [fitted], rows), say_the_same(after, settled + [fitted])

  prove is_settled(fitted, rows[settled.size], settled)
}

// The order has just the members of the first `count` knots, knot by knot, as each allows.
spec fn lines_up(order: [Size], knots: Knots, count: Int) -> Bool {
  is_row(order, knots.knot_of.size)
    and (every sibling, number in knots.knot_of {
      (place(order, sibling) < order.size) == (number < count)
    })
    and (every number, knot in knots.all {
      if number < count { knot.allows(order) }
    })
    and every a in 0..knots.knot_of.size {
      every b in 0..knots.knot_of.size {
        if knots.knot_of[a] < knots.knot_of[b] < count { place(order, a) < place(order, b) }
      }
    }
}

spec fn can_line_up(knots: Knots, count: Int) -> Bool {
  any order: List<Size> { lines_up(order, knots, count) }
}

proof fn one_more_knot(knots: Knots, count: Int, order: [Size], positions: [Size]) {
  require 0 <= count < knots.all.size, lines_up(order, knots, count)
  require is_complete(positions, knots.all[count].kept.earlier.size),
    meets(positions, knots.all[count].kept.earlier)
  claim can_line_up(knots, count + 1)

  knot = knots.all[count]
  complete_is_row(positions, knot.kept.earlier.size)
  added = positions.map(at => knot.members[at])
  longer = order + added

  prove every sibling, number in knots.knot_of {
    place(longer, sibling)
      == if number < count {
        place(order, sibling)
      } else if number == count {
        order.size + place(positions, knots.positions[sibling])
      } else {
        longer.size
      }
  }

  pigeonhole_in_range(longer, sibling => sibling, 0, knots.knot_of.size)
  prove knot.allows(longer)
  prove every number in 0..count { knots.all[number].allows(longer) }
}

proof fn line_up(knots: Knots, count: Int) {
  require 0 <= count <= knots.all.size
  decreases count
  claim can_line_up(knots, count)

  if count == 0 {
    prove lines_up([], knots, 0)
  } else {
    line_up(knots, count - 1)
    earlier = knots.all[count - 1].kept.earlier
    prove every order: List<Size> {
      if lines_up(order, knots, count - 1) { can_line_up(knots, count) }
    } by {
      prove every positions: List<Size> {
        if is_complete(positions, earlier.size) and meets(positions, earlier) {
          can_line_up(knots, count)
        }
      } by {
        one_more_knot(knots, count - 1, order, positions)
      }
    }
  }
}

proof fn have_an_order(knots: Knots) {
  claim any order: List<Size> { knots.allow(order) and goes_by_knot(order, knots.knot_of) }

  line_up(knots, knots.all.size)
}

proof fn has_them_too(rival: [Size], order: [Size], fitted: [Size], row: [Size]) {
  require is_reordering(fitted, row), follows(order, fitted), keeps_as_much(rival, order, row)
  claim has_kept_pairs(rival, fitted, row)

  prove every sibling in fitted {
    place(row, sibling) < row.size and row[place(row, sibling)] == sibling
  }
}

proof fn keep_the_same(order: [Size], rival: [Size], fitted: [Size], row: [Size]) {
  require is_reordering(fitted, row), follows(order, fitted), follows(rival, fitted)
  claim keeps_as_much(order, rival, row)

  follows_every_pair(order, fitted)
  follows_every_pair(rival, fitted)
  prove every sibling in row {
    place(fitted, sibling) < fitted.size and fitted[place(fitted, sibling)] == sibling
  }
}

// A rival that keeps as much of the first rows as their settled order does is forced into the rest.
proof fn rival_follows(
  rival: List<Size>,
  order: [Size],
  settled: [List<Size>],
  rows: [List<Size>],
  size: Int,
) {
  require rival.size <= Size.max_items()
  require 0 <= size <= settled.size, are_settled(settled, rows), respects(order, settled)
  require every at in 0..size { keeps_as_much(rival, order, rows[at]) }
  decreases size
  claim respects(rival, settled[..size])

  if size > 0 {
    rival_follows(rival, order, settled, rows, size - 1)
    has_them_too(rival, order, settled[size - 1], rows[size - 1])
  }
}

proof fn earlier_rows_win(order: [Size], settled: [List<Size>], rows: [List<Size>]) {
  require settled.size == rows.size, are_settled(settled, rows), respects(order, settled)
  claim lets_earlier_win(order, rows)

  prove every size in 0..=rows.size {
    every rival: List<Size> {
      if (every at in 0..size { keeps_as_much(rival, order, rows[at]) }) {
        every at in 0..size { keeps_as_much(order, rival, rows[at]) }
      }
    }
  } by {
    rival_follows(rival, order, settled, rows, size)
    prove every at in 0..size { keeps_as_much(order, rival, rows[at]) } by {
      keep_the_same(order, rival, settled[at], rows[at])
    }
  }
}
