// Lemmas about the terms in orders.stet.
part of orders

pub proof fn places_are_indexes<T: Equal + Exact>(row: [T]) {
  require row.all_distinct(sibling => sibling)
  claim every at, sibling in row { place(row, sibling) == at }
}

pub proof fn complete_is_row(order: [Size], count: Size) {
  require is_complete(order, count)
  claim is_row(order, count)
  claim every sibling in 0..count {
    place(order, sibling) < count and order[place(order, sibling)] == sibling
  }

  claim every at, sibling in order { place(order, sibling) == at }
}

pub proof fn row_is_complete(row: [Size], count: Size) {
  require is_row(row, count), every sibling in 0..count { row.has(sibling) }
  claim is_complete(row, count)

  pigeonhole_in_range(row, sibling => sibling, 0, count)
  pigeonhole(range_list(0, count), sibling => sibling, row)
}

pub proof fn follows_every_pair<T: Equal + Exact>(order: [T], row: [T]) {
  require follows(order, row)
  claim every j in 0..row.size {
    every i in 0..j { place(order, row[i]) < place(order, row[j]) }
  }
}

pub proof fn places_when_joined(first: [Size], second: [Size]) {
  claim every sibling: Size {
    place(first + second, sibling)
      == if first.has(sibling) {
        place(first, sibling)
      } else {
        first.size + place(second, sibling)
      }
  }
}

// If the first rows are compatible, they're all respected, whatever the later ones say.
pub proof fn respects_until_a_clash<T: Equal>(
  order: [T],
  rows: [List<T>],
  size: Int,
  rival: List<T>,
) {
  require lets_earlier_win(order, rows), 0 <= size <= rows.size, rival.size <= Size.max_items()
  claim if respects(rival, rows[..size]) { respects(order, rows[..size]) }

  if respects(rival, rows[..size]) {
    prove every at in 0..size { keeps_as_much(rival, order, rows[at]) } by {
      follows_every_pair(rival, rows[at])
    }

    prove every at in 0..size { keeps_as_much(order, rival, rows[at]) }
    prove every at in 0..size { follows(order, rows[at]) } by { prove follows(rival, rows[at]) }
  }
}

// The first row always has its way.
pub proof fn follows_the_first_row<T: Equal>(order: [T], rows: [List<T>]) {
  require lets_earlier_win(order, rows), rows.size > 0
  require rows[0].all_distinct(sibling => sibling), rows[0].size <= Size.max_items()
  claim follows(order, rows[0])

  respects_until_a_clash(order, rows, 1, rows[0])
}

// Whether runs are kept depends only on how the row's own siblings compare.
pub proof fn keep_runs_alike<T: Equal>(
  order: [Size],
  row: [Size],
  other: [T],
  other_row: [T],
  is_new: [Bool],
) {
  require agree_on(order, row, other, other_row)
  claim keeps_new_runs(order, row, is_new) == keeps_new_runs(other, other_row, is_new)
}

// An order that follows a reordered row keeps the runs that it does.
pub proof fn keeps_its_runs(order: [Size], fitted: [Size], row: [Size], is_new: [Bool]) {
  require every sibling in row { fitted.has(sibling) }
  require keeps_new_runs(fitted, row, is_new), follows(order, fitted)
  claim keeps_new_runs(order, row, is_new)

  follows_every_pair(order, fitted)
  prove every sibling in row {
    place(fitted, sibling) < fitted.size and fitted[place(fitted, sibling)] == sibling
  }
}

// The rule for a whole run holds for its tail too, which may have a new sibling before it.
proof fn run_precedes<T: Equal>(order: [T], row: [T], is_new: [Bool], start: Int, end: Int) {
  require keeps_new_runs(order, row, is_new), 0 <= start < end < row.size, not is_new[end]
  require every at in start..end { is_new[at] }
  require start == 0 or place(order, row[start - 1]) < place(order, row[end])
  decreases start
  claim place(order, row[end - 1]) < place(order, row[end])

  if start > 0 and is_new[start - 1] { run_precedes(order, row, is_new, start - 1, end) }
}

pub proof fn none_is_torn_away<T: Equal>(order: [T], rows: [List<T>]) {
  require keeps_every_new_run(order, rows)
  claim tears_none_away(order, rows)

  prove every index, row in rows {
    every at in 1..row.size - 1 {
      if newness(rows, index)[at] and place(order, row[at - 1]) < place(order, row[at + 1]) {
        place(order, row[at - 1]) < place(order, row[at]) < place(order, row[at + 1])
      }
    }
  } by {
    is_new = newness(rows, index)
    if not is_new[at + 1] { run_precedes(order, row, is_new, at, at + 1) }
  }
}
