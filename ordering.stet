// Merges several orders of the same siblings into one.
//
// The siblings are numbered from 0, in the order in which they were first seen. A row lists some of
// them, once each, in the order that one input has them.

import ./constraints { Constraints }
import ./impossible { impossible }
import ./knots { settle }
import ./orders { are_rows, is_complete, lets_earlier_win, place, respects }

// Returns an order of all `count` siblings that respects every row, if there is one. Where the rows
// leave a choice, sibling 0 comes as early as it can, then sibling 1, and so on.
fn common_order(count: Size, rows: [List<Size>]) -> List<Size>? {
  claim if result is some(order) { is_complete(order, count) and respects(order, rows) }
  claim if result is none {
    every order: List<Size> { not respects(order, rows) }
  }

  Constraints.of(count, rows).sort(sibling => sibling)
}

// Returns the rows' common order if they have one. If they clash, the earlier rows win.
pub fn merge(count: Size, rows: [List<Size>]) -> List<Size> {
  proved require are_rows(rows, count)
  claim is_complete(result, count)
  claim lets_earlier_win(result, rows)
  claim every order: List<Size> {
    if respects(order, rows) { respects(result, rows) }
  }

  common_order(count, rows)
    else common_order(count, settle(count, rows))
    else impossible("settled rows have no common order")
}

// Two siblings that a row has in this order, and that the rows before it put the other way round.
pub data Clash { row: Size, before: Size, after: Size }

// Finds the first row that can't be reconciled with those before it. `order` is what `merge` gave.
pub fn first_clash(rows: [List<Size>], order: [Size]) -> Clash? {
  index = try first_overruled(rows, order)
  row = rows[index]
  var kept = Constraints.of(order.size, rows[..index])
  fitted = kept.fit_in(row)
  for at in 1..fitted.size {
    if fitted[at] < fitted[at - 1] {
      return Clash { row: index, before: row[fitted[at]], after: row[fitted[at - 1]] }
    }
  }

  panic("a row that fits those before it isn't overruled")
}

// Finds the first row that `order` doesn't respect.
fn first_overruled(rows: [List<Size>], order: [Size]) -> Size? {
  claim if is_complete(order, order.size) { (result is none) == respects(order, rows) }

  var positions = List.filled(order.size, 0)
  for at, sibling in order {
    invariant if is_complete(order, order.size) {
      every each in order[..at] { positions[each] == place(order, each) }
    }

    positions[sibling] = at
  }

  for index, row in rows {
    for at in 1..row.size {
      if positions[row[at - 1]] >= positions[row[at]] { return index }
    }
  }

  none
}
