// Merges several orders of the same siblings into one.
//
// The siblings are numbered from 0, in the order in which they were first seen. A row lists some of
// them, once each, in the order that one input has them.

import ./constraints { Constraints, forces_every_order, meets, places_in }
import ./impossible { impossible }
import ./knots { settle }
import ./orders {
  are_rows, complete_is_row, follows, follows_the_first_row, is_clash, is_complete,
  lets_earlier_win, place, places_are_indexes, respects, respects_until_a_clash,
}

// Returns an order of all `count` siblings that respects every row, if there is one. Where the rows
// leave a choice, sibling 0 comes as early as it can, then sibling 1, and so on.
fn common_order(count: Size, rows: [List<Size>]) -> List<Size>? {
  claim if result is some(order) { is_complete(order, count) and respects(order, rows) }
  claim if result is none {
    every order: List<Size> { not respects(order, rows) }
  }

  Constraints.of(count, rows).sort(sibling => sibling)
}

// Returns the rows' common order if they have one. If they clash, the earlier rows win.
internal fn merge(count: Size, rows: [List<Size>]) -> List<Size> {
  proved require are_rows(rows, count)
  claim is_complete(result, count)
  claim lets_earlier_win(result, rows)
  claim if rows.size > 0 { follows(result, rows[0]) } by { follows_the_first_row(result, rows) }
  claim every order: List<Size> {
    if respects(order, rows) { respects(result, rows) }
  }

  common_order(count, rows)
    else common_order(count, settle(count, rows))
    else impossible("settled rows have no common order")
}

// Two siblings that a row has in this order, and that the rows before it put the other way round.
pub data Clash { row: Size, before: Size, after: Size }

// Finds the first row that can't be reconciled with those before it. `order` is what `merge` gave.
internal fn first_clash(rows: [List<Size>], order: [Size]) -> Clash? {
  proved require are_rows(rows, order.size),
    is_complete(order, order.size),
    lets_earlier_win(order, rows)
  claim (result is none) == respects(order, rows)
  claim if result is some(clash) {
    is_clash(rows, clash.row, clash.before, clash.after) and respects(order, rows[..clash.row])
  }

  index = try first_overruled(rows, order)
  row = rows[index]
  kept = Constraints.of(order.size, rows[..index])
  fitted = kept.fit(row)
  proof places_are_indexes(row)
  for at in 1..fitted.size {
    if fitted[at] < fitted[at - 1] {
      proof forces_every_order(kept.earlier, row[fitted[at - 1]], row[fitted[at]])
      return Clash { row: index, before: row[fitted[at]], after: row[fitted[at - 1]] }
    }
  }

  // The row fits as it is, so some order respects it and all before it, and `order` would too.
  proof {
    prove every at in 0..fitted.size { fitted[at] >= at }
    prove every back in 1..fitted.size + 1 { fitted[fitted.size - back] <= fitted.size - back }
    prove every at in 0..fitted.size { fitted[at] == at } by {
      prove fitted[fitted.size - (fitted.size - at)] <= at
    }

    prove every rival: List<Size> {
      not (respects(rival, rows[..index]) and follows(rival, row))
    } by {
      respects_until_a_clash(order, rows, index + 1, rival)
    }
  }

  impossible("a row that fits those before it was overruled")
}

// Finds the first row that `order` doesn't respect.
fn first_overruled(rows: [List<Size>], order: [Size]) -> Size? {
  proved require are_rows(rows, order.size), is_complete(order, order.size)
  claim if result is some(index) {
    index < rows.size and respects(order, rows[..index]) and not follows(order, rows[index])
  } else {
    respects(order, rows)
  }

  places = places_in(order, order.size)
  for index, row in rows {
    for at in 1..row.size {
      if places[row[at - 1]] >= places[row[at]] { return index }
    }
  }

  none
}
