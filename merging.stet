// Merges several orders of the same siblings into one.
//
// The siblings are numbered from 0, in the order in which they were first seen. A row lists some of
// them, once each, in the order that one input has them.

import ./constraints { Constraints, forces_every_order, meets }
import ./impossible { impossible }
import ./knots { settle }
import ./terms/orders {
  are_rows, clash_somewhere, follows, follows_the_first_row, is_clash, is_complete,
  keeps_every_new_run, lets_earlier_win, place, places_are_indexes, respects, row_is_complete,
}

// Returns an order of all `count` siblings that respects every row, if there is one. Where the rows
// leave a choice, sibling 0 comes as early as it can, then sibling 1, and so on.
internal fn common_order(count: Size, rows: [List<Size>]) -> List<Size>? {
  claim if result is some(order) { is_complete(order, count) and respects(order, rows) }
  claim if result is some(order) { lets_earlier_win(order, rows) }
  claim if result is some(order) { keeps_every_new_run(order, rows) }
  claim if result is none { clash_somewhere(rows) }

  Constraints.of(count, rows).sort(sibling => sibling)
}

// Returns the rows' common order if they have one. If they clash, the earlier rows win, and each
// row's new siblings stay beside their neighbors.
internal fn merge(count: Size, rows: [List<Size>]) -> List<Size> {
  proved require are_rows(rows, count)
  claim is_complete(result, count)
  claim lets_earlier_win(result, rows), keeps_every_new_run(result, rows)

  // The first row has no earlier one to give way to.
  claim if rows.size > 0 { follows(result, rows[0]) } by { follows_the_first_row(result, rows) }

  claim every order: List<Size> {
    if respects(order, rows) { respects(result, rows) }
  }

  common_order(count, rows)
    else common_order(count, settle(count, rows))
    else impossible("settled rows have no common order")
}

// Two siblings that a row has in this order, and that the rows before it put the other way round.
pub data Clash { row: Size, before: Size, after: Size }

// Finds the first row that can't be reconciled with those before it. It settles nothing, since that
// can cost a sort for every row.
internal fn first_clash(count: Size, rows: [List<Size>]) -> Clash {
  proved require count <= Size.max_items(), are_rows(rows, count), clash_somewhere(rows)
  claim is_clash(rows, result.row, result.before, result.after)
  claim any order: List<Size> {
    is_complete(order, count) and respects(order, rows[..result.row])
  }

  index = count_compatible(count, rows)
  row = rows[index]
  kept = Constraints.of(count, rows[..index])
  fitted = kept.fit_whole_row(row)
  proof places_are_indexes(row)
  for at in 1..fitted.size {
    if fitted[at] < fitted[at - 1] {
      proof forces_every_order(kept.earlier, row[fitted[at - 1]], row[fitted[at]])
      return Clash { row: index, before: row[fitted[at]], after: row[fitted[at - 1]] }
    }
  }

  // The row fits as it is, so some order respects it and all before it.
  proof {
    prove every at in 0..fitted.size { fitted[at] >= at }
    prove every back in 1..fitted.size + 1 { fitted[fitted.size - back] <= fitted.size - back }
    prove every at in 0..fitted.size { fitted[at] == at } by {
      prove fitted[fitted.size - (fitted.size - at)] <= at
    }

    prove every rival: List<Size> {
      not (respects(rival, rows[..index]) and follows(rival, row))
    } by {
      prove not respects(rival, rows[..index + 1])
    }
  }

  impossible("a row that fits those before it clashed")
}

// Counts the rows before the first clash, by bisection.
fn count_compatible(count: Size, rows: [List<Size>]) -> Size {
  proved require count <= Size.max_items(), are_rows(rows, count), clash_somewhere(rows)
  claim result < rows.size
  claim any order: List<Size> {
    is_complete(order, count) and respects(order, rows[..result])
  }

  claim clash_somewhere(rows[..result + 1])

  var low = 0, high = rows.size
  spec var found = range_list(0, count).map(sibling => Size(sibling))
  proof row_is_complete(found, count)
  while high - low > 1 {
    // The first `low` rows have a common order, and the first `high` have none.
    invariant 0 <= low < high <= rows.size and clash_somewhere(rows[..high])

    // `found` is such an order.
    invariant is_complete(found, count) and respects(found, rows[..low])

    middle = low + (high - low) / 2
    if common_order(count, rows[..middle]) is some(order) {
      low = middle
      spec found = order
    } else {
      high = middle
    }
  }

  low
}
