// Lemmas for the claims in newcomers.stet.
part of constraints

// It lists the indexes that aren't new, once each.
spec fn lists_the_known(known: [Size], is_new: [Bool]) -> Bool {
  is_row(known, is_new.size) and every at: Size {
    if at < is_new.size { known.has(at) == not is_new[at] }
  }
}

// Where the new siblings just before `end` begin.
spec fn start_of_run(is_new: [Bool], end: Int) -> Int {
  decreases end
  claim if 0 <= end <= is_new.size {
    0 <= result <= end
      and (result == 0 or not is_new[result - 1])
      and every at in result..end { is_new[at] }
  }

  if 0 < end <= is_new.size and is_new[end - 1] { start_of_run(is_new, end - 1) } else { end }
}

// `index` is in the run just before `end`, and that run's neighbors are in order.
spec fn is_held_by(index: Int, end: Size, known: [Size], is_new: [Bool]) -> Bool {
  start = start_of_run(is_new, end)
  start <= index < end and (start <= 0 or place(known, Size(start - 1)) <= place(known, end))
}

// The first `count` known indexes each come after the one before, and after the run that they hold.
spec fn are_linked(earlier: [List<Size>], known: [Size], is_new: [Bool], count: Int) -> Bool {
  earlier.size == is_new.size and every later: Size {
    every index: Size {
      if later < earlier.size {
        earlier[later].has(index)
          == (place(known, later) < count
            and (place(known, index) + 1 == place(known, later)
              or is_held_by(index, later, known, is_new)))
      }
    }
  }
}

// The order goes back in the row only between two indexes that are neighbors in `known`.
spec fn only_goes_back_with(order: [Size], known: [Size]) -> Bool {
  every at in 1..order.size {
    order[at - 1] < order[at]
      or place(known, order[at - 1]) + 1 == place(known, order[at]) < known.size
  }
}

// The links can be met by putting all the new indexes first.
proof fn links_have_no_circle(earlier: [List<Size>], known: [Size], is_new: [Bool]) {
  require is_new.size <= Size.max_items()
  require lists_the_known(known, is_new), are_linked(earlier, known, is_new, known.size)
  claim can_be_met(earlier)

  new = indexes_of(is_new).filter(at => is_new[at])
  order = new + known
  places_when_joined(new, known)
  prove is_row(order, is_new.size)
  row_is_complete(order, is_new.size)
  prove meets(order, earlier)
}

proof fn keeps_the_known(order: [Size], earlier: [List<Size>], known: [Size], is_new: [Bool]) {
  require is_new.size <= Size.max_items()
  require lists_the_known(known, is_new), are_linked(earlier, known, is_new, known.size)
  require is_complete(order, is_new.size), meets(order, earlier)
  require is_by_rank(order, earlier, index => index)
  claim is_row(order, is_new.size), follows(order, known), only_goes_back_with(order, known)

  complete_is_row(order, is_new.size)
  prove every at in 1..known.size { earlier[known[at]].has(known[at - 1]) }
  prove every at in 1..order.size {
    order[at - 1] < order[at] or earlier[order[at]].has(order[at - 1])
  } by {
    prove order[at - 1] < order[at] or is_held_before(order, earlier, order[at - 1], order[at])
  }
}

proof fn keeps_the_runs(order: [Size], earlier: [List<Size>], known: [Size], is_new: [Bool]) {
  require is_new.size <= Size.max_items()
  require lists_the_known(known, is_new), are_linked(earlier, known, is_new, known.size)
  require is_complete(order, is_new.size), meets(order, earlier), follows(order, known)
  require is_by_rank(order, earlier, index => index)
  claim keeps_new_runs(order, indexes_of(is_new), is_new)

  complete_is_row(order, is_new.size)
  follows_every_pair(order, known)
  prove every at in 1..is_new.size {
    if is_new[at] { place(order, Size(at - 1)) < place(order, Size(at)) }
  } by {
    // Whatever could hold a new index back comes after the one before it too.
    prove every later, indexes in earlier {
      if indexes.has(Size(at)) { place(order, Size(at - 1)) < place(order, Size(later)) }
    } by {
      if is_new[at - 1] { prove earlier[later].has(Size(at - 1)) }
    }
  }

  prove every end in 1..is_new.size {
    every start in 0..end {
      if is_new_run(is_new, start, end) {
        place(order, Size(end - 1)) < place(order, Size(end))
          or (start > 0 and place(order, Size(end)) < place(order, Size(start - 1)))
      }
    }
  } by {
    if is_held_by(end - 1, end, known, is_new) { prove earlier[end].has(Size(end - 1)) }
  }
}

// Some order meets the constraints and follows the row.
spec fn has_room_for(earlier: [List<Size>], row: [Size]) -> Bool {
  any order: List<Size> {
    is_complete(order, earlier.size) and meets(order, earlier) and follows(order, row)
  }
}

// The order follows the row, apart from the new siblings that aren't among its first `count`.
spec fn follows_so_far(order: [Size], row: [Size], is_new: [Bool], count: Int) -> Bool {
  is_new.size == row.size and every j in 0..row.size {
    every i in 0..j {
      if (i < count or not is_new[i]) and (j < count or not is_new[j]) {
        place(order, row[i]) < place(order, row[j])
      }
    }
  }
}

// Puts a sibling directly after the first `count` of an order, and leaves the rest as they are.
spec fn moved(order: [Size], sibling: Size, count: Int) -> [Size] {
  from = place(order, sibling)
  if not (0 <= count <= order.size and from < order.size) { return order }
  if count <= from {
    order[..count] + [sibling] + order[count..from] + order[from + 1..]
  } else {
    order[..from] + order[from + 1..count] + [sibling] + order[count..]
  }
}

proof fn moves_just_one(order: [Size], sibling: Size, count: Int) {
  require order.size <= Size.max_items(), is_complete(order, order.size), sibling < order.size
  require 0 <= count <= order.size

  spec after = moved(order, sibling, count)
  claim is_complete(after, order.size)
  claim every a in order {
    every b in order {
      if a != sibling and b != sibling and place(order, a) < place(order, b) {
        place(after, a) < place(after, b)
      }
    }
  }

  claim every a in order {
    if a != sibling {
      if place(order, a) < count {
        place(after, a) < place(after, sibling)
      } else {
        place(after, sibling) < place(after, a)
      }
    }
  }

  complete_is_row(order, order.size)
  from = place(order, sibling)
  prove after.size == order.size
  prove every at, each in order {
    after[
      if at == from {
        if count <= from { count } else { count - 1 }
      } else if count <= at < from {
        at + 1
      } else if from < at < count {
        at - 1
      } else {
        at
      }
    ] == each
  }
}

// Nothing constrains a new sibling, so each in turn can move to just after the one before it.
proof fn make_room(earlier: [List<Size>], order: [Size], row: [Size], is_new: [Bool], count: Int) {
  require earlier.size <= Size.max_items(), is_row(row, earlier.size), 0 <= count <= row.size
  require every siblings in earlier {
    every sibling in siblings { sibling < earlier.size }
  }

  require are_unconstrained(earlier, row, is_new)
  require is_complete(order, earlier.size), meets(order, earlier)
  require follows_so_far(order, row, is_new, count)
  decreases row.size - count
  claim has_room_for(earlier, row)

  if count < row.size and is_new[count] {
    complete_is_row(order, earlier.size)
    ahead = if count == 0 { 0 } else { place(order, row[count - 1]) + 1 }
    moves_just_one(order, row[count], ahead)
    make_room(earlier, moved(order, row[count], ahead), row, is_new, count + 1)
  } else if count < row.size {
    make_room(earlier, order, row, is_new, count + 1)
  }
}

proof fn new_ones_fit(
  earlier: [List<Size>],
  row: [Size],
  is_new: [Bool],
  known: [Size],
  indexes: [Size],
) {
  require earlier.size <= Size.max_items(), row.size <= Size.max_items()
  require every siblings in earlier {
    every sibling in siblings { sibling < earlier.size }
  }

  require is_row(row, earlier.size), are_unconstrained(earlier, row, is_new)
  require lists_the_known(known, is_new), has_room_for(earlier, known.map(at => row[at]))
  require is_complete(indexes, row.size), follows(indexes, known)
  claim has_room_for(earlier, indexes.map(at => row[at]))

  complete_is_row(indexes, row.size)
  follows_every_pair(indexes, known)
  known_row = known.map(at => row[at])
  fitted = indexes.map(at => row[at])
  flags = indexes.map(at => is_new[at])
  prove every order: List<Size> {
    if is_complete(order, earlier.size) and meets(order, earlier) and follows(order, known_row) {
      has_room_for(earlier, fitted)
    }
  } by {
    follows_every_pair(order, known_row)

    make_room(earlier, order, fitted, flags, 0)
  }
}
