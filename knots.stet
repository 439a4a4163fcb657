// Settles clashes between rows.
//
// A knot is a largest set of siblings in which the rows, taken together, put each before every
// other. Only pairs inside a knot can clash, and a knot's members are neighbors in each row. So
// each knot is settled by itself, and a small clash costs little however many siblings there are.

part proofs/knots

import graph { Graph }
import ./constraints {
  Constraints, Layout, are_unconstrained, can_be_met, indexes_of, is_unconstrained, meets,
}
import ./terms/orders {
  are_rows, complete_is_row, follows, follows_every_pair, is_complete, is_new_run, is_row,
  keep_runs_alike, keeps_as_much, keeps_every_new_run, keeps_its_runs, keeps_new_runs, newness,
  lets_earlier_win, place, places_are_indexes, places_when_joined, respects,
}

// Reorders each row in turn to fit those before it, so that they all have a common order.
internal fn settle(count: Size, rows: [List<Size>]) -> List<List<Size>> {
  proved require are_rows(rows, count)
  claim are_rows(result, count)
  claim any order: List<Size> { respects(order, result) }
  claim every order: List<Size> {
    if respects(order, result) { lets_earlier_win(order, rows) }
  }

  claim every order: List<Size> {
    if respects(order, result) { keeps_every_new_run(order, rows) }
  }

  var knots = Knots(find_knots(count, rows)), settled = List<List<Size>>()
  var is_known = List.filled(count, false)
  for done, row in rows {
    // Each row so far has yielded only to those before it.
    invariant settled.size == done and are_rows(settled, count) and are_settled(settled, rows)
    invariant every at, fitted in settled { keeps_new_runs(fitted, rows[at], newness(rows, at)) }

    // The knots hold just what those rows kept, and nothing about a sibling that none of them has.
    invariant say_the_same(knots, settled)
    invariant is_known.size == count and every sibling: Size {
      if sibling < count {
        is_known[sibling] == rows[..done].any(each => each.has(sibling))
      }
    }

    invariant every sibling: Size {
      if sibling < count { is_known[sibling] or knots.is_free(sibling) }
    }

    spec before = knots
    is_new = row.map(sibling => not is_known[sibling])
    prove is_new == newness(rows, done)
    fitted = knots.fit_and_keep_row(row, is_new)
    mark(row, edit is_known)
    proof one_more_row(before, knots, settled, rows, fitted)
    settled.push(fitted)
  }

  proof have_an_order(knots)
  prove every order: List<Size> {
    if respects(order, settled) { lets_earlier_win(order, rows) }
  } by {
    earlier_rows_win(order, settled, rows)
  }

  prove every order: List<Size> {
    if respects(order, settled) { keeps_every_new_run(order, rows) }
  } by {
    prove every at, row in rows { keeps_new_runs(order, row, newness(rows, at)) } by {
      keeps_its_runs(order, settled[at], row, newness(rows, at))
    }
  }

  settled
}

fn mark(row: [Size], edit is_known: [Bool]) {
  proved require is_row(row, is_known.size)
  claim every sibling: Size {
    if sibling < is_known.size {
      is_known[sibling] == ((old is_known)[sibling] or row.has(sibling))
    }
  }

  for sibling in row { is_known[sibling] = true }
}

// Gives each sibling its knot's number.
fn find_knots(count: Size, rows: [List<Size>]) -> List<Size> {
  proved require are_rows(rows, count)
  claim result.size == count
  claim every row in rows { is_in_knot_order(row, result) }

  knot_of: List<Size> = Graph
    .of(Constraints.of(count, rows).earlier, (edit links, siblings) => links.add_all(siblings))
    .strongly_connected_components().labels
    .map(number => Size(number))

  // `graph` promises this but doesn't prove it, and it's all that our proofs need of the knots.
  // One knot of all the siblings is slower, and just as right.
  if rows.all(row => has_knots_in_order(row, knot_of)) {
    knot_of
  } else {
    List<Size>.filled(count, 0)
  }
}

fn has_knots_in_order(row: [Size], knot_of: [Size]) -> Bool {
  proved require is_row(row, knot_of.size)
  claim result == is_in_knot_order(row, knot_of)

  for at in 1..row.size {
    if knot_of[row[at - 1]] > knot_of[row[at]] { return false }
  }

  true
}

// A knot's constraints refer to its members by their positions in it.
type Knot { kept: Constraints, members: ProofOnly<List<Size>> }
  claim @members.size == @kept.earlier.size and can_be_met(@kept.earlier)

// For each sibling, `knot_of` has the number of the knot that it's in, and `positions` says where.
type Knots { knot_of: List<Size>, positions: List<Size>, all: List<Knot> }
  claim @positions.size == @knot_of.size
  claim every sibling, number in @knot_of {
    number < @all.size and @all[number].members.get(@positions[sibling]) == sibling
  }
  claim every number, knot in @all {
    every at, sibling in knot.members {
      sibling < @knot_of.size and @knot_of[sibling] == number and @positions[sibling] == at
    }
  }

fn Knots.new(take knot_of: List<Size>) -> Knots {
  claim result.knot_of == knot_of
  claim every order: List<Size> { result.allow(order) }
  claim every sibling: Size { result.is_free(sibling) == (sibling < knot_of.size) }

  var sizes = List<Size>.filled((knot_of.max() else 0) + 1, 0), positions = List<Size>()
  spec var members = sizes.map(_ => List<Size>())
  for sibling, number in knot_of {
    invariant positions.size == sibling and members.size == sizes.size
    invariant every knot in 0..sizes.size { members[knot].size == sizes[knot] }
    invariant every each in 0..sibling {
      knot_of[each] < members.size and members[knot_of[each]].get(positions[each]) == each
    }

    invariant every knot in 0..members.size {
      every at, each in members[knot] {
        each < sibling and knot_of[each] == knot and positions[each] == at
      }
    }

    positions.push(sizes[number])
    sizes[number] += 1
    spec members = members.with_item_at(number, members[number] + [Size(sibling)])
  }

  var all = List<Knot>()
  for number, size in sizes {
    invariant all.size == number

    all.push(Knot(size, proof_only(members[number])))
  }

  Knots { knot_of, positions, all }
}

// Reorders a row to fit what the knots have kept so far, and has them keep its new order too.
fn Knots.fit_and_keep_row(edit self, row: [Size], is_new: [Bool]) -> List<Size> {
  proved require is_row(row, @knot_of.size), is_in_knot_order(row, @knot_of), @are_free(row, is_new)
  claim is_fitted_and_kept(old self, self, row, result), only_binds(old self, self, row)
  claim keeps_new_runs(result, row, is_new)

  var fitted = List<Size>()
  while fitted.size < row.size {
    // The knots have kept just the part of the row that has been fitted.
    invariant fitted.size <= row.size
      and is_fitted_and_kept(old self, self, row[..fitted.size], fitted)
    invariant only_binds(old self, self, row[..fitted.size])

    spec before = self
    start = fitted.size
    end = @end_of_stretch(row, start)
    stretch = @fit_and_keep_stretch(row[start..end], is_new[start..end])
    proof one_more_stretch(old self, before, self, row, fitted, stretch, end)
    proof new_runs_when_joined(row, is_new, fitted, stretch)
    fitted.append(stretch)
  }

  fitted
}

// A stretch is the part of a row that's in one knot.
fn Knots.end_of_stretch(self, row: [Size], start: Size) -> Size {
  proved require start < row.size, is_row(row, @knot_of.size)
  claim start < result <= row.size
  claim every at in start..result { @knot_of[row[at]] == @knot_of[row[start]] }
  claim result == row.size or @knot_of[row[result]] != @knot_of[row[start]]

  var end = start + 1
  while end < row.size and @knot_of[row[end]] == @knot_of[row[start]] { end += 1 }
  end
}

fn Knots.fit_and_keep_stretch(edit self, stretch: [Size], is_new: [Bool]) -> List<Size> {
  proved require stretch.size > 0, is_row(stretch, @knot_of.size), @are_free(stretch, is_new)
  proved require every sibling in stretch { @knot_of[sibling] == @knot_of[stretch[0]] }
  claim is_fitted_and_kept(old self, self, stretch, result), only_binds(old self, self, stretch)
  claim keeps_new_runs(result, stretch, is_new)

  if stretch.size == 1 { return copy stretch }
  positions = stretch.map(sibling => @positions[sibling])
  @all[@knot_of[stretch[0]]].fit_and_keep(stretch, positions, is_new)
}

fn Knot.new(size: Size, members: ProofOnly<List<Size>>) -> Knot {
  proved require members.size == size
  claim result.members == members
  claim every order: List<Size> { result.allows(order) }
  claim every siblings in result.kept.earlier { siblings.is_empty() }

  Knot { kept: Constraints.empty(size), members }
}

fn Knot.fit_and_keep(edit self, stretch: [Size], positions: [Size], is_new: [Bool]) -> List<Size> {
  proved require stretch.all_distinct(sibling => sibling), positions.size == stretch.size
  proved require every at, sibling in stretch { @members.get(positions[at]) == sibling }
  proved require are_unconstrained(@kept.earlier, positions, is_new)
  claim @members == old @members,
    is_reordering(result, stretch),
    keeps_new_runs(result, stretch, is_new)
  claim every position: Size {
    if is_unconstrained(old @kept.earlier, position) and not positions.has(position) {
      is_unconstrained(@kept.earlier, position)
    }
  }

  claim every order: List<Size> {
    @allows(order) == ((old self).allows(order) and follows(order, result))
  }

  claim every order: List<Size> {
    if (old self).allows(order) and has_kept_pairs(order, result, stretch) {
      follows(order, result)
    }
  }

  indexes = @kept.fit_and_keep(positions, is_new)
  fitted = indexes.map(at => stretch[at])
  proof reorders(stretch, indexes)
  proof keeps_runs_by_index(stretch, indexes, is_new)
  prove every order: List<Size> {
    every at in 0..fitted.size {
      layout_of(@members, order).place(positions[indexes[at]]) == place(order, fitted[at])
    }
  }

  fitted
}
