// Settles clashes between rows.
//
// A knot is a largest set of siblings in which the rows, taken together, put each before every
// other. Only pairs inside a knot can clash, and a knot's members are neighbors in each row. So
// each knot is settled by itself, and a small clash costs little however many siblings there are.

part proofs/knots

import graph { Graph }
import ./constraints {
  Constraints, Layout, are_unconstrained, can_be_met, indexes_of, is_unconstrained, meets,
}
import ./terms/orders {
  are_rows, complete_is_row, follows, follows_every_pair, is_complete, is_new_run, is_row,
  keep_runs_alike, keeps_as_much, keeps_every_new_run, keeps_its_runs, keeps_new_runs, newness,
  lets_earlier_win, place, places_are_indexes, places_when_joined, respects,
}

// Reorders each row in turn to fit those before it, so that they all have a common order.
internal fn settle(count: Size, rows: [List<Size>]) -> List<List<Size>> {
  proved require are_rows(rows, count)
  claim are_rows(result, count)
  claim any order: List<Size> { respects(order, result) }
  claim every order: List<Size> {
    if respects(order, result) { lets_earlier_win(order, rows) }
  }

  claim every order: List<Size> {
    if respects(order, result) { keeps_every_new_run(order, rows) }
  }

  var knots = Knots(label_knots(count, rows)), settled = List<List<Size>>()
  var is_known = List.filled(count, false)
  for done, row in rows {
    // Each row so far has yielded only to those before it.
    invariant settled.size == done and are_rows(settled, count) and are_settled(settled, rows)
    invariant every at, fitted in settled { keeps_new_runs(fitted, rows[at], newness(rows, at)) }

    // The knots hold just what those rows kept, and nothing about a sibling that none of them has.
    invariant stand_for(knots, settled)
    invariant is_known.size == count and every sibling: Size {
      if sibling < count {
        is_known[sibling] == rows[..done].any(each => each.has(sibling))
      }
    }

    invariant every sibling: Size {
      if sibling < count { is_known[sibling] or knots.is_free(sibling) }
    }

    spec before = knots
    is_new = row.map(sibling => not is_known[sibling])
    prove is_new == newness(rows, done)
    fitted = knots.fit_in(row, is_new)
    mark(row, edit is_known)
    proof one_more_row(before, knots, settled, rows, fitted)
    settled.push(fitted)
  }

  proof have_an_order(knots)
  prove every order: List<Size> {
    if respects(order, settled) { lets_earlier_win(order, rows) }
  } by {
    earlier_rows_win(order, settled, rows)
  }

  prove every order: List<Size> {
    if respects(order, settled) { keeps_every_new_run(order, rows) }
  } by {
    prove every at, row in rows { keeps_new_runs(order, row, newness(rows, at)) } by {
      keeps_its_runs(order, settled[at], row, newness(rows, at))
    }
  }

  settled
}

fn mark(row: [Size], edit is_known: [Bool]) {
  proved require is_row(row, is_known.size)
  claim every sibling: Size {
    if sibling < is_known.size {
      is_known[sibling] == ((old is_known)[sibling] or row.has(sibling))
    }
  }

  for sibling in row { is_known[sibling] = true }
}

// Gives each sibling its knot's number.
fn label_knots(count: Size, rows: [List<Size>]) -> List<Size> {
  proved require are_rows(rows, count)
  claim result.size == count
  claim every row in rows { is_rising(row, result) }

  labels: List<Size> = Graph
    .of(Constraints.of(count, rows).earlier, (edit links, siblings) => links.add_all(siblings))
    .strongly_connected_components().labels
    .map(label => Size(label))

  // `graph` promises this but doesn't prove it, and it's all that our proofs need of the knots.
  // One knot of all the siblings is slower, and just as right.
  if rows.all(row => rises(row, labels)) { labels } else { List<Size>.filled(count, 0) }
}

fn rises(row: [Size], labels: [Size]) -> Bool {
  proved require is_row(row, labels.size)
  claim result == is_rising(row, labels)

  for at in 1..row.size {
    if labels[row[at - 1]] > labels[row[at]] { return false }
  }

  true
}

// A knot's constraints refer to its members by their positions in it.
type Knot { kept: Constraints, members: ProofOnly<List<Size>> }
  claim @members.size == @kept.earlier.size and can_be_met(@kept.earlier)

// Each sibling's label says which knot it's in, and its position says where.
type Knots { labels: List<Size>, positions: List<Size>, all: List<Knot> }
  claim @positions.size == @labels.size
  claim every sibling, label in @labels {
    label < @all.size and @all[label].members.get(@positions[sibling]) == sibling
  }
  claim every label, knot in @all {
    every at, sibling in knot.members {
      sibling < @labels.size and @labels[sibling] == label and @positions[sibling] == at
    }
  }

fn Knots.new(take labels: List<Size>) -> Knots {
  claim result.labels == labels
  claim every order: List<Size> { result.allow(order) }
  claim every sibling: Size { result.is_free(sibling) == (sibling < labels.size) }

  var sizes = List<Size>.filled((labels.max() else 0) + 1, 0), positions = List<Size>()
  spec var members = sizes.map(_ => List<Size>())
  for sibling, label in labels {
    invariant positions.size == sibling and members.size == sizes.size
    invariant every knot in 0..sizes.size { members[knot].size == sizes[knot] }
    invariant every each in 0..sibling {
      labels[each] < members.size and members[labels[each]].get(positions[each]) == each
    }

    invariant every knot in 0..members.size {
      every at, each in members[knot] {
        each < sibling and labels[each] == knot and positions[each] == at
      }
    }

    positions.push(sizes[label])
    sizes[label] += 1
    spec members = members.with_item_at(label, members[label] + [Size(sibling)])
  }

  var all = List<Knot>()
  for label, size in sizes {
    invariant all.size == label

    all.push(Knot(size, proof_only(members[label])))
  }

  Knots { labels, positions, all }
}

// Reorders a row to fit what the knots have kept so far, and has them keep its new order too.
fn Knots.fit_in(edit self, row: [Size], is_new: [Bool]) -> List<Size> {
  proved require is_row(row, @labels.size), is_rising(row, @labels), @are_free(row, is_new)
  claim is_fitted_in(old self, self, row, result), only_binds(old self, self, row)
  claim keeps_new_runs(result, row, is_new)

  var fitted = List<Size>()
  while fitted.size < row.size {
    // The knots have kept just the part of the row that has been fitted.
    invariant fitted.size <= row.size and is_fitted_in(old self, self, row[..fitted.size], fitted)
    invariant only_binds(old self, self, row[..fitted.size])

    spec before = self
    start = fitted.size
    end = @end_of_run(row, start)
    run = @fit_in_run(row[start..end], is_new[start..end])
    proof one_more_run(old self, before, self, row, fitted, run, end)
    proof new_runs_when_joined(row, is_new, fitted, run)
    fitted.append(run)
  }

  fitted
}

// A run is the part of a row that's in one knot.
fn Knots.end_of_run(self, row: [Size], start: Size) -> Size {
  proved require start < row.size, is_row(row, @labels.size)
  claim start < result <= row.size
  claim every at in start..result { @labels[row[at]] == @labels[row[start]] }
  claim result == row.size or @labels[row[result]] != @labels[row[start]]

  var end = start + 1
  while end < row.size and @labels[row[end]] == @labels[row[start]] { end += 1 }
  end
}

fn Knots.fit_in_run(edit self, run: [Size], is_new: [Bool]) -> List<Size> {
  proved require run.size > 0, is_row(run, @labels.size), @are_free(run, is_new)
  proved require every sibling in run { @labels[sibling] == @labels[run[0]] }
  claim is_fitted_in(old self, self, run, result), only_binds(old self, self, run)
  claim keeps_new_runs(result, run, is_new)

  if run.size == 1 { return copy run }
  @all[@labels[run[0]]].fit_in(run, run.map(sibling => @positions[sibling]), is_new)
}

fn Knot.new(size: Size, members: ProofOnly<List<Size>>) -> Knot {
  proved require members.size == size
  claim result.members == members
  claim every order: List<Size> { result.allows(order) }
  claim every siblings in result.kept.earlier { siblings.is_empty() }

  Knot { kept: Constraints.empty(size), members }
}

fn Knot.fit_in(edit self, run: [Size], positions: [Size], is_new: [Bool]) -> List<Size> {
  proved require run.all_distinct(sibling => sibling), positions.size == run.size
  proved require every at, sibling in run { @members.get(positions[at]) == sibling }
  proved require are_unconstrained(@kept.earlier, positions, is_new)
  claim @members == old @members, is_reordering(result, run), keeps_new_runs(result, run, is_new)
  claim every position: Size {
    if is_unconstrained(old @kept.earlier, position) and not positions.has(position) {
      is_unconstrained(@kept.earlier, position)
    }
  }

  claim every order: List<Size> {
    @allows(order) == ((old self).allows(order) and follows(order, result))
  }

  claim every order: List<Size> {
    if (old self).allows(order) and has_kept_pairs(order, result, run) { follows(order, result) }
  }

  indexes = @kept.fit_in(positions, is_new)
  fitted = indexes.map(at => run[at])
  proof reorders(run, indexes)
  proof keeps_runs_by_index(run, indexes, is_new)
  prove every order: List<Size> {
    every at in 0..fitted.size {
      layout_of(@members, order).place(positions[indexes[at]]) == place(order, fitted[at])
    }
  }

  fitted
}
