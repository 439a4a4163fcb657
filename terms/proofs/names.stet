// Lemmas that carry what's proved of numbered siblings over to the keys that they stand for.
part of orders

pub proof fn filters_alike<T: Equal>(
  row: [Size],
  names: [T],
  named: [T],
  is_kept: [Bool],
  keeps: fn(T) -> Bool,
) {
  require stands_for(row, names, named), is_kept.size == names.size
  require every at, name in names { is_kept[at] == keeps(name) }
  decreases row.size
  claim stands_for(row.filter(position => is_kept[position]), names, named.filter(keeps))

  if row.size > 0 {
    filters_alike(row[..row.size - 1], names, named[..row.size - 1], is_kept, keeps)
  }
}

proof fn places_by_name<T: Equal>(order: [Size], names: [T], named: [T]) {
  require stands_for(order, names, named), names.all_distinct(name => name)
  claim every position, name in names { place(named, name) == place(order, position) }
}

proof fn filter_keeps_order(order: [Size], is_kept: [Bool], a: Size, b: Size) {
  require every position in order { position < is_kept.size }
  require a < is_kept.size, b < is_kept.size, is_kept[a], is_kept[b]
  decreases order.size

  spec kept = order.filter(position => is_kept[position])
  claim (place(kept, a) < place(kept, b)) == (place(order, a) < place(order, b))

  if order.last() is some(last) {
    rest = order[..order.size - 1]
    filter_keeps_order(rest, is_kept, a, b)
  }
}

// An order of numbers and an order of names treat each pair in a row the same way.
spec fn agree_on<T: Equal>(order: [Size], row: [Size], named: [T], named_row: [T]) -> Bool {
  row.size == named_row.size and every i in 0..row.size {
    every j in 0..row.size {
      (place(order, row[i]) < place(order, row[j]))
        == (place(named, named_row[i]) < place(named, named_row[j]))
    }
  }
}

pub spec fn agree<T: Equal>(
  order: [Size],
  rows: [List<Size>],
  named: [T],
  named_rows: [List<T>],
) -> Bool {
  rows.size == named_rows.size
    and every at, row in rows { agree_on(order, row, named, named_rows[at]) }
}

pub proof fn agrees_when_filtered<T: Equal>(
  order: [Size],
  rows: [List<Size>],
  names: [T],
  named: [T],
  named_rows: [List<T>],
  is_kept: [Bool],
) {
  require names.size <= Size.max_items()
  require names.all_distinct(name => name), stand_for(rows, names, named_rows)
  require is_kept.size == names.size, is_row(order, names.size)
  require stands_for(order.filter(position => is_kept[position]), names, named)
  require every row in rows {
    every position in row { is_kept.get(position) == true }
  }

  claim agree(order, rows, named, named_rows)

  places_by_name(order.filter(position => is_kept[position]), names, named)
  prove every at, row in rows { agree_on(order, row, named, named_rows[at]) } by {
    named_row = named_rows[at]
    prove every i in 0..row.size {
      every j in 0..row.size {
        (place(order, row[i]) < place(order, row[j]))
          == (place(named, named_row[i]) < place(named, named_row[j]))
      }
    } by {
      filter_keeps_order(order, is_kept, row[i], row[j])
    }
  }
}

// A name that isn't in `names` gets a number that isn't a position.
spec fn numbered<T: Equal>(named: [T], names: [T]) -> [Size] {
  require names.size <= Size.max_items()

  named.map(name => Size(place(names, name)))
}

proof fn numbered_agrees<T: Equal>(
  rows: [List<Size>],
  names: [T],
  named: [T],
  named_rows: [List<T>],
) {
  require names.size <= Size.max_items(),
    names.all_distinct(name => name),
    stand_for(rows, names, named_rows)
  claim every position, name in names {
    place(numbered(named, names), position) == place(named, name)
  }

  claim agree(numbered(named, names), rows, named, named_rows)
}

proof fn respect_alike<T: Equal>(
  order: [Size],
  rows: [List<Size>],
  named: [T],
  named_rows: [List<T>],
  size: Int,
) {
  require agree(order, rows, named, named_rows), 0 <= size <= rows.size
  claim respects(order, rows[..size]) == respects(named, named_rows[..size])
}

proof fn keep_alike<T: Equal>(
  order: [Size],
  other: [Size],
  row: [Size],
  named: [T],
  named_other: [T],
  named_row: [T],
) {
  require agree_on(order, row, named, named_row), agree_on(other, row, named_other, named_row)
  claim keeps_as_much(order, other, row) == keeps_as_much(named, named_other, named_row)
}

pub proof fn wins_by_name<T: Equal>(
  order: [Size],
  rows: [List<Size>],
  names: [T],
  named: [T],
  named_rows: [List<T>],
) {
  require names.size <= Size.max_items(),
    names.all_distinct(name => name),
    stand_for(rows, names, named_rows)
  require agree(order, rows, named, named_rows), lets_earlier_win(order, rows)
  claim lets_earlier_win(named, named_rows)
  claim respects(order, rows) == respects(named, named_rows)
  claim every other: List<T> {
    if respects(other, named_rows) { respects(named, named_rows) }
  }

  prove every size in 0..=named_rows.size {
    every rival: List<T> {
      if (every at in 0..size { keeps_as_much(rival, named, named_rows[at]) }) {
        every at in 0..size { keeps_as_much(named, rival, named_rows[at]) }
      }
    }
  } by {
    other = numbered(rival, names)
    numbered_agrees(rows, names, rival, named_rows)
    prove every at in 0..size { keeps_as_much(other, order, rows[at]) } by {
      keep_alike(other, order, rows[at], rival, named, named_rows[at])
    }

    prove every at in 0..size { keeps_as_much(named, rival, named_rows[at]) } by {
      keep_alike(order, other, rows[at], named, rival, named_rows[at])
    }
  }

  prove every other: List<T> {
    if respects(other, named_rows) { respects(named, named_rows) }
  } by {
    respects_until_a_clash(named, named_rows, named_rows.size, other)
  }
}

proof fn new_by_name<T: Equal>(rows: [List<Size>], names: [T], named_rows: [List<T>], index: Int) {
  require names.all_distinct(name => name), stand_for(rows, names, named_rows)
  require 0 <= index < rows.size
  claim newness(rows, index) == newness(named_rows, index)
}

pub proof fn keeps_runs_by_name<T: Equal>(
  order: [Size],
  rows: [List<Size>],
  names: [T],
  named: [T],
  named_rows: [List<T>],
) {
  require names.all_distinct(name => name), stand_for(rows, names, named_rows)
  require agree(order, rows, named, named_rows), keeps_every_new_run(order, rows)
  claim keeps_every_new_run(named, named_rows)

  prove every at, row in named_rows { keeps_new_runs(named, row, newness(named_rows, at)) } by {
    new_by_name(rows, names, named_rows, at)
  }
}

pub proof fn clashes_by_name<T: Equal>(
  rows: [List<Size>],
  names: [T],
  named_rows: [List<T>],
  index: Int,
  before: Size,
  after: Size,
) {
  require names.size <= Size.max_items(),
    names.all_distinct(name => name),
    stand_for(rows, names, named_rows)
  require is_clash(rows, index, before, after)
  require any order: List<Size> {
    is_complete(order, names.size) and respects(order, rows[..index])
  }

  claim before < names.size
    and after < names.size
    and is_first_clash(named_rows, index, names[before], names[after])

  prove every rival: List<T> {
    if respects(rival, named_rows[..index]) {
      place(rival, names[after]) < place(rival, names[before])
    }
  } by {
    numbered_agrees(rows, names, rival, named_rows)
  }

  prove every order: List<Size> {
    if is_complete(order, names.size) and respects(order, rows[..index]) {
      any named: List<T> { respects(named, named_rows[..index]) }
    }
  } by {
    named = order.map(position => names[position])
    places_by_name(order, names, named)
    respect_alike(order, rows, named, named_rows, index)
  }
}
