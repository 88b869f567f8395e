// Why there's always a chain, and why the chains come to an end.
part of evening

spec fn can_move(errors: Errors, color: Int, from: Int, to: Int, shift: Int) -> Bool {
  0 <= color < errors.size
    and 0 <= from < errors[color].size
    and 0 <= to < errors[color].size
    and gives(errors[color][from], shift)
    and gives(-errors[color][to], shift)
}

spec fn gives(error: Int, shift: Int) -> Bool {
  if shift > 0 { error > 0 } else { error < 0 }
}

spec fn rank_of(links: [Link?], size: Int) -> Int {
  if links[size] is some(link) { link.rank } else { 0 }
}

// Whether `end`, and each size that was reached before it, has a move from an earlier one.
spec fn leads_back(errors: Errors, links: [Link?], start: Int, end: Int, shift: Int) -> Bool {
  0 <= end < links.size and links[end] is not none and every size, each in links {
    if each is some(link) and size != start and link.rank <= rank_of(links, end) {
      link.from < links.size
        and links[link.from] is not none
        and rank_of(links, link.from) < link.rank
        and can_move(errors, link.color, link.from, size, shift)
    }
  }
}

spec fn change(size: Int, from: Int, to: Int, shift: Int) -> Int {
  (if size == to { shift } else { 0 }) - (if size == from { shift } else { 0 })
}

spec fn has_moved(
  errors: Errors,
  before: Errors,
  size_count: Int,
  from: Int,
  to: Int,
  shift: Int,
) -> Bool {
  every size in 0..size_count {
    size_error(errors, size) == size_error(before, size) + change(size, from, to, shift)
  }
}

// Whether this color has no move from a size that's been reached to one that hasn't.
spec fn is_closed(row: [Int], is_reached: [Bool], shift: Int) -> Bool {
  (every size, error in row { not (is_reached[size] and gives(error, shift)) })
    or every size, error in row { is_reached[size] or not gives(-error, shift) }
}

spec fn if_reached(error: Int, is_reached: [Bool], size: Int) -> Int {
  if is_reached.get(size) else false { error } else { 0 }
}

spec fn reached_error(row: [Int], is_reached: [Bool]) -> Int {
  range_list(0, is_reached.size).sum(size => if_reached(row.get(size) else 0, is_reached, size))
}

spec fn reached_total(errors: Errors, is_reached: [Bool]) -> Int {
  range_list(0, is_reached.size).sum(size => if_reached(size_error(errors, size), is_reached, size))
}

// In such a color the reached cells can't be over their shares in all. Either none of them is over,
// or none of the others is under, and the whole row's errors add up to 0.
proof fn closed_row_has_no_spare(row: [Int], is_reached: [Bool], shift: Int) {
  require row.size == is_reached.size, row.sum() == 0, is_closed(row, is_reached, shift)
  claim not gives(reached_error(row, is_reached), shift)
}

proof fn reached_by_color(errors: Errors, is_reached: [Bool]) {
  claim reached_total(errors, is_reached) == errors.sum(row => reached_error(row, is_reached))

  sum_by_rows_or_columns(
    errors,
    range_list(0, is_reached.size),
    (row, size) => if_reached(row.get(size) else 0, is_reached, size),
    row => reached_error(row, is_reached),
    size => if_reached(size_error(errors, size), is_reached, size),
  )
}

// But until the search succeeds, the reached sizes are over their shares in all. Adding up the same
// cells by color instead of by size shows that some color has a move.
proof fn some_move_leaves(errors: Errors, is_reached: [Bool], start: Int, shift: Int) {
  require every row in errors { row.size == is_reached.size and row.sum() == 0 }
  require 0 <= start < is_reached.size, is_reached[start], gives(size_error(errors, start), shift)
  require every size, reached in is_reached {
    not (reached and gives(-size_error(errors, size), shift))
  }

  claim not every row in errors { is_closed(row, is_reached, shift) }

  sizes = range_list(0, is_reached.size)
  sum_differs_at(
    sizes,
    start,
    size => if_reached(size_error(errors, size), is_reached, size),
    size => if size == start { 0 } else { if_reached(size_error(errors, size), is_reached, size) },
  )

  prove gives(reached_total(errors, is_reached), shift)
  reached_by_color(errors, is_reached)
  prove every row in errors {
    if is_closed(row, is_reached, shift) { not gives(reached_error(row, is_reached), shift) }
  } by {
    closed_row_has_no_spare(row, is_reached, shift)
  }
}

spec fn imbalance(errors: Errors, size_count: Int) -> Int {
  range_list(0, size_count).sum(size => size_error(errors, size).abs())
}

// The first size gets a whole piece closer to its share, and the last gets less than one further.
proof fn chain_lowers_imbalance(
  before: Errors,
  after: Errors,
  size_count: Int,
  start: Int,
  end: Int,
  shift: Int,
) {
  require every row in before { row.size == size_count },
    every row in after { row.size == size_count }
  require 0 <= start < size_count, 0 <= end < size_count, shift != 0
  require has_moved(after, before, size_count, start, end, shift)
  require gives(size_error(before, start), shift), size_error(before, start).abs() >= shift.abs()
  require gives(-size_error(before, end), shift)
  claim 0 <= imbalance(after, size_count) < imbalance(before, size_count)

  sizes = range_list(0, size_count)
  sum_differs_at(
    sizes,
    start,
    size => size_error(before, size).abs(),
    size => size_error(if size == start { after } else { before }, size).abs(),
  )

  sum_differs_at(
    sizes,
    end,
    size => size_error(if size == start { after } else { before }, size).abs(),
    size => size_error(after, size).abs(),
  )
}
