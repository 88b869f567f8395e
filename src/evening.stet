// Evens out the rounding errors in a table, so that no size's total is off by a whole piece.
//
// An error is how far a cell is above its exact share, in parts, with `piece` parts to a piece.
// Each color's errors add up to 0, and they still do if a piece moves from a cell that was rounded
// up to one of the same color that was rounded down. A chain of such moves takes a piece from a
// size that has too many to one that has too few, and the proofs show that there's always a chain.
part proofs/evening

// A row for each color, and in it an error for each size.
pub type Errors = List<List<Int>>

// Whether every color adds up, and every cell is less than a piece from its share.
pub spec fn rows_balance(errors: Errors, size_count: Int, piece: Int) -> Bool {
  every row in errors {
    row.size == size_count and row.sum() == 0 and every error in row { -piece < error < piece }
  }
}

// Whether each cell is as it was, or is rounded the other way.
pub spec fn is_rerounded(errors: Errors, before: Errors, piece: Int) -> Bool {
  errors.size == before.size and every color, row in before {
    errors[color].size == row.size and every size, was in row {
      now = errors[color][size]
      now == was or (was > 0 and now == was - piece) or (was < 0 and now == was + piece)
    }
  }
}

pub spec fn size_error(errors: Errors, size: Int) -> Int { errors.sum(row => row.get(size) else 0) }

pub fn even_out(take errors: Errors, size_count: Size, piece: Int) -> Errors {
  proved require piece > 0 and rows_balance(errors, size_count, piece)
  claim never panics
  claim terminates
  claim rows_balance(result, size_count, piece) and is_rerounded(result, old errors, piece)
  claim every size in 0..size_count { -piece < size_error(result, size) < piece }

  loop {
    // Each chain leaves the colors and the cells right, and brings the sizes closer.
    invariant rows_balance(errors, size_count, piece) and is_rerounded(errors, old errors, piece)
    decreases imbalance(errors, size_count)

    totals = size_errors(errors, size_count)
    start = totals.find_where(total => total <= -piece or total >= piece) else return errors
    shift = if totals[start] > 0 { piece } else { -piece }
    (links, end) = find_chain(errors, totals, start, shift)
    spec before = errors
    follow_chain(edit errors, links, start, end, shift)
    proof chain_lowers_imbalance(before, errors, size_count, start, end, shift)
  }
}

fn size_errors(errors: Errors, size_count: Size) -> List<i128> {
  proved require every row in errors { row.size == size_count }
  claim never panics
  claim result.size == size_count
  claim every size, total in result { total == size_error(errors, size) }

  List.filled_by(size_count, size => errors.sum(row => i128(row[size])))
}

// Below, `shift` is one piece. It's negative if the first size has too few, so that what moves
// along the chain is a lack of a piece.

fn can_give(error: i128, shift: Int) -> Bool {
  if shift > 0 { error > 0 } else { error < 0 }
}

fn can_take(error: i128, shift: Int) -> Bool {
  if shift > 0 { error < 0 } else { error > 0 }
}

// How the search reached a size: by a move in this color from another size, after reaching `rank`
// sizes before it.
data Link { color: Size, from: Size, rank: Size }

// Searches outward from `start` for a size that can take the shift, and returns that size too.
fn find_chain(errors: Errors, totals: [i128], start: Size, shift: Int) -> (List<Link?>, Size) {
  proved require rows_balance(errors, totals.size, shift.abs())
  proved require every size, total in totals { total == size_error(errors, size) }
  proved require start < totals.size and can_give(totals[start], shift)
  claim never panics
  claim terminates
  claim result.0.size == totals.size and leads_back(errors, result.0, start, result.1, shift)
  claim can_take(totals[result.1], shift)

  var links: List<Link?> = List.filled_by(totals.size, _ => none)
  links[start] = Link { color: 0, from: start, rank: 0 }
  var end = start
  while not can_take(totals[end], shift) {
    invariant links.size == totals.size and leads_back(errors, links, start, end, shift)
    invariant every size, link in links {
      if link is some(found) {
        found.rank <= rank_of(links, end) and (size == end or not can_take(totals[size], shift))
      }
    }

    invariant rank_of(links, end) < links.count(link => link is not none)
    decreases links.size - links.count(link => link is not none)

    is_reached = links.map(link => link is not none)
    proof some_move_leaves(errors, is_reached, start, shift)
    (color, from, to) = find_move(errors, is_reached, shift) else panic("there's always a move")
    links[to] = Link { color, from, rank: links.count(link => link is not none) }
    end = to
  }

  (links, end)
}

// Finds a color in which the shift can move from a size that's been reached to one that hasn't.
fn find_move(errors: Errors, is_reached: [Bool], shift: Int) -> (Size, Size, Size)? {
  proved require every row in errors { row.size == is_reached.size }
  claim never panics
  claim if result is some((color, from, to)) {
    can_move(errors, color, from, to, shift) and is_reached[from] and not is_reached[to]
  } else {
    every row in errors { is_closed(row, is_reached, shift) }
  }

  for color, row in errors {
    invariant every earlier in errors[..color] { is_closed(earlier, is_reached, shift) }

    var from: Size? = none, to: Size? = none
    for size, error in row {
      invariant if from is some(at) {
        at < size and is_reached[at] and can_give(row[at], shift)
      } else {
        every at in 0..size { not (is_reached[at] and can_give(row[at], shift)) }
      }

      invariant if to is some(at) {
        at < size and not is_reached[at] and can_take(row[at], shift)
      } else {
        every at in 0..size { is_reached[at] or not can_take(row[at], shift) }
      }

      if is_reached[size] and can_give(error, shift) { from = size }
      if not is_reached[size] and can_take(error, shift) { to = size }
    }

    if from is some(giver) and to is some(taker) { return (color, giver, taker) }
  }

  none
}

// Makes the chain's moves, last one first, so that only the totals of its two ends change.
fn follow_chain(edit errors: Errors, links: [Link?], start: Size, end: Size, shift: Int) {
  proved require shift > Int.min_value() and rows_balance(errors, links.size, shift.abs())
  proved require leads_back(errors, links, start, end, shift)
  claim never panics
  claim terminates
  claim rows_balance(errors, links.size, shift.abs())
    and is_rerounded(errors, old errors, shift.abs())
  claim has_moved(errors, old errors, links.size, start, end, shift)

  var at = end
  while at != start {
    invariant leads_back(errors, links, start, at, shift)
    invariant has_moved(errors, old errors, links.size, at, end, shift)
    decreases rank_of(links, at)

    link = links[at] else panic("the links lead back to the start")
    make_move(edit errors, link.color, link.from, at, links.size, shift)
    at = link.from
  }
}

fn make_move(edit errors: Errors, color: Size, from: Size, to: Size, size_count: Size, shift: Int) {
  proved require rows_balance(errors, size_count, shift.abs())
  proved require can_move(errors, color, from, to, shift)
  claim never panics
  claim rows_balance(errors, size_count, shift.abs())
  claim has_moved(errors, old errors, size_count, from, to, shift)
  claim errors.size == (old errors).size and every at, row in old errors {
    every size, was in row {
      errors[at][size] == if at == color { was + change(size, from, to, shift) } else { was }
    }
  }

  errors[color][from] -= shift
  errors[color][to] += shift
}
