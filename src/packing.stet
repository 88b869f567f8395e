// Packs a table's pieces into cartons. Identical cartons are counted and not listed, so the work
// doesn't grow with the number of pieces.
part proofs/packing

import ./order { Order }
import ./pieces { Pieces, Table }
import ./rules { fits }

// The most pieces that a carton holds.
pub type Capacity = Int where it >= 1

pub type Method = ratio | solid

// What the buyer asks of the cartons.
pub data Packing { capacity: Capacity, method: Method, one_color: Bool = false }

// Not even one ratio pack, which has this many pieces, fits in a carton.
pub data PackTooLarge { pieces: Int }

pub table Kind | title: Str {
  ratio        | "Ratio"
  solid        | "Solid"
  mixed        | "Mixed"
}

// One color's pieces in one carton, with a number for each size.
pub data Part { color: Size, pieces: List<Pieces> }

// `count` identical cartons, each of which holds all of the parts.
pub data Batch { kind: Kind, count: Int, parts: List<Part> }

// The cartons, in the order that they're numbered in.
pub type PackingList { pub readonly packing: Packing, pub readonly batches: List<Batch> }
  claim are_allowed(@batches, @packing)

pub fn PackingList.of(order: Order, cells: Table, packing: Packing) -> PackingList {
  require fits(order, cells)
  claim if succeeds { result.packing == packing }

  // No piece is lost, added or packed twice.
  claim if succeeds {
    stay_within(result.batches, cells) and hold_exactly(result.batches, cells)
  }

  claim if succeeds {
    every batch in result.batches {
      if batch.kind is :ratio { is_in_ratio(batch.parts[0].pieces, order) }
    }
  }

  // It's refused just when ratio cartons are wanted and no pack fits in one.
  claim fails == (packing.method is :ratio and not has_room_for_ratio(order, packing.capacity))

  var left = copy cells
  full = match packing.method {
    :ratio => ratio_batches(edit left, ratio_carton(order, packing.capacity))
    :solid => solid_batches(edit left, packing.capacity)
  }

  PackingList { packing, batches: full + mixed_batches(left, packing) }
}

// Returns the pieces of each size in a ratio carton, which holds as many whole packs as fit.
fn ratio_carton(order: Order, capacity: Capacity) -> List<Pieces> {
  claim if succeeds { is_in_ratio(result, order) and 1 <= result.sum() <= capacity }
  claim fails == not has_room_for_ratio(order, capacity)

  divisor = common_divisor(order.ratios)
  pack_pieces = order.ratio_total / divisor
  proof divides_sum(order.ratios, divisor)
  prove pack_pieces * divisor == order.ratio_total
  if pack_pieces > capacity { fail PackTooLarge { pieces: pack_pieces } }

  pack_count = capacity / pack_pieces
  carton = order.ratios.map(ratio => Pieces(ratio / divisor * pack_count))
  proof scaled_sum(order.ratios, divisor, carton, pack_count)
  carton
}

// Returns the greatest number that divides all of the ratios.
fn common_divisor(ratios: [Pieces]) -> Int {
  claim result >= 0 and every ratio in ratios { divides(result, ratio) }
  claim every other: Int {
    if other > 0 and every ratio in ratios { divides(other, ratio) } { divides(other, result) }
  }

  var divisor = 0
  for ratio in ratios { divisor = divisor.gcd(ratio) }
  divisor
}

// Takes as many such cartons out of each color as its pieces fill.
fn ratio_batches(edit left: Table, carton: List<Pieces>) -> List<Batch> {
  proved require every row in left { row.size == carton.size }
  claim is_split(old left, result, left)
  claim every batch in result { is_single(batch, :ratio) and batch.parts[0].pieces == carton }

  var batches = List<Batch>()
  for color in 0..left.size {
    count = take_cartons(edit left[color], carton)
    if count == 0 { continue }

    batches.push(Batch { kind: :ratio, count, parts: [Part { color, pieces: carton }] })
  }

  batches
}

// Takes such cartons out of a color's row until one of its sizes runs out, and returns how many.
fn take_cartons(edit row: List<Pieces>, carton: [Pieces]) -> Pieces {
  proved require row.size == carton.size
  claim row.size == carton.size
  claim every size, had in old row { had == result * carton[size] + row[size] }

  var count: Pieces = Int.max_value()
  for size, pieces in carton {
    if pieces > 0 { count = min(count, row[size] / pieces) }
  }

  for size, pieces in carton { row[size] -= count * pieces }
  count
}

// Takes as many cartons of one color and size out of each cell as it fills.
fn solid_batches(edit left: Table, capacity: Capacity) -> List<Batch> {
  claim is_split(old left, result, left)
  claim every batch in result { is_single(batch, :solid) and load(batch.parts) == capacity }

  var batches = List<Batch>()
  for color in 0..left.size {
    invariant is_split(old left, batches, left)
    invariant every batch in batches { is_single(batch, :solid) and load(batch.parts) == capacity }

    for size in 0..left[color].size {
      count = left[color][size] / capacity
      if count == 0 { continue }

      var pieces = List.filled(left[color].size, Pieces(0))
      pieces[size] = capacity
      left[color][size] -= count * capacity
      batches.push(Batch { kind: :solid, count, parts: [Part { color, pieces }] })
    }
  }

  batches
}

// Fills one carton after another with the leftovers. In a balanced table, each cell has less than a
// carton left, so there are no more of these cartons than there are cells.
fn mixed_batches(left: Table, packing: Packing) -> List<Batch> {
  claim stay_within(result, left) and hold_exactly(result, left)
  claim are_allowed(result, packing) and every batch in result { batch.kind is :mixed }

  var batches = List<Batch>(), parts = List<Part>(), room: Pieces = packing.capacity
  for color, row in left {
    var rest = copy row
    while rest.any(cell => cell > 0) {
      invariant stay_within(batches, left) and every part in parts { is_within(part, left) }
      invariant are_allowed(batches, packing) and every batch in batches { batch.kind is :mixed }
      invariant room >= 1 and load(parts) + room == packing.capacity
      invariant parts.is_empty() or (load(parts) >= 1 and not packing.one_color)

      // Every piece that's been taken so far is in a closed carton, or in the open one.
      invariant every each, cells in left {
        every size, cell in cells {
          shipped(batches, each, size) + held(parts, each, size)
            == if each < color { cell } else if each == color { cell - rest[size] } else { 0 }
        }
      }

      pieces = take_pieces(edit rest, room)
      room -= pieces.sum()
      parts.push(Part { color, pieces })
      if room == 0 or packing.one_color {
        batches.push(Batch { kind: :mixed, count: 1, parts })
        parts = []
        room = packing.capacity
      }
    }
  }

  if not parts.is_empty() { batches.push(Batch { kind: :mixed, count: 1, parts }) }
  batches
}

// Takes up to `limit` pieces out of a color's row, size by size.
fn take_pieces(edit row: List<Pieces>, limit: Pieces) -> List<Pieces> {
  claim result.size == row.size and row.size == (old row).size
  claim every size, had in old row { had == result[size] + row[size] }
  claim result.sum() == min(limit, (old row).sum())

  var taken = List<Pieces>(), room = limit
  for size in 0..row.size {
    pieces = min(row[size], room)
    taken.push(pieces)
    row[size] -= pieces
    room -= pieces
  }

  taken
}

// What the cartons have to hold. Only the claims use these.

// The pieces in one carton.
pub spec fn load(parts: [Part]) -> Int { parts.sum(part => part.pieces.sum()) }

// The pieces of one color and size in one carton.
spec fn held(parts: [Part], color: Int, size: Int) -> Int {
  parts.sum(part => if part.color == color { part.pieces.get(size) else 0 } else { 0 })
}

// The pieces of one color and size in all of the cartons.
spec fn shipped(batches: [Batch], color: Int, size: Int) -> Int {
  batches.sum(batch => batch.count * held(batch.parts, color, size))
}

spec fn hold_exactly(batches: [Batch], cells: Table) -> Bool {
  every color, row in cells {
    every size, cell in row { shipped(batches, color, size) == cell }
  }
}

// Whether the cartons have no color or size that the table doesn't.
spec fn stay_within(batches: [Batch], cells: Table) -> Bool {
  every batch in batches {
    every part in batch.parts { is_within(part, cells) }
  }
}

spec fn is_within(part: Part, cells: Table) -> Bool {
  part.color < cells.size and part.pieces.size == cells[part.color].size
}

// Whether each cell of `before` has been split between the cartons and what's `left`.
spec fn is_split(before: Table, batches: [Batch], left: Table) -> Bool {
  stay_within(batches, before) and left.size == before.size and every color, row in before {
    left[color].size == row.size
      and every size, cell in row { cell == shipped(batches, color, size) + left[color][size] }
  }
}

// Whether no carton is empty or too full, and each has one color unless it's allowed to mix them.
spec fn are_allowed(batches: [Batch], packing: Packing) -> Bool {
  every batch in batches {
    batch.count >= 1
      and 1 <= load(batch.parts) <= packing.capacity
      and (batch.parts.size == 1 or (batch.kind is :mixed and not packing.one_color))
  }
}

// Whether the batch has some cartons of this kind, with a single color.
spec fn is_single(batch: Batch, kind: Kind) -> Bool {
  batch.kind == kind and batch.count >= 1 and batch.parts.size == 1
}

spec fn is_in_ratio(pieces: [Pieces], order: Order) -> Bool {
  pieces.size == order.ratios.size and every size, ratio in order.ratios {
    pieces[size] * order.ratio_total == pieces.sum() * ratio
  }
}

spec fn divides(divisor: Int, number: Int) -> Bool {
  if divisor == 0 { number == 0 } else { number % divisor == 0 }
}

// Whether the ratio, once it's divided through by some number, has no more pieces than a carton.
spec fn has_room_for_ratio(order: Order, capacity: Int) -> Bool {
  any divisor: Int {
    divisor > 0
      and order.ratio_total <= divisor * capacity
      and every ratio in order.ratios { divides(divisor, ratio) }
  }
}
