// Packs a table's pieces into cartons. Identical cartons are counted and not listed, so the work
// doesn't grow with the number of pieces.
import ./factory { Pieces, Table }
import ./order { Order }
import ./rules { fits }

// The most pieces that a carton holds.
pub type Capacity = Int where it >= 1

pub type Method = ratio | solid

// What the buyer asks of the cartons.
pub data Packing { capacity: Capacity, method: Method, one_color: Bool = false }

// Not even one ratio pack, which has this many pieces, fits in a carton.
pub data PackTooLarge { pieces: Int }

pub table Kind | title: Str {
  ratio        | "Ratio"
  solid        | "Solid"
  mixed        | "Mixed"
}

// One color's pieces in one carton, with a number for each size.
pub data Part { color: Size, pieces: List<Pieces> }

// `count` identical cartons, each of which holds all of the parts.
pub data Batch { kind: Kind, count: Int, parts: List<Part> }

// The cartons, in the order that they're numbered in.
pub type PackingList { pub readonly packing: Packing, pub readonly batches: List<Batch> }

pub fn PackingList.of(order: Order, cells: Table, packing: Packing) -> PackingList {
  require fits(order, cells)

  var left = copy cells
  full = match packing.method {
    :ratio => ratio_batches(edit left, ratio_carton(order, packing.capacity))
    :solid => solid_batches(edit left, packing.capacity)
  }

  PackingList { packing, batches: full + mixed_batches(left, packing) }
}

// Returns the pieces of each size in a ratio carton, which holds as many whole packs as fit.
fn ratio_carton(order: Order, capacity: Capacity) -> List<Pieces> {
  divisor = common_divisor(order.ratios)
  pack_pieces = order.ratio_total / divisor
  if pack_pieces > capacity { fail PackTooLarge { pieces: pack_pieces } }

  pack_count = capacity / pack_pieces
  order.ratios.map(ratio => Pieces(ratio / divisor * pack_count))
}

// Returns the greatest number that divides all of the ratios.
fn common_divisor(ratios: [Pieces]) -> Int {
  var divisor = 0
  for ratio in ratios { divisor = divisor.gcd(ratio) }
  divisor
}

// Takes as many such cartons out of each color as its pieces fill.
fn ratio_batches(edit left: Table, carton: List<Pieces>) -> List<Batch> {
  var batches = List<Batch>()
  for color in 0..left.size {
    count = cartons_filled(left[color], carton)
    if count == 0 { continue }

    for size, pieces in carton { left[color][size] -= count * pieces }
    batches.push(Batch { kind: :ratio, count, parts: [Part { color, pieces: carton }] })
  }

  batches
}

// Returns how many such cartons a color's row fills before one of its sizes runs out.
fn cartons_filled(row: [Pieces], carton: [Pieces]) -> Pieces {
  var count: Pieces = Int.max_value()
  for size, pieces in carton {
    if pieces > 0 { count = min(count, row[size] / pieces) }
  }

  count
}

// Takes as many cartons of one color and size out of each cell as it fills.
fn solid_batches(edit left: Table, capacity: Capacity) -> List<Batch> {
  var batches = List<Batch>()
  for color in 0..left.size {
    for size in 0..left[color].size {
      count = left[color][size] / capacity
      if count == 0 { continue }

      var pieces = List.filled(left[color].size, Pieces(0))
      pieces[size] = capacity
      left[color][size] -= count * capacity
      batches.push(Batch { kind: :solid, count, parts: [Part { color, pieces }] })
    }
  }

  batches
}

// Fills one carton after another with the leftovers. In a balanced table, each cell has less than a
// carton left, so there are no more of these cartons than there are cells.
fn mixed_batches(left: Table, packing: Packing) -> List<Batch> {
  var batches = List<Batch>(), parts = List<Part>(), room: Pieces = packing.capacity
  for color, row in left {
    var rest = copy row
    while rest.any(cell => cell > 0) {
      pieces = take_pieces(edit rest, room)
      room -= pieces.sum()
      parts.push(Part { color, pieces })
      if room == 0 or packing.one_color {
        batches.push(Batch { kind: :mixed, count: 1, parts })
        parts = []
        room = packing.capacity
      }
    }
  }

  if not parts.is_empty() { batches.push(Batch { kind: :mixed, count: 1, parts }) }
  batches
}

// Takes up to `limit` pieces out of a color's row, size by size.
fn take_pieces(edit row: List<Pieces>, limit: Pieces) -> List<Pieces> {
  var taken = List<Pieces>(), room = limit
  for size in 0..row.size {
    pieces = min(row[size], room)
    taken.push(pieces)
    row[size] -= pieces
    room -= pieces
  }

  taken
}
