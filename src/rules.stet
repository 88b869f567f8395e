// What it means for a table to balance. The spec functions say it in SPEC.md's terms, and the code
// below them is proved to agree.
import ./order { Order }
import ./pieces { Pieces, Table, has_shape }

// Whether `count` is less than one piece away from a size's exact share of `pieces`. That makes it
// the share rounded up or down, and the share itself if that's a whole number.
pub spec fn is_rounded_share(order: Order, pieces: Int, size: Int, count: Int) -> Bool {
  (count - 1) * order.ratio_total < pieces * order.ratios[size] < (count + 1) * order.ratio_total
}

pub spec fn colors_add_up(order: Order, cells: Table) -> Bool {
  every color, quantity in order.quantities { cells[color].sum() == quantity }
}

pub spec fn sizes_are_rounded(order: Order, cells: Table) -> Bool {
  every size in 0..order.ratios.size {
    is_rounded_share(order, order.total_pieces, size, cells.sum(row => row[size]))
  }
}

pub spec fn cells_are_rounded(order: Order, cells: Table) -> Bool {
  every color, quantity in order.quantities {
    every size in 0..order.ratios.size {
      is_rounded_share(order, quantity, size, cells[color][size])
    }
  }
}

pub spec fn balances(order: Order, cells: Table) -> Bool {
  fits(order, cells)
    and colors_add_up(order, cells)
    and sizes_are_rounded(order, cells)
    and cells_are_rounded(order, cells)
}

// A gap is a cell with no piece, though its color was ordered and its size is wanted.
pub spec fn gaps(order: Order, cells: Table) -> Int {
  range_list(0, order.quantities.size).sum(color => {
    range_list(0, order.ratios.size).count(size => {
      cells[color][size] == 0 and order.quantities[color] > 0 and order.ratios[size] > 0
    })
  })
}

// Whether the table has one cell for each of the order's colors and sizes.
pub fn fits(order: Order, cells: Table) -> Bool {
  claim result
    == (cells.size == order.colors.size and every row in cells { row.size == order.sizes.size })

  has_shape(cells, order.quantities.size, order.ratios.size)
}

// An exact share, rounded down and rounded up.
pub data Share { low: Pieces, high: Pieces } where low <= high

pub fn Share.allows(self, count: i128) -> Bool { @low <= count <= @high }

// Returns a size's share of `pieces`, which is one color's quantity or the whole order's.
pub fn share(order: Order, pieces: Pieces, size: Size) -> Share {
  require size < order.ratios.size
  claim every count: Int {
    (result.low <= count <= result.high) == is_rounded_share(order, pieces, size, count)
  }

  claim result.low == pieces * order.ratios[size] / order.ratio_total
  claim result.high == (pieces * order.ratios[size]).ceil_div(order.ratio_total)

  scaled = i128(pieces) * order.ratios[size]
  low = Int(scaled / order.ratio_total)
  Share { low, high: if scaled % order.ratio_total == 0 { low } else { low + 1 } }
}

// The totals are i128s because rounding up, or the allowance, can take them past an Int.
pub fn color_total(cells: Table, color: Size) -> i128 {
  require color < cells.size
  claim result == cells[color].sum()

  cells[color].sum(cell => i128(cell))
}

pub fn size_total(cells: Table, size: Size) -> i128 {
  require cells.all(row => size < row.size)
  claim result == cells.sum(row => row[size])

  cells.sum(row => i128(row[size]))
}

pub fn count_gaps(order: Order, cells: Table) -> i128 {
  require fits(order, cells)
  claim result == gaps(order, cells)

  var count: i128 = 0
  for color, quantity in order.quantities {
    for size, ratio in order.ratios {
      if cells[color][size] == 0 and quantity > 0 and ratio > 0 { count += 1 }
    }
  }

  count
}

pub fn is_balanced(order: Order, cells: Table) -> Bool {
  claim result == balances(order, cells)

  fits(order, cells)
    and check_colors(order, cells)
    and check_sizes(order, cells)
    and check_cells(order, cells)
}

fn check_colors(order: Order, cells: Table) -> Bool {
  require fits(order, cells)
  claim result == colors_add_up(order, cells)

  every color, quantity in order.quantities { color_total(cells, color) == quantity }
}

fn check_sizes(order: Order, cells: Table) -> Bool {
  require fits(order, cells)
  claim result == sizes_are_rounded(order, cells)

  every size in 0..order.ratios.size {
    share(order, order.total_pieces, size).allows(size_total(cells, size))
  }
}

fn check_cells(order: Order, cells: Table) -> Bool {
  require fits(order, cells)
  claim result == cells_are_rounded(order, cells)

  every color, quantity in order.quantities {
    every size in 0..order.ratios.size { share(order, quantity, size).allows(cells[color][size]) }
  }
}
