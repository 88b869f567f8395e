// A slow way to a balanced table that's proved to work for every order. It pays no attention to the
// old table, so it's only for when the flow in balance.stet doesn't give one.
import ./evening { Errors, even_out, is_rerounded, rows_balance, size_error }
import ./order { Order }
import ./pieces { Pieces, Table }
import ./rules {
  balances, cells_are_rounded, colors_add_up, fits, is_rounded_share, sizes_are_rounded,
}

pub fn balanced_table(order: Order) -> Table {
  claim never panics
  claim terminates
  claim balances(order, result)

  var errors: Errors = []
  for color, quantity in order.quantities {
    invariant errors.size == color and rows_balance(errors, order.ratios.size, order.ratio_total)
    invariant every at, row in errors { is_whole(order, order.quantities[at], row) }

    errors.push(split_errors(order, quantity))
  }

  evened = even_out(errors, order.ratios.size, order.ratio_total)
  prove every color, row in evened { is_whole(order, order.quantities[color], row) }

  var cells: Table = []
  for color, quantity in order.quantities { cells.push(cells_with(order, quantity, evened[color])) }

  proof small_errors_balance(order, cells, evened)
  cells
}

// Splits one color by carrying each cell's fraction to the next, and returns the cells' errors. A
// piece has `ratio_total` parts.
fn split_errors(order: Order, quantity: Pieces) -> List<Int> {
  claim never panics
  claim rows_balance([result], order.ratios.size, order.ratio_total)
  claim is_whole(order, quantity, result)

  var errors = List<Int>(), carry: i128 = 0
  spec var given = 0
  for size, ratio in order.ratios {
    invariant errors.size == size and errors.sum() == -carry and 0 <= carry < order.ratio_total
    invariant given * order.ratio_total + carry == quantity * order.ratios[..size].sum()
    invariant every at, error in errors {
      -order.ratio_total < error < order.ratio_total and is_whole_cell(order, quantity, at, error)
    }

    due = i128(quantity) * ratio + carry
    spec given += due / order.ratio_total
    errors.push(Int(carry - due % order.ratio_total))
    carry = due % order.ratio_total
  }

  errors
}

fn cells_with(order: Order, quantity: Pieces, errors: [Int]) -> List<Pieces> {
  proved require is_whole(order, quantity, errors)
  proved require every error in errors { -order.ratio_total < error < order.ratio_total }
  claim never panics
  claim has_errors(order, quantity, result, errors)

  List.filled_by(errors.size, size => {
    Pieces((i128(quantity) * order.ratios[size] + errors[size]) / order.ratio_total)
  })
}

// Whether a cell with this error is a whole number of pieces.
spec fn is_whole_cell(order: Order, quantity: Int, size: Int, error: Int) -> Bool {
  (quantity * order.ratios[size] + error) % order.ratio_total == 0
}

spec fn is_whole(order: Order, quantity: Int, errors: [Int]) -> Bool {
  errors.size == order.ratios.size
    and every size, error in errors { is_whole_cell(order, quantity, size, error) }
}

spec fn has_errors(order: Order, quantity: Int, row: [Pieces], errors: [Int]) -> Bool {
  row.size == order.ratios.size and errors.size == row.size and every size, cell in row {
    errors[size] == cell * order.ratio_total - quantity * order.ratios[size]
  }
}

proof fn small_errors_balance(order: Order, cells: Table, errors: Errors) {
  require cells.size == order.quantities.size, errors.size == cells.size
  require every color, row in cells {
    has_errors(order, order.quantities[color], row, errors[color])
  }

  require rows_balance(errors, order.ratios.size, order.ratio_total)
  require every size in 0..order.ratios.size {
    -order.ratio_total < size_error(errors, size) < order.ratio_total
  }

  claim balances(order, cells)

  prove every color, quantity in order.quantities { cells[color].sum() == quantity } by {
    row_error(cells[color], errors[color], order.ratios, quantity, order.ratio_total)
  }

  prove every size in 0..order.ratios.size {
    is_rounded_share(order, order.total_pieces, size, cells.sum(row => row[size]))
  } by {
    column_error(cells, errors, order.quantities, size, order.ratios[size], order.ratio_total)
  }
}

proof fn row_error(row: [Pieces], errors: [Int], ratios: [Pieces], quantity: Int, piece: Int) {
  require errors.size == row.size, ratios.size == row.size
  require every size, cell in row { errors[size] == cell * piece - quantity * ratios[size] }
  claim errors.sum() == row.sum() * piece - quantity * ratios.sum()

  if row.size > 0 {
    row_error(row[1..], errors[1..], ratios[1..], quantity, piece)
  }
}

proof fn column_error(
  cells: [List<Pieces>],
  errors: [List<Int>],
  quantities: [Pieces],
  size: Size,
  ratio: Int,
  piece: Int,
) {
  require errors.size == cells.size, quantities.size == cells.size
  require every row in cells { size < row.size }, every row in errors { size < row.size }
  require every color, row in cells {
    errors[color][size] == row[size] * piece - quantities[color] * ratio
  }

  claim size_error(errors, size) == cells.sum(row => row[size]) * piece - quantities.sum() * ratio

  if cells.size > 0 {
    column_error(cells[1..], errors[1..], quantities[1..], size, ratio, piece)
  }
}
