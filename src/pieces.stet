// Numbers of garments, and tables of them by color and size.

pub type Pieces = Int where it >= 0

// A row for each color, and in it a cell for each size.
pub type Table = List<List<Pieces>>

pub fn has_shape(cells: [List<Pieces>], row_count: Int, column_count: Int) -> Bool {
  cells.size == row_count and cells.all(row => row.size == column_count)
}
