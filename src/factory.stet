// Calls the factory's older Python module, legacy/cutting_room.py, and checks what comes back.
// factory.py answers the port.
import glue
import tasks
import ./pieces { Pieces, Table, has_shape }

pub type Percent = Decimal(2) where it >= 0

// With the allowance, a cell has more pieces than an Int can count.
pub data TooManyPieces {}

pub port Factory {
  breakdown(quantities: [Pieces], ratios: [Pieces]) readonly -> Table fails glue.LibraryError

  with_allowance(pieces: Table, percent: Percent) readonly -> Table
    fails glue.LibraryError | TooManyPieces
}

pub table WrongAnswer | message: Str {
  no_table            | "it stopped, or its answer isn't a table of whole pieces"
  wrong_shape         | "its table doesn't have one cell for each color and size"
  cut_short           | "its allowance takes pieces away"
}

// Whether `cut` has the same cells as `pieces`, with at least as many in each.
fn covers(cut: [List<Pieces>], pieces: [List<Pieces>]) -> Bool {
  cut.size == pieces.size and every color, row in pieces {
    cut[color].size == row.size and every size, needed in row { cut[color][size] >= needed }
  }
}

// Makes a call to the module. The call panics if Python exits, or if its answer isn't a Table, as
// when a cell is negative or a float. That's the module's failure, and not a bug in this program.
fn ask<E: Copy>(call: concurrent fn() -> Table fails E) -> Table {
  tasks.isolated(call) catch tasks.StopReport(_) { fail WrongAnswer.no_table }
}

// Returns the table that the old rounding gives, which takes each cell by itself.
pub fn old_table(quantities: [Pieces], ratios: [Pieces]) -> Table {
  claim if succeeds { has_shape(result, quantities.size, ratios.size) }

  cells = ask(() => Factory.breakdown(quantities, ratios))
  if not has_shape(cells, quantities.size, ratios.size) { fail WrongAnswer.wrong_shape }
  cells
}

// Returns how many to cut for each cell, with the factory's allowance for spoilage.
pub fn cutting_table(pieces: Table, allowance: Percent) -> Table {
  claim if succeeds { covers(result, pieces) }

  cut = ask(() => Factory.with_allowance(pieces, allowance))
  if cut.map(row => row.size) != pieces.map(row => row.size) { fail WrongAnswer.wrong_shape }
  if not covers(cut, pieces) { fail WrongAnswer.cut_short }
  cut
}
