// Works out an order the old way and the new way, and compares what would be cut.
import ./balance
import ./factory { Percent }
import ./order { Order }
import ./pieces { Table, has_shape }
import ./rules { balances, fits }

// A cell where the old table cuts more than the new one, or if `surplus` is negative, fewer.
pub data Difference { color: Size, size: Size, surplus: Int }

pub type Comparison {
  pub readonly order: Order,
  pub readonly allowance: Percent,
  pub readonly old_cells: Table,
  pub readonly new_cells: Table,
  pub readonly old_cut: Table,
  pub readonly new_cut: Table,
  pub readonly differences: List<Difference>,
}
  claim balances(@order, @new_cells)
  claim fits(@order, @old_cells) and fits(@order, @old_cut) and fits(@order, @new_cut)
  claim if balances(@order, @old_cells) { @new_cells == @old_cells }
  claim is_never_short(@old_cut, @old_cells) and is_never_short(@new_cut, @new_cells)
  claim lists_differences(@differences, @old_cut, @new_cut)

spec fn is_never_short(cut: Table, cells: Table) -> Bool {
  every color, row in cells {
    every size, needed in row { cut[color][size] >= needed }
  }
}

// Whether `found` has each cell that differs, once and with the right amount, and no other cell.
spec fn lists_differences(found: [Difference], old_cut: Table, new_cut: Table) -> Bool {
  found.all(each => is_difference(each, old_cut, new_cut))
    and is_in_table_order(found)
    and every color, row in old_cut {
      every size, cut in row {
        cut == new_cut[color][size] or found.any(each => each.color == color and each.size == size)
      }
    }
}

spec fn is_difference(found: Difference, old_cut: Table, new_cut: Table) -> Bool {
  found.color < old_cut.size
    and found.size < old_cut[found.color].size
    and found.surplus == old_cut[found.color][found.size] - new_cut[found.color][found.size]
    and found.surplus != 0
}

spec fn is_in_table_order(found: [Difference]) -> Bool {
  every at in 1..found.size {
    (found[at - 1].color, found[at - 1].size) < (found[at].color, found[at].size)
  }
}

pub fn Comparison.of(order: Order, allowance: Percent, every_size: Bool = false) -> Comparison {
  claim if succeeds { result.order == order and result.allowance == allowance }
  claim if succeeds {
    result.new_cells == balance.rebalance(order, result.old_cells, every_size)
  }

  // The old table and both sets of cutting quantities are the Python module's own answers.
  claim if succeeds {
    factory.Factory.breakdown(order.quantities, order.ratios) returned result.old_cells
      and factory.Factory.with_allowance(result.old_cells, allowance) returned result.old_cut
      and factory.Factory.with_allowance(result.new_cells, allowance) returned result.new_cut
  }

  old_cells = factory.old_table(order.quantities, order.ratios)
  new_cells = balance.rebalance(order, old_cells, every_size)
  old_cut = factory.cutting_table(old_cells, allowance)
  new_cut = factory.cutting_table(new_cells, allowance)
  differences = find_differences(old_cut, new_cut, order.ratios.size)
  Comparison { order, allowance, old_cells, new_cells, old_cut, new_cut, differences }
}

// Whether the old table already balanced, and so is the new one too.
pub fn Comparison.keeps_old_table(self) -> Bool {
  claim result == balances(@order, @old_cells)

  @new_cells == @old_cells
}

fn find_differences(old_cut: Table, new_cut: Table, size_count: Size) -> List<Difference> {
  require has_shape(old_cut, old_cut.size, size_count), has_shape(new_cut, old_cut.size, size_count)
  claim lists_differences(result, old_cut, new_cut)

  var found = List<Difference>()
  for color in 0..old_cut.size {
    for size in 0..size_count {
      surplus = old_cut[color][size] - new_cut[color][size]
      if surplus != 0 { found.push(Difference { color, size, surplus }) }
    }
  }

  found
}
