import random
import unicode
import ./factory { Factory, Percent }
import ./helpers { between, model_section, order_of, pick, random_order }
import ./pieces { Pieces }

// Each old row is 2 and 1, so the sizes get 12 and 6 where their shares are 10.8 and 7.2.
test "a size's miss is counted from its nearer right total" {
  expect miss_section(Comparison.of(order_of([3, 3, 3, 3, 3, 3], [3, 2]), 3)).body == """
    Kind  Name   Ordered  Old  Surplus  Shortage
    Size  s0    10 or 11   12        1
    Size  s1      7 or 8    6                  1

    """
}

test "totals past the largest Int are shown exactly" {
  report = text(Comparison.of(order_of([Int.max_value()], [1, 1]), 50))
  expect report.contains("9223372036854775807  9223372036854775808        1\n")
  expect report.contains("6917529027641081856  6917529027641081856  13835058055282163712\n")
}

// Lining up a table leaves some characters out, so this looks at what's printed.
test "no stray character gets a second row or column printed as Total" {
  rows = each("color,NAME,1\nsize,M,1", "color,Navy,1\nsize,NAME,1")
  for code in 0..=0xffff {
    stray = Char.of(u32(code)) else continue
    order = Order.parse("kind,name,amount\n{rows.replace("NAME", "\"Total{stray}\"")}") catch _ {
      continue
    }

    printed = grid_section("New table", order, [[1]]).body
    expect unicode.words(printed).count(word => word == "Total") == 2
  }
}

// The shares are whole numbers, and the allowance doubles each cell.
test "a surplus of any size is in the Surplus column, and the Total line adds them up" {
  Factory.breakdown.answer_next([[4, 0, 1], [0, 5, 2]])
  comparison = Comparison.of(order_of([3, 6], [1, 1, 1]), 100)
  expect difference_section(comparison).body == """
    Color  Size  Old  New  Surplus  Shortage
    c0     s0      8    2        6
    c0     s1      0    2                  2
    c1     s0      0    4                  4
    c1     s1     10    4        6
    Total                       12         6

    """
}

// Each cell's share is a half, and then a quarter, so the old rows are all 1s and then all 0s.
test "a total is shown as missed by its real amount" {
  halves = Comparison.of(order_of([2, 2, 2, 2, 2, 2, 1], [1, 1, 1, 1]), 3)
  expect miss_section(halves).body.lines()[6..] == [
    "Color  c5          2    4        2",
    "Color  c6          1    0                  1",
    "Size   s0     3 or 4    6        2",
    "Size   s1     3 or 4    6        2",
    "Size   s2     3 or 4    6        2",
    "Size   s3     3 or 4    6        2",
  ]

  expect miss_section(Comparison.of(order_of([2], [1, 1, 1, 1, 1]), 3)).body.lines()[1..]
    == ["Color  c0          2    0                  2"]
}

// The model writes the whole report from README.md and NOTES.md, and calls none of the program's
// code. It's given the new table, which balance.tests judges.

fn model_grid(title: Str, cells: [List<Int>]) -> Text {
  size_count = cells[0].size
  var rows: List<List<Text>> = [
    ["Color"] + List.filled_by(size_count, size => "s{size}") + ["Total"],
  ]
  for color, row in cells {
    rows.push(["c{color}"] + row.map(cell => "{cell}") + ["{row.sum()}"])
  }

  totals = List.filled_by(size_count, size => cells.sum(row => row[size]))
  rows.push(["Total"] + totals.map(total => "{total}") + ["{totals.sum()}"])
  model_section(title, rows, 1)
}

fn model_differences(old_cut: [List<Int>], new_cut: [List<Int>]) -> Text {
  var rows: List<List<Text>> = [["Color", "Size", "Old", "New", "Surplus", "Shortage"]]
  var too_many = 0, too_few = 0
  for color, row in old_cut {
    for size, was in row {
      now = new_cut[color][size]
      if was > now {
        rows.push(["c{color}", "s{size}", "{was}", "{now}", "{was - now}", ""])
      }

      if was < now {
        rows.push(["c{color}", "s{size}", "{was}", "{now}", "", "{now - was}"])
      }

      too_many += max(was - now, 0)
      too_few += max(now - was, 0)
    }
  }

  rows.push(["Total", "", "", "", "{too_many}", "{too_few}"])
  model_section("Surpluses and shortages in the old cut", rows, 2)
}

fn model_misses(quantities: [Int], ratios: [Int], old_cells: [List<Int>]) -> Text {
  var rows: List<List<Text>> = [["Kind", "Name", "Ordered", "Old", "Surplus", "Shortage"]]
  for color, wanted in quantities {
    had = old_cells[color].sum()
    if had > wanted {
      rows.push(["Color", "c{color}", "{wanted}", "{had}", "{had - wanted}", ""])
    }

    if had < wanted {
      rows.push(["Color", "c{color}", "{wanted}", "{had}", "", "{wanted - had}"])
    }
  }

  for size, ratio in ratios {
    down = quantities.sum() * ratio / ratios.sum()
    up = (quantities.sum() * ratio).ceil_div(ratios.sum())
    wanted = if down == up { "{down}" } else { "{down} or {up}" }
    had = old_cells.sum(row => row[size])
    if had > up {
      rows.push(["Size", "s{size}", wanted, "{had}", "{had - up}", ""])
    }

    if had < down {
      rows.push(["Size", "s{size}", wanted, "{had}", "", "{down - had}"])
    }
  }

  model_section("Totals that the old table missed, before the allowance", rows, 2)
}

fn model_cut(cells: [List<Int>], percent: Int) -> List<List<Int>> {
  cells.map(row => row.map(cell => (cell * (100 + percent)).ceil_div(100)))
}

fn expect_whole_report(quantities: [Int], ratios: [Int], percent: u8, old_cells: [List<Int>]) {
  comparison = Comparison.of(order_of(quantities, ratios), Percent.units(Int(percent) * 100))
  new_cells = comparison.new_cells.map(row => row.map(cell => Int(cell)))
  old_cut = model_cut(old_cells, percent)
  new_cut = model_cut(new_cells, percent)
  var sections: List<Text> = [
    model_grid("New table", new_cells),
    model_grid("New cutting quantities, with {percent}% allowance", new_cut),
  ]

  if new_cells == old_cells {
    sections.push("The old table already balances, so it's kept.\n")
  } else {
    sections.push(model_grid("Old cutting quantities, with {percent}% allowance", old_cut))
    sections.push(model_differences(old_cut, new_cut))
    sections.push(model_misses(quantities, ratios, old_cells))
  }

  expect text(comparison) == sections.join("\n")
}

test "the whole report matches a plain model" (seed: u64, percent: u8) {
  var rng = random.new(seed)
  largest = pick(edit rng, [4, 30, 100_000])
  (quantities, ratios) =
    random_order(edit rng, between(1, 12, below: [largest]), between(0, 9, below: [4]))
  parts = ratios.sum()
  nearest =
    quantities.map(pieces => ratios.map(ratio => (2 * pieces * ratio + parts) / (2 * parts)))
  expect_whole_report(quantities, ratios, percent, nearest)
}

test "the report is right however far off the old table is" (seed: u64, percent: u8) {
  var rng = random.new(seed)
  (quantities, ratios) =
    random_order(edit rng, between(1, 5, below: [2000]), between(0, 4, below: [4]))
  old_cells = quantities.map(_ => ratios.map(_ => rng.below(1000)))
  Factory.breakdown.answer_next(old_cells.map(row => row.map(cell => Pieces(cell))))
  expect_whole_report(quantities, ratios, percent, old_cells)
}
