import random
import ./comparison { Comparison }
import ./helpers { pick }
import ./order { Order }
import ./packing { Packing, PackingList }
import ./report

test "a name can't break the table or control the terminal" {
  order = Order.parse("kind,name,amount\ncolor,\"a\u{b}b\u{1b}c\",1\ncolor,紺,2\nsize,M,1\n")
  expect report.text(Comparison.of(order, 3)).cut_text("\n\n").0 == """
    New table
    Color  M  Total
    a\u{fffd}b\u{fffd}c  1      1
    紺     2      2
    Total  3      3
    """
}

const right_to_left_ranges: List<(Int, Int)> = [
  (0x590, 0x8ff),
  (0xfb1d, 0xfdff),
  (0xfe70, 0xfefc),
  (0x10800, 0x10fff),
  (0x1e800, 0x1efff),
]

test "a table is the library's, but for the marks around a name in README.md's ranges" {
  set_time_limit(120s)
  for code in 0..=0x10ffff {
    char = Char.of(u32(code)) else continue
    rows: Rows = [["{char}a", "b{char}", ""], ["", "wider", "1"]]
    var expected = unicode.format_table(rows, [:left, :right, :right])
    if right_to_left_ranges.any(((low, high)) => low <= code <= high) {
      for name in rows[0][..2] { expected = expected.replace(name, "\u{200e}{name}\u{200e}") }
    }

    expect aligned(rows, label_count: 1) == expected
  }
}

test "a cell is plain just when it's printed as it is" {
  for code in 0..=0x10ffff {
    char = Char.of(u32(code)) else continue
    cell = "{char}"
    expect is_plain(cell) == (printed(cell) == cell)
  }
}

// A part of a name, as it's typed and as it's printed. None of them joins up with the next.
data NamePart { typed: Text, printed: Text, is_right_to_left: Bool = false }

const name_parts: List<NamePart> = [
  NamePart { typed: "b", printed: "b" },
  NamePart { typed: "(2  ж)", printed: "(2  ж)" },
  NamePart { typed: "紺", printed: "紺" },
  NamePart { typed: "e\u{301}", printed: "e\u{301}" },
  NamePart { typed: "❤\u{200e}\u{fe0f}", printed: "❤\u{fe0f}" },
  NamePart { typed: "\u{200e} \u{200f}", printed: " " },
  NamePart { typed: "\u{61c}", printed: "" },
  NamePart { typed: "\u{feff}", printed: "\u{feff}" },
  NamePart { typed: "\u{202e}\t\u{2067}", printed: "\u{fffd}\u{fffd}\u{fffd}" },
  NamePart { typed: "\u{5d0}\u{5b8}", printed: "\u{5d0}\u{5b8}", is_right_to_left: true },
  NamePart { typed: "\u{628}\u{61c}", printed: "\u{628}", is_right_to_left: true },
  NamePart { typed: "\u{668}", printed: "\u{668}", is_right_to_left: true },
  NamePart { typed: "\u{1e900}", printed: "\u{1e900}", is_right_to_left: true },
]

// Returns the whole report for three colors and three sizes.
fn report_with_names(names: [Text], amounts: [Int]) -> Text {
  var csv = "kind,name,amount\n"
  for at, name in names {
    csv.add("{if at < 3 { "color" } else { "size" }},{name},{amounts[at]}\n")
  }

  order = Order.parse(csv)
  comparison = Comparison.of(order, 3)
  packing = Packing { capacity: 10, method: :solid }
  report.text(comparison, PackingList.of(order, comparison.new_cells, packing))
}

test "a name is printed just where a plain one would be, and marked if it's right-to-left" (
  seed: u64,
) {
  var rng = random.new(seed)
  var names = List<Text>(), stand_ins = List<Text>(), shown = List<Text>()
  for at, symbol in ["#", "$", "&", "*", "+", "="] {
    var parts = List.filled_by(rng.below(4), _ => pick(edit rng, name_parts))
    parts.insert(rng.below(parts.size + 1), NamePart { typed: "{at}", printed: "{at}" })
    printed = parts.map(part => part.printed).join("")
    mark = if parts.any(part => part.is_right_to_left) { "\u{200e}" } else { "" }
    names.push(parts.map(part => part.typed).join(""))
    stand_ins.push(symbol.repeat(unicode.display_width(printed)))
    shown.push("{mark}{printed}{mark}")
  }

  amounts = List.filled_by(names.size, _ => 1 + rng.below(40))
  var expected = report_with_names(stand_ins, amounts)
  for at, stand_in in stand_ins { expected = expected.replace(stand_in, shown[at]) }
  expect report_with_names(names, amounts) == expected
}
