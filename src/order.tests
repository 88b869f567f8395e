import random
import ./helpers { pick }

const header = "kind,name,amount\n"

test "colors and sizes keep the order that they're listed in" {
  order = Order.parse("{header}color,White,50\nsize,S,1\ncolor,Navy,100\nsize,M,2\nsize,L,0\n")
  expect order.colors == ["White", "Navy"] and order.quantities == [50, 100]
  expect order.sizes == ["S", "M", "L"] and order.ratios == [1, 2, 0]
  expect order.total_pieces == 150 and order.ratio_total == 3
}

test "a spreadsheet's export is read" {
  order = Order.parse(
    "\u{feff}Kind,Name,Amount\r\nColor,\"Red, dark\", 7\r\n,,\r\n\r\nSIZE, Größe 38 ,1\r\n"
  )

  expect order.colors == ["Red, dark"] and order.quantities == [7] and order.sizes == ["Größe 38"]
}

test "a line of spaces is a blank row" {
  expect Order.parse("{header}color,Navy,5\nsize,M,1\n \n").quantities == [5]
}

test "a spreadsheet may have a blank row above the header" {
  expect Order.parse(",,\n{header}color,Navy,5\nsize,M,1\n").quantities == [5]
}

test "a quoted cell may have spaces around it" {
  expect Order.parse("{header}color, \"Red, dark\" , 7\nsize, M, 1\n").colors == ["Red, dark"]
}

test "a name on its own row's line may look like a row" {
  expect Order.parse("{header}color,\"size,32\n\",7\nsize,M,1\n").colors == ["size,32"]
}

test "line breaks around a name are dropped, and other separators inside it are kept" {
  name = each("Red", "Red, dark", "Size", "Sky\u{2028}blue", "Sky\u{85}blue")
  around = each("\n", "\r", " \r\n\n ")
  expect Order.parse("{header}color,\"{around}{name}{around}\",7\nsize,M,1\n").colors == [name]
}

data Line { is_color: Bool, amount: u32, is_padded: Bool, follows_blank_row: Bool }

test "every line is read as it was written, however the kinds are mixed" (lines: List<Line>) {
  var text = copy header
  var colors = List<(Text, Int)>(), sizes = List<(Text, Int)>()
  for at, line in lines {
    kind = if line.is_color { "color" } else { "size" }
    if line.follows_blank_row { text.add(",,\n") }
    if line.is_padded {
      text.add(" {kind} , n{at}\u{a0}, 00{line.amount} \r\n")
    } else {
      text.add("{kind},n{at},{line.amount}\n")
    }

    edit written = if line.is_color { colors } else { sizes }
    written.push(("n{at}", line.amount))
  }

  order = Order.parse("{text}color,last,7\nsize,last,9")
  expect order.colors == colors.map(color => color.0) + ["last"]
  expect order.quantities == colors.map(color => color.1) + [7]
  expect order.sizes == sizes.map(size => size.0) + ["last"]
  expect order.ratios == sizes.map(size => size.1) + [9]
}

type Padding = no_padding | space | tab | several

fn padded(text: Str, padding: Padding) -> Text {
  spaces = match padding {
    :no_padding => ""
    :space => " "
    :tab => "\t"
    :several => " \t "
  }

  "{spaces}{text}{spaces}"
}

data CellLayout { is_quoted: Bool, inside: Padding, outside: Padding }
data RowLayout { blank_rows_above: List<List<CellLayout>>, cells: [CellLayout; 3], has_cr: Bool }

fn CellLayout.write(self, cell: Str) -> Text {
  inside = padded(cell, @inside)
  needs_quotes = cell.has(',') or cell.has('"')
  padded(
    if @is_quoted or needs_quotes { "\"{inside.replace("\"", "\"\"")}\"" } else { inside },
    @outside,
  )
}

fn RowLayout.write(self, row: [Str]) -> Text {
  line_end = if @has_cr { "\r\n" } else { "\n" }
  var text = ""
  for blank in @blank_rows_above {
    text.add("{blank.map(cell => cell.write("")).join(",")}{line_end}")
  }

  "{text}{List.filled_by(3, at => @cells[at].write(row[at])).join(",")}{line_end}"
}

test "blank rows and spaces change nothing but the line numbers, wherever they are" (
  layouts: [RowLayout; 5],
  has_byte_order_mark: Bool,
) {
  var text = ""
  if has_byte_order_mark { text.add("\u{feff}") }
  text.add(layouts[0].write(["kind", "name", "amount"]))
  text.add(layouts[1].write(["color", "Red, dark", "7"]))
  text.add(layouts[2].write(["size", "32\"", "2"]))
  text.add(layouts[3].write(["color", "Sky Blue", "5"]))

  order = Order.parse(text + layouts[4].write(["", "", ""]))
  expect order.colors == ["Red, dark", "Sky Blue"] and order.quantities == [7, 5]
  expect order.sizes == ["32\""] and order.ratios == [2]

  text.add(layouts[4].write(["size", "M", "two"]))
  expect_refused(text, text.count("\n"), :bad_amount)
}

test "a color and a size may have the same name" {
  expect Order.parse("{header}color,10,5\nsize,10,1").sizes == ["10"]
}

fn expect_refused(text: Str, line: Int?, problem: Problem) {
  _ = Order.parse(text) catch InvalidOrder(refusal) {
    expect refusal == InvalidOrder { line, problem }
    return
  }

  panic("the order was accepted")
}

test "a bad line is refused by its number" {
  (row, problem) = each(
    ("shade,Red,1", Problem.unknown_kind),
    (",Red,1", Problem.unknown_kind),
    (",,1", Problem.unknown_kind),
    ("color,,", Problem.blank_name),
    ("color, ,1", Problem.blank_name),
    ("color,\u{a0},1", Problem.blank_name),
    ("shade,\"Sky\nblue\",1", Problem.unknown_kind),
    ("color,\"\u{200b}\n\u{200b}\",1", Problem.blank_name),
    ("color,\"Sky\r\nblue\",1\nshade,Red,1", Problem.line_break),
    ("size,\"X\rL\",9223372036854775808", Problem.line_break),
    ("color,\"Navy\n\u{200b}\",1", Problem.line_break),
    ("color,\"\nsize,32\",2", Problem.line_break),
    ("color,NAVY ,1", Problem.repeated_name),
    ("size,m,1", Problem.repeated_name),
    ("color,Red,", Problem.bad_amount),
    ("color,Red,-1", Problem.bad_amount),
    ("color,Red,+1", Problem.bad_amount),
    ("size,L,1.5", Problem.bad_amount),
    ("color,Red,\"1,000\"", Problem.bad_amount),
    ("color,Red,9223372036854775808", Problem.too_large),
    ("color,Red,9223372036854775807", Problem.too_large),
    ("size,L,9223372036854775807", Problem.too_large),
  )

  expect_refused("{header}color,Navy,1\n\nsize,M,1\n{row}\n", 5, problem)
}

test "a name is repeated whatever its capitals, in any alphabet" {
  expect_refused("{header}color,Écru,1\ncolor,éCRU,2\nsize,M,1\n", 3, :repeated_name)
}

test "a Turkish name is repeated in capitals" {
  expect_refused("{header}color,Kırmızı,1\ncolor,KIRMIZI,1\nsize,M,1\n", 3, :repeated_name)
  expect_refused("{header}color,Mavi,1\ncolor,MAVİ,1\nsize,M,1\n", 3, :repeated_name)
}

test "a pasted name is repeated if it only differs in what can't be seen" {
  pasted = each("Sky\u{a0}Blue", "Sky Blue\u{200b}", "\u{200e}Sky Blue")
  expect_refused("{header}color,Sky Blue,1\ncolor,{pasted},1\nsize,M,1\n", 3, :repeated_name)
}

test "a name that can't be seen is blank" {
  expect_refused("{header}color,\u{200b},1\nsize,M,1\n", 2, :blank_name)
}

// Each row has the ways to type one letter, which a reader wouldn't take for any other row's.
const letters: List<List<Text>> = [
  ["e", "E"],
  ["é", "É", "e\u{301}", "E\u{301}"],
  ["i", "I", "ı", "İ", "I\u{307}"],
  ["í", "Í"],
  ["ş", "Ş"],
  ["σ", "ς", "Σ"],
  ["ж", "Ж"],
  ["紺"],
  ["2"],
]

const word_spaces: List<Text> = [" ", "  ", "\t", "\n", "\u{a0}", "\u{3000}", " \u{200b} "]
const unseen: List<Text> = ["", "", "", "\u{ad}", "\u{200b}", "\u{200e}", "\u{2060}", "\u{feff}"]

// A name is a list of words, and a word is a list of rows of `letters`.
fn random_name(edit rng: random.Rng) -> List<List<Int>> {
  List.filled_by(rng.below(3), _ => List.filled_by(1 + rng.below(2), _ => rng.below(letters.size)))
}

fn typed(edit rng: random.Rng, name: [List<Int>]) -> Text {
  var text = pick(edit rng, unseen)
  for at, word in name {
    if at > 0 or rng.below(2) == 0 { text.add(pick(edit rng, word_spaces)) }
    for letter in word {
      text.add(pick(edit rng, letters[letter]) + pick(edit rng, unseen))
    }
  }

  if rng.below(2) == 0 {
    text.add(pick(edit rng, word_spaces) + pick(edit rng, unseen))
  }

  text
}

test "names are refused just when one looks blank or spans lines, or both look the same" (
  seed: u64,
) {
  var rng = random.new(seed)
  for _ in 0..20 {
    kind = pick(edit rng, ["color", "size"])
    first = random_name(edit rng)
    second = if rng.below(2) == 0 { first } else { random_name(edit rng) }
    first_typed = typed(edit rng, first)
    second_typed = typed(edit rng, second)
    above = "{header}color,Navy,1\nsize,M,1\n{kind},\"{first_typed}\",1\n"
    text = "{above}{kind},\"{second_typed}\",1\n"
    if first.is_empty() {
      expect_refused(text, 4, :blank_name)
    } else if unicode.trim(first_typed).has('\n') {
      expect_refused(text, 4, :line_break)
    } else if second.is_empty() {
      expect_refused(text, above.count("\n") + 1, :blank_name)
    } else if unicode.trim(second_typed).has('\n') {
      expect_refused(text, above.count("\n") + 1, :line_break)
    } else if second == first {
      expect_refused(text, above.count("\n") + 1, :repeated_name)
    } else {
      order = Order.parse(text)
      expect order.total_pieces + order.ratio_total == 4
    }
  }
}

test "every letter in Unicode is the same name as its capital" {
  for code in 0..=0x10ffff {
    letter = Char.of(u32(code)) else continue
    if not unicode.is_letter(letter) { continue }
    capital = unicode.upper("{letter}")
    if capital == "{letter}" { continue }
    expect_refused("{header}color,{letter},1\ncolor,{capital},1\nsize,M,1\n", 3, :repeated_name)
  }
}

// Types a name with any capitals, and any spaces and invisible characters that a reader would miss.
fn retyped(edit rng: random.Rng, name: Str) -> Text {
  var text = pick(edit rng, unseen)
  for char in " {name} ".chars {
    ways: List<Text> = if char == ' ' { word_spaces } else { ["{char}", unicode.upper("{char}")] }
    text.add(pick(edit rng, ways) + pick(edit rng, unseen))
  }

  text
}

const totals: List<Text> = ["total", "totals", "subtotal", "sub total", "sub-total", "grand total"]
const good_rows: List<Text> = ["color,Navy,500\n", "size,S,1\n", "color,Red,132\n", "size,M,3\n"]

test "a total is refused however it's typed, wherever it is and whatever its amount" (seed: u64) {
  var rng = random.new(seed)
  for total in totals {
    kind = pick(edit rng, ["color", "size"])
    amount = pick(edit rng, ["632", "0", "", "-1", "100%", "=SUM(C2:C3)", "9223372036854775808"])
    row = "{kind},\"{retyped(edit rng, total)}\",{amount}\n"
    at = rng.below(good_rows.size + 1)
    above = "{header}{good_rows[..at].join("")}"
    later_mistake = pick(edit rng, ["", "shade,Red,1", "color,Red", "color,\"Red", row])
    expect_refused("{above}{row}{good_rows[at..].join("")}{later_mistake}", at + 2, :total_name)
  }
}

test "a name that's only like a total is read as it was typed" (seed: u64) {
  var rng = random.new(seed)
  words: List<Text> = ["total", "totals", "sub", "grand", "eclipse", "sum", "tótal", "tota", "s"]
  for _ in 0..20 {
    parts = List.filled_by(1 + rng.below(3), _ => pick(edit rng, words))
    plain = parts.join(pick(edit rng, ["", " ", "-"])) + pick(edit rng, ["", "", ":"])
    if totals.has(plain) { continue }

    written = copy unicode.trim(retyped(edit rng, plain))
    if written.has('\n') {
      expect_refused("{header}color,\"{written}\",5\n", 2, :line_break)
    }

    name = written.replace("\n", " ")
    order = Order.parse("{header}color,\"{name}\",5\nsize,\"{name}\",2\n")
    expect order.colors == [name] and order.quantities == [5]
    expect order.sizes == [name] and order.ratios == [2]
  }
}

test "an order needs a header, a color and a ratio" {
  expect_refused("", none, :wrong_header)
  expect_refused("color,Navy,1\nsize,M,2\n", none, :wrong_header)
  expect_refused("{header}size,M,1\n", none, :no_colors)
  expect_refused("{header}color,Navy,1\n", none, :no_ratio)
  expect_refused("{header}color,Navy,1\nsize,M,0\n", none, :no_ratio)
}

test "a row with too few or too many cells is refused" {
  row = each("color,Navy", "color,Navy,1,000", "color,\"Navy,5\ncolor\",Red,1")
  expect Order.parse("{header}{row}\n") fails csv.ParseError { line: 2, kind: :wrong_cell_count }
}

test "a damaged order is read or refused, with no panic" (position: u8, new_byte: u8?) {
  var bytes = copy "{header}color,\"Navy\",100\nsize,S,1\nsize,M,2\n".bytes
  index = Int(position) % bytes.size
  if new_byte is some(byte) { bytes[index] = byte } else { bytes.truncate(index) }
  order = Order.parse(bytes.utf8_lossy()) catch _ { return }
  expect order.ratio_total > 0
}

test "wherever two stray quotes are, an order is refused or read as it was meant" {
  var rows: List<Text> = ["color,Navy,500", " Color ,Red,132", "size,30,1", "size,32,2"]

  // The order also has a blank row, or one that was begun and never finished.
  rows.insert(each(0..=4), each("", ",,", "color,", "size, \n"))
  text = "{header}{rows.join("\n")}\n".replace("\n", each("\n", "\r\n"))
  for second in 0..=text.size {
    for first in 0..=second {
      damaged = "{text[..first]}\"{text[first..second]}\"{text[second..]}"
      order = Order.parse(damaged) catch _ { continue }
      expect order.colors == ["Navy", "Red"] and order.quantities == [500, 132]
      expect order.sizes == ["30", "32"] and order.ratios == [1, 2]
    }
  }
}
