// A buyer's order, and how it's read from CSV.
import csv
import unicode
import ./factory { Pieces }

pub type Order {
  pub readonly colors: List<Text>,
  pub readonly quantities: List<Pieces>,
  pub readonly total_pieces: Pieces,
  pub readonly sizes: List<Text>,
  pub readonly ratios: List<Pieces>,  // A ratio of 1:2:1 is 1, 2 and 1 of every 4 pieces.
  pub readonly ratio_total: Pieces,
}
  claim @colors.size == @quantities.size and @total_pieces == @quantities.sum()
  claim @sizes.size == @ratios.size and @ratio_total == @ratios.sum() and @ratio_total > 0
  claim every name in @colors { not names_a_total(name) }
  claim every name in @sizes { not names_a_total(name) }
  claim every name in @colors { is_one_line(name) }
  claim every name in @sizes { is_one_line(name) }

pub table Problem | message: Str {
  wrong_header    | "the first line has to be kind,name,amount"
  unknown_kind    | "the kind has to be color or size"
  blank_name      | "the name is blank"
  total_name      | "a total isn't a color or a size, so remove this row"
  line_break      | "the name has a line break, so check its quotes"
  repeated_name   | "this name is already in the order"
  bad_amount      | "the amount has to be a whole number, 0 or more, in plain digits"
  too_large       | "the amounts add up to more than can be counted"
  no_colors       | "the order has no colors"
  no_ratio        | "the order needs a size whose amount is more than 0"
}

pub data InvalidOrder { line: Int?, problem: Problem }

type Kind = color | size

// Returns the same key for names that a reader would take for one, and "" for one that looks blank.
fn key_of(name: Str) -> Text {
  var visible = ""
  for char in name.chars {
    if not unicode.is_default_ignorable(char) { visible.push_char(char) }
  }

  // Turkish pairs ı with I and i with İ. The order's language isn't known, so all four are one.
  unicode.name_key(unicode.words(visible).join(" ")).replace("ı", "i").replace("i\u{307}", "i")
}

// The keys of the names that a spreadsheet gives to a row of totals.
const total_keys: List<Text> =
  ["Total", "Totals", "Subtotal", "Sub total", "Sub-total", "Grand total"].map(name => key_of(name))

spec fn names_a_total(name: Str) -> Bool { total_keys.has(key_of(name)) }

spec fn is_one_line(name: Str) -> Bool {
  every byte in name.bytes { byte != '\n' and byte != '\r' }
}

// Whether a quoted cell runs on into another row. Line breaks around a name are harmless, unless
// the name is really the start of the row below, as with color," above size,32",2.
fn spans_rows(cell: Str) -> Bool {
  name = unicode.trim(cell)
  if name.has('\n') or name.has('\r') { return true }
  (_, some(below)) = cell.cut('\n') else return false
  (kind_name, some(_)) = below.cut(',') else return false
  Kind.from_name(unicode.trim(kind_name).lower_ascii()) is not none
}

// The lines of one kind that have been read so far.
type Tally {
  names: List<Text> = [],
  name_keys: Set<Text> = Set(),
  amounts: List<Pieces> = [],
  total: Pieces = 0,
}
  claim @names.size == @amounts.size and @total == @amounts.sum()
  claim every name in @names { not names_a_total(name) and is_one_line(name) }

fn Tally.add(edit self, untrimmed_name: Str, digits: Str) {
  name = unicode.trim(untrimmed_name)
  key = key_of(name)
  if key.is_empty() { fail Problem.blank_name }
  if total_keys.has(key) { fail Problem.total_name }
  if spans_rows(untrimmed_name) { fail Problem.line_break }
  if digits.is_empty() or not digits.bytes.all(byte => byte.is_digit()) { fail Problem.bad_amount }
  amount = digits.to_int() else fail Problem.too_large
  total = @total.checked_add(amount) else fail Problem.too_large
  if not @name_keys.add(key) { fail Problem.repeated_name }

  @names.push(name)
  @amounts.push(amount)
  @total = total
}

// Returns the trimmed cells of the next row that isn't blank. A blank row can have any number of
// cells, since a spreadsheet saves one as ",," and a person may type one as a space.
fn next_row(edit reader: csv.Reader) -> List<Text>? {
  while reader.next() {
    cells = reader.row.map(cell => copy unicode.trim(cell))
    if cells.any(cell => not cell.is_empty()) { return cells }
  }

  none
}

// Reads rows such as "color,Navy,100" and "size,M,2", below the header "kind,name,amount".
pub fn Order.parse(text: Str) -> Order {
  strict_text = csv.repair(text, ',', csv.Leniency { trim_around_quotes: true })
  var reader = csv.reader(strict_text, ',')
  header = next_row(edit reader) else []
  if header.map(name => unicode.name_key(name)) != ["kind", "name", "amount"] {
    fail InvalidOrder { line: none, problem: :wrong_header }
  }

  var colors = Tally {}, sizes = Tally {}
  while next_row(edit reader) is some(cells) {
    line = reader.line
    [kind_name, _, digits] = cells else fail csv.ParseError { line, kind: :wrong_cell_count }
    kind = Kind.from_name(kind_name.lower_ascii())
      else fail InvalidOrder { line, problem: :unknown_kind }
    edit tally = if kind is :color { colors } else { sizes }
    tally.add(reader.row[1], digits) catch problem { fail InvalidOrder { line, problem } }
  }

  if colors.names.is_empty() { fail InvalidOrder { line: none, problem: :no_colors } }
  if sizes.total == 0 { fail InvalidOrder { line: none, problem: :no_ratio } }
  Order {
    colors: colors.names,
    quantities: colors.amounts,
    total_pieces: colors.total,
    sizes: sizes.names,
    ratios: sizes.amounts,
    ratio_total: sizes.total,
  }
}
