// A buyer's order, and how it's read from CSV.
import csv
import unicode
import ./pieces { Pieces }

pub type Order {
  pub readonly colors: List<Text>,
  pub readonly quantities: List<Pieces>,
  pub readonly total_pieces: Pieces,
  pub readonly sizes: List<Text>,
  pub readonly ratios: List<Pieces>,  // A ratio of 1:2:1 is 1, 2 and 1 of every 4 pieces.
  pub readonly ratio_total: Pieces,
}
  claim @colors.size == @quantities.size and @total_pieces == @quantities.sum()
  claim @sizes.size == @ratios.size and @ratio_total == @ratios.sum() and @ratio_total > 0
  claim every name in @colors { not names_a_total(name) }
  claim every name in @sizes { not names_a_total(name) }
  claim every name in @colors { is_one_line(name) }
  claim every name in @sizes { is_one_line(name) }

pub table Problem | message: Str {
  wrong_header    | "the first line has to be kind,name,amount"
  unknown_kind    | "the kind has to be color or size"
  blank_name      | "the name is blank"
  total_name      | "a total isn't a color or a size, so remove this row"
  line_break      | "the name has a line break, so check its quotes"
  repeated_name   | "this name is already in the order"
  bad_amount      | "the amount has to be a whole number, 0 or more, in plain digits"
  too_large       | "the amounts add up to more than can be counted"
  no_colors       | "the order has no colors"
  no_ratio        | "the order needs a size whose amount is more than 0"
}

pub data InvalidOrder { line: Int?, problem: Problem }

type Kind = color | size

fn Kind.parse(cell: Str) -> Kind? { Kind.from_name(unicode.trim(cell).lower_ascii()) }

// Returns the same key for names that a reader would take for one, and "" for one that looks blank.
fn key_of(name: Str) -> Text {
  var visible = ""
  for char in name.chars {
    if not unicode.is_default_ignorable(char) { visible.push_char(char) }
  }

  // Turkish pairs ı with I and i with İ. The order's language isn't known, so all four are one.
  unicode.name_key(unicode.words(visible).join(" ")).replace("ı", "i").replace("i\u{307}", "i")
}

// The keys of the names that a spreadsheet gives to a row of totals.
const total_keys: List<Text> =
  ["Total", "Totals", "Subtotal", "Sub total", "Sub-total", "Grand total"].map(name => key_of(name))

spec fn names_a_total(name: Str) -> Bool { total_keys.has(key_of(name)) }

spec fn is_one_line(name: Str) -> Bool {
  every byte in name.bytes { byte != '\n' and byte != '\r' }
}

fn has_line_break(name: Str) -> Bool { name.has('\n') or name.has('\r') }

// Whether a quoted cell has taken in the start of the row below, as with color," above size,32",2.
// Trimming would hide that, since the line break is then around the name and not inside it.
fn runs_into_next_row(cell: Str) -> Bool {
  (_, some(below)) = cell.cut('\n') else return false
  (first_cell, some(_)) = below.cut(',') else return false
  Kind.parse(first_cell) is not none
}

data Name { text: Str, key: Text }

fn Name.parse(cell: Str) -> Name {
  text = unicode.trim(cell)
  key = key_of(text)
  if key.is_empty() { fail Problem.blank_name }
  if total_keys.has(key) { fail Problem.total_name }
  if has_line_break(text) or runs_into_next_row(cell) { fail Problem.line_break }
  Name { text, key }
}

fn parse_amount(cell: Str) -> Pieces {
  digits = unicode.trim(cell)
  if digits.is_empty() or not digits.bytes.all(byte => byte.is_digit()) { fail Problem.bad_amount }
  digits.to_int() else fail Problem.too_large
}

// The rows of one kind that have been read so far.
type Tally {
  names: List<Text> = [],
  name_keys: Set<Text> = Set(),
  amounts: List<Pieces> = [],
  total: Pieces = 0,
}
  claim @names.size == @amounts.size and @total == @amounts.sum()
  claim every name in @names { not names_a_total(name) and is_one_line(name) }

fn Tally.add(edit self, name_cell: Str, amount_cell: Str) {
  name = Name.parse(name_cell)
  amount = parse_amount(amount_cell)
  total = @total.checked_add(amount) else fail Problem.too_large
  if not @name_keys.add(name.key) { fail Problem.repeated_name }

  @names.push(name.text)
  @amounts.push(amount)
  @total = total
}

// Returns the next row that isn't blank. A blank row can have any number of cells, since a
// spreadsheet saves one as ",," and a person may type one as a space. The cells aren't trimmed
// until they're parsed, since runs_into_next_row needs the line breaks around a name.
fn next_row(edit reader: csv.Reader) -> List<Text>? {
  while reader.next() {
    if reader.row.any(cell => not unicode.trim(cell).is_empty()) { return reader.row }
  }

  none
}

// Reads rows such as "color,Navy,100" and "size,M,2", below the header "kind,name,amount".
pub fn Order.parse(text: Str) -> Order {
  strict_text = csv.repair(text, ',', csv.Leniency { trim_around_quotes: true })
  var reader = csv.reader(strict_text, ',')
  header = next_row(edit reader) else []
  if header.map(cell => unicode.name_key(unicode.trim(cell))) != ["kind", "name", "amount"] {
    fail InvalidOrder { line: none, problem: :wrong_header }
  }

  var colors = Tally {}, sizes = Tally {}
  while next_row(edit reader) is some(cells) {
    line = reader.line
    [kind_cell, name_cell, amount_cell] = cells
      else fail csv.ParseError { line, kind: :wrong_cell_count }
    kind = Kind.parse(kind_cell) else fail InvalidOrder { line, problem: :unknown_kind }
    edit tally = if kind is :color { colors } else { sizes }
    tally.add(name_cell, amount_cell) catch problem { fail InvalidOrder { line, problem } }
  }

  if colors.names.is_empty() { fail InvalidOrder { line: none, problem: :no_colors } }
  if sizes.total == 0 { fail InvalidOrder { line: none, problem: :no_ratio } }
  Order {
    colors: colors.names,
    quantities: colors.amounts,
    total_pieces: colors.total,
    sizes: sizes.names,
    ratios: sizes.amounts,
    ratio_total: sizes.total,
  }
}
