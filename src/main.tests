// These tests run the real main, and the real Python, on a simulated machine. After the samples and
// helpers come the report, names, --every-size, the packing list, and the refusals by exit code.
import glue
import server/scenarios { CommandResult, run_command, start_command, write_file }
import ./factory { Factory }

const header = "kind,name,amount\n"
const shirts: Str = embed "../examples/shirts.csv"

// The shirts' report is these tables and then the misses, and --carton 24 adds the cartons.
const shirts_tables = """
  New table
  Color   S    M    L   XL  Total
  Navy   46  136  227   91    500
  White  22   68  113   45    248
  Red    12   36   60   24    132
  Total  80  240  400  160    880

  New cutting quantities, with 3% allowance
  Color   S    M    L   XL  Total
  Navy   48  141  234   94    517
  White  23   71  117   47    258
  Red    13   38   62   25    138
  Total  84  250  413  166    913

  Old cutting quantities, with 3% allowance
  Color   S    M    L   XL  Total
  Navy   47  141  234   94    516
  White  24   71  117   47    259
  Red    13   38   62   25    138
  Total  84  250  413  166    913

  Surpluses and shortages in the old cut
  Color  Size  Old  New  Surplus  Shortage
  Navy   S      47   48                  1
  White  S      24   23        1
  Total                        1         1

  """

const shirts_misses = """
  Totals that the old table missed, before the allowance
  Kind   Name   Ordered  Old  Surplus  Shortage
  Color  Navy       500  499                  1
  Color  White      248  249        1

  """

const shirts_cartons = """
  Packing list, up to 24 in a carton
  Cartons  Kind   Color  S  M   L  XL  Each  Count  Pieces
  1-22     Ratio  Navy   2  6  10   4    22     22     484
  23-33    Ratio  White  2  6  10   4    22     11     242
  34-39    Ratio  Red    2  6  10   4    22      6     132
  40       Mixed  Navy   2  4   7   3    16      1      16
  40       Mixed  White  0  2   3   1     6              6
  Total                                         40     880

  """

// Returns the shirts order with `rows` put in at this line.
fn shirts_with_rows(line: Int, rows: Str) -> Text {
  lines = shirts.lines()
  "{lines[..line - 1].join("\n")}\n{rows}\n{lines[line - 1..].join("\n")}\n"
}

// Returns the shirts order with other sizes in place of its own.
fn shirts_in_sizes(sizes: Str) -> Text { "{shirts.cut_text("size,").0}{sizes}" }

const bell_sizes = "size,XS,2\nsize,S,25\nsize,M,40\nsize,L,30\nsize,XL,3\n"

fn navy_and_red(red: Int) -> Text { "{header}color,Navy,120\ncolor,Red,{red}\n{bell_sizes}" }

fn with_tool(scene: fn()) {
  scenarios.run(main, autostart: false, files: [("shirts.csv", shirts)], scene)
}

// Puts each right-to-left name, between its two marks, in place of a Latin one that's as wide. The
// reports below are written with those, since an editor would turn their lines around.
fn with_marked_names(report: Str, names: [(Str, Str)]) -> Text {
  var marked = copy report
  for (stand_in, name) in names { marked = marked.replace(stand_in, "\u{200e}{name}\u{200e}") }
  marked
}

// Expects that the packing options add `list` to the command's report, and change nothing else.
fn expect_packing_list(packing_options: Str, list: Str, command: Str = "", input: [u8] = shirts) {
  report_alone = run_command(command, input).stdout
  expect run_command("{packing_options} {command}", input)
    == CommandResult { stdout: "{report_alone}\n{list}" }
}

// Expects that --every-size prints the usual report, and a warning about its gaps.
fn expect_gaps_left(order: Str, warning: Str) {
  expect run_command("--every-size", input: order) == CommandResult {
    stdout: run_command("", input: order).stdout,
    stderr: "breakdown: --every-size left {warning}\n",
  }
}

fn refusal(exit_code: u8, message: Str) -> CommandResult {
  CommandResult { exit_code, stderr: "breakdown: {message}\n" }
}

fn total_refusal(line: Int) -> CommandResult {
  refusal(1, "line {line}: a total isn't a color or a size, so remove this row")
}

fn line_break_refusal(line: Int) -> CommandResult {
  refusal(1, "line {line}: the name has a line break, so check its quotes")
}

// The report.

// Navy's old cells add up to 499 and White's to 249. In both, S is the closest to a half.
test "the new table is printed, with the old one's surpluses and shortages" with scenarios {
  expected = "{shirts_tables}\n{shirts_misses}"
  with_tool(() => {
    expect run_command("shirts.csv") == CommandResult { stdout: expected }
    expect run_command("--allowance 3", input: shirts) == CommandResult { stdout: expected }
  })
}

test "sizes are mended even if every color adds up, and the allowance can be 0" with scenarios {
  expected = """
    New table
    Color  S/M  L/XL  Total
    Black    7    13     20
    Olive    8    14     22
    Sand     8    15     23
    Rust    10    16     26
    Total   33    58     91

    New cutting quantities, with 0% allowance
    Color  S/M  L/XL  Total
    Black    7    13     20
    Olive    8    14     22
    Sand     8    15     23
    Rust    10    16     26
    Total   33    58     91

    Old cutting quantities, with 0% allowance
    Color  S/M  L/XL  Total
    Black    7    13     20
    Olive    8    14     22
    Sand     8    15     23
    Rust     9    17     26
    Total   32    59     91

    Surpluses and shortages in the old cut
    Color  Size  Old  New  Surplus  Shortage
    Rust   S/M     9   10                  1
    Rust   L/XL   17   16        1
    Total                        1         1

    Totals that the old table missed, before the allowance
    Kind  Name   Ordered  Old  Surplus  Shortage
    Size  S/M   33 or 34   32                  1
    Size  L/XL  57 or 58   59        1

    """

  order = header
    + "color,Black,20\ncolor,Olive,22\ncolor,Sand,23\ncolor,Rust,26\n"
    + "size,S/M,4\nsize,L/XL,7\n"
  with_tool(() => {
    expect run_command("-a 0", input: order) == CommandResult { stdout: expected }
  })
}

test "a balanced old table is said to be kept" with scenarios {
  expected = """
    New table
    Color   S   M  Total
    Navy   40  80    120
    Total  40  80    120

    New cutting quantities, with 2.5% allowance
    Color   S   M  Total
    Navy   41  82    123
    Total  41  82    123

    The old table already balances, so it's kept.

    """

  with_tool(() => {
    expect run_command("-a 2.5", input: "{header}color,Navy,120\nsize,S,1\nsize,M,2")
      == CommandResult { stdout: expected }
  })
}

test "the allowance is 3% by default, and is rounded up in each cell" with scenarios {
  expected = """
    New table
    Color  XS  S  M  L  XL  XXL  Total
    Navy    2  2  2  2   2    2     12
    Total   2  2  2  2   2    2     12

    New cutting quantities, with 3% allowance
    Color  XS  S  M  L  XL  XXL  Total
    Navy    3  3  3  3   3    3     18
    Total   3  3  3  3   3    3     18

    The old table already balances, so it's kept.

    """

  six_sizes = "size,XS,1\nsize,S,1\nsize,M,1\nsize,L,1\nsize,XL,1\nsize,XXL,1\n"
  with_tool(() => {
    expect run_command("", input: "{header}color,Navy,12\n{six_sizes}")
      == CommandResult { stdout: expected }
  })
}

// Names, as they're read and printed.

test "an untidy export is read, and its wide and accented names are lined up" with scenarios {
  expected = """
    New table
    Color     Größe 38  Größe 40  Total
    紺色            33        67    100
    Sky\u{fffd}blue         2         5      7
    Cre\u{300}me           17        33     50
    Total           52       105    157

    New cutting quantities, with 7.25% allowance
    Color     Größe 38  Größe 40  Total
    紺色            36        72    108
    Sky\u{fffd}blue         3         6      9
    Cre\u{300}me           19        36     55
    Total           58       114    172

    The old table already balances, so it's kept.

    """

  order = "\u{feff},,\r\nKind,Name,Amount\r\nSIZE, Größe 38 ,1\r\nColor,紺色,100\r\n,,\r\n"
    + "color, \"Sky\tblue\" ,007\r\nsize,Größe 40,2\r\nCOLOR,Cre\u{300}me,50\r\n"
  with_tool(() => {
    write_file("order.csv", order)
    expect run_command("--allowance 7.25 order.csv") == CommandResult { stdout: expected }
  })
}

test "a quoted name may have a comma, a doubled quote or a line break after it" with scenarios {
  expected = """
    New table
    Color       30"  32"  Total
    Navy, dark   30   90    120
    Red          10   30     40
    Total        40  120    160

    New cutting quantities, with 3% allowance
    Color       30"  32"  Total
    Navy, dark   31   93    124
    Red          11   31     42
    Total        42  124    166

    The old table already balances, so it's kept.

    """

  order = header
    + "color,\"Navy, dark\",120\ncolor,\"Red\n\",40\n"
    + "size,\"30\"\"\",1\nsize,\"32\"\"\",3\n"
  with_tool(() => {
    expect run_command("", input: order) == CommandResult { stdout: expected }
  })
}

test "Total Eclipse is a real color" with scenarios {
  misses = """
    Totals that the old table missed, before the allowance
    Kind   Name           Ordered  Old  Surplus  Shortage
    Color  Total Eclipse      500  499                  1
    Color  White              248  249        1

    """

  // The tables are the shirts' own, with a wider first column.
  var tables = shirts_tables.replace("Navy ", "Total Eclipse")
  for label in ["Color  ", "White  ", "Red    ", "Total  "] {
    tables = tables.replace(label, label.pad_end("Total Eclipse  ".size))
  }

  with_tool(() => {
    expect run_command("", input: shirts.replace("Navy", "Total Eclipse"))
      == CommandResult { stdout: "{tables}\n{misses}" }
  })
}

test "Total: is an ordinary name" with scenarios {
  list = """
    Packing list, up to 24 in a carton
    Cartons  Kind   Color   M  Each  Count  Pieces
    1        Mixed  Total:  5     5      1       5
    Total                                1       5

    """

  order = "{header}color,Total:,5\nsize,M,1\n"
  with_tool(() => expect_packing_list("-c 24", list, input: order))
}

test "an Arabic color is between left-to-right marks in every table" with scenarios {
  // The name is narrower than White, which only moves the columns of the misses.
  misses = """
    Totals that the old table missed, before the allowance
    Kind   Name  Ordered  Old  Surplus  Shortage
    Color  Navy      500  499                  1
    Color  WHIT      248  249        1

    """

  report = "{shirts_tables}\n{misses}\n{shirts_cartons}".replace("White", "WHIT ")
  white = "أبيض"
  with_tool(() => {
    write_file("order.csv", shirts.replace("White", white))
    expect run_command("--carton 24 order.csv")
      == CommandResult { stdout: with_marked_names(report, [("WHIT", white)]) }
  })
}

test "Hebrew sizes are marked too, inside their padding" with scenarios {
  report = """
    New table
    Color  SML  MEDIUM  LRGE  Total
    Navy     8      21    16     45
    WHT      4      11     8     23
    Red      3       6     5     14
    Total   15      38    29     82

    New cutting quantities, with 10% allowance
    Color  SML  MEDIUM  LRGE  Total
    Navy     9      24    18     51
    WHT      5      13     9     27
    Red      4       7     6     17
    Total   18      44    33     95

    Old cutting quantities, with 10% allowance
    Color  SML  MEDIUM  LRGE  Total
    Navy     9      22    18     49
    WHT      5      11     9     25
    Red      4       7     6     17
    Total   18      40    33     91

    Surpluses and shortages in the old cut
    Color  Size    Old  New  Surplus  Shortage
    Navy   MEDIUM   22   24                  2
    WHT    MEDIUM   11   13                  2
    Total                          0         4

    Totals that the old table missed, before the allowance
    Kind   Name     Ordered  Old  Surplus  Shortage
    Color  Navy          45   44                  1
    Color  WHT           23   22                  1
    Size   MEDIUM  37 or 38   36                  1

    Packing list, up to 20 in a carton
    Cartons  Kind   Color  SML  MEDIUM  LRGE  Each  Count  Pieces
    1        Solid  Navy     0      20     0    20      1      20
    2        Mixed  Navy     8       1    11    20      1      20
    3        Mixed  Navy     0       0     5     5      1       5
    3        Mixed  WHT      4      11     0    15             15
    4        Mixed  WHT      0       0     8     8      1       8
    4        Mixed  Red      3       6     3    12             12
    5        Mixed  Red      0       0     2     2      1       2
    Total                                               5      82

    """

  white = "לבן"
  small = "קטן"
  medium = "בינוני"
  large = "גדול"
  order = header
    + "color,Navy,45\ncolor,{white},23\ncolor,Red,14\n"
    + "size,{small},2\nsize,{medium},5\nsize,{large},4\n"
  expected =
    with_marked_names(report, [("WHT", white), ("SML", small), ("MEDIUM", medium), ("LRGE", large)])
  with_tool(() => {
    expect run_command("-a 10 -c 20 --packing solid", input: order)
      == CommandResult { stdout: expected }
  })
}

test "mixed names and Arabic digits are marked, and typed marks are left out" with scenarios {
  report = """
    New table
    Color       E  TN  12  Total
    Navy DARK  10  20  30     60
    Синий       5  10  15     30
    RUBY 2      2   4   6     12
    Total      17  34  51    102

    New cutting quantities, with 3% allowance
    Color       E  TN  12  Total
    Navy DARK  11  21  31     63
    Синий       6  11  16     33
    RUBY 2      3   5   7     15
    Total      20  37  54    111

    The old table already balances, so it's kept.

    """

  navy = "Navy كحلي"
  red = "أحمر 2"
  eight = "٨"
  ten = "١٠"
  order = header
    + "color,{navy},60\ncolor,Синий\u{200f},30\ncolor,\u{200e}{red}\u{200e},12\n"
    + "size,{eight},1\nsize,{ten},2\nsize,12,3\n"
  expected =
    with_marked_names(report, [("Navy DARK", navy), ("RUBY 2", red), ("E", eight), ("TN", ten)])
  with_tool(() => {
    expect run_command("", input: order) == CommandResult { stdout: expected }
  })
}

// --every-size.

test "--every-size gives a small color its missing size" with scenarios {
  expected = """
    New table
    Color  XS   S   M   L  XL  Total
    Navy    2  30  48  36   4    120
    Red     1   4   6   4   1     16
    Total   3  34  54  40   5    136

    New cutting quantities, with 3% allowance
    Color  XS   S   M   L  XL  Total
    Navy    3  31  50  38   5    127
    Red     2   5   7   5   2     21
    Total   5  36  57  43   7    148

    Old cutting quantities, with 3% allowance
    Color  XS   S   M   L  XL  Total
    Navy    3  31  50  38   5    127
    Red     0   5   7   6   0     18
    Total   3  36  57  44   5    145

    Surpluses and shortages in the old cut
    Color  Size  Old  New  Surplus  Shortage
    Red    XS      0    2                  2
    Red    L       6    5        1
    Red    XL      0    2                  2
    Total                        1         4

    Totals that the old table missed, before the allowance
    Kind   Name  Ordered  Old  Surplus  Shortage
    Color  Red        16   15                  1

    """

  with_tool(() => {
    write_file("order.csv", navy_and_red(16))
    expect run_command("--every-size order.csv") == CommandResult { stdout: expected }
  })
}

test "without --every-size, the small color keeps its gap" with scenarios {
  expected = """
    New table
    Color  XS   S   M   L  XL  Total
    Navy    2  30  48  36   4    120
    Red     0   4   6   5   1     16
    Total   2  34  54  41   5    136

    New cutting quantities, with 3% allowance
    Color  XS   S   M   L  XL  Total
    Navy    3  31  50  38   5    127
    Red     0   5   7   6   2     20
    Total   3  36  57  44   7    147

    Old cutting quantities, with 3% allowance
    Color  XS   S   M   L  XL  Total
    Navy    3  31  50  38   5    127
    Red     0   5   7   6   0     18
    Total   3  36  57  44   5    145

    Surpluses and shortages in the old cut
    Color  Size  Old  New  Surplus  Shortage
    Red    XL      0    2                  2
    Total                        0         2

    Totals that the old table missed, before the allowance
    Kind   Name  Ordered  Old  Surplus  Shortage
    Color  Red        16   15                  1

    """

  with_tool(() => {
    write_file("order.csv", navy_and_red(16))
    expect run_command("order.csv") == CommandResult { stdout: expected }
  })
}

test "another color makes way for the piece" with scenarios {
  expected = """
    New table
    Color  XS   S   M   L  XL  Total
    Navy    3  29  46  36  16    130
    Red     1   3   4   3   1     12
    Gold    1   4   7   6   2     20
    Total   5  36  57  45  19    162

    New cutting quantities, with 3% allowance
    Color  XS   S   M   L  XL  Total
    Navy    4  30  48  38  17    137
    Red     2   4   5   4   2     17
    Gold    2   5   8   7   3     25
    Total   8  39  61  49  22    179

    Old cutting quantities, with 3% allowance
    Color  XS   S   M   L  XL  Total
    Navy    5  30  48  38  17    138
    Red     0   4   5   4   2     15
    Gold    2   5   8   7   3     25
    Total   7  39  61  49  22    178

    Surpluses and shortages in the old cut
    Color  Size  Old  New  Surplus  Shortage
    Navy   XS      5    4        1
    Red    XS      0    2                  2
    Total                        1         2

    Totals that the old table missed, before the allowance
    Kind   Name  Ordered  Old  Surplus  Shortage
    Color  Navy      130  131        1
    Color  Red        12   11                  1

    """

  order = header
    + "color,Navy,130\ncolor,Red,12\ncolor,Gold,20\n"
    + "size,XS,3\nsize,S,22\nsize,M,35\nsize,L,28\nsize,XL,12\n"
  with_tool(() => {
    expect run_command("--every-size", input: order) == CommandResult { stdout: expected }
  })
}

test "--every-size gives nothing to a color or a size with an amount of 0" with scenarios {
  expected = """
    New table
    Color  XS   S   M  L  XL  Total
    Navy    4  38  60  0  48    150
    Gold    0   0   0  0   0      0
    Red     1   3   6  0   4     14
    Total   5  41  66  0  52    164

    New cutting quantities, with 2.5% allowance
    Color  XS   S   M  L  XL  Total
    Navy    5  39  62  0  50    156
    Gold    0   0   0  0   0      0
    Red     2   4   7  0   5     18
    Total   7  43  69  0  55    174

    Old cutting quantities, with 2.5% allowance
    Color  XS   S   M  L  XL  Total
    Navy    6  39  62  0  50    157
    Gold    0   0   0  0   0      0
    Red     0   5   7  0   5     17
    Total   6  44  69  0  55    174

    Surpluses and shortages in the old cut
    Color  Size  Old  New  Surplus  Shortage
    Navy   XS      6    5        1
    Red    XS      0    2                  2
    Red    S       5    4        1
    Total                        2         2

    Totals that the old table missed, before the allowance
    Kind   Name  Ordered  Old  Surplus  Shortage
    Color  Navy      150  151        1
    Size   S          41   42        1

    """

  order = header
    + "color,Navy,150\ncolor,Gold,0\ncolor,Red,14\n"
    + "size,XS,3\nsize,S,25\nsize,M,40\nsize,L,0\nsize,XL,32\n"
  with_tool(() => {
    expect run_command("-a 2.5 --every-size", input: order) == CommandResult { stdout: expected }
  })
}

test "--every-size keeps a balanced old table that has no gaps" with scenarios {
  expected = """
    New table
    Color   S   M   L  XL  Total
    Navy   10  20  20  10     60
    Red     2   4   4   2     12
    Total  12  24  24  12     72

    New cutting quantities, with 3% allowance
    Color   S   M   L  XL  Total
    Navy   11  21  21  11     64
    Red     3   5   5   3     16
    Total  14  26  26  14     80

    The old table already balances, so it's kept.

    """

  order = header + "color,Navy,60\ncolor,Red,12\n" + "size,S,1\nsize,M,2\nsize,L,2\nsize,XL,1\n"
  with_tool(() => {
    expect run_command("--every-size", input: order) == CommandResult { stdout: expected }
  })
}

test "--every-size changes nothing if the usual table has no gaps" with scenarios {
  with_tool(() => {
    expect run_command("--every-size", input: shirts) == run_command("", input: shirts)
  })
}

test "a balanced old table is kept with its gap, and a warning says so" with scenarios {
  expected = """
    New table
    Color  XS   S   M   L  XL  Total
    Navy    2  30  48  36   4    120
    Red     0   4   7   5   1     17
    Total   2  34  55  41   5    137

    New cutting quantities, with 3% allowance
    Color  XS   S   M   L  XL  Total
    Navy    3  31  50  38   5    127
    Red     0   5   8   6   2     21
    Total   3  36  58  44   7    148

    The old table already balances, so it's kept.

    """

  with_tool(() => {
    expect run_command("", input: navy_and_red(17)) == CommandResult { stdout: expected }
    expect_gaps_left(
      navy_and_red(17),
      "1 cell empty, since the old table already balances and is kept",
    )
  })
}

test "a color that's too small for every size gets its report, and a warning" with scenarios {
  with_tool(() => {
    expect_gaps_left(navy_and_red(2), "3 cells empty, since the table has to balance")
  })
}

test "--every-size fills the gaps that it can, and warns of the rest" with scenarios {
  expected = """
    New table
    Color  XS   S   M   L  XL  Total
    Navy    2  30  48  36   4    120
    Red     1   4   6   4   1     16
    Gold    0   0   1   1   0      2
    Total   3  34  55  41   5    138

    New cutting quantities, with 3% allowance
    Color  XS   S   M   L  XL  Total
    Navy    3  31  50  38   5    127
    Red     2   5   7   5   2     21
    Gold    0   0   2   2   0      4
    Total   5  36  59  45   7    152

    Old cutting quantities, with 3% allowance
    Color  XS   S   M   L  XL  Total
    Navy    3  31  50  38   5    127
    Red     0   5   7   6   0     18
    Gold    0   2   2   2   0      6
    Total   3  38  59  46   5    151

    Surpluses and shortages in the old cut
    Color  Size  Old  New  Surplus  Shortage
    Red    XS      0    2                  2
    Red    L       6    5        1
    Red    XL      0    2                  2
    Gold   S       2    0        2
    Total                        3         4

    Totals that the old table missed, before the allowance
    Kind   Name  Ordered  Old  Surplus  Shortage
    Color  Red        16   15                  1
    Color  Gold        2    3        1

    Packing list, up to 100 in a carton
    Cartons  Kind   Color  XS   S   M   L  XL  Each  Count  Pieces
    1        Ratio  Navy    2  25  40  30   3   100      1     100
    2        Mixed  Navy    0   5   8   6   1    20      1      20
    2        Mixed  Red     1   4   6   4   1    16             16
    2        Mixed  Gold    0   0   1   1   0     2              2
    Total                                                2     138

    """

  order = "{header}color,Navy,120\ncolor,Red,16\ncolor,Gold,2\n{bell_sizes}"
  with_tool(() => {
    expect run_command("--every-size -c 100", input: order) == CommandResult {
      stdout: expected,
      stderr: "breakdown: --every-size left 3 cells empty, since the table has to balance\n",
    }
  })
}

// The packing list.

test "a carton's size asks for a packing list, of ratio cartons by default" with scenarios {
  with_tool(() => {
    expect_packing_list("--carton 24", shirts_cartons, command: "shirts.csv", input: "")
  })
}

test "solid cartons hold one color and size, and the allowance isn't packed" with scenarios {
  list = """
    Packing list, up to 50 in a carton
    Cartons  Kind   Color   S   M   L  XL  Each  Count  Pieces
    1-2      Solid  Navy    0  50   0   0    50      2     100
    3-6      Solid  Navy    0   0  50   0    50      4     200
    7        Solid  Navy    0   0   0  50    50      1      50
    8        Solid  White   0  50   0   0    50      1      50
    9-10     Solid  White   0   0  50   0    50      2     100
    11       Solid  Red     0   0  50   0    50      1      50
    12       Mixed  Navy   46   4   0   0    50      1      50
    13       Mixed  Navy    0  32  18   0    50      1      50
    14       Mixed  Navy    0   0   9  41    50      1      50
    15       Mixed  White  22  18  10   0    50      1      50
    16       Mixed  White   0   0   3  45    48      1      48
    16       Mixed  Red     2   0   0   0     2              2
    17       Mixed  Red    10  36   4   0    50      1      50
    18       Mixed  Red     0   0   6  24    30      1      30
    Total                                           18     880

    """

  with_tool(() => expect_packing_list("-c 50 --packing solid", list, command: "-a 10"))
}

test "with --one-color, each color's leftovers begin a new carton" with scenarios {
  list = """
    Packing list, up to 50 in a carton
    Cartons  Kind   Color   S   M   L  XL  Each  Count  Pieces
    1-2      Solid  Navy    0  50   0   0    50      2     100
    3-6      Solid  Navy    0   0  50   0    50      4     200
    7        Solid  Navy    0   0   0  50    50      1      50
    8        Solid  White   0  50   0   0    50      1      50
    9-10     Solid  White   0   0  50   0    50      2     100
    11       Solid  Red     0   0  50   0    50      1      50
    12       Mixed  Navy   46   4   0   0    50      1      50
    13       Mixed  Navy    0  32  18   0    50      1      50
    14       Mixed  Navy    0   0   9  41    50      1      50
    15       Mixed  White  22  18  10   0    50      1      50
    16       Mixed  White   0   0   3  45    48      1      48
    17       Mixed  Red    12  36   2   0    50      1      50
    18       Mixed  Red     0   0   8  24    32      1      32
    Total                                           18     880

    """

  with_tool(() => expect_packing_list("-c 50 --packing solid --one-color", list))
}

test "a kept table is packed too, with a column for a size whose ratio is 0" with scenarios {
  list = """
    Packing list, up to 10 in a carton
    Cartons  Kind   Color  XS  S  M  L  Each  Count  Pieces
    1-4      Ratio  Black   0  2  4  2     8      4      32
    5        Ratio  Olive   0  2  4  2     8      1       8
    6        Mixed  Black   0  1  2  1     4      1       4
    6        Mixed  Olive   0  1  2  1     4              4
    6        Mixed  Rust    0  1  1  0     2              2
    7        Mixed  Rust    0  0  1  1     2      1       2
    Total                                         7      52

    """

  order = header
    + "color,Black,36\ncolor,Sand,0\ncolor,Olive,12\ncolor,Rust,4\n"
    + "size,XS,0\nsize,S,25\nsize,M,50\nsize,L,25\n"
  with_tool(() => expect_packing_list("--carton 10 --packing ratio", list, input: order))
}

test "the table with every size is the one that's packed" with scenarios {
  list = """
    Packing list, up to 24 in a carton
    Cartons  Kind   Color  XS   S   M   L  XL  Each  Count  Pieces
    1        Solid  Navy    0  24   0   0   0    24      1      24
    2-3      Solid  Navy    0   0  24   0   0    24      2      48
    4        Solid  Navy    0   0   0  24   0    24      1      24
    5        Mixed  Navy    2   6   0  12   4    24      1      24
    6        Mixed  Red     1   4   6   4   1    16      1      16
    Total                                                6     136

    """

  options = "--carton 24 --packing solid --one-color"
  with_tool(() => expect_packing_list(options, list, "--every-size", input: navy_and_red(16)))
}

test "an order with no pieces has no gaps and no cartons" with scenarios {
  expected = """
    New table
    Color  S  M  Total
    Navy   0  0      0
    Red    0  0      0
    Total  0  0      0

    New cutting quantities, with 3% allowance
    Color  S  M  Total
    Navy   0  0      0
    Red    0  0      0
    Total  0  0      0

    The old table already balances, so it's kept.

    Packing list, up to 12 in a carton
    Cartons  Kind  Color  S  M  Each  Count  Pieces
    Total                                 0       0

    """

  order = "{header}color,Navy,0\ncolor,Red,0\nsize,S,1\nsize,M,2\n"
  with_tool(() => {
    expect run_command("--every-size -c 12", input: order) == CommandResult { stdout: expected }
  })
}

test "trillions of pieces are packed in a few lines" with scenarios {
  list = """
    Packing list, up to 12 in a carton
    Cartons         Kind   Color  S  M  L  Each         Count         Pieces
    1-500000000000  Ratio  Navy   2  4  6    12  500000000000  6000000000000
    500000000001    Mixed  Navy   1  2  4     7             1              7
    500000000002    Mixed  White  1  2  2     5             1              5
    Total                                        500000000002  6000000000012

    """

  order = "{header}color,Navy,6000000000007\ncolor,White,5\nsize,S,2\nsize,M,4\nsize,L,6\n"
  with_tool(() => expect_packing_list("--carton 12 --one-color", list, input: order))
}

test "a carton can be as large as the largest Int" with scenarios {
  list = """
    Packing list, up to 9223372036854775807 in a carton
    Cartons  Kind   Color  M  Each  Count  Pieces
    1        Mixed  Navy   5     5      1       5
    Total                               1       5

    """

  order = "{header}color,Navy,5\nsize,M,1\n"
  with_tool(() => expect_packing_list("-c 9223372036854775807", list, input: order))
}

// A mistake in the order, which exits with 1.

test "a bad order is refused with 1" with scenarios {
  with_tool(() => {
    expect run_command("", input: "{shirts}color,navy,5")
      == refusal(1, "line 9: this name is already in the order")
    expect run_command("") == refusal(1, "the first line has to be kind,name,amount")
    expect run_command("", input: "{shirts}color,Green")
      == refusal(1, "line 9: a row has a different number of cells than the header")
    expect run_command("", input: "{header}color,Red,{Int.max_value()}\nsize,M,1")
      == refusal(1, "with the allowance, there are more pieces than can be counted")

    write_file("latin.csv", concat([shirts, "color,Ros", [0xe9], ",5"]))
    expect run_command("latin.csv") == refusal(1, "the order isn't UTF-8")
  })
}

test "a name that's repeated in other capitals and spaces is refused with 1" with scenarios {
  order = "{header}color,Koyu Kırmızı,120\nsize,M,1\ncolor,KOYU\u{a0} KIRMIZI\u{200b},40\n"
  with_tool(() => {
    expect run_command("", input: order) == refusal(1, "line 4: this name is already in the order")
  })
}

test "a spreadsheet's total row is refused with 1" with scenarios {
  with_tool(() => {
    write_file("order.csv", shirts_with_rows(5, "color,Total,880"))
    expect run_command("order.csv") == total_refusal(5)
    expect run_command("", input: "{shirts}size,TOTAL,11\n") == total_refusal(9)
    expect run_command("", input: shirts_with_rows(2, ",,\ncolor, \" Grand\u{a0} total\" ,0"))
      == total_refusal(3)
    expect run_command("", input: shirts_in_sizes("size,S,40\nsize,M,60\nsize,Sub-Total,100%\n"))
      == total_refusal(7)
  })
}

test "two stray quotes are refused with 1, by the line on which the row begins" with scenarios {
  with_tool(() => {
    lost_colors = shirts.replace("Navy", "\"Navy").replace("Red", "Red\"")
    expect run_command("", input: lost_colors) == line_break_refusal(2)

    lost_size =
      "kind,name,amount\r\ncolor,Navy,120\r\n\r\nsize,\"30,1\r\nsize,32\",2\r\nsize,34,1\r\n"
    expect run_command("", input: lost_size) == line_break_refusal(4)
  })
}

test "a name that's really the start of the row below is refused with 1" with scenarios {
  with_tool(() => {
    expect run_command("", input: "{header}color,Navy,120\nsize,30,1\ncolor,\"\nsize,32\",2\n")
      == line_break_refusal(4)
  })
}

test "a mistake above a total row is the one that's reported" with scenarios {
  order = shirts.replace("White,248", "White,many").replace("Red,132", "Subtotal,500")
  with_tool(() => {
    expect run_command("", input: order)
      == refusal(1, "line 3: the amount has to be a whole number, 0 or more, in plain digits")
  })
}

test "a name's line break is reported before a bad amount, but after a total" with scenarios {
  with_tool(() => {
    expect run_command("", input: "{header}color,Red,132\ncolor,\"Sky\rblue\",many\nsize,M,1\n")
      == line_break_refusal(3)
    expect run_command("", input: "{header}color,Red,132\ncolor,\"Grand\ntotal\",132\nsize,M,1\n")
      == total_refusal(3)
  })
}

test "too many pieces to cut are reported before a carton that's too small" with scenarios {
  order = "{header}color,Navy,{Int.max_value()}\nsize,S,1\nsize,M,99\n"
  with_tool(() => {
    expect run_command("-c 2", input: order)
      == refusal(1, "with the allowance, there are more pieces than can be counted")
  })
}

// A wrong option or an unreadable file, which exits with 2.

test "a bad command line is refused with 2" with scenarios {
  with_tool(() => {
    expect run_command("x") == refusal(2, "\"x\": no such file or folder")
    for allowance in ["-1", "3%", "2.555"] {
      result = run_command("shirts.csv --allowance {allowance}")
      expect result.exit_code == 2 and result.stdout == "" and result.stderr.contains("--allowance")
    }
  })
}

test "--every-size is in the help, and takes no value" with scenarios {
  with_tool(() => {
    expect run_command("--help").stdout.contains("\n  --every-size  ")
    for value in ["yes", "true", ""] {
      expect run_command("--every-size={value}", input: navy_and_red(16))
        == refusal(2, "--every-size doesn't take a value (see --help)")
    }
  })
}

test "a wrong packing option is refused with 2, by its name" with scenarios {
  (options, message) = each(
    ("--packing solid", "--packing needs --carton"),
    ("--packing ratio", "--packing needs --carton"),
    ("--one-color", "--one-color needs --carton"),
    ("--one-color --packing solid", "--packing and --one-color need --carton"),
    ("--carton 0 --packing solid", "--carton must be at least 1"),
    ("-c -24", "--carton must be at least 1"),
    ("-c 2.5", "--carton has to be an integer"),
    ("-c 9223372036854775808", "--carton is out of range"),
    ("-c 24 --packing mixed", "--packing has to be one of ratio, solid"),
  )

  with_tool(() => {
    expect run_command(options, input: shirts) == refusal(2, "{message} (see --help)")
  })
}

test "a carton that's too small for a pack is refused with 2, after a bad order" with scenarios {
  order = shirts_in_sizes("size,S,2\nsize,M,6\nsize,L,10\nsize,XL,4\n")
  with_tool(() => {
    expect run_command("--carton 10", input: order)
      == refusal(2, "a ratio pack has 11 pieces, so use a larger carton or --packing solid")
    expect run_command("--carton 10", input: "{order}color,Total,880\n") == total_refusal(9)
    expect run_command("--carton 10 -a 400", input: "{order}color,Tan,{Int.max_value() - 880}\n")
      == refusal(1, "with the allowance, there are more pieces than can be counted")
  })
}

test "with --every-size, a refusal has no warning of gaps" with scenarios {
  with_tool(() => {
    expect run_command("--every-size -c 24", input: navy_and_red(2))
      == refusal(2, "a ratio pack has 100 pieces, so use a larger carton or --packing solid")
    expect run_command("--every-size --one-color", input: navy_and_red(2))
      == refusal(2, "--one-color needs --carton (see --help)")
  })
}

// Lost output, which exits with 3, and a failure of the Python module, which exits with 4.

test "lost output is reported with 3" with scenarios {
  with_tool(() => {
    process = start_command("shirts.csv")
    process.close_output()
    expect process.wait_for_exit(1m) == 3
  })
}

test "a wrong answer from the factory's module is reported with 4" with scenarios {
  with_tool(() => {
    Factory.breakdown.answer_next([[880]])
    expect run_command("shirts.csv") == refusal(
      4,
      "the factory's module failed: its table doesn't have one cell for each color and size",
    )
  })
}

test "an exception in the factory's module is reported with 4" with scenarios {
  with_tool(() => {
    Factory.breakdown.answer_next(glue.LibraryError { message: "KeyError: 1" })
    expect run_command("shirts.csv") == refusal(4, "the factory's module failed: KeyError: 1")
    Factory.with_allowance.answer_next(glue.LibraryError { message: "KeyError: 2" })
    expect run_command("shirts.csv") == refusal(4, "the factory's module failed: KeyError: 2")
  })
}

test "an allowance that takes pieces away is reported with 4" with scenarios {
  with_tool(() => {
    Factory.with_allowance.answer_next([[4]])
    expect run_command("", input: "{header}color,Red,5\nsize,M,1")
      == refusal(4, "the factory's module failed: its allowance takes pieces away")
  })
}
