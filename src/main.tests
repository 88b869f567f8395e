// These tests run the real main, and the real Python, on a simulated machine.
import glue
import server/scenarios { CommandResult, run_command, start_command, write_file }
import ./factory { Factory }

const shirts: [u8] = embed "../examples/shirts.csv"
const header = "kind,name,amount\n"
const colors = "color,Navy,500\ncolor,White,248\ncolor,Red,132\n"
const sizes = "size,S,1\nsize,M,3\nsize,L,5\nsize,XL,2\n"

fn with_tool(scene: fn()) {
  scenarios.run(main, autostart: false, files: [("shirts.csv", shirts)], scene)
}

fn refusal(exit_code: u8, message: Str) -> CommandResult {
  CommandResult { exit_code, stderr: "breakdown: {message}\n" }
}

// Navy's old cells add up to 499 and White's to 249. In both, S is the closest to a half.
test "the new table is printed, with the old one's surpluses and shortages" with scenarios {
  expected = """
    New table
    Color   S    M    L   XL  Total
    Navy   46  136  227   91    500
    White  22   68  113   45    248
    Red    12   36   60   24    132
    Total  80  240  400  160    880

    New cutting quantities, with 3% allowance
    Color   S    M    L   XL  Total
    Navy   48  141  234   94    517
    White  23   71  117   47    258
    Red    13   38   62   25    138
    Total  84  250  413  166    913

    Old cutting quantities, with 3% allowance
    Color   S    M    L   XL  Total
    Navy   47  141  234   94    516
    White  24   71  117   47    259
    Red    13   38   62   25    138
    Total  84  250  413  166    913

    Surpluses and shortages in the old cut
    Color  Size  Old  New  Surplus  Shortage
    Navy   S      47   48                  1
    White  S      24   23        1
    Total                        1         1

    Totals that the old table missed, before the allowance
    Kind   Name   Ordered  Old  Surplus  Shortage
    Color  Navy       500  499                  1
    Color  White      248  249        1

    """

  with_tool(() => {
    expect run_command("shirts.csv") == CommandResult { stdout: expected }
    expect run_command("--allowance 3", input: shirts) == CommandResult { stdout: expected }
  })
}

test "a balanced old table is said to be kept" with scenarios {
  expected = """
    New table
    Color   S   M  Total
    Navy   40  80    120
    Total  40  80    120

    New cutting quantities, with 2.5% allowance
    Color   S   M  Total
    Navy   41  82    123
    Total  41  82    123

    The old table already balances, so it's kept.

    """

  with_tool(() => {
    expect run_command("-a 2.5", input: "kind,name,amount\ncolor,Navy,120\nsize,S,1\nsize,M,2")
      == CommandResult { stdout: expected }
  })
}

test "the allowance is 3% by default, and is rounded up in each cell" with scenarios {
  expected = """
    New table
    Color  XS  S  M  L  XL  XXL  Total
    Navy    2  2  2  2   2    2     12
    Total   2  2  2  2   2    2     12

    New cutting quantities, with 3% allowance
    Color  XS  S  M  L  XL  XXL  Total
    Navy    3  3  3  3   3    3     18
    Total   3  3  3  3   3    3     18

    The old table already balances, so it's kept.

    """

  six_sizes = "size,XS,1\nsize,S,1\nsize,M,1\nsize,L,1\nsize,XL,1\nsize,XXL,1\n"
  with_tool(() => {
    expect run_command("", input: "{header}color,Navy,12\n{six_sizes}")
      == CommandResult { stdout: expected }
  })
}

test "a bad order is refused with 1" with scenarios {
  with_tool(() => {
    expect run_command("", input: concat([shirts, "color,navy,5"]))
      == refusal(1, "line 9: this name is already in the order")
    expect run_command("") == refusal(1, "the first line has to be kind,name,amount")
    expect run_command("", input: concat([shirts, "color,Green"]))
      == refusal(1, "line 9: a row has a different number of cells than the header")
    expect run_command("", input: "kind,name,amount\ncolor,Red,{Int.max_value()}\nsize,M,1")
      == refusal(1, "with the allowance, there are more pieces than can be counted")

    write_file("latin.csv", concat([shirts, "color,Ros", [0xe9], ",5"]))
    expect run_command("latin.csv") == refusal(1, "the order isn't UTF-8")
  })
}

fn total_refusal(line: Int) -> CommandResult {
  refusal(1, "line {line}: a total isn't a color or a size, so remove this row")
}

test "a spreadsheet's total row is refused with 1" with scenarios {
  with_tool(() => {
    write_file("order.csv", "{header}{colors}color,Total,880\n{sizes}")
    expect run_command("order.csv") == total_refusal(5)
    expect run_command("", input: "{header}{colors}{sizes}size,TOTAL,11\n") == total_refusal(9)
    expect run_command("", input: "{header},,\ncolor, \" Grand\u{a0} total\" ,0\n{colors}{sizes}")
      == total_refusal(3)
    expect run_command("", input: "{header}{colors}size,S,40\nsize,M,60\nsize,Sub-Total,100%\n")
      == total_refusal(7)
  })
}

test "a mistake above a total row is the one that's reported" with scenarios {
  order = "{header}color,Navy,500\ncolor,White,many\ncolor,Subtotal,500\n{sizes}"
  with_tool(() => {
    expect run_command("", input: order)
      == refusal(1, "line 3: the amount has to be a whole number, 0 or more, in plain digits")
  })
}

test "Total Eclipse is a real color" with scenarios {
  expected = """
    New table
    Color           S    M    L   XL  Total
    Total Eclipse  46  136  227   91    500
    White          22   68  113   45    248
    Red            12   36   60   24    132
    Total          80  240  400  160    880

    New cutting quantities, with 3% allowance
    Color           S    M    L   XL  Total
    Total Eclipse  48  141  234   94    517
    White          23   71  117   47    258
    Red            13   38   62   25    138
    Total          84  250  413  166    913

    Old cutting quantities, with 3% allowance
    Color           S    M    L   XL  Total
    Total Eclipse  47  141  234   94    516
    White          24   71  117   47    259
    Red            13   38   62   25    138
    Total          84  250  413  166    913

    Surpluses and shortages in the old cut
    Color          Size  Old  New  Surplus  Shortage
    Total Eclipse  S      47   48                  1
    White          S      24   23        1
    Total                                1         1

    Totals that the old table missed, before the allowance
    Kind   Name           Ordered  Old  Surplus  Shortage
    Color  Total Eclipse      500  499                  1
    Color  White              248  249        1

    """

  order = "{header}{colors.replace("Navy", "Total Eclipse")}{sizes}"
  with_tool(() => {
    expect run_command("", input: order) == CommandResult { stdout: expected }
  })
}

test "a bad command line is refused with 2" with scenarios {
  with_tool(() => {
    expect run_command("x") == refusal(2, "\"x\": no such file or folder")
    for allowance in ["-1", "3%", "2.555"] {
      result = run_command("shirts.csv --allowance {allowance}")
      expect result.exit_code == 2 and result.stdout == "" and result.stderr.contains("--allowance")
    }
  })
}

test "lost output is reported with 3" with scenarios {
  with_tool(() => {
    process = start_command("shirts.csv")
    process.close_output()
    expect process.wait_for_exit(1m) == 3
  })
}

test "a wrong answer from the factory's module is reported with 4" with scenarios {
  with_tool(() => {
    Factory.breakdown.answer_next([[880]])
    expect run_command("shirts.csv") == refusal(
      4,
      "the factory's module failed: its table doesn't have one cell for each color and size",
    )
  })
}

test "an exception in the factory's module is reported with 4" with scenarios {
  with_tool(() => {
    Factory.breakdown.answer_next(glue.LibraryError { message: "KeyError: 1" })
    expect run_command("shirts.csv") == refusal(4, "the factory's module failed: KeyError: 1")
    Factory.with_allowance.answer_next(glue.LibraryError { message: "KeyError: 2" })
    expect run_command("shirts.csv") == refusal(4, "the factory's module failed: KeyError: 2")
  })
}

test "an allowance that takes pieces away is reported with 4" with scenarios {
  with_tool(() => {
    Factory.with_allowance.answer_next([[4]])
    expect run_command("", input: "kind,name,amount\ncolor,Red,5\nsize,M,1")
      == refusal(4, "the factory's module failed: its allowance takes pieces away")
  })
}
