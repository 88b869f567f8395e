// These tests run the real main, and the real Python, on a simulated machine.
import server/scenarios { CommandResult, run_command, write_file }

const shirts = """
  kind,name,amount
  color,Navy,100
  color,White,50
  size,S,1
  size,M,1
  size,L,1
  """

fn with_tool(scene: fn()) {
  scenarios.run(main, autostart: false, files: [("shirts.csv", shirts)], scene)
}

fn refusal(exit_code: u8, message: Str) -> CommandResult {
  CommandResult { exit_code, stderr: "breakdown: {message}\n" }
}

test "an order's cutting quantities are printed" with scenarios {
  expected = """
    Color   S   M   L  Total
    Navy   34  34  34    102
    White  18  18  18     54
    Total  52  52  52    156

    """

  with_tool(() => {
    expect run_command("shirts.csv") == CommandResult { stdout: expected }
    expect run_command("--allowance 3", input: shirts) == CommandResult { stdout: expected }
  })
}

test "a bad order is refused with 1" with scenarios {
  with_tool(() => {
    expect run_command("", input: "{shirts}\ncolor,navy,5")
      == refusal(1, "line 7: this name is already in the order")
    expect run_command("") == refusal(1, "the first line has to be kind,name,amount")
    expect run_command("", input: "{shirts}\ncolor,Red")
      == refusal(1, "line 7: a row has a different number of cells than the header")
    expect run_command("", input: "kind,name,amount\ncolor,Red,{Int.max_value()}\nsize,M,1")
      == refusal(1, "with the allowance, there are more pieces than can be counted")

    write_file("latin.csv", concat([shirts, "\ncolor,Ros", [0xe9], ",5"]))
    expect run_command("latin.csv") == refusal(1, "the order isn't UTF-8")
  })
}

test "a bad command line is refused with 2" with scenarios {
  with_tool(() => {
    expect run_command("x") == refusal(2, "\"x\": no such file or folder")
    for allowance in ["-1", "3%", "2.555"] {
      result = run_command("shirts.csv --allowance {allowance}")
      expect result.exit_code == 2 and result.stdout == "" and result.stderr.contains("--allowance")
    }
  })
}
