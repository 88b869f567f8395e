// breakdown [--allowance PERCENT] [ORDER]
//
// Reads an order, and prints its balanced table and the surpluses and shortages of the old one.
import cli
import csv
import glue
import io
import system
import ./comparison { Comparison }
import ./factory { Percent }
import ./order { InvalidOrder, Order }
import ./report

// Splits a garment order into colors and sizes. ORDER is a CSV file with the header
// kind,name,amount and rows such as color,Navy,100 and size,M,2. Without it, reads standard input.
data Options {
  file: cli.File?,
  allowance: Percent = 3,  // the extra to cut for spoilage
}

Options is cli.Cli { file as "ORDER", allowance as "-a --allowance PERCENT" }

table Cause     | exit_code: u8 {
  invalid_order | 1
  unreadable    | 2
  output_lost   | 3
  old_module    | 4
}

type Failure { cause: Cause, message: Text }

fn read_order(file: cli.File?) -> Order {
  bytes = io.reader_or_stdin(file?.path()).read_all() catch e {
    fail Failure { cause: :unreadable, message: "{e}" }
  }

  text = bytes.utf8() else fail Failure { cause: :invalid_order, message: "the order isn't UTF-8" }
  Order.parse(text) catch e {
    message = match e {
      InvalidOrder { line: some(line), problem } => "line {line}: {problem.message}"
      InvalidOrder { line: none, problem } => "{problem.message}"
      csv.ParseError { line, kind } => "line {line}: {kind.message()}"
    }

    fail Failure { cause: :invalid_order, message }
  }
}

fn compare(order: Order, allowance: Percent) -> Comparison {
  Comparison.of(order, allowance) catch e {
    fail match e {
      factory.TooManyPieces(_) => Failure {
        cause: :invalid_order,
        message: "with the allowance, there are more pieces than can be counted",
      }
      factory.WrongAnswer(answer) => old_module_failure(answer.message)
      glue.LibraryError(error) => old_module_failure(error.message)
    }
  }
}

fn old_module_failure(reason: Str) -> Failure {
  Failure { cause: :old_module, message: "the factory's module failed: {reason}" }
}

fn run(options: Options) {
  // It prints the report for this order and this allowance, and nothing else.
  claim if succeeds {
    any Comparison.of(compared, allowance) returned comparison {
      Order.parse returned compared
        and allowance == options.allowance
        and io.printed() == report.text(comparison).bytes
    }
  }

  order = read_order(options.file)
  text = report.text(compare(order, options.allowance))
  io.write_stdout(text) catch e {
    fail Failure { cause: :output_lost, message: "the output is incomplete: {e}" }
  }
}

fn main() -> u8 {
  options = cli.read<Options>("breakdown") catch e { return cli.report(e) }
  run(options) catch failure {
    return io.report(failure.cause.exit_code, "breakdown: {system.unquoted_line(failure.message)}")
  }

  0
}
