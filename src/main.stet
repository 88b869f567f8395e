// breakdown [--allowance PERCENT] [--every-size]
//   [--carton PIECES [--packing ratio|solid] [--one-color]] [ORDER]
//
// Reads an order, and prints its balanced table and the surpluses and shortages of the old one.
// With a carton's size, it prints a packing list too.
import cli
import csv
import glue
import io
import system
import ./comparison { Comparison }
import ./factory { Percent }
import ./order { InvalidOrder, Order }
import ./packing { Capacity, Method, Packing, PackingList }
import ./report

// Splits a garment order into colors and sizes. ORDER is a CSV file with the header
// kind,name,amount and rows such as color,Navy,100 and size,M,2. Without it, reads standard input.
data Options {
  file: cli.File?,
  allowance: Percent = 3,  // the extra to cut for spoilage
  every_size: Bool,        // give each color a piece in every size, where the balancing rules allow
  carton: Capacity?,       // add a packing list, with up to this many pieces in a carton
  packing: Method?,        // how to pack the cartons, ratio by default
  one_color: Bool,         // allow only one color in a carton
}
  where carton is not none or packing is none or not one_color,
    "--packing and --one-color need --carton",
    carton is not none or packing is none, "--packing needs --carton",
    carton is not none or not one_color, "--one-color needs --carton"

Options is cli.Cli {
  file as "ORDER",
  allowance as "-a --allowance PERCENT",
  carton as "-c --carton PIECES",
  packing as "--packing"
}

// Returns how to pack the order, or none if no packing list was asked for.
fn requested_packing(options: Options) -> Packing? {
  Packing {
    capacity: try options.carton,
    method: options.packing else :ratio,
    one_color: options.one_color,
  }
}

table Cause     | exit_code: u8 {
  invalid_order | 1
  unreadable    | 2
  small_carton  | 2
  output_lost   | 3
  old_module    | 4
}

type Failure { cause: Cause, message: Text }

fn read_order(file: cli.File?) -> Order {
  bytes = io.reader_or_stdin(file?.path()).read_all() catch e {
    fail Failure { cause: :unreadable, message: "{e}" }
  }

  text = bytes.utf8() else fail Failure { cause: :invalid_order, message: "the order isn't UTF-8" }
  Order.parse(text) catch e {
    message = match e {
      InvalidOrder { line: some(line), problem } => "line {line}: {problem.message}"
      InvalidOrder { line: none, problem } => "{problem.message}"
      csv.ParseError { line, kind } => "line {line}: {kind.message()}"
    }

    fail Failure { cause: :invalid_order, message }
  }
}

fn compare(order: Order, allowance: Percent, every_size: Bool) -> Comparison {
  Comparison.of(order, allowance, every_size) catch e {
    fail match e {
      factory.TooManyPieces(_) => Failure {
        cause: :invalid_order,
        message: "with the allowance, there are more pieces than can be counted",
      }
      factory.WrongAnswer(answer) => old_module_failure(answer.message)
      glue.LibraryError(error) => old_module_failure(error.message)
    }
  }
}

fn old_module_failure(reason: Str) -> Failure {
  Failure { cause: :old_module, message: "the factory's module failed: {reason}" }
}

fn pack(comparison: Comparison, wanted: Packing) -> PackingList {
  PackingList.of(comparison.order, comparison.new_cells, wanted) catch e {
    message = "a ratio pack has {e.pieces} pieces, so use a larger carton or --packing solid"
    fail Failure { cause: :small_carton, message }
  }
}

fn run(options: Options) {
  // It prints the report for this order and these options, and nothing else.
  claim if succeeds {
    any Comparison.of(compared, allowance, every_size) returned comparison {
      Order.parse returned compared
        and allowance == options.allowance
        and every_size == options.every_size
        and if requested_packing(options) is some(wanted) {
          PackingList.of(compared, comparison.new_cells, wanted) returns list
            and io.printed() == report.text(comparison, list).bytes
        } else {
          io.printed() == report.text(comparison).bytes
        }
    }
  }

  order = read_order(options.file)
  comparison = compare(order, options.allowance, options.every_size)
  packing_list = requested_packing(options).map(wanted => pack(comparison, wanted))
  io.write_stdout(report.text(comparison, packing_list)) catch e {
    fail Failure { cause: :output_lost, message: "the output is incomplete: {e}" }
  }

  if options.every_size and report.gap_warning(comparison) is some(warning) {
    Log.line("breakdown: {system.unquoted_line(warning)}")
  }
}

fn main() -> u8 {
  options = cli.read<Options>("breakdown") catch e { return cli.report(e) }
  run(options) catch failure {
    return io.report(failure.cause.exit_code, "breakdown: {system.unquoted_line(failure.message)}")
  }

  0
}
