// inkplan [FILE] [--orders N] [--seed N]
//
// Reads a shop's press and jobs, and prints a run sheet with few ink changes.
import cli
import io
import system
import ./planner
import ./search
import ./sheet
import ./shop_file

// Orders screen printing jobs, and prints what to wash and load before each one.
//
// FILE, or else standard input, has lines like these:
//   stations: 4
//   loaded: white, -, black
//   2027-01-11 | Bike club tees | white, red
//   2027-01-11 | Team caps | navy, gold | rush
//
// A job that ends with "| rush" runs ahead of the ordinary jobs of its due day.
// With a line such as "inks: white, black, red", any other ink is refused.
// "station 1: only white" and "station 2: closed for the dryer" reserve stations.
data Options {
  file: cli.FileOrDash?,
  orders: search.Budget = 8_000_000,  // score up to N orders; 0 only moves rush jobs up
  seed: Int = 1,                      // another seed may find another order
}

Options is cli.Cli { file as "FILE" }

fn read_input(file: cli.FileOrDash?) -> List<u8> { io.reader_or_stdin(file?.path()).read_all() }

// Prints the message on standard error, with any control characters escaped, and returns the code.
fn report_error(exit_code: u8, message: Str) -> u8 {
  io.report(exit_code, "inkplan: {system.unquoted_line(message)}")
}

fn main() -> u8 {
  options = cli.read<Options>("inkplan") catch e { return cli.report(e) }
  input = read_input(options.file) catch e { return report_error(2, "{e}") }
  shop = shop_file.parse(input) catch e {
    place = if e.line is some(line) { "line {line}: " } else { "" }
    return report_error(1, "{place}{e.mistake.message()}")
  }

  vectors: search.Vectors = if Chip.vector_width() is :bytes64 { :wide } else { :narrow }
  choice = planner.choose(shop, options.orders, options.seed, vectors)
  io.with_stdout(add => {
    sheet.write(shop, choice.schedule, add)
    add(sheet.comparison(choice.listed_changes, choice.orders_scored))
  }) catch e {
    return report_error(3, "the sheet is incomplete: {e.text()}")
  }

  0
}
