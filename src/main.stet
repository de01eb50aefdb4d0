// The command: it reads the options and the receipts, and prints the report.
import cli
import csv
import io
import ./receipts

// Finds products that are often bought together. Each line of FILE, or of standard input, is a
// receipt.
data Options {
  file: cli.FileOrDash?,
  separator: Separator = :comma,  // what stands between a receipt's products
}

Options is cli.Cli { file as "FILE", separator as "--separator" }

table Separator | character: csv.Separator {
  comma         | ','
  semicolon     | ';'
  tab           | '\t'
  space         | ' '
}

const exit_bad_input: u8 = 2
const exit_output_lost: u8 = 3

fn read_receipts(options: Options) -> receipts.Receipts {
  input = io.reader_or_stdin(options.file?.path()).read_all()
  receipts.parse(input, options.separator.character)
}

fn main() -> u8 {
  options = cli.read<Options>("together") catch e { return cli.report(e) }
  pile = read_receipts(options) catch e {
    return match e {
      io.Error(error) => io.report(exit_bad_input, "together: {error}")
      receipts.BadInput(bad) =>
        io.report(exit_bad_input, "together: line {bad.line}: {bad.reason.message()}")
    }
  }

  io.with_stdout(add => add("{pile.total()} receipts, {pile.names.size} products\n")) catch e {
    return io.report(exit_output_lost, "together: output was lost: {e}")
  }

  0
}
