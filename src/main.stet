// drift FILE
//
// Reads a fiber network, assigns its lightpaths to channels, and prints the plan.
must only panic explicitly

import cli
import io
import system
import ./input
import ./network { Network }
import ./plan
import ./report

// Assigns lightpaths to channels whose differential group delay (DGD) is within their budgets.
data Options {
  file: cli.FileOrDash,  // the network as JSON, or - for standard input
}

Options is cli.Cli { file as "FILE" }

// Prints the message on standard error, with any control characters escaped, and returns the code.
fn report_error(exit_code: u8, message: Str) -> u8 {
  io.report(exit_code, "drift: {system.unquoted_line(message)}")
}

fn print_report(network: Network) fails io.Error {
  claim if succeeds { io.printed() == report.text(plan.make(network)).bytes }

  text = report.text(plan.make(network))
  io.with_stdout(print => print(text))
}

fn main() -> u8 {
  // The report is about the network that was read.
  claim before print_report(printed) {
    any input.read(_) returned network { identical(network, printed) }
  }

  options = cli.read<Options>("drift") catch e { return cli.report(e) }
  source = io.reader_or_stdin(options.file.path()).read_all() catch e {
    return report_error(2, "{e}")
  }

  network = input.read(source) catch e { return report_error(2, e.message) }
  print_report(network) catch e {
    return report_error(3, "the output is incomplete: {e.text()}")
  }

  0
}
