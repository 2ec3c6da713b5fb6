// drift FILE
//
// Reads a fiber network, and prints each arc's delay for each channel.
import cli
import io
import system
import ./input
import ./report

// Finds each channel's differential group delay (DGD) on each arc of a fiber network.
data Options {
  file: cli.FileOrDash,  // the network as JSON, or - for standard input
}

Options is cli.Cli { file as "FILE" }

// Prints the message on standard error, with any control characters escaped, and returns the code.
fn report_error(exit_code: u8, message: Str) -> u8 {
  io.report(exit_code, "drift: {system.unquoted_line(message)}")
}

fn main() -> u8 {
  options = cli.read<Options>("drift") catch e { return cli.report(e) }
  source = io.reader_or_stdin(options.file.path()).read_all() catch e {
    return report_error(2, "{e}")
  }

  network = input.read(source) catch e { return report_error(2, e.message) }
  io.with_stdout(print => print(report.text(network))) catch e {
    return report_error(3, "the output is incomplete: {e.text()}")
  }

  0
}
