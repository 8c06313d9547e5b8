// solar-check FILE
//
// Prints the worksheet for an application. It exits with 0 if the design passes, 1 if it fails,
// 2 if the application can't be read, and 3 if the worksheet couldn't be written.
must only panic explicitly

import cli
import io
import system
import ./application
import ./report

// Recomputes a rooftop solar application's voltages and currents, with cautious rounding.
data Options {
  file: cli.FileOrDash,  // the application, as JSON, or - for standard input
}

Options is cli.Cli { file as "FILE" }

fn complain(exit_code: u8, message: Str) -> u8 {
  io.report(exit_code, "solar-check: {system.unquoted_line(message)}")
}

fn main() -> u8 {
  // Unless output is lost, it prints this design's worksheet, and exits with its result.
  claim every application.read(_) returned design {
    if io.write_stdout never failed {
      io.printed() == report.render(design, design.worksheet()).bytes
        and result == if design.is_sound() { 0 } else { 1 }
    } else {
      result == 3
    }
  }

  claim application.read never failed or (result == 2 and io.write_stdout never called)

  // Apart from --help, it exits with 2 unless it has checked what the file holds.
  claim if result != 2 and cli.report never called { application.read returned _ }
  claim before application.read(checked) {
    any io.Reader.read_all(_, _) returned contents { checked == contents }
  }

  options = cli.read<Options>("solar-check") catch e { return cli.report(e) }
  source = io.reader_or_stdin(options.file.path()).read_all() catch e { return complain(2, "{e}") }
  design = application.read(source) catch e { return complain(2, e.message) }
  sheet = design.worksheet()
  io.write_stdout(report.render(design, sheet)) catch e {
    return complain(3, "the worksheet is incomplete: {e}")
  }

  if sheet.passes() { 0 } else { 1 }
}
