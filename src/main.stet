// rest-check FOLDER [--seafarer NAME]
//
// Exits with 0 if all is clear, 1 if the report has findings, 2 if the input can't be used, and 3
// if output was lost.
import cli
import io
import system
import ./audit { Audit, Files }
import ./own_copy
import ./report
import ./rows { BadInput }

// Compares seafarers' rest sheets with the ship's log, and shows where corrected rest falls short.
data Options {
  folder: cli.File,  // holds crew.csv, sheets.csv, log.csv, needs.csv and limits.csv
  seafarer: Text?,   // print this person's own copy, which names nobody else
}

Options is cli.Cli { folder as "FOLDER", seafarer as "--seafarer NAME" }

fn read_files(folder: Path) -> Files {
  Files {
    crew: io.read_text("{folder}/crew.csv"),
    sheets: io.read_text("{folder}/sheets.csv"),
    log: io.read_text("{folder}/log.csv"),
    needs: io.read_text("{folder}/needs.csv"),
    limits: io.read_text("{folder}/limits.csv"),
  }
}

fn refuse(message: Str) -> u8 { io.report(2, "rest-check: {system.unquoted_line(message)}") }

fn main() -> u8 {
  options = cli.read<Options>("rest-check", reject_repeats: true) catch e { return cli.report(e) }
  files = read_files(options.folder.path()) catch e { return io.report(2, "rest-check: {e}") }
  var result = Audit.of(files) catch BadInput(e) {
    for message in e.messages { _ = refuse(message) }
    return 2
  }

  if options.seafarer is some(name) {
    person = result.crew.find(name) else return refuse("\"{name}\" isn't in crew.csv")
    result = own_copy.of(result, person)
  }

  io.with_stdout(add => add(report.text(result))) catch e {
    return io.report(3, "rest-check: the report is incomplete: {e}")
  }

  if result.is_clear() { 0 } else { 1 }
}
