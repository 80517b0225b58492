// Prints the maps, the report and the messages. Where standard output and standard error go to the
// same place, nothing else is ever on a map's row.
import io
import unix { Stderr }

// The last row that was printed. Standard output only has the newlines that were typed, so one
// that's unfinished may be broken off on standard error.
type Row = finished | unfinished | broken_off

pub type Destination = stdout | stderr

// A run has one printer, since it has to know how the last row ended.
pub type Printer {
  report_to: Destination,
  row: Row = :finished,
  pub readonly has_lost_report: Bool = false,
}

pub data OutputLost { cause: io.Error, printer: Printer }

pub fn Printer.new(report_to: Destination) -> Printer { Printer { report_to } }

pub fn Printer.print(edit self, bytes: [u8]) {
  last = bytes.last() else return
  io.write_stdout(bytes) catch cause { fail OutputLost { cause, printer: self } }
  @row = if last == '\n' { :finished } else { :unfinished }
}

pub fn Printer.finish_row(edit self) {
  if @row is not :finished { @print("\n") }
}

// If standard error loses the report, that's only noted, since the maps are still worth finishing.
// A reader that went away didn't want it.
pub fn Printer.print_report(edit self, text: Str) {
  match @report_to {
    :stdout => @print(text)
    :stderr => if @write_stderr(text) is not :done | :failed(:closed) { @has_lost_report = true }
  }
}

// Tells the user of some trouble, or warns them, under the program's name.
pub fn Printer.print_message(edit self, message: LogLine) {
  if @row is :unfinished { _ = @write_stderr("") }  // There's nowhere to report a failure.
  Log.line("walltidy: {message}")
}

// Starts on a line of its own.
fn Printer.write_stderr(edit self, text: Str) -> Stderr.write {
  if @row is not :unfinished { return Stderr.write(text) }
  written = Stderr.write("\n{text}")
  if written is :done { @row = :broken_off }
  written
}
