// Prints a run's results in order, one file after another, and keeps count of what's been printed.
import system
import ./contents { Contents }
import ./failure { Failure }
import ./printer { Printer }
import ./report
import ./tidy { Tidied }

// A huge level's report would otherwise take more memory than the level.
const leaks_per_print = 256

const why_unchecked: LogLine = "no floor was found, so no room was checked"

// What has been printed of one file. `failure` says why the rest of it won't be.
data FileSoFar { lines: Int = 0, contents: Contents = :neither, failure: Failure? = none }

pub type Ledger {
  printer: Printer,
  // This counts the current file.
  pub readonly files_left: Int,
  pub readonly leaking_rooms: Int = 0,
  has_failed_file: Bool = false,
  current: FileSoFar = FileSoFar {},
}

pub fn Ledger.new(printer: Printer, file_count: Int) -> Ledger {
  Ledger { printer, files_left: file_count }
}

// Prints the maps and the leaks of the current file's next batch, unless that file has failed.
pub fn Ledger.add_batch(edit self, file_name: Str, maps: [u8], tidied: Tidied) {
  if @current.failure is not none { return }
  @printer.print(maps)
  for leaks in tidied.leaks.chunks(leaks_per_print) {
    @printer.print_report(report.describe(file_name, @current.lines, leaks))
  }

  @current.lines += tidied.lines
  @current.contents = @current.contents.plus(tidied.contents)
  @leaking_rooms += tidied.leaks.size
}

// Gives up on the current file. Only its first failure is reported.
pub fn Ledger.fail_file(edit self, failure: Failure) {
  if @current.failure is none { @current.failure = failure }
}

// Prints any message about the current file, and moves on to the next.
pub fn Ledger.finish_file(edit self, file_name: Str) {
  finished = replace(edit @current, FileSoFar {})
  @files_left -= 1
  if finished.failure is some(failure) {
    @has_failed_file = true
    @printer.print_message(failure.message(file_name))
  } else if finished.contents is :only_walls {
    @printer.print_message("{system.unquoted_line(file_name)}: {why_unchecked}")
  }

  // Without this, the next file's first row would be pushed to the right.
  if @files_left > 0 { @printer.finish_row() }
}

// Ends the report, once all the files are finished.
pub fn Ledger.print_summary(edit self) {
  if @leaking_rooms > 0 { @printer.print_report(report.summary(@leaking_rooms)) }
  if @printer.has_lost_report { @printer.print_message("the report is incomplete") }
}

pub fn Ledger.has_trouble(self) -> Bool { @has_failed_file or @printer.has_lost_report }
