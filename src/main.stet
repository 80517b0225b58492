// walltidy [--style STYLE] [--check] [FILE...]
//
// Prints dungeon maps with their walls neatly joined, and reports the rooms that leak.
import cli
import cores
import io
import printf
import ./batches { Batch, Splitter }
import ./report
import ./style { Style }
import ./tidy { tidy }

const exit_leaks: u8 = 1
const exit_trouble: u8 = 2

// Redraws dungeon maps with neatly joined walls, and reports rooms that leak into the void.
// Type walls as - and |, floor as dots, and doors as + or /. A line that starts with ; is a
// comment. Exits with 0 if every room is sealed, 1 if any leaks, and 2 if something went wrong.
data Options {
  // the maps to read, or else standard input
  files: List<cli.FileOrDash>,
  style: Style = :light,  // how to draw the walls
  check: Bool,            // print only the report of leaks
}

Options is cli.Cli {
  files as "FILE", style as "-s --style", check as "-c --check"
}

type OutputLost { cause: io.Error }

fn print(bytes: [u8]) {
  io.write_stdout(bytes) catch cause { fail OutputLost { cause } }
}

// The report stays out of standard output if the map is going there.
fn print_report(text: Str, options: Options) {
  if options.check {
    print(text)
  } else if text.strip_suffix("\n") is some(lines) {
    io.print_error(lines)
  }
}

type Input { reader: io.Reader, splitter: Splitter }

fn Input.next(edit self) -> Batch? {
  while @reader.next() is some(chunk) {
    if @splitter.add(chunk) is some(batch) { return batch }
  }

  @splitter.finish()
}

type Printed { leaking_rooms: Int = 0, ends_mid_line: Bool = false }

// Tidies the file's levels on all cores, and prints them in order.
fn tidy_file(file: cli.File?, options: Options) -> Printed {
  name = printf.replace_control_chars(file?.text() else "stdin")
  style = if options.check { none } else { some(options.style) }
  (all_printed, _) = cores.fold_stream(
    Input { reader: io.reader_or_stdin(file?.path()), splitter: Splitter.new(batches.usual_size) },
    Input.next,
    :in_order,
    Printed {},
    batch => tidy(batch, name, style),
    (edit printed, take tidied) => {
      print(tidied.maps)
      print_report(tidied.report, options)
      printed.leaking_rooms += tidied.leaking_rooms
      printed.ends_mid_line = tidied.maps.last() is some(byte) and byte != '\n'
    },
  )

  all_printed
}

fn run(options: Options) -> u8 {
  var files = options.files.map(file => file.file())
  if files.is_empty() { files.push(none) }

  var leaking_rooms = 0, exit_code: u8 = 0
  for index, file in files {
    printed = tidy_file(file, options) catch io.Error(cause) {
      exit_code = io.report(exit_trouble, "walltidy: {cause}")
      continue  // The other files are still worth doing.
    }

    leaking_rooms += printed.leaking_rooms

    // Without this, the next file's first row would be pushed to the right.
    if printed.ends_mid_line and index + 1 < files.size { print("\n") }
  }

  if leaking_rooms == 0 { return exit_code }
  print_report(report.summary(leaking_rooms), options)
  max(exit_code, exit_leaks)
}

fn main() -> u8 {
  options = cli.read<Options>("walltidy") catch e { return cli.report(e) }
  run(options) catch lost {
    // A closed pipe, as with `| head`, ends the program quietly, with the code that its signal
    // would.
    if lost.cause.reason is :closed { return 141 }
    io.report(exit_trouble, "walltidy: the output is incomplete: {lost.cause}")
  }
}
