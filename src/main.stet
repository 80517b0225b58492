// walltidy [--style STYLE] [--check] [--wall|--door|--floor|--blank|--thing SYMBOLS]... [FILE...]
//
// Prints dungeon maps with their walls neatly joined, and reports the rooms that leak.
import cli
import printf
import system
import ./key { Key, Meaning, Naming }
import ./pipeline { Input, Job }
import ./printer { Printer }
import ./spares { Shelf, Spares }
import ./style { Style }

const exit_leaks: u8 = 1
const exit_trouble: u8 = 2

// Redraws dungeon maps with neatly joined walls, and reports rooms that leak into the void.
// Type walls as - and |, floor as dots, and doors as + or /, or name your own symbols, as in
// --wall '#+' --door SD. A line that starts with ;, after any spaces and tabs, is a comment.
// Start every title with ;, or its symbols are read as part of the map.
// Exits with 0 if every room is sealed, 1 if any leaks, and 2 if something went wrong.
data Options {
  // the maps to read, or else standard input
  files: List<cli.FileOrDash>,
  style: Style = :light,  // how to draw the walls
  check: Bool,            // print only the report of leaks
  wall: Symbols = [],     // walls, which are redrawn unless they join nothing
  door: Symbols = [],     // doors, like /
  floor: Symbols = [],    // floor, like a dot
  blank: Symbols = [],    // nothing, like #
  thing: Symbols = [],    // things on the floor, or parts of labels, like @
}

// Each use of an option. Its value may start with a dash, as in `--wall '-+'`.
type Symbols = List<cli.AnyText>

Options is cli.Cli {
  files as "FILE",
  style as "-s --style",
  check as "-c --check",
  wall as "--wall SYMBOLS",
  door as "--door SYMBOLS",
  floor as "--floor SYMBOLS",
  blank as "--blank SYMBOLS",
  thing as "--thing SYMBOLS"
}

fn Options.symbols_for(self, meaning: Meaning) -> Symbols {
  match meaning {
    :wall => @wall
    :door => @door
    :floor => @floor
    :blank => @blank
    :thing => @thing
  }
}

fn Options.namings(self) -> List<Naming> {
  Meaning.all.flat_map(meaning => {
    @symbols_for(meaning).map(value => Naming { meaning, symbols: value.text().into_bytes() })
  })
}

fn Options.inputs(self) -> List<Input> {
  var files = @files.map(file => file.file())
  if files.is_empty() { files.push(none) }
  files.map(file => Input {
    path: file?.path(),
    name: printf.replace_control_chars(file?.text() else "stdin"),
  })
}

fn run(options: Options) -> u8 {
  // The report stays out of standard output if the maps are going there.
  var printer = Printer.new(report_to: if options.check { :stdout } else { :stderr })
  key = Key.new(options.namings()) catch refusal {
    printer.print_message(system.unquoted_line(refusal.message()))
    return exit_trouble
  }

  job = Job { key, mode: if options.check { :check_only } else { :redraw(options.style) } }
  var ledger = pipeline.tidy_files(job, options.inputs(), printer)
  ledger.print_summary()
  if ledger.has_trouble() {
    exit_trouble
  } else if ledger.leaking_rooms > 0 {
    exit_leaks
  } else {
    0
  }
}

fn main() -> u8 {
  options = cli.read<Options>("walltidy") catch e { return cli.report(e) }
  with Spares = Shelf.new() { run(options) } catch lost {
    // A closed pipe, as with `| head`, ends the program quietly, with the code that its signal
    // would.
    if lost.cause.reason is :closed { return 141 }
    var printer = copy lost.printer
    printer.print_message("the output is incomplete: {lost.cause}")
    exit_trouble
  }
}
