// walltidy [--style STYLE] [FILE...]
//
// Prints dungeon maps with their walls neatly joined.
import cli
import io
import ./draw
import ./grid { Grid }
import ./style { Style }

const exit_trouble: u8 = 2

// Redraws dungeon maps with neatly joined walls.
data Options {
  files: List<cli.FileOrDash>,  // the maps to read, or else standard input
  style: Style = :light,        // how to draw the walls
}

Options is cli.Cli { files as "FILE", style as "-s --style" }

type OutputLost { cause: io.Error }

fn print(bytes: [u8]) {
  io.write_stdout(bytes) catch cause { fail OutputLost { cause } }
}

fn tidy_file(path: Path?, options: Options) {
  text = io.reader_or_stdin(path).read_all()
  print(draw.redraw(text, Grid.new(text), options.style))
}

fn main() -> u8 {
  options = cli.read<Options>("walltidy") catch e { return cli.report(e) }
  var paths = options.files.map(file => file.path())
  if paths.is_empty() { paths.push(none) }

  var exit_code: u8 = 0
  for path in paths {
    tidy_file(path, options) catch e {
      match e {
        // The other files are still worth doing.
        io.Error(cause) => exit_code = io.report(exit_trouble, "walltidy: {cause}")
        OutputLost(lost) => return report_lost_output(lost.cause)
      }
    }
  }

  exit_code
}

// A closed pipe, as with `| head`, ends the program quietly, with the code that its signal would.
fn report_lost_output(cause: io.Error) -> u8 {
  if cause.reason is :closed { return 141 }
  io.report(exit_trouble, "walltidy: the output is incomplete: {cause}")
}
