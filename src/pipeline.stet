// Reads a file's levels, tidies them on all cores, and prints them in order.
import cores
import io
import net { ThisCore }
import unix { Stderr }
import ./batches { Splitter }
import ./report
import ./spares { Output, Spares }
import ./style { Style }
import ./tidy { Tidied }

// With no style, it only checks for leaks.
pub data Job { file_name: Text, style: Style? }

pub data OutputLost { cause: io.Error }

pub fn print(bytes: [u8]) {
  io.write_stdout(bytes) catch cause { fail OutputLost { cause } }
}

const printable = ascii_set_where(byte => byte == '\n' or ' ' <= byte <= '~')

// The report stays out of standard output if the map is going there.
pub fn print_report(text: Str, style: Style?) {
  if style is none {
    print(text)
  } else if text.bytes.skip(0, printable) == text.size {
    _ = Stderr.write(text)  // This is what `print_error` would do, after a much slower test.
  } else if text.strip_suffix("\n") is some(lines) {
    io.print_error(lines)
  }
}

// The maps to print are `output.bytes[start..end]`.
data Done { tidied: Tidied, output: Output, start: Size = 0, end: Size = 0 }

// Tidies a batch on this core. `fill` puts it in a buffer, and returns where it starts and ends.
fn work<E>(job: Job, take output: Output, fill: fn(edit List<u8>) -> (Size, Size) fails E) -> Done {
  var desk = Spares.take_desk(ThisCore.me())
  (start, end) = fill(edit desk.input)
  tidied = desk.tidier.tidy(desk.input[start..end], job.style, edit output.bytes)
  var done = Done { tidied, output }
  match done.tidied.maps {
    :not_drawn => {}
    :redrawn(size) => done.end = size
    :unchanged => {
      swap(edit done.output.bytes, edit desk.input)
      (done.start, done.end) = (start, end)
    }
  }

  Spares.keep_desk(desk)
  done
}

// A huge level's report would otherwise take more memory than the level.
const leaks_per_print = 256

pub data Printed { lines: Int = 0, leaking_rooms: Int = 0, ends_mid_line: Bool = false }

fn Printed.add(edit self, job: Job, take done: Done) {
  maps = done.output.bytes[done.start..done.end]
  if maps.last() is some(byte) {
    print(maps)
    @ends_mid_line = byte != '\n'
  }

  leaks = done.tidied.leaks
  for some_leaks in leaks.chunks(leaks_per_print) {
    print_report(report.describe(job.file_name, @lines, some_leaks), job.style)
  }

  @lines += done.tidied.lines
  @leaking_rooms += leaks.size
  Spares.keep_output(done.output)
}

// Reads standard input if there's no path.
pub fn tidy_file(path: Path?, job: Job) -> Printed {
  Spares.forget_loans()
  file = if path is some(named) {
    io.open(named)
  } else {
    io.open_stdin() else return tidy_stream(io.stdin(), job)
  }

  stat = file.stat()
  if stat.kind is :file and stat.size > batches.usual_size {
    tidy_parts(file, stat.size, job)
  } else {
    tidy_stream(file.into_reader(), job)
  }
}

// Reading takes about as long as tidying, so each core reads its own parts of a file.
fn tidy_parts(file: io.File, file_size: Size, job: Job) -> Printed {
  part_size = batches.usual_size
  (all_printed, _) = cores.fold_stream(
    0,
    (edit taken) => {
      if taken * part_size >= file_size { return none }
      taken += 1
      some((taken - 1, try spares.wait_for_output(ThisCore.me())))
    },
    :in_order,
    Printed {},
    (take part) => work(job, part.1, (edit buffer) => {
      batches.read_part(part.0, part_size, file_size, edit buffer, (at, edit into) => {
        // As with a stream, it's an error for the file to get shorter while it's being read.
        if file.read_at(at, edit into) < into.size { fail file.error(:busy) }
      })
    }),
    (edit printed, take done) => printed.add(job, done),
  )

  all_printed
}

type Stream { reader: io.Reader, splitter: Splitter, has_ended: Bool = false }

data Batch { text: List<u8>, output: Output }

fn Stream.next(edit self) -> Batch? {
  text = try @next_text()
  Batch { text, output: try spares.wait_for_output(ThisCore.me()) }
}

fn Stream.next_text(edit self) -> List<u8>? {
  while not @has_ended and @reader.fill(1) > 0 {
    batch = @splitter.add(@reader.buffered())
    @reader.skip(@reader.buffered().size)
    if batch is not none { return batch }
  }

  @has_ended = true
  @splitter.finish()
}

fn tidy_stream(take reader: io.Reader, job: Job) -> Printed {
  var stream = Stream { reader, splitter: Splitter.new(batches.usual_size) }, first = Printed {}

  // Most maps are one batch, which is done before other cores could be started.
  if stream.next() is some(batch) { first.add(job, work_on_batch(job, batch)) }
  if stream.has_ended { return first }
  (all_printed, _) = cores.fold_stream(
    stream,
    Stream.next,
    :in_order,
    first,
    (take batch) => work_on_batch(job, batch),
    (edit printed, take done) => printed.add(job, done),
  )

  all_printed
}

fn work_on_batch(job: Job, take batch: Batch) -> Done {
  var text = take batch.text
  work(job, take batch.output, (edit buffer) => {
    swap(edit buffer, edit text)
    (0, buffer.size)
  })
}
