// Shares the files' batches among the cores, and hands the results to the ledger in order.
//
// A large file is read in parts (src/large_file.stet), and anything else as a stream
// (src/stream.stet).
import cores
import net { ThisCore }
import ./batches
import ./failure { Failure }
import ./key { Key }
import ./large_file { LargeFile }
import ./ledger { Ledger }
import ./printer { Printer }
import ./same_file
import ./spares { Output, Spares }
import ./stream { Stream }
import ./tidy { Mode, Tidied }

// What a run does to each of its files.
pub data Job { key: Key, mode: Mode }

// A file whose result may have to be withheld is done as one batch, so that no part is printed.
fn Job.is_held_whole(self) -> Bool {
  @mode is :redraw(style) and tidy.misreads_corners(@key, style)
}

// A file to read. With no path, it's standard input.
pub data Input { path: Path?, name: Text }

pub fn tidy_files(job: Job, inputs: [Input], printer: Printer) -> Ledger {
  // For rule 13: any other write could put its text on a map's row. `Log` covers all of standard
  // error.
  claim never uses Stdout except [Printer.print]
  claim never uses Log except [Printer.print_report, Printer.print_message]

  var ledger = Ledger.new(printer, inputs.size)
  paths = inputs.map(input => input.path)
  stdin_end = same_file.stdin_size_if_appended_to(paths)
  while ledger.files_left > 0 {
    next = inputs.size - ledger.files_left
    large = if job.is_held_whole() { [] } else { large_file.open_leading(paths[next..]) }
    if large.is_empty() {
      ledger = tidy_stream(job, inputs[next], paths[next + 1..], stdin_end, ledger)
      ledger.finish_file(inputs[next].name)
    } else {
      ledger = tidy_parts(job, large, inputs[next..], ledger)
    }
  }

  ledger
}

// `index` is the file's place among those that are open.
data Part { index: Size, number: Size, is_last: Bool }

// Reading takes about as long as tidying, so each core reads its own parts of the files.
fn tidy_parts(job: Job, files: [LargeFile], inputs: [Input], take before: Ledger) -> Ledger {
  (after, _) = cores.fold_stream(
    (0, 0),
    (edit next) => {
      (index, number) = next
      is_last = (try files.get(index)).is_last_part(number)
      next = if is_last { (index + 1, 0) } else { (index, number + 1) }
      some((Part { index, number, is_last }, try spares.wait_for_output(ThisCore.me())))
    },
    :in_order,
    before,
    (take lent) => {
      (part, output) = take lent
      work_on_part(job, files[part.index], part, output)
    },
    (edit ledger, take done) => print_part(edit ledger, inputs[done.part.index], done),
  )

  after
}

// A failure is passed along in its turn, so that it doesn't stop the other files.
data PartDone { part: Part, done: Done, failure: Failure? }

fn work_on_part(job: Job, large: LargeFile, part: Part, take output: Output) -> PartDone {
  var failure: Failure? = none
  done = work(job, output, (edit buffer) => {
    large.read_part(part.number, edit buffer) catch cause {
      failure = cause
      (0, 0)
    }
  })

  PartDone { part, done, failure }
}

fn print_part(edit ledger: Ledger, input: Input, take finished: PartDone) {
  PartDone { part, done, failure } = take finished
  if failure is some(cause) { ledger.fail_file(cause) }
  print_batch(edit ledger, input, done)
  if part.is_last { ledger.finish_file(input.name) }
}

// Input that can only be read in order is read by one core at a time, which then tidies that batch.
fn tidy_stream(
  job: Job,
  input: Input,
  later: [Path?],
  stdin_end: Int?,
  take before: Ledger,
) -> Ledger {
  var ledger = before
  min_batch_size = if job.is_held_whole() { Size.largest() } else { batches.usual_size }
  var stream = Stream.open(input.path, stdin_end, min_batch_size) catch cause {
    ledger.fail_file(:unreadable(cause))
    return ledger
  }

  // Most maps are one batch, which is done before other cores could be started.
  if next_batch(edit stream) is some(batch) {
    print_batch(edit ledger, input, work_on_batch(job, batch))
  }

  stream.discard_if_refused(later)
  if not stream.has_ended {
    (ledger, stream) = cores.fold_stream(
      stream,
      next_batch,
      :in_order,
      ledger,
      (take batch) => work_on_batch(job, batch),
      (edit so_far, take done) => print_batch(edit so_far, input, done),
    )
  }

  if stream.failure is some(failure) { ledger.fail_file(failure) }
  ledger
}

data Batch { text: List<u8>, output: Output }

fn next_batch(edit stream: Stream) -> Batch? {
  Batch { text: try stream.next_batch(), output: try spares.wait_for_output(ThisCore.me()) }
}

fn work_on_batch(job: Job, take batch: Batch) -> Done {
  var text = take batch.text
  work(job, take batch.output, (edit buffer) => {
    swap(edit buffer, edit text)
    (0, buffer.size)
  })
}

// The maps to print are `output.bytes[start..end]`.
data Done {
  tidied: Tidied,
  output: Output,
  start: Size = 0,
  end: Size = 0,
  is_withheld: Bool = false,
}

// Tidies a batch on this core. `fill` puts it in a buffer, and returns where it starts and ends.
fn work(job: Job, take output: Output, fill: fn(edit List<u8>) -> (Size, Size)) -> Done {
  var desk = Spares.take_desk(ThisCore.me())
  (start, end) = fill(edit desk.input)
  tidied = desk.tidier.tidy(desk.input[start..end], job.key, job.mode, edit output.bytes)
  var done = Done { tidied, output }
  match done.tidied.maps {
    :not_drawn => {}
    :redrawn(size) => {
      done.is_withheld = job.mode is :redraw(style)
        and desk.tidier.would_change(done.output.bytes[..size], job.key, style)
      if not done.is_withheld { done.end = size }
    }
    :unchanged => {
      swap(edit done.output.bytes, edit desk.input)
      (done.start, done.end) = (start, end)
    }
  }

  Spares.keep_desk(desk)
  done
}

fn print_batch(edit ledger: Ledger, input: Input, take done: Done) {
  ledger.add_batch(input.name, done.output.bytes[done.start..done.end], done.tidied)
  if done.is_withheld { ledger.fail_file(:withheld) }
  Spares.keep_output(done.output)
}
