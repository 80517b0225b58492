// Cuts the input into batches of whole levels, which can be tidied separately.
//
// It cuts only before an empty line or a comment. No wall joins across such a line and all of it is
// outside, just as beyond the map's edge, so the cuts change nothing in the result.
import masks
import ./board { comment_mark, indent }
import ./level_rules
import ./rules
import ./vectors { block_at, lanes }

must only panic explicitly

part proofs/batches

// A batch of about this size is worked on within a core's cache. The scripts in test/ can't name
// it, so if it grows, their large files have to grow too.
pub const usual_size = 192 * 1024

// A part's *window* runs this far into the next part, so that a break where the two meet is seen.
inline fn overlap(part_size: Size) -> Size { part_size.ceil_div(16) }

// Where the batch of the part at `offset` starts: at the first break within its window, or else
// within a later one. It ends where the next part's starts, so each byte is in just one batch.
pub spec fn batch_start(file: [u8], part_size: Size, offset: Int) -> Int {
  opaque

  require part_size > 0, offset >= 0
  decreases max(file.size - offset, 0)
  claim min(offset, file.size) <= result <= file.size

  if offset == 0 or offset >= file.size { return min(offset, file.size) }
  found = first_break(file[offset..min(offset + part_size + overlap(part_size), file.size)])
  if found is some(at) { offset + at } else { batch_start(file, part_size, offset + part_size) }
}

// A chunk may start in the middle of a line, so its first line doesn't count.
spec fn first_break(chunk: [u8]) -> Int? {
  opaque

  claim is_first_break(chunk, result)

  for at in 1..chunk.size {
    invariant every earlier in 1..at { not level_rules.is_break(chunk, earlier) }

    if level_rules.is_break(chunk, at) { return at }
  }

  none
}

spec fn is_first_break(chunk: [u8], found: Int?) -> Bool {
  (found is not some(at) or (at >= 1 and level_rules.is_break(chunk, at)))
    and every earlier in 1..(found else chunk.size) { not level_rules.is_break(chunk, earlier) }
}

// A file is only cut between levels, and its batches are in order.
pub proof fn batches_are_whole_levels(file: [u8], part_size: Size, offset: Int) {
  require part_size > 0, offset >= 0
  decreases max(file.size - offset, 0)

  spec start = batch_start(file, part_size, offset)
  claim level_rules.is_between_levels(file, start)
  claim start <= batch_start(file, part_size, offset + part_size) and (offset > 0 or start == 0)

  if offset == 0 or offset >= file.size { return }
  batches_are_whole_levels(file, part_size, offset + part_size)
}

// A batch ends by the first break after its part, unless that's an empty line so wide that it would
// fill a sixteenth of a part. So it has at most one level more than its part does.
pub proof fn no_break_is_passed_over(file: [u8], part_size: Size, offset: Int, at: Int) {
  require part_size > 0, 0 <= offset < at
  require level_rules.is_break(file[..min(at + part_size.ceil_div(16), file.size)], at)
  decreases at - offset
  claim batch_start(file, part_size, offset) <= at

  if offset + part_size < at {
    no_break_is_passed_over(file, part_size, offset + part_size, at)
  }
}

// Each read so far has given the file's own bytes.
spec fn is_read_from(file: [u8]) -> Bool {
  every read_into(at, into) returned _ {
    at + into.size <= file.size and into == file[at..at + into.size]
  }
}

fn read_into<E>(at: Size, edit into: [u8], read: fn(Size, edit [u8]) fails E) {
  read(at, edit into)
}

// Reads the batch that starts in one part of a file, with no need to have read those before it.
// Returns where the batch starts and ends in `buffer`, which grows if it has to. `read` has to fill
// a slice from an offset in the file.
//
// A batch runs from the first break that lies within its window to the first that lies within a
// later one. So it's empty if its part has no break.
pub fn read_part<E>(
  number: Size,
  part_size: Size,
  file_size: Size,
  edit buffer: List<u8>,
  read: fn(Size, edit [u8]) fails E,
) -> (Size, Size) {
  require part_size > 0, number * part_size < file_size
  claim if succeeds {
    every file: List<u8> {
      if file.size == file_size and is_read_from(file) {
        is_batch(file, part_size, number * part_size, buffer, result)
      }
    }
  }

  offset = number * part_size
  available = file_size - offset
  window = part_size + overlap(part_size)

  // The next part's first break is usually near its start, so that part is read in growing steps.
  var step = overlap(part_size)
  var size = min(window, available)
  buffer.grow_to(size, 0)
  read_into(offset, edit buffer[..size], read)
  start = if number == 0 { 0 } else { find_break(buffer[..size]) else return (0, 0) }
  prove every file: List<u8> {
    batch_start(file, part_size, offset) <= batch_start(file, part_size, offset + part_size)
  }

  spec var searched = part_size
  for later in part_size..available by part_size {
    invariant searched == later
      and min(later, available) <= size <= min(min(later + window, available), buffer.size)

    later_end = min(later + window, available)
    loop {
      invariant every file: List<u8> {
        if file.size == file_size and is_read_from(file) {
          is_searched(file, part_size, offset, buffer[..size], start, later)
        }
      }

      proof later_part_is_searched(buffer[..size], part_size, offset, file_size, start, later)
      if find_break(buffer[later..size]) is some(cut) { return (start, later + cut) }
      if size == later_end { break }
      more = min(size + step, later_end)
      buffer.grow_to(more, 0)
      read_into(offset + size, edit buffer[size..more], read)
      (size, step) = (more, min(2 * step, part_size))
    }

    spec searched = later + part_size
  }

  (start, size)
}

// Cuts up input that can only be read in order.
pub type Splitter {
  min_size: Size,
  open: List<u8> = [],
  // The newline that the next search starts from, since a break may begin in an earlier chunk.
  searched: Size = 0,
} where min_size > 0
  claim @searched == 0 or @open.get(@searched) == '\n'
  claim every at in @min_size..@searched + 1 { not level_rules.is_break(@open, at) }

pub fn Splitter.new(min_size: Size) -> Splitter {
  require min_size > 0

  Splitter { min_size }
}

// Takes the next piece of the input, and returns a batch if that completes one.
pub fn Splitter.add(edit self, chunk: [u8]) -> List<u8>? {
  // Nothing is lost, and the input is only cut before a break.
  claim (result else []) + @open == old @open + chunk
  claim if result is some(batch) { level_rules.is_break(batch + @open, batch.size) }

  // A batch is large enough, and once a line has ended, it doesn't then run on past a break.
  claim if result is some(batch) { batch.size >= @min_size }
  claim if chunk.has('\n') {
    every at in @min_size..(result else @open).size {
      not level_rules.is_break(old @open + chunk, at)
    }
  }

  chunk_start = @open.size
  @open.extend(chunk)
  if @open.size < @min_size { return none }

  // Waiting for a newline keeps a long line from being searched over and over.
  last_newline = chunk_start + (try chunk.find_last('\n'))
  from = max(@searched, @min_size - 1)
  distance = find_break(@open[from..]) else {
    @searched = last_newline
    return none
  }

  var next = List<u8>()
  next.reserve(2 * @min_size)
  next.extend(@open[from + distance..])
  @open.truncate(from + distance)
  @searched = 0
  replace(edit @open, next)
}

// Returns what's left at the end of the input, if anything is.
pub fn Splitter.finish(edit self) -> List<u8>? {
  claim (result else []) == old @open and @open.is_empty()

  @searched = 0
  if @open.is_empty() { none } else { @open.take() }
}

const spaces = ascii_set(" \t\r")

// Returns the start of a line that's a comment or has only spaces. The chunk may begin or end in
// the middle of a line, so a line that it doesn't show enough of is passed over.
simd fn find_break(chunk: [u8]) -> Int? {
  claim result == first_break(chunk)

  spec var searched = 1
  for at in 1..chunk.size by lanes {
    invariant searched == at and has_no_break_before(chunk, searched)

    // A break shows itself by a newline or a mark that comes after a space or a newline.
    (before, block) = (block_at(chunk, at - 1), block_at(chunk, at))
    var suspects = masks.bitmask_x64(k => (block[k] == '\n') & (before[k] <= ' '))
      | masks.bitmask_x64(k => (block[k] == comment_mark) & (before[k] <= ' '))
    while suspects != 0 {
      // No break ends before the suspects that are left.
      invariant has_no_break_before(chunk, searched)

      place = at + masks.first_set_bit(suspects)
      proof others_are_skipped(chunk, at, suspects, searched, place)
      proof suspect_is_tested(chunk, place)
      start = chunk[..place].trim_end_chars(if chunk[place] == '\n' { spaces } else { indent }).size
      if start > 0 and chunk[start - 1] == '\n' { return start }
      suspects = masks.clear_first_set_bit(suspects)
      spec searched = place + 1
    }

    proof others_are_skipped(chunk, at, suspects, searched, at + lanes)
    spec searched = at + lanes
  }

  none
}
