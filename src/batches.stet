// Cuts the input into batches of whole levels, which can be tidied separately.
//
// It cuts only before an empty line or a comment. No wall joins across such a line and all of it is
// outside, just as beyond the map's edge, so the cuts change nothing in the result.
import masks
import ./board { block_at, comment_mark, lanes }
import ./level_rules

// A batch of about this size is worked on within a core's cache.
pub const usual_size = 192 * 1024

// Reads the batch that starts in one part of a file, with no need to have read those before it.
// Returns where the batch starts and ends in `buffer`, which grows if it has to. `read` has to fill
// a slice from an offset in the file.
//
// A batch runs from the first break that lies within its part to the first that lies within a later
// one. So it's empty if its part has no break.
pub fn read_part<E>(
  number: Size,
  part_size: Size,
  file_size: Size,
  edit buffer: List<u8>,
  read: fn(Size, edit [u8]) fails E,
) -> (Size, Size) {
  require part_size > 0, number * part_size < file_size

  offset = number * part_size
  available = file_size - offset

  // The next part's first break is usually near its start, so that part is read in growing steps.
  var step = part_size.ceil_div(16)
  var size = min(part_size + step, available)
  buffer.grow_to(size, 0)
  read(offset, edit buffer[..size])
  start = if number == 0 {
    0
  } else {
    find_break(buffer[..min(part_size, size)]) else return (0, 0)
  }

  for later in part_size..available by part_size {
    later_end = min(later + part_size, available)
    loop {
      if find_break(buffer[later..size]) is some(cut) { return (start, later + cut) }
      if size == later_end { break }
      more = min(size + step, later_end)
      buffer.grow_to(more, 0)
      read(offset + size, edit buffer[size..more])
      (size, step) = (more, min(2 * step, part_size))
    }
  }

  (start, size)
}

// Cuts up input that can only be read in order.
pub type Splitter { min_size: Size, open: List<u8> = [] }

pub fn Splitter.new(min_size: Size) -> Splitter { Splitter { min_size } }

// Takes the next piece of the input, and returns a batch if that completes one.
pub fn Splitter.add(edit self, chunk: [u8]) -> List<u8>? {
  cut = if @open.size + chunk.size >= @min_size { find_break(chunk) } else { none }
  @open.extend(chunk[..cut else chunk.size])
  rest = chunk[try cut..]

  var next = List<u8>()
  next.reserve(2 * @min_size)
  next.extend(rest)
  replace(edit @open, next)
}

// Returns what's left at the end of the input, if anything is.
pub fn Splitter.finish(edit self) -> List<u8>? {
  if @open.is_empty() { none } else { @open.take() }
}

const spaces = ascii_set(" \t\r")

// Returns the start of a line that's a comment or has only spaces. The chunk may begin or end in
// the middle of a line, so a line that it doesn't show enough of is passed over.
simd fn find_break(chunk: [u8]) -> Int? {
  for at in 1..chunk.size by lanes {
    // A break ends with a newline after a space or another newline, or starts with a mark after
    // one.
    (before, block) = (block_at(chunk, at - 1), block_at(chunk, at))
    var suspects = masks.bitmask_x64(k => (block[k] == '\n') & (before[k] <= ' '))
      | masks.bitmask_x64(k => (block[k] == comment_mark) & (before[k] == '\n'))
    while suspects != 0 {
      place = at + masks.first_set_bit(suspects)
      if chunk[place] == comment_mark { return place }
      start = chunk[..place].trim_end_chars(spaces).size
      if start > 0 and chunk[start - 1] == '\n' { return start }
      suspects = masks.clear_first_set_bit(suspects)
    }
  }

  none
}
