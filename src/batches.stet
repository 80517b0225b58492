// Cuts a stream of maps into batches of whole levels, which can be tidied separately.
//
// It cuts only before an empty line or a comment. No wall joins across such a line and all of it is
// outside, just as beyond the map's edge, so the cuts change nothing in the result.
import ./board { comment_mark }

pub data Batch { text: List<u8> = [], lines_before: Int = 0 }

// A batch of about this size is worked on within a core's cache.
pub const usual_size = 128 * 1024

pub type Splitter { min_size: Size, open: Batch = Batch {} }

pub fn Splitter.new(min_size: Size) -> Splitter { Splitter { min_size } }

// Takes the next piece of the input, and returns a batch if that completes one.
pub fn Splitter.add(edit self, chunk: [u8]) -> Batch? {
  cut = if @open.text.size + chunk.size >= @min_size { find_break(chunk) } else { none }
  @open.text.extend(chunk[..cut else chunk.size])
  rest = chunk[try cut..]

  var next = Batch { lines_before: @open.lines_before + count_lines(@open.text) }
  next.text.reserve(2 * @min_size)
  next.text.extend(rest)
  replace(edit @open, next)
}

// Returns what's left at the end of the input, if anything is.
pub fn Splitter.finish(edit self) -> Batch? {
  if @open.text.is_empty() { none } else { replace(edit @open, Batch {}) }
}

const spaces = ascii_set(" \t\r")

// Returns the start of a line that's a comment or has only spaces. The chunk may begin or end in
// the middle of a line, so a line that it doesn't show enough of is passed over.
fn find_break(chunk: [u8]) -> Int? {
  var start = 0
  while chunk[start..].find('\n') is some(distance) {
    start += distance + 1
    if chunk.get(start) == comment_mark or chunk.get(chunk.skip(start, spaces)) == '\n' {
      return start
    }
  }

  none
}

simd fn count_lines(text: [u8]) -> Int { text.count(byte => byte == '\n') }
