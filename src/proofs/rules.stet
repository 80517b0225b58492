// What follows from the definition of a line.
part of rules

pub proof fn no_newline_between(cells: [u8], from: Int, to: Int) {
  require 0 <= from <= to, every i in from..to { cells.get(i) != '\n' }
  decreases to - from
  claim after_newlines(cells, to) == after_newlines(cells, from)

  if from < to { no_newline_between(cells, from, to - 1) }
}

proof fn newlines_are_in_order(cells: [u8], end: Int) {
  require 0 <= end <= cells.size
  decreases end

  spec places = after_newlines(cells, end)
  claim every n in 0..places.size { 0 < places[n] <= end and cells[places[n] - 1] == '\n' }
  claim every m in 0..places.size, n in 0..m { places[n] < places[m] }
  claim every n in 0..places.size {
    every i in (if n == 0 { 0 } else { places[n - 1] })..places[n] - 1 { cells[i] != '\n' }
  }

  claim every i in (places.last() else 0)..end { cells[i] != '\n' }

  if end > 0 { newlines_are_in_order(cells, end - 1) }
}

pub proof fn lines_are_in_order(cells: [u8], a: Int, b: Int) {
  require a <= b
  claim 0 <= line_start(cells, a) <= line_start(cells, b) <= cells.size + 1
  claim if 1 <= a < b and a <= line_count(cells) { line_start(cells, a) < line_start(cells, b) }

  newlines_are_in_order(cells, cells.size)
}

// A line runs up to the first newline, or else to the end.
pub proof fn line_ends_at_newline(cells: [u8], line: Int) {
  require 1 <= line <= line_count(cells)

  spec start = line_start(cells, line)
  spec end = line_start(cells, line + 1) - 1
  claim 0 <= start <= end <= cells.size and start < cells.size
  claim if end < cells.size { cells[end] == '\n' } else { line == line_count(cells) }
  claim every i in start..end { cells[i] != '\n' }

  newlines_are_in_order(cells, cells.size)
}

pub proof fn line_is_beyond(cells: [u8], line: Int) {
  claim if line <= 1 { line_start(cells, line) == 0 }
  claim if line > line_count(cells) {
    line_start(cells, line) == cells.size + Int(lacks_newline(cells))
  }
}

pub proof fn last_line_ends(cells: [u8]) {
  claim lacks_newline(cells) or (after_newlines(cells, cells.size).last() else 0) == cells.size
}

pub proof fn is_empty_beyond(cells: [u8], line: Int) {
  require line < 1 or line > line_count(cells)
  claim width(cells, line) == 0
}

pub proof fn newlines_grow(cells: [u8], from: Int, to: Int) {
  require 0 <= from <= to
  decreases to - from

  spec (fewer, more) = (after_newlines(cells, from), after_newlines(cells, to))
  claim fewer.size <= more.size
  claim every n in 0..fewer.size { more[n] == fewer[n] }
  claim every n in fewer.size..more.size { more[n] > from }

  if from < to { newlines_grow(cells, from, to - 1) }
}

pub proof fn line_has_cell(cells: [u8], line: Int, at: Int) {
  require 0 <= at < cells.size, line_start(cells, line) <= at < line_start(cells, line + 1)
  claim line_of(cells, at) == line
}

pub proof fn encoded_in_parts(cells: [u8], from: Int, middle: Int, to: Int) {
  require 0 <= from <= middle <= to <= cells.size
  decreases to - middle
  claim encoded(cells[from..to]) == encoded(cells[from..middle]) + encoded(cells[middle..to])

  if middle < to { encoded_in_parts(cells, from, middle, to - 1) }
}

pub proof fn one_more_encoded(cells: [u8], from: Int, at: Int) {
  require 0 <= from <= at < cells.size
  claim encoded(cells[from..at + 1]) == encoded(cells[from..at]) + bytes_of(cells[at])
}

pub proof fn ascii_is_itself(cells: [u8]) {
  require every symbol in cells { symbol < 0x80 }
  decreases cells.size
  claim encoded(cells) == cells

  if cells.size > 0 { ascii_is_itself(cells[..cells.size - 1]) }
}

pub proof fn cell_has_line(cells: [u8], at: Int) {
  require 0 <= at < cells.size

  spec line = line_of(cells, at)
  claim 1 <= line <= line_count(cells)
    and 0 <= line_start(cells, line) <= at < line_start(cells, line + 1)

  newlines_grow(cells, at, cells.size)
}

pub proof fn line_starts_after_newline(cells: [u8], at: Int) {
  require 0 <= at <= cells.size, at == 0 or cells[at - 1] == '\n'
  claim line_start(cells, line_of(cells, at)) == at
}

pub proof fn row_grows(cells: [u8], from: Int, to: Int) {
  require 0 <= from <= to <= cells.size, every at in from..to { cells[at] != '\n' }
  decreases to
  claim cells_in_row(cells, to) == cells_in_row(cells, from) + to - from

  if from < to { row_grows(cells, from, to - 1) }
}

// A row's count doesn't depend on the rows before it, or the cells after it.
pub proof fn row_counts_alike(whole: [u8], first: Int, own: [u8], end: Int) {
  require 0 <= first, 0 <= end <= own.size, first + end <= whole.size
  require first == 0 or whole[first - 1] == '\n',
    every at in 0..end { own[at] == whole[first + at] }
  decreases end
  claim cells_in_row(whole, first + end) == cells_in_row(own, end)

  if end > 0 { row_counts_alike(whole, first, own, end - 1) }
}
