// The terms and lemmas that show that the whole text is written, a slab at a time.
part of draw

spec fn Progress.specials_done(self) -> Int { @all_specials.size - @specials.size }

spec fn Progress.cells_to_last_special(self) -> Int {
  rules.cells_before(@text, symbols.end_of(@all_specials, @specials_done())).size
}

spec fn Progress.is_for_same(self, other: Progress) -> Bool {
  @text == other.text
    and @key == other.key
    and @all_specials == other.all_specials
    and @picture == other.picture
}

spec fn Progress.is_for_its_text(self) -> Bool {
  symbols.are_specials(@text, @all_specials, @text.size)
    and @picture.size <= symbols.tab_width * @text.size
    and rules.has_only_walls_changed(rules.cells_of(@text), @key, @picture)
}

// `out` has the text up to the last special that was put back, and then the cells since.
spec fn Progress.has_written(self, out: [u8]) -> Bool {
  @is_for_its_text()
    and @specials_done() >= 0
    and @specials == @all_specials[@specials_done()..]
    and @cells_to_last_special() <= @cells <= @picture.size
    and (@specials.size == 0 or @cells <= @specials[0].cell)
    and @bytes <= out.size
    and out[..@bytes]
      == rules.with_walls(@text, @key, @picture, symbols.end_of(@all_specials, @specials_done()))
        + rules.encoded(@picture[@cells_to_last_special()..@cells])
}

spec fn Progress.is_past_specials(self) -> Bool {
  @specials.size == 0 or @specials[0].cell + @specials[0].width > @cells
}

spec fn is_outside_specials(specials: [Special], cell: Int) -> Bool {
  every special in specials { not (special.cell < cell < special.cell + special.width) }
}

// The lines before this one have been written, or else they were all tidy.
spec fn is_done(fresh: Progress, progress: Progress, is_tidy: Bool, line: Int, out: [u8]) -> Bool {
  typed = rules.cells_of(fresh.text)
  end = min(rules.line_start(rules.read_as(fresh.text, fresh.key), line), typed.size)
  if is_tidy {
    progress == fresh and every at in 0..end { fresh.picture.get(at) == typed[at] }
  } else {
    progress.is_for_same(fresh)
      and progress.cells == end
      and progress.has_written(out)
      and progress.is_past_specials()
  }
}

proof fn nothing_is_written(progress: Progress, out: [u8]) {
  require progress.is_for_its_text(), progress.specials == progress.all_specials
  require progress.cells == 0, progress.bytes == 0
  claim progress.has_written(out)
}

proof fn no_special_crosses(text: [u8], key: Key, specials: [Special], line: Int) {
  spec cells = rules.read_as(text, key)
  spec cell = min(rules.line_start(cells, line), cells.size)

  require symbols.are_specials(text, specials, text.size), 1 <= line <= rules.line_count(cells) + 1

  claim every special in specials { not (special.cell < cell < special.cell + special.width) } by {
    rules.cells_stay_in_place(text, key, text.size)
    if line > 1 { rules.line_ends_at_newline(cells, line - 1) }
    rules.unusual_run_is_copied(text, key, [], special.at, special.at + special.size)
    rules.cells_grow(text, special.at + special.size, text.size)
  }
}

proof fn special_is_next(progress: Progress, out: [u8]) {
  require progress.has_written(out), progress.specials.size > 0

  spec special = progress.specials[0]
  spec end = special.at + special.size
  spec so_far = rules.with_walls(progress.text, progress.key, progress.picture, special.at)
  claim special == progress.all_specials[progress.specials_done()]
  claim special.cell + special.width <= progress.picture.size and end <= progress.text.size
  claim so_far
    == out[..progress.bytes] + rules.encoded(progress.picture[progress.cells..special.cell])
  claim rules.with_walls(progress.text, progress.key, progress.picture, end)
    == so_far + progress.text[special.at..end]
  claim progress.specials.size == 1 or special.cell + special.width <= progress.specials[1].cell

  done = progress.specials_done()
  rules.usual_run_is_encoded(
    progress.text,
    progress.key,
    progress.picture,
    symbols.end_of(progress.all_specials, done),
    special.at,
  )
  rules.encoded_in_parts(
    progress.picture,
    progress.cells_to_last_special(),
    progress.cells,
    special.cell,
  )
  rules.unusual_run_is_copied(progress.text, progress.key, progress.picture, special.at, end)
  rules.cells_grow(progress.text, end, progress.text.size)
  if progress.specials.size > 1 {
    rules.cells_grow(progress.text, end, progress.specials[1].at)
  }
}

proof fn all_is_written(progress: Progress, out: [u8]) {
  require progress.has_written(out),
    progress.is_past_specials(),
    progress.cells == progress.picture.size
  claim out[..progress.bytes]
    == rules.with_walls(progress.text, progress.key, progress.picture, progress.text.size)

  if progress.specials.size > 0 { special_is_next(progress, out) }
  from = symbols.end_of(progress.all_specials, progress.all_specials.size)
  rules.usual_run_is_encoded(
    progress.text, progress.key, progress.picture, from, progress.text.size,
  )
}

proof fn tidy_text_is_unchanged(text: [u8], key: Key, picture: [u8]) {
  spec cells = rules.cells_of(text)

  require picture.size == cells.size, every at in 0..cells.size { picture[at] == cells[at] }

  claim rules.with_walls(text, key, picture, text.size) == text

  rules.own_walls_change_nothing(text, key, text.size)
}
