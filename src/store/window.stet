// Finds the pairings that a change works on, such as a stretch, and puts them back afterwards.
part of store

// Some neighboring pairings that have been read from the tree, and the counts of all before them.
data Window { start: Counts, pairings: List<Pairing> }

spec fn Window.end(self) -> Int { @start.pairings + @pairings.size }

spec fn Window.is_in(self, book: [Pairing]) -> Bool {
  @end() <= book.size
    and @pairings == book[@start.pairings..@end()]
    and @start.are_of(book[..@start.pairings])
}

spec fn Window.is_fenced(self, book: [Pairing]) -> Bool {
  starts_stretch(book, @start.pairings, @start.pairings) and ends_stretch(book, @end(), @end())
}

spec fn Window.replaced(self, book: [Pairing], pairings: [Pairing]) -> [Pairing] {
  if @end() > book.size { book } else { book[..@start.pairings] + pairings + book[@end()..] }
}

// One language's sentences, with a draft's in place of the window's.
spec fn Window.around(self, book: [Pairing], draft: [Piece], language: Language) -> [Sentence] {
  if @end() > book.size { return [] }
  paired_sentences(book[..@start.pairings], language)
    + draft_sentences(draft, language)
    + paired_sentences(book[@end()..], language)
}

fn Store.window(self, first: Size, end: Size) -> Window {
  claim every shelf: Shelf {
    if succeeds and @is_sound(shelf) {
      result.is_in(@book(shelf)) and result.start.pairings == first and result.end() == end
    }
  }

  Window { start: @counts_before(first), pairings: @tree.slice(first, end) }
}

// Pairings `first..end`, and those around them up to the nearest confirmed one on each side.
fn Store.stretch_around(self, first: Size, end: Size) -> Window {
  // It stops only at a confirmed pairing or an end of the book, and passes no confirmed pairing.
  claim every shelf: Shelf {
    book = @book(shelf)
    if succeeds and @is_sound(shelf) and first <= end <= book.size {
      result.is_in(book)
        and starts_stretch(book, result.start.pairings, first)
        and ends_stretch(book, end, result.end())
    }
  }

  start = @index_past(:confirmed, @counts_before(first).confirmed)
  stop = @index_of(:confirmed, @counts_before(end).confirmed)
  prove every shelf: Shelf {
    if @is_sound(shelf) and first <= end <= @book(shelf).size {
      starts_stretch(@book(shelf), start, first) and ends_stretch(@book(shelf), end, stop)
    }
  } by {
    tallies_grow(@book(shelf), :confirmed)
  }

  @window(start, stop)
}

// Pairs up anew the stretch that an unconfirmed pairing is in.
fn Store.realign_around(edit self, at: Size) {
  claim every shelf: Shelf {
    (was, now) = ((old self).book(shelf), @book(shelf))
    if succeeds and (old self).is_sound(shelf) and at < was.size and not was[at].is_confirmed {
      @is_sound(shelf)
        and has_same_list(was, now, :en, none)
        and has_same_list(was, now, :fr, none)
        and confirmed_of(now) == confirmed_of(was)
        and any Store.stretch_around returned window {
          is_paired_anew(was, now, window.start.pairings, at, window.end())
        }
    }
  }

  window = @stretch_around(at, at + 1)
  english = window.pairings.flat_map(pairing => pairing.side(:en))
  french = window.pairings.flat_map(pairing => pairing.side(:fr))
  realigned = pair_up(english, french)
  prove every shelf: Shelf {
    book = @book(shelf)
    if @is_sound(shelf) and at < book.size and not book[at].is_confirmed {
      now = window.replaced(book, realigned)
      has_same_list(book, now, :en, none)
        and has_same_list(book, now, :fr, none)
        and confirmed_of(now) == confirmed_of(book)
    }
  } by {
    stretch_in_book(@book(shelf), window, realigned)
  }

  @put_back(window, realigned)
}

// Pairs a window's sentences anew, from a draft that has the same text.
fn Store.put_back_realigned(edit self, window: Window, draft: [Piece]) {
  proved require every language: Language {
    draft_text(draft, language) == paired_text(window.pairings, language)
  }

  claim every shelf: Shelf {
    (was, now) = ((old self).book(shelf), @book(shelf))
    if succeeds and (old self).is_sound(shelf) and window.is_in(was) {
      @is_sound(shelf)
        and has_same_text(was, now)
        and (every language: Language {
          paired_sentences(now, language) == window.around(was, draft, language)
        })
        and confirmed_of(now)
          == confirmed_of(was[..window.start.pairings])
            + confirmed_in(draft)
            + confirmed_of(was[window.end()..])
        and if window.is_fenced(was) { is_realignment(was, now, window, draft) }
    }
  }

  prove every shelf: Shelf {
    if window.is_in(@book(shelf)) { is_cut_by(@book(shelf), window) }
  }

  realigned = realign(draft)
  prove every shelf: Shelf {
    book = @book(shelf)
    if window.is_in(book) { has_same_text(book, window.replaced(book, realigned)) }
  } by {
    same_text_in_window(@book(shelf), window, realigned)
  }

  @put_back(window, realigned)
}

// Replaces a window's pairings. Most of a long stretch comes out as it was, and isn't written.
fn Store.put_back(edit self, window: Window, pairings: [Pairing]) {
  claim every shelf: Shelf {
    was = (old self).book(shelf)
    if succeeds and (old self).is_sound(shelf) and window.is_in(was) {
      @is_sound(shelf)
        and @book(shelf) == was[..window.start.pairings] + pairings + was[window.end()..]
    }
  }

  offset = window.start.pairings
  changes = hunks.between(window.pairings, pairings)
  for at, hunk in reverse changes {
    // All that's after these two points has been put back.
    spec rest = changes.get(at)?.from else window.pairings.size
    spec new_rest = changes.get(at)?.new_from else pairings.size

    invariant rest <= window.pairings.size
      and new_rest <= pairings.size
      and hunks.explain(changes[..at], window.pairings[..rest], pairings[..new_rest])
    invariant every shelf: Shelf {
      was = (old self).book(shelf)
      if (old self).is_sound(shelf) and window.is_in(was) {
        @is_sound(shelf)
          and @book(shelf) == was[..offset + rest] + pairings[new_rest..] + was[window.end()..]
      }
    }

    @tree.splice(offset + hunk.from, offset + hunk.to, pairings[hunk.new_from..hunk.new_to])
  }
}

// The range of pairings that these sentences belong to, with any unmatched ones among them.
fn Store.holders(self, language: Language, span: Span) -> (Size, Size) {
  claim every shelf: Shelf {
    if succeeds and @is_sound(shelf) {
      are_holders(@book(shelf), result.0, result.1, language, span)
    }
  }

  @check_reaches(language, span.to)
  (@index_of(:sentences(language), span.from), @index_past(:sentences(language), span.to))
}

// The index of the pairing that holds an item. The end of a measure is the end of the pairings.
fn Store.index_of(self, measure: Measure, position: Size) -> Size {
  claim every shelf: Shelf {
    book = @book(shelf)
    if succeeds and @is_sound(shelf) {
      holds_any(book, result, measure, position, position + 1)
        or (result == book.size and position == tally(book, measure))
    }
  }

  if position == @totals().get(measure) { return @totals().pairings }
  @tree.find(measure, position).before.pairings
}

// The number of pairings that it takes to hold the first `count` items of a measure.
fn Store.index_past(self, measure: Measure, count: Size) -> Size {
  if count == 0 { 0 } else { @index_of(measure, count - 1) + 1 }
}

fn Store.counts_before(self, index: Size) -> Counts {
  claim every shelf: Shelf {
    book = @book(shelf)
    if succeeds and @is_sound(shelf) and index <= book.size { result.are_of(book[..index]) }
  }

  if index < @totals().pairings { @tree.find(:pairings, index).before } else { @totals() }
}
