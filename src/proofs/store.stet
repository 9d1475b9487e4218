// Why counts find the right place in the book, and a change to a window is that change to the book.
part of store

proof fn tallies_grow(book: [Pairing], measure: Measure) {
  claim every at, pairing in book {
    tally(book[..at + 1], measure) == tally(book[..at], measure) + share(pairing, measure)
  }

  claim every end in 0..book.size + 1 {
    every at in 0..end + 1 { tally(book[..at], measure) <= tally(book[..end], measure) }
  }
}

proof fn sentences_are_counted(book: [Pairing], language: Language) {
  claim tally(book, :sentences(language)) == paired_sentences(book, language).size
}

spec fn is_cut_by(book: [Pairing], window: Window) -> Bool {
  window.end() <= book.size
    and book == book[..window.start.pairings] + window.pairings + book[window.end()..]
}

proof fn cut_window(book: [Pairing], window: Window) {
  require window.is_in(book)
  claim is_cut_by(book, window)
  claim every language: Language {
    paired_sentences(book[..window.start.pairings], language).size
      == window.start.get(:sentences(language))
  } by {
    sentences_are_counted(book[..window.start.pairings], language)
  }
}

proof fn window_text(book: [Pairing], window: Window, language: Language) {
  require window.is_in(book)
  claim has_text_at(
    book,
    language,
    window.start.get(:sentences(language)),
    paired_text(window.pairings, language),
  )

  cut_window(book, window)
}

proof fn same_text_in_window(book: [Pairing], window: Window, made: [Pairing]) {
  require window.is_in(book), has_same_text(window.pairings, made)
  claim has_same_text(book, window.replaced(book, made))

  cut_window(book, window)
}

proof fn entries_in_window(
  book: [Pairing],
  window: Window,
  draft: [Piece],
  language: Language,
  named: Span?,
) {
  spec was = paired_sentences(window.pairings, language)
  spec now = draft_sentences(draft, language)
  spec skipped = window.start.get(:sentences(language))

  require window.is_in(book)
  require if named is some(span) {
    skipped <= span.from
      and span.to - skipped <= was.size
      and differs_only_in(was, now, span.from - skipped, span.to - skipped)
  } else {
    now == was
  }

  claim has_same_entries(
    paired_sentences(book, language),
    window.around(book, draft, language),
    named,
  )

  cut_window(book, window)
}

// A confirmed pairing that was looked up is one of the book's, with the text that's at its place.
proof fn placed_in_book(store: Store, placed: Placed) {
  require placed.pairing.is_confirmed
  claim every shelf: Shelf {
    book = store.book(shelf)
    if placed.is_in(book) {
      confirmed_of(book).has(placed.pairing)
        and has_text_at(book, :en, placed.before.english, texts_of(placed.pairing.english))
        and has_text_at(book, :fr, placed.before.french, texts_of(placed.pairing.french))
    }
  } by {
    window_text(store.book(shelf), Window { start: placed.before, pairings: [placed.pairing] }, :en)
    window_text(store.book(shelf), Window { start: placed.before, pairings: [placed.pairing] }, :fr)
  }
}

// The stretch around some unconfirmed pairings has no confirmed one.
proof fn none_confirmed_in_stretch(store: Store, window: Window, first: Int, end: Int) {
  claim every shelf: Shelf {
    book = store.book(shelf)
    if window.is_in(book)
        and starts_stretch(book, window.start.pairings, first)
        and ends_stretch(book, end, window.end())
        and (every at in first..end { not book[at].is_confirmed }) {
      confirmed_of(window.pairings).size == 0 and is_cut_by(book, window)
    }
  }
}

// Whether a draft confirms the named sentences of one language as `side`, and changes no other.
spec fn Window.confirms(
  self,
  draft: [Piece],
  language: Language,
  named: Span?,
  side: [Sentence],
) -> Bool {
  (was, now) = (paired_sentences(@pairings, language), draft_sentences(draft, language))
  span = named else return side.is_empty() and now == was
  skipped = @start.get(:sentences(language))
  (from, to) = (span.from - skipped, span.to - skipped)
  0 <= from
    and to <= was.size
    and texts_of(side) == paired_text(@pairings, language)[from..to]
    and differs_only_in(was, now, from, to)
}

// What a draft confirms and clears in its window, it confirms and clears in the book.
proof fn named_in_book(
  store: Store,
  window: Window,
  draft: [Piece],
  english: Span?,
  french: Span?,
) {
  require confirmed_in(draft) is [made]
    and window.confirms(draft, :en, english, made.english)
    and window.confirms(draft, :fr, french, made.french)

  claim every shelf: Shelf {
    book = store.book(shelf)
    if window.is_in(book) {
      confirmed_in(draft) is [made]
        and is_named(book, :en, english, made.english)
        and is_named(book, :fr, french, made.french)
    }
  } by {
    window_text(store.book(shelf), window, :en)
    window_text(store.book(shelf), window, :fr)
  }

  claim every shelf: Shelf {
    book = store.book(shelf)
    if window.is_in(book) {
      has_same_entries(paired_sentences(book, :en), window.around(book, draft, :en), english)
        and has_same_entries(paired_sentences(book, :fr), window.around(book, draft, :fr), french)
    }
  } by {
    // The reason is the same for each language.
    entries_in_window(store.book(shelf), window, draft, :en, english)
    entries_in_window(store.book(shelf), window, draft, :fr, french)
  }
}

proof fn edit_in_window(
  book: [Pairing],
  window: Window,
  made: [Pairing],
  language: Language,
  from: Int,
  to: Int,
  added: [Text],
) {
  require window.is_in(book)
  require is_careful_edit(
    window.pairings,
    made,
    language,
    from - window.start.get(:sentences(language)),
    to - window.start.get(:sentences(language)),
    added,
  )
  claim is_careful_edit(book, window.replaced(book, made), language, from, to, added)

  cut_window(book, window)
  start = window.start.pairings
  now = window.replaced(book, made)
  prove is_edit(book, now, language, from, to, added)
  prove confirmed_of(now)
    == confirmed_of(book[..start]) + confirmed_of(made) + confirmed_of(book[window.end()..])
  prove revision.were_confirmed(book, confirmed_of(now), language)
  prove every at in start..window.end() {
    book[at] == window.pairings[at - start]
      and paired_sentences(book[..at], language).size
        == paired_sentences(book[..start], language).size
          + paired_sentences(window.pairings[..at - start], language).size
  } by {
    prove book[..at] == book[..start] + window.pairings[..at - start]
  }
}

proof fn text_set_in_book(
  book: [Pairing],
  holder: Placed,
  made: Pairing,
  language: Language,
  position: Int,
  text: Text,
) {
  spec at = holder.before.pairings
  spec skipped = holder.before.get(:sentences(language))

  require holder.is_in(book), made.is_confirmed == holder.pairing.is_confirmed
  require is_text_set([holder.pairing], [made], language, position - skipped, text)

  spec now = book[..at] + [made] + book[at + 1..]
  claim is_text_set(book, now, language, position, text)
  claim stays_in_place(book, now, at)
  claim made.is_confirmed or confirmed_of(now) == confirmed_of(book)

  cut_window(book, Window { start: holder.before, pairings: [holder.pairing] })
}

proof fn stretch_in_book(book: [Pairing], window: Window, made: [Pairing]) {
  require window.is_in(book)
  require has_same_list(window.pairings, made, :en, none),
    has_same_list(window.pairings, made, :fr, none)
  require every pairing in window.pairings { not pairing.is_confirmed }
  require every pairing in made { not pairing.is_confirmed }

  spec now = window.replaced(book, made)
  claim has_same_list(book, now, :en, none) and has_same_list(book, now, :fr, none)
  claim confirmed_of(now) == confirmed_of(book)

  cut_window(book, window)
}

spec fn is_only_confirmed_in(window: Window, first: Int, end: Int) -> Bool {
  every at, pairing in window.pairings {
    if pairing.is_confirmed { first <= window.start.pairings + at < end }
  }
}

spec fn has_same_fences(book: [Pairing], window: Window, first: Int, end: Int) -> Bool {
  window.start.pairings <= first <= end <= window.end() <= book.size
    and confirmed_of(book[..first]) == confirmed_of(book[..window.start.pairings])
    and confirmed_of(book[end..]) == confirmed_of(book[window.end()..])
}

proof fn widening_passes_no_fence(book: [Pairing], window: Window, first: Int, end: Int) {
  require window.is_in(book), first <= end
  require starts_stretch(book, window.start.pairings, first), ends_stretch(book, end, window.end())
  claim is_only_confirmed_in(window, first, end) and has_same_fences(book, window, first, end)

  prove book[..first] == book[..window.start.pairings] + book[window.start.pairings..first]
}

proof fn respacings_add_up(
  was: [Pairing],
  between: [Pairing],
  now: [Pairing],
  language: Language,
  from: Int,
  to: Int,
  position: Int,
) {
  require is_respaced(was, between, language, from, to), from <= position < to
  require is_respaced(between, now, language, position, position + 1)
  claim is_respaced(was, now, language, from, to)
}
