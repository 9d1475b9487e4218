// The terms that the store's claims are written in. None of this is run.
//
// A book is all of a store's pairings, in order. `was` is the book before a change, and `now` the
// book after it.
part of store

// All the pairings, in order.
pub spec fn Store.book(self, shelf: Shelf) -> [Pairing] { @tree.book(shelf) }

// What each claim here assumes: the store starts with the right counts, and its nodes read back.
pub spec fn Store.is_sound(self, shelf: Shelf) -> Bool {
  reads_back(shelf) and @tree.is_counted(shelf)
}

spec fn confirmed_of(book: [Pairing]) -> [Pairing] { book.filter(pairing => pairing.is_confirmed) }

spec fn has_entry_of(pairing: Pairing, languages: [Language]) -> Bool {
  any language in languages { pairing.has_entry(language) }
}

// Whether `start` comes right after the last confirmed pairing before `at`, or is 0 if there's
// none.
spec fn starts_stretch(book: [Pairing], start: Int, at: Int) -> Bool {
  0 <= start <= at <= book.size
    and (start == 0 or book[start - 1].is_confirmed)
    and every k in start..at { not book[k].is_confirmed }
}

// Whether `end` is the first confirmed pairing from `at` on, or the book's end if there's none.
spec fn ends_stretch(book: [Pairing], at: Int, end: Int) -> Bool {
  0 <= at <= end <= book.size
    and (end == book.size or book[end].is_confirmed)
    and every k in at..end { not book[k].is_confirmed }
}

// Whether sentences `from..to` of one language have become `added`, and no other text has changed.
spec fn is_edit(
  was: [Pairing],
  now: [Pairing],
  language: Language,
  from: Int,
  to: Int,
  added: [Text],
) -> Bool {
  text = paired_text(was, language)
  0 <= from <= to <= text.size
    and paired_text(now, language) == text[..from] + added + text[to..]
    and paired_text(now, language.other()) == paired_text(was, language.other())
}

// The same, and a confirmed pairing that has none of those sentences stays, and nothing is
// confirmed that an editor didn't confirm with that wording, and all other wording is new.
spec fn is_careful_edit(
  was: [Pairing],
  now: [Pairing],
  language: Language,
  from: Int,
  to: Int,
  added: [Text],
) -> Bool {
  is_edit(was, now, language, from, to, added)
    and revision.spares_the_rest(was, confirmed_of(now), language, from, to)
    and revision.were_confirmed(was, confirmed_of(now), language)
    and revision.hides_no_change(paired_sentences(was, language), paired_sentences(now, language))
}

// Whether nothing has changed but the white space of sentences `from..to` of one language.
spec fn is_respaced(
  was: [Pairing],
  now: [Pairing],
  language: Language,
  from: Int,
  to: Int,
) -> Bool {
  opaque
  now.size == was.size
    and (every at, pairing in was { differs_only_in_space(pairing, now[at], language) })
    and differs_only_in(paired_sentences(was, language), paired_sentences(now, language), from, to)
}

spec fn differs_only_in_space(was: Pairing, now: Pairing, language: Language) -> Bool {
  now.is_confirmed == was.is_confirmed
    and now.side(language.other()) == was.side(language.other())
    and now.side(language).size == was.side(language).size
    and every at, sentence in was.side(language) {
      later = now.side(language)[at]
      later.is_new == sentence.is_new
        and later.held == sentence.held
        and revision.reads_like(sentence, later)
    }
}

// A careful edit, after which only the white space of `added` and of its two neighbors has changed.
spec fn is_laid_out_edit(
  was: [Pairing],
  now: [Pairing],
  language: Language,
  from: Int,
  to: Int,
  added: [Text],
) -> Bool {
  any edited: [Pairing] {
    is_careful_edit(was, edited, language, from, to, added)
      and is_respaced(edited, now, language, from - 1, from + added.size + 1)
  }
}

// Whether one sentence now reads `text`, and no other text, and no entry on the list, has changed.
spec fn is_text_set(
  was: [Pairing],
  now: [Pairing],
  language: Language,
  position: Int,
  text: Text,
) -> Bool {
  own = paired_sentences(was, language)
  0 <= position < own.size
    and paired_sentences(now, language)
      == own[..position] + [Sentence { ..own[position], text }] + own[position + 1..]
    and paired_sentences(now, language.other()) == paired_sentences(was, language.other())
}

// Whether pairing `at` has the shape and the confirmation that it had, and no other has changed.
spec fn stays_in_place(was: [Pairing], now: [Pairing], at: Int) -> Bool {
  0 <= at < was.size
    and now.size == was.size
    and now == was[..at] + [now[at]] + was[at + 1..]
    and now[at].english.size == was[at].english.size
    and now[at].french.size == was[at].french.size
    and now[at].is_confirmed == was[at].is_confirmed
}

// Whether pairings `start..end` are the stretch around pairing `at`, and now have a cheapest
// arrangement, and every other pairing is as it was.
spec fn is_paired_anew(was: [Pairing], now: [Pairing], start: Int, at: Int, end: Int) -> Bool {
  new_end = end + now.size - was.size
  starts_stretch(was, start, at)
    and ends_stretch(was, at + 1, end)
    and start <= new_end
    and now == was[..start] + now[start..new_end] + was[end..]
    and is_cheapest(now[start..new_end])
}

// Whether nothing is confirmed or unconfirmed, and a stretch is realigned just if this sentence is
// in one.
spec fn is_settled_after_correction(
  was: [Pairing],
  now: [Pairing],
  language: Language,
  position: Int,
) -> Bool {
  any at, pairing in was {
    holds_any(was, at, :sentences(language), position, position + 1)
      and if pairing.is_confirmed {
        stays_in_place(was, now, at)
      } else {
        confirmed_of(now) == confirmed_of(was)
          and any start: Int, end: Int { is_paired_anew(was, now, start, at, end) }
      }
  }
}

spec fn has_same_text(was: [Pairing], now: [Pairing]) -> Bool {
  paired_text(now, :en) == paired_text(was, :en) and paired_text(now, :fr) == paired_text(was, :fr)
}

// Whether a language's sentences have the entries on the list that they had, unless they're named.
spec fn has_same_list(was: [Pairing], now: [Pairing], language: Language, named: Span?) -> Bool {
  has_same_entries(paired_sentences(was, language), paired_sentences(now, language), named)
}

spec fn has_same_entries(was: [Sentence], now: [Sentence], named: Span?) -> Bool {
  span = named else return now == was
  span.to <= was.size and differs_only_in(was, now, span.from, span.to)
}

// Whether pairings `first..end` run from the one with a span's first sentence to that with its
// last.
spec fn are_holders(book: [Pairing], first: Int, end: Int, language: Language, span: Span) -> Bool {
  first < end
    and holds_any(book, first, :sentences(language), span.from, span.from + 1)
    and holds_any(book, end - 1, :sentences(language), span.to - 1, span.to)
}

// Whether `side` is the sentences of a span, or is empty if there's no span.
spec fn is_named(book: [Pairing], language: Language, named: Span?, side: [Sentence]) -> Bool {
  span = named else return side.is_empty()
  side.size == span.to - span.from and has_text_at(book, language, span.from, texts_of(side))
}

spec fn has_text_at(book: [Pairing], language: Language, from: Int, part: [Text]) -> Bool {
  text = paired_text(book, language)
  0 <= from <= text.size - part.size and part == text[from..from + part.size]
}

// Whether a window that reaches to confirmed pairings has been replaced by a realigned draft, and
// every pairing outside it is as it was.
spec fn is_realignment(was: [Pairing], now: [Pairing], window: Window, draft: [Piece]) -> Bool {
  (start, end) = (window.start.pairings, window.end())
  new_end = end + now.size - was.size
  window.is_in(was)
    and window.is_fenced(was)
    and start <= new_end
    and now == was[..start] + now[start..new_end] + was[end..]
    and is_realigned(draft, now[start..new_end])
    and confirmed_of(now[start..new_end]) == confirmed_in(draft)
}
