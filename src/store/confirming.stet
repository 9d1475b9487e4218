// The commands by which an editor decides what's paired. None of them changes a text.
part of store

// Confirms the pairings that these sentences belong to. Any part of a cheapest arrangement is
// itself a cheapest one, so the shorter stretches that this leaves need no realignment.
pub fn Store.confirm(edit self, language: Language, span: Span, skips_doubtful: Bool = false) {
  // No pairing gains or loses a sentence, and just those that were asked for become confirmed.
  claim every shelf: Shelf {
    (was, now) = ((old self).book(shelf), @book(shelf))
    if succeeds and (old self).is_sound(shelf) {
      @is_sound(shelf)
        and now.size == was.size
        and any Store.holders returned named {
          are_holders(was, named.0, named.1, language, span) and every at, pairing in was {
            is_skipped = skips_doubtful and share(pairing, :doubtful) == 1
            is_chosen = named.0 <= at < named.1 and not is_skipped
            now[at]
              == if is_chosen {
                Pairing.confirmed(pairing.english, pairing.french)
              } else {
                pairing
              }
          }
        }
    }
  }

  (first, end) = @holders(language, span)
  window = @window(first, end)
  @put_back(window, window.pairings.map(pairing => if skips_doubtful and pairing.is_doubtful() {
    pairing
  } else {
    Pairing.confirmed(pairing.english, pairing.french)
  }))
}

// Withdraws any confirmation from these sentences' pairings, and realigns the stretch that opens.
pub fn Store.unconfirm(edit self, language: Language, span: Span) {
  // Neither the text nor the list changes, and just those pairings stop being confirmed.
  claim every shelf: Shelf {
    (was, now) = ((old self).book(shelf), @book(shelf))
    if succeeds and (old self).is_sound(shelf) {
      @is_sound(shelf)
        and has_same_text(was, now)
        and has_same_list(was, now, :en, none)
        and has_same_list(was, now, :fr, none)
        and any Store.holders returned named {
          are_holders(was, named.0, named.1, language, span)
            and confirmed_of(now) == confirmed_of(was[..named.0]) + confirmed_of(was[named.1..])
        }
    }
  }

  (first, end) = @holders(language, span)
  window = @stretch_around(first, end)
  var draft = List<Piece>()
  for at, pairing in window.pairings {
    invariant draft_sentences(draft, :en) == paired_sentences(window.pairings[..at], :en)
    invariant draft_sentences(draft, :fr) == paired_sentences(window.pairings[..at], :fr)
    invariant if is_only_confirmed_in(window, first, end) { confirmed_in(draft).size == 0 }

    is_released = first <= window.start.pairings + at < end and pairing.is_confirmed
    draft.push(if is_released { :loose(pairing.english, pairing.french) } else { :kept(pairing) })
  }

  // The pairings that were named are the only confirmed ones in the window.
  prove every shelf: Shelf {
    book = @book(shelf)
    if @is_sound(shelf) {
      is_only_confirmed_in(window, first, end)
        and has_same_fences(book, window, first, end)
        and is_cut_by(book, window)
    }
  } by {
    if @is_sound(shelf) { widening_passes_no_fence(@book(shelf), window, first, end) }
  }

  @put_back_realigned(window, draft)
}

// Pairs these sentences, confirms that, and realigns the stretch on each side. With only one
// language, it confirms that a sentence has no translation.
pub fn Store.pair(edit self, english: Span?, french: Span?) {
  require english is not none or french is not none

  // No text changes, and each confirmed pairing stays.
  claim every shelf: Shelf {
    (was, now) = ((old self).book(shelf), @book(shelf))
    if succeeds and (old self).is_sound(shelf) {
      @is_sound(shelf)
        and has_same_text(was, now)
        and every pairing in confirmed_of(was) { confirmed_of(now).has(pairing) }
    }
  }

  // No other sentence comes off the list of changes.
  claim every shelf: Shelf {
    (was, now) = ((old self).book(shelf), @book(shelf))
    if succeeds and (old self).is_sound(shelf) {
      has_same_list(was, now, :en, english) and has_same_list(was, now, :fr, french)
    }
  }

  // These sentences end up in a confirmed pairing of their own.
  claim every shelf: Shelf {
    (was, now) = ((old self).book(shelf), @book(shelf))
    if succeeds and (old self).is_sound(shelf) {
      any pairing in confirmed_of(now) {
        is_named(was, :en, english, pairing.english) and is_named(was, :fr, french, pairing.french)
      }
    }
  }

  (first, end) = @holders_of_both(english, french)
  if @first_confirmed(first, end) is some(confirmed) {
    is_made_already = confirmed.span(:en) == english and confirmed.span(:fr) == french
    if not is_made_already { fail InTheWay { confirmed } }

    // Nothing changes, so the claims rest on this being the pairing that was asked for.
    proof placed_in_book(self, confirmed)
    return
  }

  window = @stretch_around(first, end)
  draft = by_hand.draft(
    window.pairings,
    window.side(:en, english, french),
    window.side(:fr, french, english),
  )

  // No confirmed pairing is loosened, since the stretch has none.
  proof none_confirmed_in_stretch(self, window, first, end)

  // The draft's claims count sentences from the window's start, and ours from the book's.
  proof named_in_book(self, window, draft, english, french)
  @put_back_realigned(window, draft)
}

// The range of pairings from the first to the last that has a named sentence of either language.
fn Store.holders_of_both(self, english: Span?, french: Span?) -> (Size, Size) {
  var first: Size = @totals().pairings, end: Size = 0
  for (language, named) in [(Language.en, english), (Language.fr, french)] {
    span = named else continue
    (from, to) = @holders(language, span)
    (first, end) = (min(first, from), max(end, to))
  }

  (first, end)
}

// The first of pairings `first..end` that's confirmed, if any is.
fn Store.first_confirmed(self, first: Size, end: Size) -> Placed? {
  claim every shelf: Shelf {
    book = @book(shelf)
    if succeeds and @is_sound(shelf) {
      first <= end <= book.size
        and if result is some(placed) {
          placed.is_in(book) and placed.pairing.is_confirmed
        } else {
          every at in first..end { not book[at].is_confirmed }
        }
    }
  }

  found = @tree.range(:pairings, first, end)

  // The lookup skips none of them.
  prove every shelf: Shelf {
    if @is_sound(shelf) {
      every at in first..end { @book(shelf)[at] == found[at - first].pairing }
    }
  } by {
    tree.lists_a_slice(found, @book(shelf), first, end)
  }

  found.first_where(placed => placed.pairing.is_confirmed)
}

// One side of a new pairing, given the sentences that were named for it and for the other side.
fn Window.side(self, language: Language, named: Span?, opposite: Span?) -> Side {
  if named is some(span) {
    return Side { start: @offset(language, span), count: span.size() }
  }

  alone = opposite else panic("a pairing has a sentence")
  other = language.other()
  Side { start: by_hand.cheapest_place(@pairings, other, @offset(other, alone)), count: 0 }
}

fn Window.offset(self, language: Language, span: Span) -> Size {
  span.from - @start.get(:sentences(language))
}
