// The commands that change a text.
//
// A text changes in just two ways. `rewrite` counts as an edit: it unconfirms, lists and realigns
// what differs. `set_text` doesn't, and so serves both a correction and keeping the layout.
part of store

// Adds the sentences of `text` after the first `position` of a language.
pub fn Store.insert(edit self, language: Language, position: Size, text: Str) {
  claim every shelf: Shelf {
    (was, now) = ((old self).book(shelf), @book(shelf))
    if succeeds and (old self).is_sound(shelf) {
      @is_sound(shelf)
        and any Site.passage(site, given) returned added {
          given == text
            and site.rules == old @rules
            and is_laid_out_edit(was, now, language, position, position, added)
        }
    }
  }

  @edit_by_number(language, position, position, :replace(text))
}

pub fn Store.replace(edit self, language: Language, span: Span, text: Str) {
  claim every shelf: Shelf {
    (was, now) = ((old self).book(shelf), @book(shelf))
    if succeeds and (old self).is_sound(shelf) {
      @is_sound(shelf)
        and any Site.passage(site, given) returned added {
          given == text
            and site.rules == old @rules
            and is_laid_out_edit(was, now, language, span.from, span.to, added)
        }
    }
  }

  @edit_by_number(language, span.from, span.to, :replace(text))
}

// Corrects the sentence after the first `position`, and makes no work for the other editor.
pub fn Store.correct(edit self, language: Language, position: Size, text: Str) {
  // The text is one sentence. Nothing else is reworded, and nothing goes on the list or comes off.
  claim every shelf: Shelf {
    was = (old self).book(shelf)
    if succeeds and (old self).is_sound(shelf) {
      @is_sound(shelf)
        and any Site.passage(site, given) returned added {
          given == text and site.rules == old @rules and added.size == 1 and any edited: [Pairing] {
            is_text_set(was, edited, language, position, added[0])
              and is_settled_after_correction(was, edited, language, position)
              and is_respaced(edited, @book(shelf), language, position - 1, position + 2)
          }
        }
    }
  }

  @edit_by_number(language, position, position + 1, :correct(text))
}

pub fn Store.delete(edit self, language: Language, span: Span) {
  claim every shelf: Shelf {
    if succeeds and (old self).is_sound(shelf) {
      @is_sound(shelf)
        and is_laid_out_edit((old self).book(shelf), @book(shelf), language, span.from, span.to, [])
    }
  }

  @edit_by_number(language, span.from, span.to, :delete)
}

// Takes a new version of a whole text. Only the sentences that differ count as edited.
pub fn Store.revise(edit self, language: Language, text: Str) {
  claim every shelf: Shelf {
    was = (old self).book(shelf)
    if succeeds and (old self).is_sound(shelf) {
      @is_sound(shelf)
        and is_careful_edit(
          was,
          @book(shelf),
          language,
          0,
          paired_text(was, language).size,
          prose.split(text, old @rules),
        )
    }
  }

  // The count that the tree keeps is the size of the whole text.
  prove every shelf: Shelf {
    tally(@book(shelf), :sentences(language)) == paired_text(@book(shelf), language).size
  } by {
    sentences_are_counted(@book(shelf), language)
  }

  @rewrite(language, 0, @sentence_count(language), prose.split(text, @rules))
}

// What to do with the sentences that an edit names. An insertion names none, and replaces those.
type Change = replace(Str) | correct(Str) | delete

// Changes sentences `from..to`, and then keeps the layout around them.
fn Store.edit_by_number(edit self, language: Language, from: Size, to: Size, change: Change) {
  site = @site(language, from, to)
  added: List<Text> = match change {
    :replace(text) | :correct(text) => site.passage(text)
    :delete => []
  }

  if change is :correct(_) {
    [corrected] = added else fail NotOneSentence {}
    @correct_in_place(language, from, corrected)
  } else {
    @rewrite(language, from, to, added)
  }

  @respace(language, site.start, site.laid_out(added))
}

// Sentences `from..to` of one language, and their neighbors.
fn Store.site(self, language: Language, from: Size, to: Size) -> Site {
  // It reaches no further than one sentence on each side.
  claim if succeeds and from <= to {
    result.start + result.from == from
      and result.start + result.to == to
      and result.from <= 1
      and result.texts.size <= result.to + 1
  }

  @check_reaches(language, to)
  (start, end) = (max(from - 1, 0), min(to + 1, @sentence_count(language)))
  texts = @texts(language, start, end)
  Site { start, texts, from: from - start, to: to - start, rules: @rules }
}

// Replaces sentences `from..to`, puts what differs on the list of changes, and realigns.
fn Store.rewrite(edit self, language: Language, from: Size, to: Size, replacement: [Text]) {
  require from <= to
  claim every shelf: Shelf {
    (was, now) = ((old self).book(shelf), @book(shelf))
    if succeeds and (old self).is_sound(shelf) {
      @is_sound(shelf) and is_careful_edit(was, now, language, from, to, replacement)
    }
  }

  // What's proved of the draft and its realignment is true of the book.
  claim every shelf: Shelf {
    if succeeds and (old self).is_sound(shelf) {
      any Store.stretch_around returned window {
        any revision.draft(pairings) returned draft {
          pairings == window.pairings
            and is_realignment((old self).book(shelf), @book(shelf), window, draft)
        }
      }
    }
  }

  measure = Measure.sentences(language)
  first = min(@index_past(measure, from), @index_of(measure, from))
  end = max(@index_past(measure, to), @index_of(measure, to))

  // A later sentence is never in an earlier pairing.
  prove every shelf: Shelf {
    if @is_sound(shelf) { first <= end <= @book(shelf).size }
  } by {
    tallies_grow(@book(shelf), measure)
  }

  window = @stretch_around(first, end)
  skipped = window.start.get(measure)
  draft = revision.draft(window.pairings, language, from - skipped, to - skipped, replacement)
  realigned = realign(draft)

  // An edit that's careful in the window is careful in the book.
  prove every shelf: Shelf {
    if window.is_in(@book(shelf)) {
      is_careful_edit(
        @book(shelf),
        window.replaced(@book(shelf), realigned),
        language,
        from,
        to,
        replacement,
      )
    }
  } by {
    edit_in_window(@book(shelf), window, realigned, language, from, to, replacement)
  }

  @put_back(window, realigned)
}

// Corrects one sentence where it stands, and realigns its stretch if it's in one.
fn Store.correct_in_place(edit self, language: Language, position: Size, corrected: Text) {
  claim every shelf: Shelf {
    (was, now) = ((old self).book(shelf), @book(shelf))
    if succeeds and (old self).is_sound(shelf) {
      @is_sound(shelf)
        and is_text_set(was, now, language, position, corrected)
        and is_settled_after_correction(was, now, language, position)
    }
  }

  spec untouched = self
  holder = @set_text(language, position, corrected)
  if holder.pairing.is_confirmed { return }

  spec spliced = self
  at = holder.before.pairings
  @realign_around(at)

  // Setting the text moved no edge of the stretch, and changed nothing outside it.
  prove every shelf: Shelf {
    if untouched.is_sound(shelf) {
      every Store.stretch_around returned window {
        (start, end) = (window.start.pairings, window.end())
        if is_paired_anew(spliced.book(shelf), @book(shelf), start, at, end) {
          is_paired_anew(untouched.book(shelf), @book(shelf), start, at, end)
        }
      }
    }
  }
}

// Gives the sentences from `start` on the white space that `texts` have. Nothing is realigned.
fn Store.respace(edit self, language: Language, start: Size, texts: [Text]) {
  claim every shelf: Shelf {
    if succeeds and (old self).is_sound(shelf) {
      @is_sound(shelf)
        and is_respaced((old self).book(shelf), @book(shelf), language, start, start + texts.size)
    }
  }

  for at, was in @texts(language, start, start + texts.size) {
    invariant every shelf: Shelf {
      if (old self).is_sound(shelf) {
        @is_sound(shelf)
          and is_respaced((old self).book(shelf), @book(shelf), language, start, start + texts.size)
      }
    }

    if texts[at] == was { continue }
    spec so_far = self
    holder = @set_text(language, start + at, texts[at])
    if prose.wording(holder.sentence(language, start + at).text) != prose.wording(texts[at]) {
      panic("keeping the layout changes only white space")
    }

    // One more sentence's white space has changed, and it's in the range.
    prove every shelf: Shelf {
      if (old self).is_sound(shelf) {
        is_respaced((old self).book(shelf), @book(shelf), language, start, start + texts.size)
      }
    } by {
      respacings_add_up(
        (old self).book(shelf),
        so_far.book(shelf),
        @book(shelf),
        language,
        start,
        start + texts.size,
        start + at,
      )
    }
  }
}

// Puts other text in one sentence, and leaves its pairing, its confirmation and its entries on the
// list alone. Returns that pairing as it was.
fn Store.set_text(edit self, language: Language, position: Size, text: Text) -> Placed {
  claim every shelf: Shelf {
    (was, now) = ((old self).book(shelf), @book(shelf))
    if succeeds and (old self).is_sound(shelf) {
      at = result.before.pairings
      @is_sound(shelf)
        and result.is_in(was)
        and holds_any(was, at, :sentences(language), position, position + 1)
        and is_text_set(was, now, language, position, text)
        and stays_in_place(was, now, at)
        and (result.pairing.is_confirmed or confirmed_of(now) == confirmed_of(was))
    }
  }

  // If the wording is the same, this is only a change of white space.
  claim every shelf: Shelf {
    if succeeds and (old self).is_sound(shelf) {
      if revision.reads_like(result.sentence(language, position), Sentence { text }) {
        is_respaced((old self).book(shelf), @book(shelf), language, position, position + 1)
      }
    }
  }

  holder = @tree.find(:sentences(language), position)
  at = holder.before.pairings
  pairing = holder.pairing.with_text(language, holder.offset(language, position), text)

  // What's true of the one pairing is true of the book.
  prove every shelf: Shelf {
    book = @book(shelf)
    if @is_sound(shelf) {
      now = book[..at] + [pairing] + book[at + 1..]
      is_text_set(book, now, language, position, text)
        and stays_in_place(book, now, at)
        and (pairing.is_confirmed or confirmed_of(now) == confirmed_of(book))
    }
  } by {
    text_set_in_book(@book(shelf), holder, pairing, language, position, text)
  }

  @tree.splice(at, at + 1, [pairing])
  holder
}
