// The engine's interface: a document, its translation and their pairings.
//
// A Store is one transaction. Nothing that's done to it is saved until `commit`.
import ./by_hand { Side }
import ./cost { Language }
import ./counts { Counts, Measure, share, tally }
import ./hunks
import ./layout { Site }
import ./pager { Access }
import ./pairing { Pairing }
import ./realign {
  Piece, confirmed_in, draft_sentences, draft_text, is_cheapest, is_realigned, pair_up,
  paired_sentences, paired_text, realign,
}
import ./revision
import ./sentence { Sentence, sentences_of, texts_of }
import ./sentences { Rules }
import ./span { Span }
import ./tree { Placed, Shelf, Tree, holds_any, lists, reads_back }

part store/terms, store/window, proofs/store

pub type Store { tree: Tree, rules: Rules }

// `count` is the number of sentences that there are.
pub data NoSuchSentence { language: Language, count: Size }

// A new pairing would overlap or cross this confirmed one.
pub data InTheWay { confirmed: Placed }

// The text of a correction isn't one sentence, by the store's rules.
pub data NotOneSentence {}

pub fn create(folder: Path, english: Str, french: Str) -> Store {
  claim every shelf: Shelf {
    if succeeds and reads_back(shelf) {
      book = result.book(shelf)
      result.is_sound(shelf)
        and paired_text(book, :en) == sentences.split(english, result.rules)
        and paired_text(book, :fr) == sentences.split(french, result.rules)
        and is_cheapest(book)
    }
  }

  // Its list of changes is empty.
  claim every shelf: Shelf {
    if succeeds and reads_back(shelf) {
      every language: Language {
        every sentence in paired_sentences(result.book(shelf), language) {
          not sentence.is_listed()
        }
      }
    }
  }

  var store = open(folder, :create)
  pairings = pair_up(
    sentences_of(sentences.split(english, store.rules)),
    sentences_of(sentences.split(french, store.rules)),
  )
  store.tree.splice(0, 0, pairings)
  store
}

pub fn open(folder: Path, access: Access) -> Store {
  pages = pager.open(folder, access)
  rules = pages.splitting_rules()
  var tree = Tree(pages)
  if access is :write { tree.add_checksums() }
  Store { tree, rules }
}

pub fn Store.commit(take self) { (take @tree).commit() }

pub fn Store.totals(self) -> Counts { @tree.totals() }

pub fn Store.check(self) { @tree.check() }

// Every pairing that a measure counts.
pub fn Store.list(self, measure: Measure) -> List<Placed> {
  claim every shelf: Shelf {
    book = @book(shelf)
    if succeeds and @is_sound(shelf) {
      lists(result, book, book.size, measure, 0, tally(book, measure))
    }
  }

  @tree.range(measure, 0, @totals().get(measure))
}

// The pairings where one of these languages has changed. They're all doubtful.
pub fn Store.changes(self, languages: [Language]) -> List<Placed> {
  // None is left out.
  claim every shelf: Shelf {
    if succeeds and @is_sound(shelf) {
      every at, pairing in @book(shelf) {
        if has_entry_of(pairing, languages) {
          any placed in result { placed.before.pairings == at }
        }
      }
    }
  }

  // Nothing else is listed.
  claim every shelf: Shelf {
    if succeeds and @is_sound(shelf) {
      every placed in result {
        placed.is_in(@book(shelf)) and has_entry_of(placed.pairing, languages)
      }
    }
  }

  @list(:doubtful).filter(placed => languages.any(language => placed.pairing.has_changed(language)))
}

// The pairings that these sentences belong to.
pub fn Store.holding(self, language: Language, span: Span) -> List<Placed> {
  claim every shelf: Shelf {
    book = @book(shelf)
    if succeeds and @is_sound(shelf) {
      lists(result, book, book.size, :sentences(language), span.from, span.to)
    }
  }

  @check_reaches(language, span.to)
  @tree.range(:sentences(language), span.from, span.to)
}

pub fn Store.text(self, language: Language) -> Text {
  sentences.join(texts_in(@list(:pairings), language), @rules)
}

// Whether the first sentence of `text` reads the same as a language's first.
pub fn Store.starts_like(self, language: Language, text: Str) -> Bool {
  found = sentences.split(text, @rules)
  if found.is_empty() or @sentence_count(language) == 0 { return false }
  sentences.wording(found[0]) == sentences.wording(@texts(language, 0, 1)[0])
}

// Adds the sentences of `text` after the first `position` of a language.
pub fn Store.insert(edit self, language: Language, position: Size, text: Str) {
  claim every shelf: Shelf {
    if succeeds and (old self).is_sound(shelf) {
      @is_sound(shelf) and any sentences.split_passage(given, _, rules) returned added {
        given == text
          and rules == old @rules
          and is_laid_out_edit(
            (old self).book(shelf),
            @book(shelf),
            language,
            position,
            position,
            added,
          )
      }
    }
  }

  site = @site(language, position, position)
  added = sentences.split_passage(text, site.gap_after_insertion(text), @rules)
  @rewrite(language, position, position, added)
  @respace(language, position - site.from, site.laid_out(added))
}

pub fn Store.replace(edit self, language: Language, span: Span, text: Str) {
  claim every shelf: Shelf {
    if succeeds and (old self).is_sound(shelf) {
      @is_sound(shelf) and any sentences.split_passage(given, _, rules) returned added {
        given == text
          and rules == old @rules
          and is_laid_out_edit(
            (old self).book(shelf),
            @book(shelf),
            language,
            span.from,
            span.to,
            added,
          )
      }
    }
  }

  site = @site(language, span.from, span.to)
  added = sentences.split_passage(text, site.gap_after_rewording(), @rules)
  @rewrite(language, span.from, span.to, added)
  @respace(language, span.from - site.from, site.laid_out(added))
}

// Rewords the sentence after the first `position`, and makes no work for the other editor.
pub fn Store.correct(edit self, language: Language, position: Size, text: Str) {
  // The text is one sentence. Nothing else is reworded, and nothing goes on the list or comes off.
  claim every shelf: Shelf {
    was = (old self).book(shelf)
    if succeeds and (old self).is_sound(shelf) {
      @is_sound(shelf) and any sentences.split_passage(given, _, rules) returned added {
        given == text and rules == old @rules and added.size == 1 and any edited: [Pairing] {
          is_correction(was, edited, language, position, added[0])
            and is_settled_after_correction(was, edited, language, position)
            and is_respaced(edited, @book(shelf), language, position - 1, position + 2)
        }
      }
    }
  }

  site = @site(language, position, position + 1)
  added = sentences.split_passage(text, site.gap_after_rewording(), @rules)
  [corrected] = added else fail NotOneSentence {}
  @reword(language, position, corrected)
  @respace(language, position - site.from, site.laid_out(added))
}

// Changes one sentence where it stands, and realigns its stretch if it's in one.
fn Store.reword(edit self, language: Language, position: Size, corrected: Text) {
  claim every shelf: Shelf {
    (was, now) = ((old self).book(shelf), @book(shelf))
    if succeeds and (old self).is_sound(shelf) {
      @is_sound(shelf)
        and is_correction(was, now, language, position, corrected)
        and is_settled_after_correction(was, now, language, position)
    }
  }

  holder = @tree.find(:sentences(language), position)
  at = holder.before.pairings
  offset = position - holder.before.get(:sentences(language))
  pairing = holder.pairing.corrected(language, offset, corrected)
  prove every shelf: Shelf {
    book = @book(shelf)
    if @is_sound(shelf) {
      now = book[..at] + [pairing] + book[at + 1..]
      is_correction(book, now, language, position, corrected)
        and stays_in_place(book, now, at)
        and (pairing.is_confirmed or confirmed_of(now) == confirmed_of(book))
    }
  } by {
    correction_in_book(@book(shelf), holder, pairing, language, position, corrected)
  }

  spec untouched = self
  @tree.splice(at, at + 1, [pairing])
  if pairing.is_confirmed { return }

  spec spliced = self
  @realign_around(at)

  // The splice moved no edge of the stretch, and changed nothing outside it.
  prove every shelf: Shelf {
    if untouched.is_sound(shelf) {
      every Store.stretch_around returned window {
        if is_paired_anew(
          spliced.book(shelf),
          @book(shelf),
          window.start.pairings,
          at,
          window.end(),
        ) {
          is_paired_anew(
            untouched.book(shelf),
            @book(shelf),
            window.start.pairings,
            at,
            window.end(),
          )
        }
      }
    }
  }
}

pub fn Store.delete(edit self, language: Language, span: Span) {
  claim every shelf: Shelf {
    if succeeds and (old self).is_sound(shelf) {
      @is_sound(shelf)
        and is_laid_out_edit((old self).book(shelf), @book(shelf), language, span.from, span.to, [])
    }
  }

  site = @site(language, span.from, span.to)
  @rewrite(language, span.from, span.to, [])
  @respace(language, span.from - site.from, site.laid_out([]))
}

// Takes a new version of a whole text. Only the sentences that differ count as edited.
pub fn Store.revise(edit self, language: Language, text: Str) {
  claim every shelf: Shelf {
    was = (old self).book(shelf)
    if succeeds and (old self).is_sound(shelf) {
      @is_sound(shelf)
        and is_careful_edit(
          was,
          @book(shelf),
          language,
          0,
          paired_text(was, language).size,
          sentences.split(text, old @rules),
        )
    }
  }

  prove every shelf: Shelf {
    tally(@book(shelf), :sentences(language)) == paired_text(@book(shelf), language).size
  } by {
    sentences_are_counted(@book(shelf), language)
  }

  @rewrite(language, 0, @sentence_count(language), sentences.split(text, @rules))
}

// Confirms the pairings that these sentences belong to. Any part of a cheapest arrangement is
// itself a cheapest one, so the shorter stretches that this leaves need no realignment.
pub fn Store.confirm(edit self, language: Language, span: Span, skips_doubtful: Bool = false) {
  // No pairing gains or loses a sentence, and just those that were asked for become confirmed.
  claim every shelf: Shelf {
    (was, now) = ((old self).book(shelf), @book(shelf))
    if succeeds and (old self).is_sound(shelf) {
      @is_sound(shelf)
        and now.size == was.size
        and any Store.holders returned named {
          are_holders(was, named.0, named.1, language, span) and every at, pairing in was {
            is_skipped = skips_doubtful and share(pairing, :doubtful) == 1
            is_chosen = named.0 <= at < named.1 and not is_skipped
            now[at]
              == if is_chosen {
                Pairing.confirmed(pairing.english, pairing.french)
              } else {
                pairing
              }
          }
        }
    }
  }

  (first, end) = @holders(language, span)
  window = @window(first, end)
  @put_back(window, window.pairings.map(pairing => if skips_doubtful and pairing.is_doubtful() {
    pairing
  } else {
    Pairing.confirmed(pairing.english, pairing.french)
  }))
}

// Withdraws any confirmation from these sentences' pairings, and realigns the stretch that opens.
pub fn Store.unconfirm(edit self, language: Language, span: Span) {
  // Neither the text nor the list changes, and just those pairings stop being confirmed.
  claim every shelf: Shelf {
    (was, now) = ((old self).book(shelf), @book(shelf))
    if succeeds and (old self).is_sound(shelf) {
      @is_sound(shelf)
        and has_same_text(was, now)
        and has_same_list(was, now, :en, none)
        and has_same_list(was, now, :fr, none)
        and any Store.holders returned named {
          are_holders(was, named.0, named.1, language, span)
            and confirmed_of(now) == confirmed_of(was[..named.0]) + confirmed_of(was[named.1..])
        }
    }
  }

  (first, end) = @holders(language, span)
  window = @stretch_around(first, end)
  var draft = List<Piece>()
  for at, pairing in window.pairings {
    invariant draft_sentences(draft, :en) == paired_sentences(window.pairings[..at], :en)
    invariant draft_sentences(draft, :fr) == paired_sentences(window.pairings[..at], :fr)
    invariant if is_only_confirmed_in(window, first, end) { confirmed_in(draft).size == 0 }

    is_released = first <= window.start.pairings + at < end and pairing.is_confirmed
    draft.push(if is_released { :loose(pairing.english, pairing.french) } else { :kept(pairing) })
  }

  prove every shelf: Shelf {
    book = @book(shelf)
    if @is_sound(shelf) {
      is_only_confirmed_in(window, first, end)
        and has_same_fences(book, window, first, end)
        and is_cut_by(book, window)
    }
  } by {
    if @is_sound(shelf) { widening_passes_no_fence(@book(shelf), window, first, end) }
  }

  @put_back_realigned(window, draft)
}

// Pairs these sentences, confirms that, and realigns the stretch on each side. With only one
// language, it confirms that a sentence has no translation.
pub fn Store.pair(edit self, english: Span?, french: Span?) {
  require english is not none or french is not none

  // No text changes, and each confirmed pairing stays.
  claim every shelf: Shelf {
    (was, now) = ((old self).book(shelf), @book(shelf))
    if succeeds and (old self).is_sound(shelf) {
      @is_sound(shelf)
        and has_same_text(was, now)
        and every pairing in confirmed_of(was) { confirmed_of(now).has(pairing) }
    }
  }

  // No other sentence comes off the list of changes.
  claim every shelf: Shelf {
    (was, now) = ((old self).book(shelf), @book(shelf))
    if succeeds and (old self).is_sound(shelf) {
      has_same_list(was, now, :en, english) and has_same_list(was, now, :fr, french)
    }
  }

  // These sentences end up in a confirmed pairing of their own.
  claim every shelf: Shelf {
    (was, now) = ((old self).book(shelf), @book(shelf))
    if succeeds and (old self).is_sound(shelf) {
      any pairing in confirmed_of(now) {
        is_named(was, :en, english, pairing.english) and is_named(was, :fr, french, pairing.french)
      }
    }
  }

  var first: Size = @totals().pairings, end: Size = 0
  for (language, named) in [(Language.en, english), (Language.fr, french)] {
    span = named else continue
    (from, to) = @holders(language, span)
    (first, end) = (min(first, from), max(end, to))
  }

  displaced = @tree.range(:pairings, first, end)
  if displaced.first_where(placed => placed.pairing.is_confirmed) is some(confirmed) {
    prove every shelf: Shelf {
      if @is_sound(shelf) {
        confirmed_of(@book(shelf)).has(confirmed.pairing)
          and has_text_at(
            @book(shelf),
            :en,
            confirmed.before.english,
            texts_of(confirmed.pairing.english),
          )
          and has_text_at(
            @book(shelf),
            :fr,
            confirmed.before.french,
            texts_of(confirmed.pairing.french),
          )
      }
    } by {
      if @is_sound(shelf) {
        window_text(
          @book(shelf),
          Window { start: confirmed.before, pairings: [confirmed.pairing] },
          :en,
        )
        window_text(
          @book(shelf),
          Window { start: confirmed.before, pairings: [confirmed.pairing] },
          :fr,
        )
      }
    }

    if confirmed.span(:en) == english and confirmed.span(:fr) == french { return }
    fail InTheWay { confirmed }
  }

  prove every shelf: Shelf {
    if @is_sound(shelf) {
      first < end <= @book(shelf).size
        and every at in first..end { not @book(shelf)[at].is_confirmed }
    }
  } by {
    tree.lists_a_slice(displaced, @book(shelf), first, end)
    prove every at in first..end { @book(shelf)[at] == displaced[at - first].pairing }
  }

  window = @stretch_around(first, end)
  draft = by_hand.draft(
    window.pairings,
    window.side(:en, english, french),
    window.side(:fr, french, english),
  )

  prove every shelf: Shelf {
    if @is_sound(shelf) {
      confirmed_of(window.pairings).size == 0 and is_cut_by(@book(shelf), window)
    }
  } by {
    cut_window(@book(shelf), window)
    prove every pairing in window.pairings { not pairing.is_confirmed }
  }

  prove every shelf: Shelf {
    if @is_sound(shelf) {
      confirmed_in(draft) is [made]
        and is_named(@book(shelf), :en, english, made.english)
        and is_named(@book(shelf), :fr, french, made.french)
    }
  } by {
    window_text(@book(shelf), window, :en)
    window_text(@book(shelf), window, :fr)
  }

  // What's true of the window's entries is true of the book's. This keeps the search short.
  prove every shelf: Shelf {
    book = @book(shelf)
    if @is_sound(shelf) {
      has_same_entries(paired_sentences(book, :en), window.around(book, draft, :en), english)
        and has_same_entries(paired_sentences(book, :fr), window.around(book, draft, :fr), french)
    }
  } by {
    entries_in_window(@book(shelf), window, draft, :en, english)
    entries_in_window(@book(shelf), window, draft, :fr, french)
  }

  @put_back_realigned(window, draft)
}

// Every change to a text but a correction goes through here. It replaces sentences `from..to`, and
// realigns.
fn Store.rewrite(edit self, language: Language, from: Size, to: Size, replacement: [Text]) {
  require from <= to
  claim every shelf: Shelf {
    (was, now) = ((old self).book(shelf), @book(shelf))
    if succeeds and (old self).is_sound(shelf) {
      @is_sound(shelf) and is_careful_edit(was, now, language, from, to, replacement)
    }
  }

  // What's proved of the draft and its realignment is true of the book.
  claim every shelf: Shelf {
    if succeeds and (old self).is_sound(shelf) {
      any Store.stretch_around returned window {
        any revision.draft(pairings) returned draft {
          pairings == window.pairings
            and is_realignment((old self).book(shelf), @book(shelf), window, draft)
        }
      }
    }
  }

  measure = Measure.sentences(language)
  first = min(@index_past(measure, from), @index_of(measure, from))
  end = max(@index_past(measure, to), @index_of(measure, to))
  prove every shelf: Shelf {
    if @is_sound(shelf) { first <= end <= @book(shelf).size }
  } by {
    tallies_grow(@book(shelf), measure)
  }

  window = @stretch_around(first, end)
  skipped = window.start.get(measure)
  draft = revision.draft(window.pairings, language, from - skipped, to - skipped, replacement)
  realigned = realign(draft)
  prove every shelf: Shelf {
    if window.is_in(@book(shelf)) {
      is_careful_edit(
        @book(shelf),
        window.replaced(@book(shelf), realigned),
        language,
        from,
        to,
        replacement,
      )
    }
  } by {
    edit_in_window(@book(shelf), window, realigned, language, from, to, replacement)
  }

  @put_back(window, realigned)
}

// Gives the sentences from `start` on the white space that `texts` have. Nothing is realigned.
fn Store.respace(edit self, language: Language, start: Size, texts: [Text]) {
  claim every shelf: Shelf {
    if succeeds and (old self).is_sound(shelf) {
      @is_sound(shelf)
        and is_respaced((old self).book(shelf), @book(shelf), language, start, start + texts.size)
    }
  }

  for at, was in @texts(language, start, start + texts.size) {
    invariant every shelf: Shelf {
      if (old self).is_sound(shelf) {
        @is_sound(shelf)
          and is_respaced((old self).book(shelf), @book(shelf), language, start, start + texts.size)
      }
    }

    if texts[at] == was { continue }
    spec so_far = self
    @respace_one(language, start + at, texts[at])
    prove every shelf: Shelf {
      if (old self).is_sound(shelf) {
        is_respaced((old self).book(shelf), @book(shelf), language, start, start + texts.size)
      }
    } by {
      respacings_add_up(
        (old self).book(shelf),
        so_far.book(shelf),
        @book(shelf),
        language,
        start,
        start + texts.size,
        start + at,
      )
    }
  }
}

fn Store.respace_one(edit self, language: Language, position: Size, text: Text) {
  claim every shelf: Shelf {
    if succeeds and (old self).is_sound(shelf) {
      @is_sound(shelf)
        and is_respaced((old self).book(shelf), @book(shelf), language, position, position + 1)
    }
  }

  holder = @tree.find(:sentences(language), position)
  at = holder.before.pairings
  offset = position - holder.before.get(:sentences(language))
  if sentences.wording(text) != sentences.wording(holder.pairing.side(language)[offset].text) {
    panic("keeping the layout changes only white space")
  }

  pairing = holder.pairing.corrected(language, offset, text)
  prove every shelf: Shelf {
    book = @book(shelf)
    if @is_sound(shelf) {
      is_correction(book, book[..at] + [pairing] + book[at + 1..], language, position, text)
    }
  } by {
    correction_in_book(@book(shelf), holder, pairing, language, position, text)
  }

  @tree.splice(at, at + 1, [pairing])
}

// Sentences `from..to` of one language.
fn Store.texts(self, language: Language, from: Size, to: Size) -> List<Text> {
  if from == to { return [] }
  found = @tree.range(:sentences(language), from, to)
  skipped = found[0].before.get(:sentences(language))
  copy texts_in(found, language)[from - skipped..to - skipped]
}

// Sentences `from..to` of one language, and their neighbors.
fn Store.site(self, language: Language, from: Size, to: Size) -> Site {
  // It reaches no further than one sentence on each side.
  claim if succeeds and from <= to {
    result.from <= 1 and result.to - result.from == to - from and result.texts.size <= result.to + 1
  }

  @check_reaches(language, to)
  (start, end) = (max(from - 1, 0), min(to + 1, @sentence_count(language)))
  Site { texts: @texts(language, start, end), from: from - start, to: to - start, rules: @rules }
}

fn texts_in(found: [Placed], language: Language) -> List<Text> {
  found.flat_map(placed => placed.pairing.side(language).map(sentence => sentence.text))
}

fn Store.sentence_count(self, language: Language) -> Size { @totals().get(:sentences(language)) }

fn Store.check_reaches(self, language: Language, position: Size) {
  count = @sentence_count(language)
  if position > count { fail NoSuchSentence { language, count } }
}

// One side of a new pairing, given the sentences that were named for it and for the other side.
fn Window.side(self, language: Language, named: Span?, opposite: Span?) -> Side {
  if named is some(span) {
    return Side { start: @offset(language, span), count: span.size() }
  }

  alone = opposite else panic("a pairing has a sentence")
  other = language.other()
  Side { start: by_hand.cheapest_place(@pairings, other, @offset(other, alone)), count: 0 }
}

fn Window.offset(self, language: Language, span: Span) -> Size {
  span.from - @start.get(:sentences(language))
}
