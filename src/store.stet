// The engine's interface: a document, its translation and their pairings.
//
// A Store is one transaction. Nothing that's done to it is saved until `commit`.
//
// This file opens, reads and commits a store. The commands that change one are in store/edits.stet
// and store/confirming.stet, and work on a Window (store/window.stet). The terms that their claims
// use are in store/terms.stet.
import ./by_hand { Side }
import ./cost { Language }
import ./counts { Counts, Measure, share, tally }
import ./hunks
import ./layout { Site }
import ./pager { Access }
import ./pairing { Pairing }
import ./prose
import ./realign {
  Piece, confirmed_in, draft_sentences, draft_text, is_cheapest, is_realigned, pair_up,
  paired_sentences, paired_text, realign,
}
import ./releases { Rules }
import ./revision
import ./sentence { Sentence, differs_only_in, sentences_of, texts_of }
import ./span { Span }
import ./tree { Placed, Shelf, Tree, holds_any, lists, reads_back }

part store/edits, store/confirming, store/terms, store/window, proofs/store

pub type Store { tree: Tree, rules: Rules }

// `count` is the number of sentences that there are.
pub data NoSuchSentence { language: Language, count: Size }

// A new pairing would overlap or cross this confirmed one.
pub data InTheWay { confirmed: Placed }

// The text of a correction isn't one sentence, by the store's rules.
pub data NotOneSentence {}

pub fn create(folder: Path, english: Str, french: Str) -> Store {
  claim every shelf: Shelf {
    if succeeds and reads_back(shelf) {
      book = result.book(shelf)
      result.is_sound(shelf)
        and paired_text(book, :en) == prose.split(english, result.rules)
        and paired_text(book, :fr) == prose.split(french, result.rules)
        and is_cheapest(book)
    }
  }

  // Its list of changes is empty.
  claim every shelf: Shelf {
    if succeeds and reads_back(shelf) {
      every language: Language {
        every sentence in paired_sentences(result.book(shelf), language) {
          not sentence.is_listed()
        }
      }
    }
  }

  var store = open(folder, :create)
  pairings = pair_up(
    sentences_of(prose.split(english, store.rules)),
    sentences_of(prose.split(french, store.rules)),
  )
  store.tree.splice(0, 0, pairings)
  store
}

pub fn open(folder: Path, access: Access) -> Store {
  pages = pager.open(folder, access)
  rules = pages.splitting_rules()
  var tree = Tree(pages)
  if access is :write { tree.add_checksums() }
  Store { tree, rules }
}

pub fn Store.commit(take self) { (take @tree).commit() }

pub fn Store.totals(self) -> Counts { @tree.totals() }

pub fn Store.check(self) { @tree.check() }

// Every pairing that a measure counts.
pub fn Store.list(self, measure: Measure) -> List<Placed> {
  claim every shelf: Shelf {
    book = @book(shelf)
    if succeeds and @is_sound(shelf) {
      lists(result, book, book.size, measure, 0, tally(book, measure))
    }
  }

  @tree.range(measure, 0, @totals().get(measure))
}

// The pairings where one of these languages has changed. They're all doubtful.
pub fn Store.changes(self, languages: [Language]) -> List<Placed> {
  // None is left out.
  claim every shelf: Shelf {
    if succeeds and @is_sound(shelf) {
      every at, pairing in @book(shelf) {
        if has_entry_of(pairing, languages) {
          any placed in result { placed.before.pairings == at }
        }
      }
    }
  }

  // Nothing else is listed.
  claim every shelf: Shelf {
    if succeeds and @is_sound(shelf) {
      every placed in result {
        placed.is_in(@book(shelf)) and has_entry_of(placed.pairing, languages)
      }
    }
  }

  @list(:doubtful).filter(placed => languages.any(language => placed.pairing.has_changed(language)))
}

// The pairings that these sentences belong to.
pub fn Store.holding(self, language: Language, span: Span) -> List<Placed> {
  claim every shelf: Shelf {
    book = @book(shelf)
    if succeeds and @is_sound(shelf) {
      lists(result, book, book.size, :sentences(language), span.from, span.to)
    }
  }

  @check_reaches(language, span.to)
  @tree.range(:sentences(language), span.from, span.to)
}

pub fn Store.text(self, language: Language) -> Text {
  layout.join(texts_in(@list(:pairings), language), @rules)
}

// Whether the first sentence of `text` reads the same as a language's first.
pub fn Store.starts_like(self, language: Language, text: Str) -> Bool {
  found = prose.split(text, @rules)
  if found.is_empty() or @sentence_count(language) == 0 { return false }
  prose.wording(found[0]) == prose.wording(@texts(language, 0, 1)[0])
}

// Sentences `from..to` of one language.
fn Store.texts(self, language: Language, from: Size, to: Size) -> List<Text> {
  if from == to { return [] }
  found = @tree.range(:sentences(language), from, to)
  skipped = found[0].before.get(:sentences(language))
  copy texts_in(found, language)[from - skipped..to - skipped]
}

fn texts_in(found: [Placed], language: Language) -> List<Text> {
  found.flat_map(placed => placed.pairing.side(language).map(sentence => sentence.text))
}

fn Store.sentence_count(self, language: Language) -> Size { @totals().get(:sentences(language)) }

fn Store.check_reaches(self, language: Language, position: Size) {
  count = @sentence_count(language)
  if position > count { fail NoSuchSentence { language, count } }
}
