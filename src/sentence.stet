// One sentence of a store, with its entries on the list of changes.
import bytes { Bytes }
import ./cost { Language }

// How a sentence read before it was reworded or deleted.
pub data OldWording { language: Language, text: Text }

pub data Sentence {
  text: Text,  // This has the white space that follows it, and may have some before it.
  is_new: Bool = false,  // An edit has added or reworded it, and it hasn't been confirmed since.
  held: List<OldWording> = [],  // What edits have handed on to it, in the order of arrival.
}

pub Sentence is Bytes {
  version = 2

  // Releases before the fifth saved just the text.
  fn upgrade(take text: Text) -> Sentence { Sentence { text } }
}

pub fn Sentence.is_listed(self) -> Bool { @is_new or not @held.is_empty() }

pub fn Sentence.holds(self, language: Language) -> Bool {
  @held.any(earlier => earlier.language == language)
}

pub spec fn texts_of(run: [Sentence]) -> [Text] { run.map(sentence => sentence.text) }

// Sentences that read like this, and have nothing on the list.
pub spec fn unmarked(texts: [Text]) -> [Sentence] { texts.map(text => Sentence { text }) }

// Whether every sentence outside `from..to` is just as it was, with its entries on the list.
pub spec fn differs_only_in(was: [Sentence], now: [Sentence], from: Int, to: Int) -> Bool {
  now.size == was.size and every at, sentence in was { from <= at < to or now[at] == sentence }
}

pub fn sentences_of(texts: [Text]) -> List<Sentence> { texts.map(text => Sentence { text }) }

// The same sentences, with their entries taken off the list.
pub fn cleared(run: [Sentence]) -> List<Sentence> { run.map(each => Sentence { text: each.text }) }
