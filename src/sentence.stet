// One sentence of a store.
import bytes { Bytes }

// `text` has the white space that follows it.
pub data Sentence { text: Text }

pub Sentence is Bytes {
  version = 2

  // Earlier releases saved just the text.
  fn upgrade(take text: Text) -> Sentence { Sentence { text } }
}

pub spec fn texts_of(run: [Sentence]) -> [Text] { run.map(sentence => sentence.text) }

pub fn sentences_of(texts: [Text]) -> List<Sentence> { texts.map(text => Sentence { text }) }
