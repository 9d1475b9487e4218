// What an edit adds to the list of changes.
//
// The list isn't kept apart from the text. Each sentence carries its own entries, so they follow it
// through any realignment, and are saved in the same page.
import ./sentence { Sentence }

// One language's sentences after an edit. `fates` says where each old one is among `texts`.
pub fn revised(was: [Sentence], fates: [Size?], texts: [Text]) -> List<Sentence> {
  var now = List<Sentence>()
  for at, sentence in was {
    to = fates[at] else continue
    now.append(added(texts[now.size..to]))
    now.push(Sentence { ..sentence, text: texts[to] })
  }

  now + added(texts[now.size..])
}

fn added(texts: [Text]) -> List<Sentence> { texts.map(text => Sentence { text, is_new: true }) }
