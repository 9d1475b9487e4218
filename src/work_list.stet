// What an edit adds to the list of changes.
//
// The list isn't kept apart from the text. Each sentence carries its own entries, so they follow it
// through any realignment, and are saved in the same page.
//
// `fates` says where each old sentence is after the edit, or none if it was reworded or deleted.
import ./cost { Language }
import ./pairing { Pairing }
import ./sentence { OldWording, Sentence }

// The edited language's sentences, which now read as `texts`. What an unmatched sentence hands on
// goes to the first one that's added between the same kept neighbors.
pub fn revised(
  pairings: [Pairing],
  language: Language,
  fates: [Size?],
  texts: [Text],
) -> List<Sentence> {
  was = pairings.flat_map(pairing => pairing.side(language))
  are_unmatched = pairings.flat_map(pairing => {
    List.filled(pairing.side(language).size, pairing.side(language.other()).is_empty())
  })

  var now = List<Sentence>(), waiting = List<OldWording>()
  for at, sentence in was {
    if fates[at] is some(to) {
      now.append(given_to_first(added(texts[now.size..to]), replace(edit waiting, [])))
      now.push(Sentence { ..sentence, text: texts[to] })
    } else if are_unmatched[at] {
      waiting.append(handed_on(sentence, language))
    }
  }

  now + given_to_first(added(texts[now.size..]), waiting)
}

// A pairing's sentences of the other language, with what its edited ones hand on to them. `fates`
// has just this pairing's.
pub fn told(pairing: Pairing, language: Language, fates: [Size?]) -> List<Sentence> {
  var handed = List<OldWording>()
  for at, sentence in pairing.side(language) {
    if fates[at] is none { handed.append(handed_on(sentence, language)) }
  }

  given_to_first(pairing.side(language.other()), handed)
}

fn added(texts: [Text]) -> List<Sentence> { texts.map(text => Sentence { text, is_new: true }) }

// A new sentence's own wording isn't the one from before the first edit, so it isn't kept.
fn handed_on(gone: Sentence, language: Language) -> List<OldWording> {
  if gone.is_new { return gone.held }
  gone.held + [OldWording { language, text: gone.text }]
}

// The wording is dropped if there's no sentence.
fn given_to_first(take run: List<Sentence>, take handed: List<OldWording>) -> List<Sentence> {
  if not run.is_empty() { run[0].held.append(handed) }
  run
}
