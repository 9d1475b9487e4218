// What an edit adds to the list of changes.
//
// The list isn't kept apart from the text. Each sentence carries its own entries, so they follow it
// through any realignment, and are saved in the same page.
//
// `fates` says where each old sentence is after the edit, or none if it was reworded or deleted.
import ./cost { Language }
import ./pairing { Pairing }
import ./realign { paired_sentences }
import ./sentence { OldWording, Sentence, texts_of }

// What a sentence hands on, if it's reworded or deleted.
spec fn legacy(gone: Sentence, language: Language) -> [OldWording] {
  gone.held + if gone.is_new { [] } else { [OldWording { language, text: gone.text }] }
}

// What's handed on by those of these sentences that have gone, in text order.
spec fn legacies(run: [Sentence], language: Language, fates: [Size?]) -> [OldWording] {
  last = run.last() else return []
  earlier = legacies(run[..run.size - 1], language, fates)
  if fates.get(run.size - 1) is some(none) { earlier + legacy(last, language) } else { earlier }
}

// Whether the sentences are as they were, except that the first also holds `handed`.
spec fn has_received(was: [Sentence], now: [Sentence], handed: [OldWording]) -> Bool {
  now.size == was.size and every at, sentence in was {
    now[at].text == sentence.text
      and now[at].is_new == sentence.is_new
      and now[at].held == sentence.held + if at == 0 { handed } else { [] }
  }
}

pub spec fn is_told(pairing: Pairing, language: Language, fates: [Size?], now: [Sentence]) -> Bool {
  has_received(
    pairing.side(language.other()),
    now,
    legacies(pairing.side(language), language, fates),
  )
}

// Whether `now` is the other language's sentences, and each has been handed just what it's due.
pub spec fn are_told(
  pairings: [Pairing],
  language: Language,
  fates: [Size?],
  now: [Sentence],
) -> Bool {
  last = pairings.last() else return now.size == 0
  earlier = pairings[..pairings.size - 1]
  first = paired_sentences(earlier, language).size
  end = first + last.side(language).size
  start = now.size - last.side(language.other()).size
  start >= 0
    and end <= fates.size
    and are_told(earlier, language, fates, now[..start])
    and is_told(last, language, fates[first..end], now[start..])
}

// Where the new text goes on, after the last kept one of the first `count` old sentences.
spec fn after_kept(fates: [Size?], count: Int) -> Int {
  if count <= 0 { return 0 }
  if fates.get(count - 1) is some(some(to)) { to + 1 } else { after_kept(fates, count - 1) }
}

// For each sentence of a language, whether its pairing has none of the other.
spec fn unmatched(pairings: [Pairing], language: Language) -> [Bool] {
  pairings.flat_map(pairing => {
    pairing.side(language).map(_ => pairing.side(language.other()).size == 0)
  })
}

// What's handed on by the unmatched sentences that have gone from this point in the new text.
spec fn left_at(
  point: Int,
  was: [Sentence],
  are_unmatched: [Bool],
  language: Language,
  fates: [Size?],
) -> [OldWording] {
  last = was.last() else return []
  at = was.size - 1
  earlier = left_at(point, was[..at], are_unmatched, language, fates)
  is_left =
    fates.get(at) is some(none) and are_unmatched.get(at) == true and after_kept(fates, at) == point
  if is_left { earlier + legacy(last, language) } else { earlier }
}

// Whether each kept sentence has the entries that it had, and every other one is new, and holds
// just what unmatched sentences left in its place.
pub spec fn is_revised(
  pairings: [Pairing],
  language: Language,
  fates: [Size?],
  now: [Sentence],
) -> Bool {
  was = paired_sentences(pairings, language)
  fates.size == was.size
    and (every at, sentence in was {
      if fates[at] is some(to) {
        to < now.size and now[to].is_new == sentence.is_new and now[to].held == sentence.held
      }
    })
    and every point, sentence in now {
      if not is_kept(fates, fates.size, point) {
        sentence.is_new
          and sentence.held == left_at(point, was, unmatched(pairings, language), language, fates)
      }
    }
}

// Whether one of the first `count` old sentences is at this point in the new text.
spec fn is_kept(fates: [Size?], count: Int, point: Int) -> Bool {
  any at in 0..count { fates.get(at) is some(some(to)) and to == point }
}

// The edited language's sentences, which now read as `texts`. What an unmatched sentence hands on
// goes to the first one that's added between the same kept neighbors.
pub fn revised(
  pairings: [Pairing],
  language: Language,
  fates: [Size?],
  texts: [Text],
) -> List<Sentence> {
  proved require fates.size == paired_sentences(pairings, language).size
  claim texts_of(result) == texts
  claim is_revised(pairings, language, fates, result)

  was = pairings.flat_map(pairing => pairing.side(language))
  are_unmatched = pairings.flat_map(pairing => {
    pairing.side(language).map(_ => pairing.side(language.other()).is_empty())
  })

  var now = List<Sentence>(), waiting = List<OldWording>()
  for at, sentence in was {
    invariant now.size <= texts.size and texts_of(now) == texts[..now.size]
    invariant now.size == after_kept(fates, at)
    invariant waiting == left_at(now.size, was[..at], are_unmatched, language, fates)
    invariant every point: Int {
      if point > now.size {
        left_at(point, was[..at], are_unmatched, language, fates).size == 0
      }
    }

    invariant every k in 0..at {
      if fates[k] is some(to) {
        to < now.size and now[to].is_new == was[k].is_new and now[to].held == was[k].held
      }
    }

    invariant every point, each in now {
      if not is_kept(fates, at, point) {
        each.is_new and each.held == left_at(point, was[..at], are_unmatched, language, fates)
      }
    }

    if fates[at] is some(to) {
      now.append(given_to_first(added(texts[now.size..to]), replace(edit waiting, [])))
      now.push(Sentence { ..sentence, text: texts[to] })
    } else if are_unmatched[at] {
      waiting.append(handed_on(sentence, language))
    }
  }

  now + given_to_first(added(texts[now.size..]), waiting)
}

// A pairing's sentences of the other language, with what its edited ones hand on to them. `fates`
// has just this pairing's.
pub fn told(pairing: Pairing, language: Language, fates: [Size?]) -> List<Sentence> {
  claim is_told(pairing, language, fates, result)

  var handed = List<OldWording>()
  for at, sentence in pairing.side(language) {
    invariant handed == legacies(pairing.side(language)[..at], language, fates)

    if fates[at] is none { handed.append(handed_on(sentence, language)) }
  }

  given_to_first(pairing.side(language.other()), handed)
}

fn added(texts: [Text]) -> List<Sentence> { texts.map(text => Sentence { text, is_new: true }) }

// A new sentence's own wording isn't the one from before the first edit, so it isn't kept.
fn handed_on(gone: Sentence, language: Language) -> List<OldWording> {
  if gone.is_new { return gone.held }
  gone.held + [OldWording { language, text: gone.text }]
}

// The wording is dropped if there's no sentence.
fn given_to_first(take run: List<Sentence>, take handed: List<OldWording>) -> List<Sentence> {
  claim has_received(old run, result, old handed)

  if not run.is_empty() { run[0].held.append(handed) }
  run
}
