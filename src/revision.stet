// Works out which pairings an edit to one language disturbs.
import ./cost { Language }
import ./matching
import ./pairing { Pairing }
import ./realign { Piece, draft_text, paired_text }
import ./sentences { wording }

// Replaces sentences `from..to` of one language, counted from the start of `pairings`. A pairing is
// kept if its own sentences still read the same and nothing has come between them.
pub fn draft(
  pairings: [Pairing],
  language: Language,
  from: Size,
  to: Size,
  sentences: [Text],
) -> List<Piece> {
  // Only those sentences change, and the other language's text doesn't.
  spec original = paired_text(pairings, language)
  claim to <= original.size
    and from <= original.size
    and draft_text(result, language) == original[..from] + sentences + original[to..]
  claim draft_text(result, language.other()) == paired_text(pairings, language.other())

  was = pairings.flat_map(pairing => pairing.side(language))
  now = was[..from] + sentences + was[to..]
  deal(pairings, language, now, places(fates(was, from, to, sentences), now.size))
}

// Where each old sentence is after the edit, or none if it was reworded or deleted.
fn fates(was: [Text], from: Size, to: Size, sentences: [Text]) -> List<Size?> {
  inside = matching.successors(wordings(was[from..to]), wordings(sentences))
  List.filled_by(was.size, at => if at < from {
    at
  } else if at < to {
    from + try inside[at - from]
  } else {
    from + sentences.size + at - to
  })
}

// The new sentences that stand in for an old one.
data Place { start: Size, end: Size }

// Returns a place for each old sentence, and one more that starts at the end of the text. Reworded
// sentences are replaced one for one, and the last of them takes any that are left over.
fn places(fates: [Size?], new_size: Size) -> List<Place> {
  var found = List<Place>(), next: Size = 0
  for at in 0..fates.size + 1 {
    start = if at == fates.size { new_size } else { fates[at] else continue }
    while found.size < at {
      end = if found.size + 1 == at { start } else { min(next + 1, start) }
      found.push(Place { start: next, end })
      next = end
    }

    next = start + 1
    found.push(Place { start, end: next })
  }

  found
}

// Hands out the new text to the old pairings.
fn deal(pairings: [Pairing], language: Language, now: [Text], places: [Place]) -> List<Piece> {
  claim draft_text(result, language) == now
  claim draft_text(result, language.other()) == paired_text(pairings, language.other())

  var pieces = List<Piece>(), seen = 0, dealt = 0
  for at, pairing in pairings {
    invariant 0 <= dealt <= now.size and draft_text(pieces, language) == now[..dealt]
    invariant draft_text(pieces, language.other()) == paired_text(pairings[..at], language.other())

    count = pairing.side(language).size
    start = if count == 0 { dealt } else { places[seen].start }
    var end = if count == 0 { dealt } else { places[seen + count - 1].end }
    seen += count

    // An inserted sentence could go on either side of a confirmed pairing that's all in the other
    // language. It goes to the first sentence that's waiting for a translation.
    if not pairing.is_confirmed {
      end = max(end, min(start + pairing.side(language.other()).size, places[seen].start))
    }

    if start != dealt { pieces.push(loose(language, now[dealt..start], [])) }
    pieces.push(with_side(pairing, language, now[start..end]))
    dealt = end
  }

  if dealt < now.size { pieces.push(loose(language, now[dealt..], [])) }
  pieces
}

fn with_side(pairing: Pairing, language: Language, sentences: [Text]) -> Piece {
  claim result.side(language) == sentences
  claim result.side(language.other()) == pairing.side(language.other())

  if wordings(sentences) != wordings(pairing.side(language)) {
    return loose(language, sentences, pairing.side(language.other()))
  }

  match language {
    :en => :kept(Pairing { ..pairing, english: sentences })
    :fr => :kept(Pairing { ..pairing, french: sentences })
  }
}

fn loose(language: Language, own: [Text], other: [Text]) -> Piece {
  if language is :en { :loose(own, other) } else { :loose(other, own) }
}

fn wordings(sentences: [Text]) -> List<Text> { sentences.map(sentence => wording(sentence)) }
