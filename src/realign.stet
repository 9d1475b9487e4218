// Turns a draft, in which a change has left some sentences loose, back into pairings.
import ./align
import ./cost { Language, Length }
import ./pairing { Pairing, length }

// A loose piece may be empty. It still has its stretch realigned.
pub type Piece = kept(Pairing) | loose(english: List<Text>, french: List<Text>)

pub fn Piece.side(self, language: Language) -> [Text] {
  match self {
    :kept(pairing) => pairing.side(language)
    :loose(english, french) => if language is :en { english } else { french }
  }
}

pub spec fn paired_text(pairings: [Pairing], language: Language) -> [Text] {
  pairings.flat_map(pairing => pairing.side(language))
}

pub spec fn draft_text(draft: [Piece], language: Language) -> [Text] {
  draft.flat_map(piece => piece.side(language))
}

pub spec fn confirmed_in(draft: [Piece]) -> [Pairing] {
  draft.flat_map(piece => if piece is :kept(pairing) and pairing.is_confirmed {
    [pairing]
  } else {
    []
  })
}

// Pairs up each stretch between confirmed pairings that has a loose piece, and keeps the others.
pub fn realign(draft: [Piece]) -> List<Pairing> {
  // Each sentence ends up in exactly one pairing, in order.
  claim paired_text(result, :en) == draft_text(draft, :en)
  claim paired_text(result, :fr) == draft_text(draft, :fr)

  // No confirmed pairing is changed, dropped or added.
  claim result.filter(pairing => pairing.is_confirmed) == confirmed_in(draft)

  var pairings = List<Pairing>(), start = 0
  for at, piece in draft {
    if piece is :kept(pairing) and pairing.is_confirmed {
      pairings.append(settle(draft[start..at]))
      pairings.push(pairing)
      start = at + 1
    }
  }

  pairings + settle(draft[start..])
}

fn settle(stretch: [Piece]) -> List<Pairing> {
  var kept = List<Pairing>()
  for piece in stretch {
    :kept(pairing) = piece else return pair_up(
      stretch.flat_map(each => each.side(:en)),
      stretch.flat_map(each => each.side(:fr)),
    )

    kept.push(pairing)
  }

  kept
}

// The lowest-cost pairings of one stretch.
pub fn pair_up(english: [Text], french: [Text]) -> List<Pairing> {
  var pairings = List<Pairing>(), i = 0, j = 0
  for shape in align.cheapest(lengths(english), lengths(french)) {
    pairings.push(Pairing {
      english: copy english[i..i + shape.english],
      french: copy french[j..j + shape.french],
    })

    i += shape.english
    j += shape.french
  }

  pairings
}

fn lengths(sentences: [Text]) -> List<Length> { sentences.map(sentence => length(sentence)) }
