// Turns a draft, in which a change has left some sentences loose, back into pairings.
import ./align
import ./cost { Language, Length, Shape }
import ./pairing { Pairing, length }

// A loose piece may be empty. It still has its stretch realigned.
pub type Piece = kept(Pairing) | loose(english: List<Text>, french: List<Text>)

pub fn Piece.side(self, language: Language) -> [Text] {
  match self {
    :kept(pairing) => pairing.side(language)
    :loose(english, french) => if language is :en { english } else { french }
  }
}

pub spec fn paired_text(pairings: [Pairing], language: Language) -> [Text] {
  pairings.flat_map(pairing => pairing.side(language))
}

pub spec fn draft_text(draft: [Piece], language: Language) -> [Text] {
  draft.flat_map(piece => piece.side(language))
}

pub spec fn confirmed_in(draft: [Piece]) -> [Pairing] {
  draft.flat_map(piece => if piece is :kept(pairing) and pairing.is_confirmed {
    [pairing]
  } else {
    []
  })
}

// Pairs up each stretch between confirmed pairings that has a loose piece, and keeps the others.
pub fn realign(draft: [Piece]) -> List<Pairing> {
  // Each sentence ends up in exactly one pairing, in order.
  claim paired_text(result, :en) == draft_text(draft, :en)
  claim paired_text(result, :fr) == draft_text(draft, :fr)

  // No confirmed pairing is changed, dropped or added.
  claim result.filter(pairing => pairing.is_confirmed) == confirmed_in(draft)

  var pairings = List<Pairing>(), start = 0
  for at, piece in draft {
    invariant 0 <= start <= at
    invariant paired_text(pairings, :en) == draft_text(draft[..start], :en)
    invariant paired_text(pairings, :fr) == draft_text(draft[..start], :fr)
    invariant pairings.filter(each => each.is_confirmed) == confirmed_in(draft[..start])
    invariant confirmed_in(draft[..at]) == confirmed_in(draft[..start])

    if piece is :kept(pairing) and pairing.is_confirmed {
      prove draft[..at + 1] == draft[..start] + draft[start..at] + [piece]
      pairings.append(settle(draft[start..at]))
      pairings.push(pairing)
      start = at + 1
    }
  }

  prove draft == draft[..start] + draft[start..]
  pairings + settle(draft[start..])
}

fn settle(stretch: [Piece]) -> List<Pairing> {
  claim paired_text(result, :en) == draft_text(stretch, :en)
  claim paired_text(result, :fr) == draft_text(stretch, :fr)
  claim result.filter(pairing => pairing.is_confirmed).size <= confirmed_in(stretch).size

  var kept = List<Pairing>()
  for at, piece in stretch {
    invariant paired_text(kept, :en) == draft_text(stretch[..at], :en)
    invariant paired_text(kept, :fr) == draft_text(stretch[..at], :fr)
    invariant kept.filter(each => each.is_confirmed).size <= confirmed_in(stretch[..at]).size

    :kept(pairing) = piece else return pair_up(
      stretch.flat_map(each => each.side(:en)),
      stretch.flat_map(each => each.side(:fr)),
    )

    kept.push(pairing)
  }

  kept
}

pub spec fn has_shape(pairing: Pairing, shape: Shape) -> Bool {
  pairing.english.size == shape.english and pairing.french.size == shape.french
}

// The lowest-cost pairings of one stretch.
pub fn pair_up(english: [Text], french: [Text]) -> List<Pairing> {
  // Each sentence ends up in exactly one pairing, in order.
  claim paired_text(result, :en) == english and paired_text(result, :fr) == french
  claim every pairing in result { not pairing.is_confirmed }

  // The pairings are those of the cheapest arrangement.
  spec shapes = align.cheapest(lengths(english), lengths(french))
  claim result.size == shapes.size
    and every at, pairing in result { has_shape(pairing, shapes[at]) }

  var pairings = List<Pairing>(), i = 0, j = 0
  for at, shape in align.cheapest(lengths(english), lengths(french)) {
    invariant 0 <= i <= english.size and 0 <= j <= french.size and align.covers(shapes[..at], i, j)
    invariant paired_text(pairings, :en) == english[..i]
      and paired_text(pairings, :fr) == french[..j]
    invariant pairings.size == at and every k, pairing in pairings { has_shape(pairing, shapes[k]) }

    pairings.push(Pairing {
      english: copy english[i..i + shape.english],
      french: copy french[j..j + shape.french],
    })

    i += shape.english
    j += shape.french
  }

  pairings
}

fn lengths(sentences: [Text]) -> List<Length> { sentences.map(sentence => length(sentence)) }
