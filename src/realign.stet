// Turns a draft, in which a change has left some sentences loose, back into pairings.
import ./align
import ./cost { Language, Length, Shape }
import ./pairing { Pairing, length }
import ./sentence { Sentence, texts_of }

part proofs/realign

// A loose piece may be empty. It still has its stretch realigned.
pub type Piece = kept(Pairing) | loose(english: List<Sentence>, french: List<Sentence>)

pub fn Piece.side(self, language: Language) -> [Sentence] {
  match self {
    :kept(pairing) => pairing.side(language)
    :loose(english, french) => if language is :en { english } else { french }
  }
}

pub spec fn paired_sentences(pairings: [Pairing], language: Language) -> [Sentence] {
  pairings.flat_map(pairing => pairing.side(language))
}

pub spec fn draft_sentences(draft: [Piece], language: Language) -> [Sentence] {
  draft.flat_map(piece => piece.side(language))
}

pub spec fn paired_text(pairings: [Pairing], language: Language) -> [Text] {
  texts_of(paired_sentences(pairings, language))
}

pub spec fn draft_text(draft: [Piece], language: Language) -> [Text] {
  texts_of(draft_sentences(draft, language))
}

pub spec fn confirmed_in(draft: [Piece]) -> [Pairing] {
  draft.flat_map(piece => if piece is :kept(pairing) and pairing.is_confirmed {
    [pairing]
  } else {
    []
  })
}

pub spec fn is_fence(piece: Piece) -> Bool { piece is :kept(pairing) and pairing.is_confirmed }

// A stretch is all that lies between two neighboring confirmed pairings, or one and an end.
pub spec fn stretches(pairings: [Pairing]) -> List<List<Pairing>> {
  pairings.split_where(pairing => pairing.is_confirmed)
}

pub spec fn draft_stretches(draft: [Piece]) -> List<List<Piece>> {
  draft.split_where(piece => is_fence(piece))
}

// Whether no other arrangement of the same sentences costs less.
pub spec fn is_cheapest(pairings: [Pairing]) -> Bool {
  opaque
  english = measured(paired_sentences(pairings, :en))
  french = measured(paired_sentences(pairings, :fr))
  own = pairings.map(pairing => shape_of(pairing))
  align.covers(own, english.size, french.size) and every other: List<Shape> {
    if align.covers(other, english.size, french.size) {
      align.total_cost(english, french, own, 0, 0) <= align.total_cost(english, french, other, 0, 0)
    }
  }
}

// A stretch that has a loose piece gets a cheapest arrangement. Any other stays just as it is.
pub spec fn is_settled(stretch: [Piece], pairings: [Pairing]) -> Bool {
  opaque
  paired_sentences(pairings, :en) == draft_sentences(stretch, :en)
    and paired_sentences(pairings, :fr) == draft_sentences(stretch, :fr)
    and if stretch.any(piece => piece is :loose(_, _)) {
      is_cheapest(pairings)
    } else {
      stretch == pairings.map(pairing => Piece.kept(pairing))
    }
}

pub spec fn is_realigned(draft: [Piece], pairings: [Pairing]) -> Bool {
  opaque
  (given, made) = (draft_stretches(draft), stretches(pairings))
  given.size == made.size and every at in 0..given.size { is_settled(given[at], made[at]) }
}

// Pairs up each stretch between confirmed pairings that has a loose piece, and keeps the others.
pub fn realign(draft: [Piece]) -> List<Pairing> {
  // Each sentence ends up in exactly one pairing, in order.
  claim paired_sentences(result, :en) == draft_sentences(draft, :en)
  claim paired_sentences(result, :fr) == draft_sentences(draft, :fr)

  // No confirmed pairing is changed, dropped or added.
  claim result.filter(pairing => pairing.is_confirmed) == confirmed_in(draft)

  // Each loosened stretch gets a lowest-cost arrangement, and each other one is left as it was.
  claim is_realigned(draft, result)

  var pairings = List<Pairing>(), start = 0
  for at, piece in draft {
    invariant 0 <= start <= at
    invariant paired_sentences(pairings, :en) == draft_sentences(draft[..start], :en)
    invariant paired_sentences(pairings, :fr) == draft_sentences(draft[..start], :fr)
    invariant pairings.filter(each => each.is_confirmed) == confirmed_in(draft[..start])
    invariant confirmed_in(draft[..at]) == confirmed_in(draft[..start])
    invariant every k in start..at { not is_fence(draft[k]) }
    invariant is_realigned(draft[..start], pairings)
    invariant is_closed(draft[..start], pairings)

    if piece is :kept(pairing) and pairing.is_confirmed {
      prove draft[..at + 1] == draft[..start] + draft[start..at] + [piece]
      settled = settle(draft[start..at])
      proof add_stretch(draft[..start], pairings, draft[start..at], settled)
      proof add_fence(draft[..start] + draft[start..at], pairings + settled, pairing)
      pairings.append(settled)
      pairings.push(pairing)
      start = at + 1
    }
  }

  prove draft == draft[..start] + draft[start..]
  settled = settle(draft[start..])
  proof add_stretch(draft[..start], pairings, draft[start..], settled)
  pairings + settled
}

fn settle(stretch: [Piece]) -> List<Pairing> {
  claim paired_sentences(result, :en) == draft_sentences(stretch, :en)
  claim paired_sentences(result, :fr) == draft_sentences(stretch, :fr)
  claim result.filter(pairing => pairing.is_confirmed).size <= confirmed_in(stretch).size
  claim is_settled(stretch, result)
  claim if not stretch.any(piece => is_fence(piece)) {
    not result.any(pairing => pairing.is_confirmed)
  }

  var kept = List<Pairing>()
  for at, piece in stretch {
    invariant kept.filter(each => each.is_confirmed).size <= confirmed_in(stretch[..at]).size
    invariant kept.size == at and every k in 0..at { stretch[k] == :kept(kept[k]) }

    :kept(pairing) = piece else return pair_up(
      stretch.flat_map(each => each.side(:en)),
      stretch.flat_map(each => each.side(:fr)),
    )

    kept.push(pairing)
  }

  kept
}

pub spec fn shape_of(pairing: Pairing) -> Shape {
  match (pairing.english.size, pairing.french.size) {
    (_, 0) => :english_only
    (0, _) => :french_only
    (1, 1) => :one_to_one
    (1, _) => :one_to_two
    (_, 1) => :two_to_one
    else => :two_to_two
  }
}

pub spec fn has_shape(pairing: Pairing, shape: Shape) -> Bool {
  pairing.english.size == shape.english and pairing.french.size == shape.french
}

// The lowest-cost pairings of one stretch.
pub fn pair_up(english: [Sentence], french: [Sentence]) -> List<Pairing> {
  // Each sentence ends up in exactly one pairing, in order.
  claim paired_sentences(result, :en) == english and paired_sentences(result, :fr) == french
  claim every pairing in result { not pairing.is_confirmed }

  claim is_cheapest(result)

  // The pairings are those of the cheapest arrangement.
  spec shapes = align.cheapest(lengths(english), lengths(french))
  claim result.size == shapes.size
    and every at, pairing in result { has_shape(pairing, shapes[at]) }

  var pairings = List<Pairing>(), i = 0, j = 0
  for at, shape in align.cheapest(lengths(english), lengths(french)) {
    invariant 0 <= i <= english.size and 0 <= j <= french.size and align.covers(shapes[..at], i, j)
    invariant paired_sentences(pairings, :en) == english[..i]
      and paired_sentences(pairings, :fr) == french[..j]
    invariant pairings.size == at and every k, pairing in pairings { has_shape(pairing, shapes[k]) }

    pairings.push(Pairing {
      english: copy english[i..i + shape.english],
      french: copy french[j..j + shape.french],
    })

    i += shape.english
    j += shape.french
  }

  prove pairings.map(pairing => shape_of(pairing)) == shapes
  pairings
}

fn lengths(sentences: [Sentence]) -> List<Length> {
  claim result == measured(sentences)

  sentences.map(sentence => length(sentence.text))
}

// A proof can't suppose that `length` returns inside a `map`, but it can read an optional result.
fn known_length(sentence: Str) -> Length? { length(sentence) }

spec fn measured(sentences: [Sentence]) -> List<Length> {
  sentences.map(sentence => known_length(sentence.text) else 0)
}
