// A pairing that an editor makes, where lengths alone got it wrong.
import ./align
import ./cost { Language, Length }
import ./pairing { Pairing, length }
import ./realign { Piece, confirmed_in, draft_sentences, draft_text, paired_sentences, paired_text }
import ./sentence { differs_only_in, texts_of }

// One side of the new pairing. An empty side still has a position.
pub data Side { start: Size, count: Size } where count <= 2

// Pairs two sides within a stretch, and loosens all that's before and after them.
pub fn draft(stretch: [Pairing], english: Side, french: Side) -> List<Piece> {
  // Neither text changes.
  claim draft_text(result, :en) == paired_text(stretch, :en)
  claim draft_text(result, :fr) == paired_text(stretch, :fr)

  // Just the sentences that were named are confirmed.
  claim confirmed_in(result) is [made]
    and texts_of(made.english)
      == paired_text(stretch, :en)[english.start..english.start + english.count]
    and texts_of(made.french)
      == paired_text(stretch, :fr)[french.start..french.start + french.count]

  // No other sentence comes off the list of changes.
  claim every language: Language {
    side = if language is :en { english } else { french }
    (was, end) = (paired_sentences(stretch, language), side.start + side.count)
    end <= was.size and differs_only_in(was, draft_sentences(result, language), side.start, end)
  }

  en = stretch.flat_map(pairing => pairing.side(:en))
  fr = stretch.flat_map(pairing => pairing.side(:fr))
  (en_end, fr_end) = (english.start + english.count, french.start + french.count)
  chosen = Pairing.confirmed(en[english.start..en_end], fr[french.start..fr_end])
  [
    :loose(en[..english.start], fr[..french.start]),
    :kept(chosen),
    :loose(en[en_end..], fr[fr_end..]),
  ]
}

// No sentence is worth pairing with one this long, and leaving it unmatched costs the usual amount.
const unpairable: Length = 1 << 48

// How many sentences of the other language come before sentence `at`, in the cheapest arrangement
// of a stretch that leaves it unmatched.
pub fn cheapest_place(stretch: [Pairing], language: Language, at: Size) -> Size {
  var lengths: List<List<Length>> = Language.all.map(
    each => stretch.flat_map(pairing => pairing.side(each)).map(sentence => length(sentence.text))
  )
  lengths[Int(language)][at] = unpairable

  var i: Size = 0, j: Size = 0
  for shape in align.cheapest(lengths[Int(Language.en)], lengths[Int(Language.fr)]) {
    i += shape.english
    j += shape.french
    (own, other) = if language is :en { (i, j) } else { (j, i) }
    if own > at { return other }
  }

  panic("an arrangement covers every sentence")
}
