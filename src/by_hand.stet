// A pairing that an editor makes, where lengths alone got it wrong.
import ./pairing { Pairing }
import ./realign { Piece, confirmed_in, draft_text, paired_text }

// One side of the new pairing. An empty side still has a position.
pub data Side { start: Size, count: Size } where count <= 2

// Pairs two sides within a stretch, and loosens all that's before and after them.
pub fn draft(stretch: [Pairing], english: Side, french: Side) -> List<Piece> {
  // Neither text changes.
  claim draft_text(result, :en) == paired_text(stretch, :en)
  claim draft_text(result, :fr) == paired_text(stretch, :fr)

  // Just the sentences that were named are confirmed.
  claim confirmed_in(result) is [made]
    and made.english == paired_text(stretch, :en)[english.start..english.start + english.count]
    and made.french == paired_text(stretch, :fr)[french.start..french.start + french.count]

  en = stretch.flat_map(pairing => pairing.side(:en))
  fr = stretch.flat_map(pairing => pairing.side(:fr))
  (en_end, fr_end) = (english.start + english.count, french.start + french.count)
  chosen = Pairing {
    english: en[english.start..en_end],
    french: fr[french.start..fr_end],
    is_confirmed: true,
  }

  [
    :loose(en[..english.start], fr[..french.start]),
    :kept(chosen),
    :loose(en[en_end..], fr[fr_end..]),
  ]
}
