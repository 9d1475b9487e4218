// Works out which pairings an edit to one language disturbs.
import ./cost { Language }
import ./matching { is_complete, is_matching, is_rising }
import ./pairing { Pairing }
import ./prose { wording }
import ./realign { Piece, confirmed_in, draft_sentences, draft_text, paired_sentences, paired_text }
import ./sentence { Sentence, texts_of, unmarked }
import ./work_list

part proofs/revision

// The confirmed pairing that starts at old sentence `first`, with its white space as it is now.
// It's none if one of its sentences has gone, or another has come between them.
spec fn survivor(
  pairing: Pairing,
  language: Language,
  first: Int,
  fates: [Size?],
  now: [Text],
) -> Pairing? {
  count = pairing.side(language).size
  if count == 0 { return pairing }
  some(some(start)) = fates.get(first) else return none
  some(some(last)) = fates.get(first + count - 1) else return none
  if last != start + count - 1 or last >= now.size { return none }
  match language {
    :en => Pairing { ..pairing, english: unmarked(now[start..last + 1]) }
    :fr => Pairing { ..pairing, french: unmarked(now[start..last + 1]) }
  }
}

spec fn confirmed_survivors(
  pairings: [Pairing],
  language: Language,
  fates: [Size?],
  now: [Text],
) -> [Pairing] {
  last = pairings.last() else return []
  earlier = pairings[..pairings.size - 1]
  kept = confirmed_survivors(earlier, language, fates, now)
  first = paired_sentences(earlier, language).size
  if last.is_confirmed and survivor(last, language, first, fates, now) is some(pairing) {
    kept + [pairing]
  } else {
    kept
  }
}

// Whether each confirmed pairing that lies wholly outside sentences `from..to` is among `kept`.
pub spec fn spares_the_rest(
  pairings: [Pairing],
  kept: [Pairing],
  language: Language,
  from: Int,
  to: Int,
) -> Bool {
  every at, pairing in pairings {
    first = paired_sentences(pairings[..at], language).size
    end = first + pairing.side(language).size
    if pairing.is_confirmed and (end <= from or to <= first or first == end) { kept.has(pairing) }
  }
}

// Whether each of `kept` reads the same as a pairing that was confirmed.
pub spec fn were_confirmed(pairings: [Pairing], kept: [Pairing], language: Language) -> Bool {
  every now in kept {
    any was in pairings { was.is_confirmed and reads_the_same(was, now, language) }
  }
}

spec fn reads_the_same(was: Pairing, now: Pairing, language: Language) -> Bool {
  worded(texts_of(now.side(language))) == worded(texts_of(was.side(language)))
    and now.side(language.other()) == was.side(language.other())
}

// Whether each sentence that isn't marked as new reads like one that wasn't before.
pub spec fn hides_no_change(was: [Sentence], now: [Sentence]) -> Bool {
  opaque
  every sentence in now {
    sentence.is_new or any earlier in was { not earlier.is_new and reads_like(earlier, sentence) }
  }
}

pub spec fn reads_like(one: Sentence, other: Sentence) -> Bool {
  (known_wording(one.text) else one.text) == (known_wording(other.text) else other.text)
}

// Whether the sentences on each side of this point in the new text were neighbors in the old one.
spec fn is_seamless(fates: [Size?], new_size: Int, point: Int) -> Bool {
  any at in 0..fates.size + 1 { meet_at(fates, new_size, at, point) }
}

// Whether the last of the first `count` old sentences is still there, and ends at this point.
spec fn ends_at(fates: [Size?], count: Int, point: Int) -> Bool {
  if count == 0 { return point == 0 }
  fates.get(count - 1) is some(some(last)) and last == point - 1
}

spec fn meet_at(fates: [Size?], new_size: Int, at: Int, point: Int) -> Bool {
  ends_at(fates, at, point)
    and if at == fates.size {
      point == new_size
    } else {
      fates.get(at) is some(some(right)) and right == point
    }
}

// Whether the text changed somewhere among new sentences `start..end`, or right next to them.
spec fn borders_a_change(fates: [Size?], new_size: Int, start: Int, end: Int) -> Bool {
  any point in start..end + 1 { not is_seamless(fates, new_size, point) }
}

spec fn is_loose_only_at_changes(
  pieces: [Piece],
  language: Language,
  fates: [Size?],
  new_size: Int,
) -> Bool {
  last = pieces.last() else return true
  earlier = pieces[..pieces.size - 1]
  start = draft_sentences(earlier, language).size
  is_loose_only_at_changes(earlier, language, fates, new_size)
    and (last is :kept(_)
      or borders_a_change(fates, new_size, start, start + last.side(language).size))
}

// Whether this point in the new text is in a loose piece, or at its edge.
spec fn is_loose_at(pieces: [Piece], language: Language, point: Int) -> Bool {
  last = pieces.last() else return false
  earlier = pieces[..pieces.size - 1]
  start = draft_sentences(earlier, language).size
  is_loose_at(earlier, language, point)
    or (last is :loose(_, _) and start <= point <= start + last.side(language).size)
}

// Replaces sentences `from..to` of one language, counted from the start of `pairings`. A pairing is
// kept if its own sentences still read the same and nothing has come between them.
pub fn draft(
  pairings: [Pairing],
  language: Language,
  from: Size,
  to: Size,
  sentences: [Text],
) -> List<Piece> {
  // Only those sentences change, and the other language's text doesn't.
  spec original = paired_text(pairings, language)
  claim to <= original.size
    and from <= original.size
    and draft_text(result, language) == original[..from] + sentences + original[to..]
  claim draft_text(result, language.other()) == paired_text(pairings, language.other())

  // A confirmed pairing stays confirmed just if its own sentences are still there, side by side.
  spec found = fates(original, from, to, sentences)
  spec revised = draft_text(result, language)
  claim confirmed_in(result) == confirmed_survivors(pairings, language, found, revised)
  claim spares_the_rest(pairings, confirmed_in(result), language, from, to)

  // No wording is shown as confirmed unless an editor confirmed it against that translation.
  claim were_confirmed(pairings, confirmed_in(result), language)

  // Each sentence has just the entries on the list of changes that it's due.
  claim work_list.is_revised(pairings, language, found, draft_sentences(result, language))
  claim work_list.are_told(pairings, language, found, draft_sentences(result, language.other()))

  // No wording gets into the text without being marked as new.
  claim hides_no_change(paired_sentences(pairings, language), draft_sentences(result, language))

  // Nothing is loosened, and so no stretch is realigned, away from where the text changed.
  claim is_loose_only_at_changes(result, language, found, revised.size)

  // Wherever it did change, something is.
  claim every point in 0..revised.size + 1 {
    is_seamless(found, revised.size, point) or is_loose_at(result, language, point)
  }

  was = pairings.flat_map(pairing => pairing.side(language)).map(sentence => sentence.text)
  now = was[..from] + sentences + was[to..]
  fated = fates(was, from, to, sentences)
  proof survivors_read_the_same(pairings, language, found, was, now)
  proof the_rest_survive(pairings, language, found, was, from, to, sentences, now)
  deal(pairings, language, work_list.revised(pairings, language, fated, now), fated)
}

spec fn keeps_the_rest(fates: [Size?], from: Int, to: Int, added: Int) -> Bool {
  every at, fate in fates {
    if at < from {
      fate == at
    } else if at >= to {
      fate is some(now) and now == from + added + at - to
    }
  }
}

// Where each old sentence is after the edit, or none if it was reworded or deleted.
fn fates(was: [Text], from: Size, to: Size, sentences: [Text]) -> List<Size?> {
  // A sentence that's still there reads the same, and keeps its order.
  claim from <= to <= was.size
    and is_matching(worded(was), worded(was[..from] + sentences + was[to..]), result)

  // Each one that the edit didn't name is still there.
  claim keeps_the_rest(result, from, to, sentences.size)

  // So is one that it did name, if the new text has its wording in a place that keeps the order.
  claim is_complete(worded(was), worded(was[..from] + sentences + was[to..]), result)

  inside = matching.successors(wordings(was[from..to]), wordings(sentences))
  List.filled_by(was.size, at => if at < from {
    at
  } else if at < to {
    from + try inside[at - from]
  } else {
    from + sentences.size + at - to
  })
}

// The new sentences that stand in for an old one.
data Place { start: Size, end: Size }

// Returns a place for each old sentence, and one more that starts at the end of the text. Reworded
// sentences are replaced one for one, and the last of them takes any that are left over.
fn places_for(fates: [Size?], new_size: Size) -> List<Place> {
  proved require is_rising(fates) and is_within(fates, new_size)
  claim result.size == fates.size + 1 and are_places(result, fates, new_size)

  var found = List<Place>(), next: Size = 0
  for at in 0..fates.size + 1 {
    // The places so far are right.
    invariant found.size <= at and are_places(found, fates, new_size)

    // Sentences that have gone wait for their places until the next one that's still there.
    invariant every k in found.size..at { k < fates.size and fates[k] is none }

    // All that's been handed out is before `next`, and every sentence that's still to come isn't.
    invariant every place in found { place.end <= next }
    invariant at > fates.size or next <= new_size
    invariant every k in at..fates.size {
      if fates[k] is some(later) { next <= later }
    }

    start = if at == fates.size { new_size } else { fates[at] else continue }
    while found.size < at {
      invariant found.size <= at and next <= start and are_places(found, fates, new_size)

      // Only sentences that have gone are still waiting.
      invariant every k in found.size..at { fates[k] is none }

      end = if found.size + 1 == at { start } else { min(next + 1, start) }
      found.push(Place { start: next, end })
      next = end
    }

    next = start + 1
    found.push(Place { start, end: next })
  }

  found
}

// Hands out the new text to the old pairings.
fn deal(pairings: [Pairing], language: Language, now: [Sentence], fates: [Size?]) -> List<Piece> {
  proved require is_matching(worded(paired_text(pairings, language)), worded(texts_of(now)), fates)
  claim draft_sentences(result, language) == now
  claim draft_text(result, language.other()) == paired_text(pairings, language.other())
  claim confirmed_in(result) == confirmed_survivors(pairings, language, fates, texts_of(now))
  claim work_list.are_told(pairings, language, fates, draft_sentences(result, language.other()))
  claim is_loose_only_at_changes(result, language, fates, now.size)
  claim every point in 0..now.size + 1 {
    is_seamless(fates, now.size, point) or is_loose_at(result, language, point)
  }

  places = places_for(fates, now.size)
  var pieces = List<Piece>(), seen = 0, dealt = 0
  for at, pairing in pairings {
    invariant 0 <= dealt <= now.size and draft_sentences(pieces, language) == now[..dealt]
    invariant draft_text(pieces, language.other()) == paired_text(pairings[..at], language.other())
    invariant seen == paired_sentences(pairings[..at], language).size
      and lies_before(places, seen, dealt)
    invariant confirmed_in(pieces)
      == confirmed_survivors(pairings[..at], language, fates, texts_of(now))
    invariant work_list.are_told(
      pairings[..at],
      language,
      fates,
      draft_sentences(pieces, language.other()),
    )
    invariant is_loose_only_at_changes(pieces, language, fates, now.size)
    invariant ends_at(fates, seen, dealt) or is_loose_at(pieces, language, dealt)
    invariant every point in 0..dealt {
      is_seamless(fates, now.size, point) or is_loose_at(pieces, language, point)
    }

    count = pairing.side(language).size
    own_fates = fates[seen..seen + count]
    start = if count == 0 { dealt } else { places[seen].start }
    var end = if count == 0 { dealt } else { places[seen + count - 1].end }
    seen += count

    // An inserted sentence could go on either side of a confirmed pairing that's all in the other
    // language. It goes to the first sentence that's waiting for a translation.
    if not pairing.is_confirmed {
      end = max(end, min(start + pairing.side(language.other()).size, places[seen].start))
    }

    proof find_change(places, fates, now.size, seen - count, 0, dealt, start)
    if start != dealt { pieces.push(loose(language, now[dealt..start], [])) }
    prove draft_sentences(pieces, language) == now[..start]
    prove is_loose_only_at_changes(pieces, language, fates, now.size)
    proof find_change(places, fates, now.size, seen - count, count, start, end)
    piece = with_side(pairing, language, now[start..end], own_fates)
    prove if pairing.is_confirmed {
      if survivor(pairing, language, seen - count, fates, texts_of(now)) is some(kept) {
        piece == :kept(kept)
      } else {
        piece is :loose(_, _)
      }
    }

    prove if piece is :kept(_) and count > 0 and ends_at(fates, seen - count, start) {
      meet_at(fates, now.size, seen - count, start)
    }

    prove if piece is :kept(_) and count == 2 { meet_at(fates, now.size, seen - 1, start + 1) }
    pieces.push(piece)
    dealt = end
  }

  proof find_change(places, fates, now.size, seen, 0, dealt, now.size)
  if dealt < now.size { pieces.push(loose(language, now[dealt..], [])) }
  pieces
}

fn with_side(pairing: Pairing, language: Language, sentences: [Sentence], fates: [Size?]) -> Piece {
  claim result.side(language) == sentences
  claim texts_of(result.side(language.other())) == texts_of(pairing.side(language.other()))
  claim work_list.is_told(pairing, language, fates, result.side(language.other()))

  is_unedited = fates.all(fate => fate is not none)
  if not is_unedited or sentences.size != pairing.side(language).size {
    return loose(language, sentences, work_list.told(pairing, language, fates))
  }

  match language {
    :en => :kept(Pairing { ..pairing, english: sentences })
    :fr => :kept(Pairing { ..pairing, french: sentences })
  }
}

fn loose(language: Language, own: [Sentence], other: [Sentence]) -> Piece {
  if language is :en { :loose(own, other) } else { :loose(other, own) }
}

fn wordings(sentences: [Text]) -> List<Text> {
  claim result == worded(sentences)

  sentences.map(sentence => wording(sentence))
}

// A proof can't suppose that `wording` returns inside a `map`, but it can read an optional result.
fn known_wording(sentence: Str) -> Text? { wording(sentence) }

spec fn worded(sentences: [Text]) -> List<Text> {
  sentences.map(sentence => known_wording(sentence) else sentence)
}
