// Why `deal` keeps just the pairings whose sentences survive, and loosens only where text changed.
part of revision

spec fn is_within(fates: [Size?], new_size: Int) -> Bool {
  every fate in fates {
    if fate is some(at) { at < new_size }
  }
}

// The places are in order, and a sentence that's still there is its own place.
spec fn are_places(places: [Place], fates: [Size?], new_size: Int) -> Bool {
  (every k in 0..places.size {
    every i in 0..k { places[i].end <= places[k].start }
  })
    and every at, place in places {
      if at >= fates.size {
        place.start == new_size and place.end == new_size + 1
      } else if fates[at] is some(start) {
        place.start == start and place.end == start + 1
      } else {
        place.start <= place.end
      }
    }
}

// Whether a point in the new text is between old sentence `at` and the one before it.
spec fn lies_before(places: [Place], at: Int, point: Int) -> Bool {
  0 <= at < places.size
    and 0 <= point <= places[at].start
    and (at == 0 or places[at - 1].end <= point)
}

proof fn find_change(
  places: [Place],
  fates: [Size?],
  new_size: Int,
  first: Int,
  count: Int,
  start: Int,
  end: Int,
) {
  require places.size == fates.size + 1, are_places(places, fates, new_size), 0 <= count <= 2
  require lies_before(places, first, start), lies_before(places, first + count, end), start <= end
  claim borders_a_change(fates, new_size, start, end)
    or (end - start == count and every at in first..first + count { fates[at] is not none })
}

proof fn survivors_read_the_same(
  pairings: [Pairing],
  language: Language,
  fates: [Size?],
  was: [Text],
  now: [Text],
) {
  require is_matching(worded(was), worded(now), fates),
    paired_text(pairings, language).is_prefix_of(was)
  claim were_confirmed(pairings, confirmed_survivors(pairings, language, fates, now), language)

  if pairings.last() is some(last) {
    earlier = pairings[..pairings.size - 1]
    first = paired_sentences(earlier, language).size
    prove paired_sentences(pairings, language)
      == paired_sentences(earlier, language) + last.side(language)
    survivors_read_the_same(earlier, language, fates, was, now)
    prove texts_of(last.side(language)) == was[first..first + last.side(language).size]
  }
}

proof fn the_rest_survive(
  pairings: [Pairing],
  language: Language,
  fates: [Size?],
  was: [Text],
  from: Int,
  to: Int,
  sentences: [Text],
  now: [Text],
) {
  require 0 <= from <= to <= was.size,
    fates.size == was.size,
    keeps_the_rest(fates, from, to, sentences.size)
  require paired_text(pairings, language).is_prefix_of(was)

  require now.size <= Size.max_items(), now == was[..from] + sentences + was[to..]
  claim spares_the_rest(
    pairings,
    confirmed_survivors(pairings, language, fates, now),
    language,
    from,
    to,
  )

  if pairings.last() is some(last) {
    earlier = pairings[..pairings.size - 1]
    the_rest_survive(earlier, language, fates, was, from, to, sentences, now)
  }
}
