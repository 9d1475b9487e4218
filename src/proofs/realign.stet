// Why settling one stretch after another settles every stretch.
part of realign

// Both lists are empty, or end with a confirmed pairing.
spec fn is_closed(draft: [Piece], pairings: [Pairing]) -> Bool {
  (draft.size == 0 and pairings.size == 0)
    or (draft.last() is some(piece)
      and is_fence(piece)
      and pairings.last() is some(last)
      and last.is_confirmed)
}

proof fn split_at<T: Exact>(a: [T], fence: T, b: [T], f: fn(T) -> Bool) {
  require f(fence)
  claim identical((a + [fence] + b).split_where(f), a.split_where(f) + b.split_where(f))
  decreases a.size

  if a.find_where(f) is some(at) { split_at(a[at + 1..], fence, b, f) }
}

proof fn add_fence(draft: [Piece], pairings: [Pairing], fence: Pairing) {
  require is_realigned(draft, pairings), fence.is_confirmed
  claim is_realigned(draft + [Piece.kept(fence)], pairings + [fence])

  split_at(draft, Piece.kept(fence), [], piece => is_fence(piece))
  split_at(pairings, fence, [], pairing => pairing.is_confirmed)
}

proof fn add_stretch(draft: [Piece], pairings: [Pairing], stretch: [Piece], settled: [Pairing]) {
  require is_realigned(draft, pairings), is_closed(draft, pairings), is_settled(stretch, settled)
  require not stretch.any(piece => is_fence(piece)),
    not settled.any(pairing => pairing.is_confirmed)
  claim is_realigned(draft + stretch, pairings + settled)

  prove draft_stretches(stretch) == [stretch] and stretches(settled) == [settled]

  if draft.last() is some(fence) and pairings.last() is some(last) {
    (given, made) = (draft[..draft.size - 1], pairings[..pairings.size - 1])
    split_at(given, fence, [], piece => is_fence(piece))
    split_at(given, fence, stretch, piece => is_fence(piece))
    split_at(made, last, [], pairing => pairing.is_confirmed)
    split_at(made, last, settled, pairing => pairing.is_confirmed)
  }
}
