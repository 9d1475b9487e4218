// Chooses among sentences that read the same. A diff may match any of them, but the likeliest is
// the one that lets the most other sentences have been reworded where they stand.

// A larger search is skipped, and the diff's choice stands. This one takes 32 MB.
const max_cells = 2000 * 2000

// Improves a longest common subsequence, which is given as positions in both lists. The result is
// as long.
pub fn choose(before: [Text], after: [Text], common: [(Size, Size)]) -> List<(Size, Size)> {
  var chosen = List<(Size, Size)>(), i: Size = 0, j: Size = 0, first: Size = 0
  for at, is_sure in sure_matches(before, after, common) {
    if not is_sure { continue }
    (from, to) = common.get(at) else (before.size, after.size)
    if at > first and i128(from - i) * (to - j) <= max_cells {
      for (a, b) in likeliest(before[i..from], after[j..to]) { chosen.push((i + a, j + b)) }
    } else {
      chosen.extend(common[first..at])
    }

    if at == common.size { break }
    chosen.push((from, to))
    (i, j, first) = (from + 1, to + 1, at + 1)
  }

  chosen
}

// A match is sure if its sentence occurs once in each text, or if it's right next to a sure match
// or to an end of both texts. The last item stands for their far end.
fn sure_matches(before: [Text], after: [Text], common: [(Size, Size)]) -> List<Bool> {
  var uses = Map<Text, Int>()
  for sentence in before + after { uses.increment(sentence) }

  points = common + [(before.size, after.size)]
  var sure = common.map(((from, _)) => uses.get(before[from]) == 2) + [true]
  if points[0] == (0, 0) { sure[0] = true }
  joins_next =
    List.filled_by(common.size, at => points[at + 1] == (points[at].0 + 1, points[at].1 + 1))
  for at in 0..common.size {
    if sure[at] and joins_next[at] { sure[at + 1] = true }
  }

  for at in reverse 0..common.size {
    if sure[at + 1] and joins_next[at] { sure[at] = true }
  }

  sure
}

// Matches as many sentences as it can, and then rewords as many as it can one for one.
fn likeliest(before: [Text], after: [Text]) -> List<(Size, Size)> {
  match_score = before.size + 1  // That's more than all the rewordings together.

  // best[i][j] is the highest score for `before[i..]` and `after[j..]`.
  var best = List.filled(before.size + 1, List.filled(after.size + 1, 0))
  for i in reverse 0..before.size {
    for j in reverse 0..after.size {
      paired = best[i + 1][j + 1] + if before[i] == after[j] { match_score } else { 1 }
      best[i][j] = max(paired, max(best[i + 1][j], best[i][j + 1]))
    }
  }

  var matches = List<(Size, Size)>(), i: Size = 0, j: Size = 0
  while i < before.size and j < after.size {
    is_match = before[i] == after[j]
    if is_match or best[i][j] == best[i + 1][j + 1] + 1 {
      if is_match { matches.push((i, j)) }
      (i, j) = (i + 1, j + 1)
    } else if best[i][j] == best[i + 1][j] {
      i += 1
    } else {
      j += 1
    }
  }

  matches
}
