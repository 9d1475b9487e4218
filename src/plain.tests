// A slow and obvious aligner and diff, for the tests to compare with.
import ./cost { Length }

// The cost of a pairing, written out again without the code's tables.
pub fn plain_cost(english: [Length], french: [Length]) -> Int {
  if english.is_empty() or french.is_empty() { return 45_000 }
  difference = (english.sum() * 3960).isqrt() - (french.sum() * 3600).isqrt()
  [0, 23_000, 44_000][english.size + french.size - 2] + difference * difference
}

// The textbook search, which keeps its whole grid.
pub fn plain_least(english: [Length], french: [Length]) -> Int {
  var least = List.filled(english.size + 1, List.filled(french.size + 1, Int.max_value()))
  least[0][0] = 0
  for i in 0..=english.size {
    for j in 0..=french.size {
      for (a, b) in [(0, 1), (1, 0), (1, 1), (1, 2), (2, 1), (2, 2)] {
        if a > i or b > j { continue }
        total = least[i - a][j - b] + plain_cost(english[i - a..i], french[j - b..j])
        least[i][j] = min(least[i][j], total)
      }
    }
  }

  least[english.size][french.size]
}

// For each i and j, the most items that `before[i..]` and `after[j..]` have in common, in order.
pub fn plain_common(before: [Text], after: [Text]) -> List<List<Int>> {
  var most = List.filled(before.size + 1, List.filled(after.size + 1, 0))
  for i in reverse 0..before.size {
    for j in reverse 0..after.size {
      skipping = max(most[i + 1][j], most[i][j + 1])
      most[i][j] = max(skipping, most[i + 1][j + 1] + Int(before[i] == after[j]))
    }
  }

  most
}

// Every way to match that many items, as their positions in the two lists.
pub fn plain_matchings(before: [Text], after: [Text]) -> List<List<(Int, Int)>> {
  most = plain_common(before, after)
  var matchings: List<List<(Int, Int)>> = [[]]
  for left in reverse 0..most[0][0] {
    var longer = List<List<(Int, Int)>>()
    for matching in matchings {
      (last_i, last_j) = matching.last() else (-1, -1)
      for i in last_i + 1..before.size - left {
        for j in last_j + 1..after.size - left {
          if most[i + 1][j + 1] == left and before[i] == after[j] {
            longer.push(matching + [(i, j)])
          }
        }
      }
    }

    matchings = longer
  }

  matchings
}
