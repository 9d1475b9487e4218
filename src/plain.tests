// A slow and obvious aligner, for the tests to compare with.
import ./cost { Length }

// The cost of a pairing, written out again without the code's tables.
pub fn plain_cost(english: [Length], french: [Length]) -> Int {
  if english.is_empty() or french.is_empty() { return 45_000 }
  difference = (english.sum() * 3960).isqrt() - (french.sum() * 3600).isqrt()
  [0, 23_000, 44_000][english.size + french.size - 2] + difference * difference
}

// The textbook search, which keeps its whole grid.
pub fn plain_least(english: [Length], french: [Length]) -> Int {
  var least = List.filled(english.size + 1, List.filled(french.size + 1, Int.max_value()))
  least[0][0] = 0
  for i in 0..=english.size {
    for j in 0..=french.size {
      for (a, b) in [(0, 1), (1, 0), (1, 1), (1, 2), (2, 1), (2, 2)] {
        if a > i or b > j { continue }
        total = least[i - a][j - b] + plain_cost(english[i - a..i], french[j - b..j])
        least[i][j] = min(least[i][j], total)
      }
    }
  }

  least[english.size][french.size]
}
