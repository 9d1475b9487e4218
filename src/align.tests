import random

test cheapest {
  [], []                  => []
  [30, 40], []            => [:english_only, :english_only]
  [], [30]                => [:french_only]
  [30, 90], [35, 95]      => [:one_to_one, :one_to_one]
  [50, 60, 20], [120, 22] => [:two_to_one, :one_to_one]
  [20, 100], [22, 50, 60] => [:one_to_one, :one_to_two]
  [20, 200], [220, 22]    => [:two_to_two]
  [20, 300, 40], [22, 44] => [:one_to_one, :english_only, :one_to_one]
}

// The cost of a pairing, written out again without the code's tables.
fn plain_cost(english: [Length], french: [Length]) -> Int {
  if english.is_empty() or french.is_empty() { return 45_000 }
  difference = (english.sum() * 3960).isqrt() - (french.sum() * 3600).isqrt()
  [0, 23_000, 44_000][english.size + french.size - 2] + difference * difference
}

// The textbook search, which keeps its whole grid.
fn plain_least(english: [Length], french: [Length]) -> Int {
  var least = List.filled(english.size + 1, List.filled(french.size + 1, Int.max_value()))
  least[0][0] = 0
  for i in 0..=english.size {
    for j in 0..=french.size {
      for (a, b) in [(0, 1), (1, 0), (1, 1), (1, 2), (2, 1), (2, 2)] {
        if a > i or b > j { continue }
        total = least[i - a][j - b] + plain_cost(english[i - a..i], french[j - b..j])
        least[i][j] = min(least[i][j], total)
      }
    }
  }

  least[english.size][french.size]
}

test "the arrangement costs what the textbook search finds" (seed: u32, rows: u8, columns: u8) {
  var rng = random.new(seed)
  longest = [2, 40, 300][rng.below(3)]  // The smallest makes many ties.
  english: List<Length> = List.filled_by(rows % 50, _ => 1 + rng.below(longest))
  french: List<Length> = List.filled_by(columns % 50, _ => 1 + rng.below(longest))

  var total = 0, i = 0, j = 0
  for shape in cheapest(english, french) {
    total += plain_cost(english[i..i + shape.english], french[j..j + shape.french])
    i += shape.english
    j += shape.french
  }

  expect (i, j, total) == (english.size, french.size, plain_least(english, french))
}
