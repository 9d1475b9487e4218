import random
import ./plain { plain_cost, plain_least }

test cheapest {
  [], []                  => []
  [30, 40], []            => [:english_only, :english_only]
  [], [30]                => [:french_only]
  [30, 90], [35, 95]      => [:one_to_one, :one_to_one]
  [50, 60, 20], [120, 22] => [:two_to_one, :one_to_one]
  [20, 100], [22, 50, 60] => [:one_to_one, :one_to_two]
  [20, 200], [220, 22]    => [:two_to_two]
  [20, 300, 40], [22, 44] => [:one_to_one, :english_only, :one_to_one]
}

test "the arrangement costs what the textbook search finds" (seed: u32, rows: u8, columns: u8) {
  var rng = random.new(seed)
  longest = [2, 40, 300][rng.below(3)]  // The smallest makes many ties.
  english: List<Length> = List.filled_by(rows % 50, _ => 1 + rng.below(longest))
  french: List<Length> = List.filled_by(columns % 50, _ => 1 + rng.below(longest))

  var total = 0, i = 0, j = 0
  for shape in cheapest(english, french) {
    total += plain_cost(english[i..i + shape.english], french[j..j + shape.french])
    i += shape.english
    j += shape.french
  }

  expect (i, j, total) == (english.size, french.size, plain_least(english, french))
}
