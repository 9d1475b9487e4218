// Finds the lowest-cost way to pair two runs of sentences, given their lengths.
//
// The search is exact, so its time grows with the product of the two runs' sizes.
import ./cost { Language, Length, Shape, Weight, mismatch, weight }

part proofs/align

// Whether `shapes`, laid end to end, use exactly this many sentences of each language.
pub spec fn covers(shapes: [Shape], english: Int, french: Int) -> Bool {
  shapes.sum(shape => shape.english) == english and shapes.sum(shape => shape.french) == french
}

// The weight of the one or two sentences that come before `end`.
pub spec fn side_weight(language: Language, lengths: [Length], end: Int, count: Int) -> Weight {
  if end < count or end > lengths.size { return 0 }
  if count == 1 { return weight(language, lengths[end - 1]) }
  if count == 2 { weight(language, lengths[end - 2], lengths[end - 1]) } else { 0 }
}

// The cost of one pairing that ends after `i` English sentences and `j` French ones.
pub spec fn step_cost(english: [Length], french: [Length], shape: Shape, i: Int, j: Int) -> Int {
  if shape.english == 0 or shape.french == 0 { return shape.penalty }
  shape.penalty + mismatch(
    side_weight(:en, english, i, shape.english),
    side_weight(:fr, french, j, shape.french),
  )
}

// The cost of an arrangement that starts there.
pub spec fn total_cost(
  english: [Length],
  french: [Length],
  shapes: [Shape],
  i: Int,
  j: Int,
) -> Int {
  first = shapes.first() else return 0
  step_cost(english, french, first, i + first.english, j + first.french)
    + total_cost(english, french, shapes[1..], i + first.english, j + first.french)
}

pub fn cheapest(english: [Length], french: [Length]) -> List<Shape> {
  // Every sentence is used once, in order.
  claim covers(result, english.size, french.size)

  // No arrangement of these sentences costs less.
  claim every other: List<Shape> {
    if covers(other, english.size, french.size) {
      total_cost(english, french, result, 0, 0) <= total_cost(english, french, other, 0, 0)
    }
  }

  var grid = Grid.new(english, french)
  grid.fill(0, english.size, french.size, spacing: english.size.isqrt() + 3)

  var backward = List<Shape>(), i: Size = english.size, j: Size = french.size
  while i > 0 or j > 0 {
    invariant covers(backward.reversed(), english.size - i, french.size - j)
    invariant least(grid.english, grid.french, i, j)
        + total_cost(english, french, backward.reversed(), i, j)
      == least(grid.english, grid.french, english.size, french.size)

    shape = grid.last_shape(i, j)
    spec later = backward.reversed()
    backward.push(shape)
    prove backward.reversed() == [shape] + later
    i -= shape.english
    j -= shape.french
  }

  prove every other: List<Shape> {
    if covers(other, english.size, french.size) {
      least(grid.english, grid.french, english.size, french.size)
        <= total_cost(english, french, other, 0, 0)
    }
  } by {
    nothing_is_cheaper(english, french, grid.english, grid.french, other, 0, 0)
  }

  backward.reversed()
}

// For each point in a text, the weights of the sentence and of the two sentences that end there.
data Weights { one: List<Weight>, two: List<Weight> }

fn Weights.new(language: Language, lengths: [Length]) -> Weights {
  claim weighs(result, language, lengths)

  Weights {
    one: List.filled_by(lengths.size + 1, end => if end < 1 {
      0
    } else {
      weight(language, lengths[end - 1])
    }),
    two: List.filled_by(lengths.size + 1, end => if end < 2 {
      0
    } else {
      weight(language, lengths[end - 2], lengths[end - 1])
    }),
  }
}

// rows[i][j] is the least cost of pairing the first i English sentences with the first j French
// ones. The whole grid could take gigabytes, so most rows are emptied once they've been used, and
// worked out again from the nearest two that were kept.
type Grid { english: Weights, french: Weights, rows: List<List<Total>> }
  claim every i in 0..@rows.size { is_row(@english, @french, @rows[i], i) }

type Total = Int where 0 <= it <= 1 << 61

fn Grid.new(english: [Length], french: [Length]) -> Grid {
  Grid {
    english: Weights.new(:en, english),
    french: Weights.new(:fr, french),
    rows: List.filled(english.size + 1, List<Total>()),
  }
}

// Works out rows `first` to `last`, as far as `column`. It keeps two rows in every `spacing`, and
// the last three.
fn Grid.fill(edit self, first: Size, last: Size, column: Size, spacing: Int) {
  claim @english == old @english and @french == old @french

  for i in first..last + 1 {
    @rows[i] = @row(i, column)
    if i >= first + 3 and (i - 3) % spacing >= 2 { @rows[i - 3] = [] }
  }
}

fn Grid.row(self, i: Size, column: Size) -> List<Total> {
  claim is_row(@english, @french, result, i)

  if i == 0 {
    return List.filled_by(column + 1, j => j * Shape.french_only.penalty)
  }

  above = @rows[i - 1]
  var row: List<Total> = List.filled_by(column + 1, j => above[j] + Shape.english_only.penalty)
  relax(edit row, :one_to_one, above, @english.one[i], @french.one)
  relax(edit row, :one_to_two, above, @english.one[i], @french.two)
  if i >= 2 {
    relax(edit row, :two_to_one, @rows[i - 2], @english.two[i], @french.one)
    relax(edit row, :two_to_two, @rows[i - 2], @english.two[i], @french.two)
  }

  for j in 1..row.size {
    invariant every k in 0..j { row[k] == least(@english, @french, i, k) }
    invariant every k in j..row.size { row[k] == least_from_above(@english, @french, i, k) }

    row[j] = min(row[j], row[j - 1] + Shape.french_only.penalty)
  }

  row
}

// Lowers each cost in `row` that a last pairing of this shape improves. `from` is the row in which
// that pairing starts.
simd fn relax(edit row: [Total], shape: Shape, from: [Total], english: Weight, french: [Weight]) {
  require from.size >= row.size, french.size >= row.size
  claim every j in 0..row.size {
    row[j] == relaxed((old row)[j], shape, from, english, french, j)
  }

  (width, penalty) = (shape.french, shape.penalty)
  for j in width..row.size {
    row[j] = min(row[j], from[j - width] + penalty + mismatch(english, french[j]))
  }
}

// The last pairing of a cheapest arrangement that ends at (i, j). Later rows aren't needed again.
fn Grid.last_shape(edit self, i: Size, j: Size) -> Shape {
  claim @english == old @english and @french == old @french
  claim result.english <= i and result.french <= j
  claim least(@english, @french, i, j)
    == least(@english, @french, i - result.english, j - result.french)
      + weighed_cost(@english, @french, result, i, j)

  @rows.truncate(i + 1)
  if i >= 2 and (@rows[i - 1].is_empty() or @rows[i - 2].is_empty()) {
    var first: Size = i - 1
    while @rows[first - 1].is_empty() or @rows[first - 2].is_empty() { first -= 1 }
    @fill(first, i, j, spacing: 1)
  }

  for shape in Shape.all {
    if shape.english > i or shape.french > j { continue }
    if @rows[i - shape.english][j - shape.french] + @cost(shape, i, j) == @rows[i][j] {
      return shape
    }
  }

  panic("every cell's cost comes from one of the shapes")
}

fn Grid.cost(self, shape: Shape, i: Size, j: Size) -> Int {
  claim result == weighed_cost(@english, @french, shape, i, j)

  if shape.english == 0 or shape.french == 0 { return shape.penalty }
  shape.penalty + mismatch(@english.at(i, shape.english), @french.at(j, shape.french))
}

fn Weights.at(self, end: Size, count: Size) -> Weight {
  if count == 1 { @one[end] } else { @two[end] }
}
