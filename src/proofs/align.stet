// Why `cheapest` is cheapest: each cell of the grid equals `least`, and no arrangement beats that.
part of align

spec fn weight_at(weights: Weights, end: Int, count: Int) -> Weight {
  if count == 1 { weights.one.get(end) else 0 } else { weights.two.get(end) else 0 }
}

spec fn weighs(weights: Weights, language: Language, lengths: [Length]) -> Bool {
  weights.one.size == lengths.size + 1
    and weights.two.size == lengths.size + 1
    and (every end in 0..weights.one.size {
      weights.one[end] == side_weight(language, lengths, end, 1)
    })
    and (every end in 0..weights.two.size {
      weights.two[end] == side_weight(language, lengths, end, 2)
    })
}

spec fn weighed_cost(en: Weights, fr: Weights, shape: Shape, i: Int, j: Int) -> Int {
  if shape.english == 0 or shape.french == 0 { return shape.penalty }
  shape.penalty + mismatch(weight_at(en, i, shape.english), weight_at(fr, j, shape.french))
}

// The least cost of pairing the first i English sentences with the first j French ones.
spec fn least(en: Weights, fr: Weights, i: Int, j: Int) -> Int {
  decreases (max(i, 0), max(j, 0), 1)

  if i <= 0 { return j * Shape.french_only.penalty }
  above = least_from_above(en, fr, i, j)
  if j <= 0 {
    above
  } else {
    min(above, least(en, fr, i, j - 1) + Shape.french_only.penalty)
  }
}

// The same, among the arrangements whose last pairing has an English side.
spec fn least_from_above(en: Weights, fr: Weights, i: Int, j: Int) -> Int {
  decreases (max(i, 0), max(j, 0), 0)

  if i <= 0 { return 0 }
  var best = least(en, fr, i - 1, j) + Shape.english_only.penalty
  if j >= 1 {
    best = min(best, least(en, fr, i - 1, j - 1) + weighed_cost(en, fr, :one_to_one, i, j))
  }

  if j >= 2 {
    best = min(best, least(en, fr, i - 1, j - 2) + weighed_cost(en, fr, :one_to_two, i, j))
  }

  if i < 2 { return best }
  if j >= 1 {
    best = min(best, least(en, fr, i - 2, j - 1) + weighed_cost(en, fr, :two_to_one, i, j))
  }

  if j >= 2 {
    best = min(best, least(en, fr, i - 2, j - 2) + weighed_cost(en, fr, :two_to_two, i, j))
  }

  best
}

spec fn is_row(en: Weights, fr: Weights, row: [Total], i: Int) -> Bool {
  every j in 0..row.size { row[j] == least(en, fr, i, j) }
}

// What `relax` leaves in column j.
spec fn relaxed(
  was: Int,
  shape: Shape,
  from: [Total],
  english: Weight,
  french: [Weight],
  j: Int,
) -> Int {
  if j < shape.french or j >= from.size or j >= french.size { return was }
  min(was, from[j - shape.french] + shape.penalty + mismatch(english, french[j]))
}

proof fn no_step_is_cheaper(en: Weights, fr: Weights, shape: Shape, i: Int, j: Int) {
  require i >= shape.english, j >= shape.french
  claim least(en, fr, i, j)
    <= least(en, fr, i - shape.english, j - shape.french) + weighed_cost(en, fr, shape, i, j)
}

proof fn nothing_is_cheaper(
  english: [Length],
  french: [Length],
  en: Weights,
  fr: Weights,
  shapes: [Shape],
  i: Int,
  j: Int,
) {
  require weighs(en, :en, english), weighs(fr, :fr, french)
  require i >= 0, j >= 0, covers(shapes, english.size - i, french.size - j)
  claim least(en, fr, english.size, french.size)
    <= least(en, fr, i, j) + total_cost(english, french, shapes, i, j)

  if shapes.first() is some(first) {
    no_step_is_cheaper(en, fr, first, i + first.english, j + first.french)
    nothing_is_cheaper(english, french, en, fr, shapes[1..], i + first.english, j + first.french)
  }
}
