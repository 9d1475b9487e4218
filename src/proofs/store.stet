// Why counts find the right place in the book, and a change to a window is that change to the book.
part of store

proof fn tallies_grow(book: [Pairing], measure: Measure) {
  claim every at, pairing in book {
    tally(book[..at + 1], measure) == tally(book[..at], measure) + counts.share(pairing, measure)
  }

  claim every end in 0..book.size + 1 {
    every at in 0..end + 1 { tally(book[..at], measure) <= tally(book[..end], measure) }
  }
}
