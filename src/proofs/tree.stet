// Why the tree acts as a plain list of pairings.
part of tree

// Whether these links lead to just these pairings, and count them rightly.
spec fn Shelf.hold(self, links: [Link], pairings: [Pairing]) -> Bool {
  @below_all(links) == pairings and @are_counted(links)
}

spec fn size_below(links: [Link]) -> Int { links.sum(link => link.counts.pairings) }

proof fn sizes_add_up(shelf: Shelf, links: [Link]) {
  require shelf.are_counted(links)
  claim shelf.below_all(links).size == size_below(links)
}

proof fn cut_links(shelf: Shelf, links: [Link], first: Int, end: Int) {
  require shelf.are_counted(links), 0 <= first <= end <= links.size

  spec left = shelf.below_all(links[..first])
  spec middle = shelf.below_all(links[first..end])
  claim shelf.below_all(links) == left + middle + shelf.below_all(links[end..])
  claim shelf.below_all(links).size == size_below(links)
  claim left.size == size_below(links[..first])
    and left.size + middle.size == size_below(links[..end])

  sizes_add_up(shelf, links)
}

proof fn splice_inside(
  left: [Pairing],
  middle: [Pairing],
  right: [Pairing],
  from: Int,
  to: Int,
  added: [Pairing],
) {
  require left.size <= from <= to <= left.size + middle.size

  spec whole = left + middle + right
  claim whole[..from] + added + whole[to..]
    == left + (middle[..from - left.size] + added + middle[to - left.size..]) + right
}

// Whether `run` comes next in the book, after the pairings that `before` counts.
spec fn starts_at(book: [Pairing], before: Counts, run: [Pairing]) -> Bool {
  at = before.pairings
  at + run.size <= book.size and book[at..at + run.size] == run and before.are_of(book[..at])
}

spec fn is_step(
  book: [Pairing],
  before: Counts,
  counts: Counts,
  run: [Pairing],
  rest: [Pairing],
  measure: Measure,
  from: Int,
  to: Int,
) -> Bool {
  (at, end) = (before.pairings, before.pairings + run.size)
  starts_at(book, before, run)
    and end + rest.size <= book.size
    and book[end..end + rest.size] == rest
    and (every each: Measure {
      tally(book[..end], each) == before.get(each) + counts.get(each)
    })
    and (max(before.get(measure), from) < min(before.get(measure) + counts.get(measure), to)
      or holder_indexes(book, end, measure, from, to)
        == holder_indexes(book, at, measure, from, to))
}

proof fn step_over(
  book: [Pairing],
  before: Counts,
  counts: Counts,
  run: [Pairing],
  rest: [Pairing],
  measure: Measure,
  from: Int,
  to: Int,
) {
  require starts_at(book, before, run + rest), counts.are_of(run)
  claim is_step(book, before, counts, run, rest, measure, from, to)

  (at, end) = (before.pairings, before.pairings + run.size)
  skip(book, at, end, measure, from, to)
}

// No pairing in a run holds any of the items, if the run as a whole doesn't.
proof fn skip(book: [Pairing], first: Int, end: Int, measure: Measure, from: Int, to: Int) {
  require 0 <= first <= end <= book.size
  claim max(tally(book[..first], measure), from) < min(tally(book[..end], measure), to)
    or holder_indexes(book, end, measure, from, to)
      == holder_indexes(book, first, measure, from, to)
  decreases end

  if first < end { skip(book, first, end - 1, measure, from, to) }
}

proof fn each_pairing_holds_itself(book: [Pairing], end: Int, from: Int, to: Int) {
  require 0 <= end <= book.size, 0 <= from <= to
  claim holder_indexes(book, end, :pairings, from, to) == range_list(from, max(from, min(to, end)))
  decreases end

  if end > 0 { each_pairing_holds_itself(book, end - 1, from, to) }
}

pub proof fn lists_a_slice(found: [Placed], book: [Pairing], from: Int, to: Int) {
  require 0 <= from <= to <= book.size, lists(found, book, book.size, :pairings, from, to)
  claim found.map(placed => placed.pairing) == book[from..to]

  each_pairing_holds_itself(book, book.size, from, to)
}
