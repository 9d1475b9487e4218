// Why the tree acts as a plain list of pairings.
part of tree

// Whether these links lead to just these pairings, and count them rightly.
spec fn Shelf.hold(self, links: [Link], pairings: [Pairing]) -> Bool {
  @below_all(links) == pairings and @are_counted(links)
}

spec fn size_below(links: [Link]) -> Int { links.sum(link => link.counts.pairings) }

proof fn sizes_add_up(shelf: Shelf, links: [Link]) {
  require shelf.are_counted(links)
  claim shelf.below_all(links).size == size_below(links)
}

proof fn cut_links(shelf: Shelf, links: [Link], first: Int, end: Int) {
  require shelf.are_counted(links), 0 <= first <= end <= links.size

  spec left = shelf.below_all(links[..first])
  spec middle = shelf.below_all(links[first..end])
  claim shelf.below_all(links) == left + middle + shelf.below_all(links[end..])
  claim shelf.below_all(links).size == size_below(links)
  claim left.size == size_below(links[..first])
    and left.size + middle.size == size_below(links[..end])

  prove links == links[..first] + links[first..end] + links[end..]
  sizes_add_up(shelf, links)
  sizes_add_up(shelf, links[..first])
  sizes_add_up(shelf, links[first..end])
}

proof fn splice_inside(
  left: [Pairing],
  middle: [Pairing],
  right: [Pairing],
  from: Int,
  to: Int,
  added: [Pairing],
) {
  require left.size <= from <= to <= left.size + middle.size

  spec whole = left + middle + right
  claim whole[..from] + added + whole[to..]
    == left + (middle[..from - left.size] + added + middle[to - left.size..]) + right
}
