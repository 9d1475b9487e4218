// One B+ tree of all the pairings, in document order.
//
// It has no keys. Each link counts what's below it, so one descent finds the nth English sentence,
// the nth French one, or the nth confirmed or doubtful pairing, and an edit renumbers nothing.
import bytes { Bytes }
import ./cost { Language }
import ./counts { Counts, Measure, tally }
import ./page { Damaged, PageId, payload_bytes }
import ./pager { Address, Pager }
import ./pairing { Pairing }
import ./sentence { Sentence }
import ./span { Span }

part proofs/tree

// The room that a link is allowed in a branch.
const link_bytes = 40

data Link { page: PageId, counts: Counts, checksum: u32? = none } where counts.pairings > 0

fn Link.to(address: Address, node: Node) -> Link {
  Link { page: address.page, counts: node.counts(), checksum: address.checksum }
}

fn Link.address(self) -> Address { Address { page: @page, checksum: @checksum } }

// These rules make each node count fewer pairings than its parent, so even a damaged tree has no
// cycle.
type Leaf = List<Pairing> where it.size >= 1
type Branch = List<Link> where it.size >= 2
type Node = leaf(Leaf) | branch(Branch)
Node is Bytes { is_saved = true }

// A node is only larger than this if it's a leaf with a single, very long pairing.
pub type NodeBytes = Int where 4 * link_bytes <= it <= payload_bytes

pub type Tree { pager: Pager, root: Link?, node_bytes: NodeBytes }

// A proof can't see into the page file. So the claims are about any Shelf, which says what pairings
// are below each link, as long as it agrees with every node that's read or written.
pub spec type Shelf { held: SpecMap<Link, List<Pairing>> }

// This is what's assumed of the pager and the encoding: a link leads to the node that was written
// for it, whose own links had the right counts.
pub spec fn reads_back(shelf: Shelf) -> Bool {
  (every Tree.load(_, link) returned node {
    shelf.below(link) == shelf.inside(node) and shelf.is_sound(node)
  }) and every Tree.write(_, node) returned link { shelf.below(link) == shelf.inside(node) }
}

spec fn Shelf.below(self, link: Link) -> [Pairing] { @held.get(link) else [] }

spec fn Shelf.below_all(self, links: [Link]) -> [Pairing] { links.flat_map(link => @below(link)) }

spec fn Shelf.inside(self, node: Node) -> [Pairing] {
  match node {
    :leaf(pairings) => pairings
    :branch(links) => @below_all(links)
  }
}

spec fn Shelf.are_counted(self, links: [Link]) -> Bool {
  every link in links { link.counts.are_of(@below(link)) }
}

spec fn Shelf.is_sound(self, node: Node) -> Bool {
  if node is :branch(links) { @are_counted(links) } else { true }
}

// All of a tree's pairings, in order.
pub spec fn Tree.book(self, shelf: Shelf) -> [Pairing] {
  if @root is some(root) { shelf.below(root) } else { [] }
}

pub spec fn Tree.is_counted(self, shelf: Shelf) -> Bool { @totals().are_of(@book(shelf)) }

// A pairing, and the counts of all that come before it.
pub data Placed { before: Counts, pairing: Pairing }

pub spec fn Placed.is_in(self, book: [Pairing]) -> Bool {
  at = @before.pairings
  at < book.size and @pairing == book[at] and @before.are_of(book[..at])
}

// Whether pairing `at` holds any of items `from..to` of a measure.
pub spec fn holds_any(book: [Pairing], at: Int, measure: Measure, from: Int, to: Int) -> Bool {
  0 <= at < book.size
    and max(tally(book[..at], measure), from) < min(tally(book[..at + 1], measure), to)
}

// Whether `found` is just those of the first `end` pairings that hold any of the items, in order.
pub spec fn lists(
  found: [Placed],
  book: [Pairing],
  end: Int,
  measure: Measure,
  from: Int,
  to: Int,
) -> Bool {
  found.map(placed => Int(placed.before.pairings)) == holder_indexes(book, end, measure, from, to)
    and every placed in found { placed.is_in(book) }
}

spec fn holder_indexes(book: [Pairing], end: Int, measure: Measure, from: Int, to: Int) -> [Int] {
  range_list(0, end).filter(at => holds_any(book, at, measure, from, to))
}

// Where its sentences are in a language's text, if it has any there.
pub fn Placed.span(self, language: Language) -> Span? {
  from = @before.get(:sentences(language))
  count = @pairing.side(language).size
  if count == 0 { none } else { Span { from, to: from + count } }
}

// Where one of its sentences is in its own side, given where that is in the language's text.
pub fn Placed.offset(self, language: Language, position: Size) -> Size {
  position - @before.get(:sentences(language))
}

pub fn Placed.sentence(self, language: Language, position: Size) -> read Sentence {
  @pairing.side(language)[@offset(language, position)]
}

pub fn Tree.new(take pager: Pager, node_bytes: NodeBytes = payload_bytes) -> Tree {
  var root: Link? = none
  if pager.root() is some(address) { root = Link.to(address, read_node(pager, address)) }

  Tree { pager, root, node_bytes }
}

// Writes the whole tree again if it's from the first release, whose links had no checksums.
pub fn Tree.add_checksums(edit self) {
  if @root is some(root) and root.checksum is none {
    count = root.counts.pairings
    @splice(0, count, @slice(0, count))
  }
}

pub fn Tree.commit(take self) {
  @pager.set_root(@root?.address())
  (take @pager).commit()
}

pub fn Tree.totals(self) -> Counts { @root?.counts else Counts {} }

// Returns the pairings that hold items `from..to` of a measure, and reads only the pages that lead
// to them.
pub fn Tree.range(self, measure: Measure, from: Size, to: Size) -> List<Placed> {
  require from <= to <= @totals().get(measure)
  claim every shelf: Shelf {
    if succeeds and reads_back(shelf) and @is_counted(shelf) {
      lists(result, @book(shelf), @book(shelf).size, measure, from, to)
    }
  }

  var found = List<Placed>()
  if from < to and @root is some(root) { @collect(root, Counts {}, measure, from, to, edit found) }
  found
}

pub fn Tree.find(self, measure: Measure, position: Size) -> Placed {
  claim every shelf: Shelf {
    if succeeds and reads_back(shelf) and @is_counted(shelf) {
      result.is_in(@book(shelf))
        and holds_any(@book(shelf), result.before.pairings, measure, position, position + 1)
    }
  }

  @range(measure, position, position + 1)[0]
}

// Pairings `from..to`.
pub fn Tree.slice(self, from: Size, to: Size) -> List<Pairing> {
  claim every shelf: Shelf {
    if succeeds and reads_back(shelf) and @is_counted(shelf) {
      from <= to <= @book(shelf).size and result == @book(shelf)[from..to]
    }
  }

  found = @range(:pairings, from, to)
  prove every shelf: Shelf {
    if reads_back(shelf) and @is_counted(shelf) {
      found.map(placed => placed.pairing) == @book(shelf)[from..to]
    }
  } by {
    lists_a_slice(found, @book(shelf), from, to)
  }

  found.map(placed => placed.pairing)
}

// Replaces pairings `from..to`.
pub fn Tree.splice(edit self, from: Size, to: Size, pairings: [Pairing]) {
  require from <= to <= @totals().pairings

  // Just those pairings are replaced, and the counts stay right.
  claim every shelf: Shelf {
    if succeeds and reads_back(shelf) and (old self).is_counted(shelf) {
      was = (old self).book(shelf)
      @book(shelf) == was[..from] + pairings + was[to..] and @is_counted(shelf)
    }
  }

  var level = if @root is some(root) {
    @rewrite([root], from, to, pairings)
  } else {
    @write_leaves(pairings)
  }

  while level.size > 1 {
    invariant every shelf: Shelf {
      if reads_back(shelf) and (old self).is_counted(shelf) {
        was = (old self).book(shelf)
        shelf.hold(level, was[..from] + pairings + was[to..])
      }
    }

    level = @write_branches(level)
  }

  @root = level.first()
}

// Reads the whole store, and checks its counts, its balance and its use of pages.
pub fn Tree.check(self) {
  var records = List<Address>(), level = List<Link>()
  if @root is some(root) { level.push(root) }
  while not level.is_empty() {
    records.append(level.map(link => link.address()))
    (level, _) = @contents(level)
  }

  @pager.check_pages(records)
}

fn Tree.collect(
  self,
  link: Link,
  start: Counts,
  measure: Measure,
  from: Size,
  to: Size,
  edit found: List<Placed>,
) {
  claim every shelf: Shelf {
    book = @book(shelf)
    if succeeds
        and reads_back(shelf)
        and starts_at(book, start, shelf.below(link))
        and lists(old found, book, start.pairings, measure, from, to) {
      lists(found, book, start.pairings + shelf.below(link).size, measure, from, to)
    }
  }

  var before = start
  match @load(link) {
    :leaf(pairings) => for at, pairing in pairings {
      invariant before.pairings == start.pairings + at
      invariant every shelf: Shelf {
        book = @book(shelf)
        if starts_at(book, start, pairings)
            and lists(old found, book, start.pairings, measure, from, to) {
          starts_at(book, before, pairings[at..])
            and lists(found, book, before.pairings, measure, from, to)
        }
      }

      counts = Counts.of(pairing)
      prove pairings[at..] == [pairing] + pairings[at + 1..]
      prove every shelf: Shelf {
        if starts_at(@book(shelf), before, pairings[at..]) {
          is_step(@book(shelf), before, counts, [pairing], pairings[at + 1..], measure, from, to)
        }
      } by {
        step_over(@book(shelf), before, counts, [pairing], pairings[at + 1..], measure, from, to)
      }

      if overlaps(before.get(measure), counts.get(measure), from, to) {
        found.push(Placed { before, pairing })
      }

      before.add(counts)
    }
    :branch(links) => for at, child in links {
      invariant every shelf: Shelf {
        book = @book(shelf)
        if reads_back(shelf)
            and shelf.are_counted(links)
            and starts_at(book, start, shelf.below_all(links))
            and lists(old found, book, start.pairings, measure, from, to) {
          before.pairings == start.pairings + shelf.below_all(links[..at]).size
            and starts_at(book, before, shelf.below_all(links[at..]))
            and lists(found, book, before.pairings, measure, from, to)
        }
      }

      prove links[at..] == [child] + links[at + 1..]
      prove every shelf: Shelf {
        if shelf.are_counted(links)
            and starts_at(@book(shelf), before, shelf.below_all(links[at..])) {
          is_step(
            @book(shelf),
            before,
            child.counts,
            shelf.below(child),
            shelf.below_all(links[at + 1..]),
            measure,
            from,
            to,
          )
        }
      } by {
        step_over(
          @book(shelf),
          before,
          child.counts,
          shelf.below(child),
          shelf.below_all(links[at + 1..]),
          measure,
          from,
          to,
        )
      }

      if overlaps(before.get(measure), child.counts.get(measure), from, to) {
        @collect(child, before, measure, from, to, edit found)
      }

      before.add(child.counts)
    }
  }
}

fn overlaps(start: Size, count: Size, from: Size, to: Size) -> Bool {
  max(start, from) < min(start + count, to)
}

// Splices within a run of neighboring nodes of one level, and returns the nodes that replace them.
fn Tree.rewrite(edit self, run: [Link], from: Size, to: Size, pairings: [Pairing]) -> List<Link> {
  claim every shelf: Shelf {
    was = shelf.below_all(run)
    if succeeds and reads_back(shelf) and from <= to <= was.size {
      shelf.hold(result, was[..from] + pairings + was[to..])
    }
  }

  (links, held) = @contents(run)
  for link in run { @pager.free(link.address()) }
  if links.is_empty() { return @write_leaves(held[..from] + pairings + held[to..]) }

  (first, end) = links_to_rewrite(links, from, to)
  skipped = links[..first].sum(link => link.counts.pairings)
  middle = @rewrite(links[first..end], from - skipped, to - skipped, pairings)
  children = links[..first] + middle + links[end..]
  prove every shelf: Shelf {
    if reads_back(shelf) and from <= to <= shelf.below_all(run).size {
      was = shelf.below_all(run)
      shelf.hold(children, was[..from] + pairings + was[to..])
    }
  } by {
    cut_links(shelf, links, first, end)
    splice_inside(
      shelf.below_all(links[..first]),
      shelf.below_all(links[first..end]),
      shelf.below_all(links[end..]),
      from,
      to,
      pairings,
    )
  }

  // A run that leaves out part of its level has a whole neighbor in it. So with fewer than two
  // children, this was all of the level, and the tree gets shorter.
  if children.size < 2 { children } else { @write_branches(children) }
}

// The links that hold pairings `from..to`, and a neighbor, to merge with if little is left of them.
fn links_to_rewrite(links: [Link], from: Size, to: Size) -> (Size, Size) {
  claim if links.size > 0 and from <= to <= size_below(links) {
    result.0 <= result.1 <= links.size
      and size_below(links[..result.0]) <= from
      and to <= size_below(links[..result.1])
  }

  var first = 0, end = 1, start = 0
  for at, link in links {
    invariant start == size_below(links[..at]) and 0 <= first < end <= max(at, 1)

    // The run grows until it reaches `to`.
    invariant at == 0 or end == at or to <= size_below(links[..end])

    if start <= from { first = at }
    if start <= from or start < to { end = at + 1 }
    start += link.counts.pairings
  }

  if first > 0 { (first - 1, end) } else { (0, min(end + 1, links.size)) }
}

// All that's in some nodes of one level: links if they're branches, or pairings if they're leaves.
fn Tree.contents(self, run: [Link]) -> (List<Link>, List<Pairing>) {
  claim every shelf: Shelf {
    if succeeds and reads_back(shelf) {
      if result.0.is_empty() {
        result.1 == shelf.below_all(run)
      } else {
        shelf.hold(result.0, shelf.below_all(run))
      }
    }
  }

  var links = List<Link>(), pairings = List<Pairing>()
  for at, link in run {
    invariant every shelf: Shelf {
      if reads_back(shelf) and links.is_empty() { pairings == shelf.below_all(run[..at]) }
    }

    invariant every shelf: Shelf {
      if reads_back(shelf) and pairings.is_empty() { shelf.hold(links, shelf.below_all(run[..at])) }
    }

    match @load(link) {
      :leaf(more) => pairings.append(more)
      :branch(more) => links.append(more)
    }
  }

  if links.size > 0 and pairings.size > 0 { fail Damaged { detail: "its tree is uneven" } }
  (links, pairings)
}

fn Tree.write_leaves(edit self, pairings: [Pairing]) -> List<Link> {
  claim every shelf: Shelf {
    if succeeds and reads_back(shelf) { shelf.hold(result, pairings) }
  }

  sizes: List<Size> = pairings.map(pairing => bytes.encode(Node.leaf([pairing])).size)
  var leaves = List<Link>(), start: Size = 0
  ends = pack(sizes, @node_bytes)
  for at, end in ends {
    invariant start <= pairings.size and start == (ends[..at].last() else 0)
    invariant every shelf: Shelf {
      if reads_back(shelf) { shelf.hold(leaves, pairings[..start]) }
    }

    leaves.push(@write(:leaf(copy pairings[start..end])))
    start = end
  }

  leaves
}

fn Tree.write_branches(edit self, links: [Link]) -> List<Link> {
  claim every shelf: Shelf {
    if succeeds and reads_back(shelf) and shelf.are_counted(links) {
      shelf.hold(result, shelf.below_all(links))
    }
  }

  count = links.size.ceil_div(@node_bytes / link_bytes)
  var branches = List<Link>(), start: Size = 0
  while start < links.size {
    invariant every shelf: Shelf {
      if reads_back(shelf) and shelf.are_counted(links) {
        shelf.hold(branches, shelf.below_all(links[..start]))
      }
    }

    end = links.size * (branches.size + 1) / count
    branches.push(@write(:branch(copy links[start..end])))
    start = end
  }

  branches
}

// Cuts items of these sizes into runs that fit in `capacity` and are about equally full, and
// returns where each ends.
fn pack(sizes: [Size], capacity: NodeBytes) -> List<Size> {
  claim (result.last() else 0) == sizes.size

  var ends = List<Size>(), left: Int = sizes.sum(), at = 0
  while at < sizes.size {
    share = left.ceil_div(left.ceil_div(capacity))
    start = at
    var used = 0
    while at < sizes.size and (at == start or (used < share and used + sizes[at] <= capacity)) {
      used += sizes[at]
      at += 1
    }

    ends.push(at)
    left -= used
  }

  ends
}

fn Tree.write(edit self, node: Node) -> Link {
  claim every shelf: Shelf {
    if succeeds and shelf.is_sound(node) { result.counts.are_of(shelf.inside(node)) }
  }

  Link.to(@pager.write(bytes.encode(node)), node)
}

fn Tree.load(self, link: Link) -> Node {
  node = read_node(@pager, link.address())
  if node.counts() != link.counts {
    fail Damaged { detail: "page {link.page} has the wrong counts" }
  }

  node
}

fn read_node(pager: Pager, address: Address) -> Node {
  bytes.try_decode<Node>(pager.read(address))
    else fail Damaged { detail: "page {address.page} isn't a node" }
}

fn Node.counts(self) -> Counts {
  claim every shelf: Shelf {
    if shelf.is_sound(self) { result.are_of(shelf.inside(self)) }
  }

  var total = Counts {}
  match self {
    :leaf(pairings) => for at, pairing in pairings {
      invariant total.are_of(pairings[..at])

      total.add(Counts.of(pairing))
    }
    :branch(links) => for at, link in links {
      invariant every shelf: Shelf {
        if shelf.are_counted(links) { total.are_of(shelf.below_all(links[..at])) }
      }

      total.add(link.counts)
    }
  }

  total
}
