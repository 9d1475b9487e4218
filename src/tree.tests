import io
import random
import system { FakeDisk }
import ./cost { Shape }
import ./fixtures { pairing_of }
import ./pager as pagers

with Fs, Disk, FileInfo, FileControl = FakeDisk.new()

// With four links to a branch, a hundred pairings make a tree of four levels.
const small_nodes = 4 * link_bytes

const measures: List<Measure> = [:sentences(:en), :sentences(:fr), :pairings, :confirmed, :doubtful]

fn any_pairing(edit rng: random.Rng) -> Pairing {
  shape = Shape.all[rng.below(Shape.all.size)]
  text = "{rng.below(1000)}.".repeat(if rng.below(100) == 0 { 1200 } else { 1 })
  pairing_of(List.filled(shape.english, text), List.filled(shape.french, text), rng.below(4) == 0)
}

// The index of the pairing that holds each item of a measure.
fn holders(model: [Pairing], measure: Measure) -> List<Int> {
  var indexes = List<Int>()
  for at, pairing in model {
    indexes.grow_by(
      match measure {
        :sentences(language) => pairing.side(language).size
        :pairings => 1
        :confirmed => Int(pairing.is_confirmed)
        :doubtful => Int(pairing.doubt() is not none)
      },
      at,
    )
  }

  indexes
}

// The tree's proofs assume that a link always leads to the same node, though pages are used again.
fn check_links_are_stable(tree: Tree, edit seen: Map<Link, Node>) {
  var level = List<Link>()
  if tree.root is some(root) { level.push(root) }
  while not level.is_empty() {
    for link in level {
      node = tree.load(link)
      earlier = seen.put(link, node)
      expect earlier is none or earlier == node
    }

    (level, _) = tree.contents(level)
  }
}

fn splice_at_random(seed: u32) {
  var rng = random.new(seed), model = List<Pairing>(), seen = Map<Link, Node>()
  var tree = Tree(pagers.open("store", :create), small_nodes)
  for _ in 0..10 {
    from = rng.below(model.size + 1)
    to = min(from + rng.below([1, 3, 200][rng.below(3)]), model.size)
    added = List.filled_by(rng.below([1, 3, 100][rng.below(3)]), _ => any_pairing(edit rng))
    tree.splice(from, to, added)
    model = model[..from] + added + model[to..]

    tree.check()
    check_links_are_stable(tree, edit seen)
    expect tree.range(:pairings, 0, model.size).map(placed => placed.pairing) == model
    for measure in measures {
      indexes = holders(model, measure)
      expect tree.totals().get(measure) == indexes.size
      if indexes.is_empty() { continue }
      position = rng.below(indexes.size)
      found = tree.find(measure, position)
      expect (found.before.pairings, found.pairing) == (indexes[position], model[indexes[position]])
      expect found.before.get(measure) == indexes.find(indexes[position])
    }
  }
}

test "the tree agrees with a plain list" (seed: u32) { splice_at_random(seed) }

test "two versions of a branch on the same page get different links" { splice_at_random(78577704) }

test "a tree shrinks to nothing, from either end or the middle" {
  var rng = random.new(1), tree = Tree(pagers.open("store", :create), small_nodes)
  tree.splice(0, 0, List.filled_by(70, _ => any_pairing(edit rng)))
  halves = each(0, 1, 2)
  for left in reverse 0..70 {
    tree.splice(left * halves / 2, left * halves / 2 + 1, [])
    tree.check()
    expect tree.totals().pairings == left
  }
}

test "a small change is saved by writing a few pages" {
  pairing = pairing_of(["Sentence. ".repeat(10)], ["Phrase. ".repeat(14)])
  var tree = Tree(pagers.open("store", :create))
  tree.splice(0, 0, List.filled(3000, pairing))
  tree.commit()

  writes = Disk.write_at.calls.size
  tree = Tree(pagers.open("store", :write))
  tree.splice(1500, 1501, [Pairing { ..pairing, is_confirmed: true }])
  tree.commit()
  expect writes > 150 and Disk.write_at.calls.size - writes <= 8
  expect Tree(pagers.open("store", :read)).find(:confirmed, 0).before.french == 1500
}

test "a link whose counts are wrong is reported" {
  var tree = Tree(pagers.open("store", :create))
  leaf = tree.write(:leaf([pairing_of(["A."], [])]))
  tree.root =
    tree.write(:branch([leaf, Link { ..leaf, counts: Counts { french: 1, pairings: 1 } }]))
  expect tree.find(:sentences(:fr), 0) fails Damaged { .. }
}

// The page file of a tree with a leaf for each word, and two levels of branches.
fn saved_pages(folder: Path, words: [Text]) -> List<u8> {
  var tree = Tree(pagers.open(folder, :create), small_nodes)
  tree.splice(0, 0, words.map(word => pairing_of([word.repeat(100)], [])))
  tree.commit()
  io.read("{folder}/pages")
}

fn check_saved(folder: Path) { Tree(pagers.open(folder, :read)).check() }

test "a tree isn't taken for one that has its leaves in another order" {
  var words = List.filled_by(12, at => at.hex(1))
  older = saved_pages("older", words)

  second = each(1..words.size)
  words.swap(each(0..second), second)
  newer = saved_pages("newer", words)
  io.save("newer/pages", newer[..page.page_bytes] + older[page.page_bytes..])
  expect check_saved("newer") fails Damaged { .. }
}

test "every link of an older tree gets its checksum" {
  var tree = Tree(pagers.open("store", :create), small_nodes)
  pairings = List.filled_by(4, at => pairing_of(["{at}.".repeat(60)], []))
  links = pairings.map(pairing => Link { ..tree.write(:leaf([pairing])), checksum: none })
  tree.root = Link { ..tree.write(:branch(links)), checksum: none }
  tree.add_checksums()

  root = tree.root else panic("the tree has pairings")
  expect ([root] + tree.contents([root]).0).count(link => link.checksum is not none) == 5
  expect tree.range(:pairings, 0, 4).map(placed => placed.pairing) == pairings
}
