import random
import ./plain { plain_common }

expect successors(["a", "b", "c", "d"], ["a", "n", "m", "c"]) == [0, none, 3, none]

fn any_text(edit rng: random.Rng, size: Size, kinds: Int) -> List<Text> {
  List.filled_by(size, _ => "{rng.below(kinds)}")
}

test "cutting a diff in halves still finds the most sentences" (seed: u32) {
  var rng = random.new(seed)
  kinds = [2, 5, 30][rng.below(3)]
  (old_size, new_size) = (rng.below(40), rng.below(40))
  before = any_text(edit rng, old_size, kinds)
  after = any_text(edit rng, new_size, kinds)
  common = longest(before, after, trusted_changes: each(3, exact_diff_changes))

  expect common.size == plain_common(before, after)[0][0]
  for at, (from, to) in common {
    expect before[from] == after[to]
    expect at == 0 or (common[at - 1].0 < from and common[at - 1].1 < to)
  }
}

test "the most sentences are found on each side of the limit of exact diffs" {
  (size, kinds) = (each(330, 450, 900), each(8, 40))
  var rng = random.new(size)
  before = any_text(edit rng, size, kinds)
  after = any_text(edit rng, size, kinds)
  expect successors(before, after).count(to => to is not none) == plain_common(before, after)[0][0]
}

// What an editor does to one passage of a text.
type Edit = reword | cut | extend

test "a sentence that wasn't touched is found as itself, and not as a look-alike" (seed: u32) {
  var rng = random.new(seed), before = List<Text>(), after = List<Text>(), expected = List<Size?>()
  for passage in 0..1 + rng.below(4) {
    change = Edit.all[rng.below(Edit.all.size)]
    size = rng.below(12)
    for sentence in any_text(edit rng, size, kinds: 3) {
      before.push(sentence)
      is_reworded = change is :reword and rng.below(2) == 0
      expected.push(if change is :cut or is_reworded { none } else { after.size })
      if change is not :cut {
        after.push(if is_reworded { "New {after.size}" } else { sentence })
      }
    }

    if change is :extend { after.push("New {after.size}") }

    expected.push(after.size)
    before.push("Heading {passage}")
    after.push("Heading {passage}")
  }

  expect successors(before, after) == expected
}

test "choosing among look-alikes never finds fewer sentences" (seed: u32) {
  var rng = random.new(seed)
  (kinds, old_size, new_size) = ([2, 5, 30][rng.below(3)], rng.below(40), rng.below(40))
  before = any_text(edit rng, old_size, kinds)
  after = any_text(edit rng, new_size, kinds)
  expect successors(before, after).count(to => to is not none) == plain_common(before, after)[0][0]
}

test "a text that's too repetitive to search still has all its sentences found" {
  before: List<Text> = List.filled(2003, "Same")
  var after = copy before
  (after[0], after[2002]) = ("First", "Last")
  expect successors(before, after).count(to => to is not none) == 2001
}
