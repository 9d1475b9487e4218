// Works out which sentences of an old text are still there in a new one.
import diff
import ./look_alikes

// `diff.items` only promises the shortest diff up to this many changes.
const exact_diff_changes = 500

// Whether each old sentence that's found reads the same where it's found, and they keep their
// order.
pub spec fn is_matching(before: [Text], after: [Text], found: [Size?]) -> Bool {
  found.size == before.size
    and (every i in 0..found.size {
      if found[i] is some(j) { after.get(j) == before[i] }
    })
    and is_rising(found)
}

pub spec fn is_rising(found: [Size?]) -> Bool {
  every k in 0..found.size {
    every i in 0..k {
      if found[i] is some(first) and found[k] is some(second) { first < second }
    }
  }
}

// Whether matching old sentence i with new sentence j would keep the order of the other matches.
pub spec fn would_fit(found: [Size?], i: Int, j: Int) -> Bool {
  every k in 0..found.size {
    if found[k] is some(to) {
      if k < i { to < j } else { to > j }
    }
  }
}

// Whether a sentence is given up only if nothing that reads the same stands between the nearest
// ones that were found.
pub spec fn is_complete(before: [Text], after: [Text], found: [Size?]) -> Bool {
  found.size == before.size and every i in 0..before.size {
    every j in 0..after.size {
      if found[i] is none and would_fit(found, i, j) { before[i] != after[j] }
    }
  }
}

// For each old sentence, where it is in the new text. As many are found as can be, in order.
pub fn successors(before: [Text], after: [Text]) -> List<Size?> {
  // These hold because the search's answer is checked. That it's the longest is only tested.
  claim is_matching(before, after, result) and is_complete(before, after, result)

  var found = List<Size?>(), next: Size = 0
  for (from, to) in look_alikes.choose(before, after, longest(before, after, exact_diff_changes)) {
    // The claims hold of both texts as far as the latest match.
    invariant found.size <= before.size and next <= after.size
    invariant if found.last() is some(last) { last is some(j) and j + 1 == next } else { next == 0 }
    invariant is_matching(before[..found.size], after[..next], found)
    invariant is_complete(before[..found.size], after, found)

    if before[from] != after[to] { panic("a diff only matches sentences that read the same") }
    give_up(edit found, before, after, from, next, to)
    found.push(to)
    next = to + 1
  }

  give_up(edit found, before, after, before.size, next, after.size)
  found
}

// The old sentences up to `end` have no match among new sentences `from..to`.
fn give_up(
  edit found: List<Size?>,
  before: [Text],
  after: [Text],
  end: Size,
  from: Size,
  to: Size,
) {
  if not are_disjoint(before[found.size..end], after[from..to]) {
    panic("a shortest diff doesn't replace a sentence with itself")
  }

  found.grow_to(end, none)
}

// A longest common subsequence, as positions in both lists. A large diff may pass over sentences
// that repeat, so it's only believed if nothing that it removes is added elsewhere.
fn longest(before: [Text], after: [Text], trusted_changes: Int) -> List<(Size, Size)> {
  changes = diff.items(before, after)
  var common = List<(Size, Size)>(), removed = List<Text>(), added = List<Text>()
  for change in changes {
    match change {
      :same(from, to) => common.push((from, to))
      :removed(from) => removed.push(before[from])
      :added(to) => added.push(after[to])
    }
  }

  if removed.size + added.size <= trusted_changes or are_disjoint(removed, added) { return common }
  (i, j) = halfway(before, after)
  later = longest(before[i..], after[j..], trusted_changes)
  longest(before[..i], after[..j], trusted_changes) + later.map(((from, to)) => (i + from, j + to))
}

fn are_disjoint(removed: [Text], added: [Text]) -> Bool {
  claim if result {
    every a in removed {
      every b in added { a != b }
    }
  }

  gone = Set.of(removed)
  not added.any(sentence => gone.has(sentence))
}

// How far a path has got in `before`, and where it first had half of all the sentences behind it.
data Reach { i: Int, middle: (Size, Size)? = none }

// A point halfway along a shortest diff, by Myers' search. Its time grows with the square of the
// number of changes.
fn halfway(before: [Text], after: [Text]) -> (Size, Size) {
  half = (before.size + after.size) / 2

  // The furthest path with `changes` changes, for each number of them that are removals.
  var furthest: List<Reach> = [Reach { i: 0 }], changes = 0
  loop {
    for removals, edit reach in furthest {
      var j = reach.i + changes - 2 * removals
      while reach.i <= before.size and j <= after.size {
        if reach.middle is none and reach.i + j >= half { reach.middle = (reach.i, j) }
        if reach.i == before.size and j == after.size and reach.middle is some(middle) {
          return middle
        }

        if reach.i == before.size or j == after.size or before[reach.i] != after[j] { break }
        reach.i += 1
        j += 1
      }
    }

    changes += 1
    furthest.push(Reach { i: -1 })
    for removals in reverse 1..furthest.size {
      fewer = furthest[removals - 1]
      if fewer.i >= furthest[removals].i { furthest[removals] = Reach { ..fewer, i: fewer.i + 1 } }
    }
  }
}
