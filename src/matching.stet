// Works out which sentences of an old text are still there in a new one.
import diff

// `diff.items` only promises the shortest diff up to this many changes.
const exact_diff_changes = 500

// For each old sentence, where it is in the new text. As many are found as can be, in order.
pub fn successors(before: [Text], after: [Text]) -> List<Size?> {
  var found = List<Size?>()
  for (from, to) in longest(before, after, exact_diff_changes) {
    found.grow_to(from, none)
    found.push(to)
  }

  found.grow_to(before.size, none)
  found
}

// A longest common subsequence, as positions in both lists. A large diff may pass over sentences
// that repeat, so it's only believed if nothing that it removes is added elsewhere.
fn longest(before: [Text], after: [Text], trusted_changes: Int) -> List<(Size, Size)> {
  changes = diff.items(before, after)
  var common = List<(Size, Size)>(), removed = List<Text>(), added = List<Text>()
  for change in changes {
    match change {
      :same(from, to) => common.push((from, to))
      :removed(from) => removed.push(before[from])
      :added(to) => added.push(after[to])
    }
  }

  if removed.size + added.size <= trusted_changes or are_disjoint(removed, added) { return common }
  (i, j) = halfway(before, after)
  later = longest(before[i..], after[j..], trusted_changes)
  longest(before[..i], after[..j], trusted_changes) + later.map(((from, to)) => (i + from, j + to))
}

fn are_disjoint(removed: [Text], added: [Text]) -> Bool {
  gone = Set.of(removed)
  not added.any(sentence => gone.has(sentence))
}

// How far a path has got in `before`, and where it first had half of all the sentences behind it.
data Reach { i: Int, middle: (Size, Size)? = none }

// A point halfway along a shortest diff, by Myers' search. Its time grows with the square of the
// number of changes.
fn halfway(before: [Text], after: [Text]) -> (Size, Size) {
  half = (before.size + after.size) / 2

  // The furthest path with `changes` changes, for each number of them that are removals.
  var furthest: List<Reach> = [Reach { i: 0 }], changes = 0
  loop {
    for removals, edit reach in furthest {
      var j = reach.i + changes - 2 * removals
      while reach.i <= before.size and j <= after.size {
        if reach.middle is none and reach.i + j >= half { reach.middle = (reach.i, j) }
        if reach.i == before.size and j == after.size and reach.middle is some(middle) {
          return middle
        }

        if reach.i == before.size or j == after.size or before[reach.i] != after[j] { break }
        reach.i += 1
        j += 1
      }
    }

    changes += 1
    furthest.push(Reach { i: -1 })
    for removals in reverse 1..furthest.size {
      fewer = furthest[removals - 1]
      if fewer.i >= furthest[removals].i { furthest[removals] = Reach { ..fewer, i: fewer.i + 1 } }
    }
  }
}
