// The places where two lists differ.
import diff

// Items `from..to` of the old list became items `new_from..new_to` of the new one.
pub data Hunk { from: Size, to: Size, new_from: Size, new_to: Size }

// Whether the hunks are in order, and the lists are the same everywhere else.
pub spec fn explain<T: Exact + Equal>(hunks: [Hunk], before: [T], after: [T]) -> Bool {
  last = hunks.last() else return before == after
  last.from <= last.to <= before.size
    and last.new_from <= last.new_to <= after.size
    and before[last.to..] == after[last.new_to..]
    and explain(hunks[..hunks.size - 1], before[..last.from], after[..last.new_from])
}

pub fn between<T: Key>(before: [T], after: [T]) -> List<Hunk> {
  // This holds because the diff is checked.
  claim explain(result, before, after)

  var hunks = List<Hunk>(), from = 0, new_from = 0
  changes = diff.items(before, after)
  for run in changes.chunks_by(change => change is :same(_, _)) {
    invariant if from <= before.size and new_from <= after.size {
      explain(hunks, before[..from], after[..new_from])
    }

    to = from + run.count(change => change is not :added(_))
    new_to = new_from + run.count(change => change is not :removed(_))
    if run[0] is not :same(_, _) {
      hunks.push(Hunk { from, to, new_from, new_to })
    } else if before[from..to] != after[new_from..new_to] {
      panic("a diff only matches equal items")
    }

    (from, new_from) = (to, new_to)
  }

  if from != before.size or new_from != after.size { panic("a diff covers both lists") }
  hunks
}

expect between([1, 2], [1, 2]).is_empty()

expect between([1, 2, 3, 4], [1, 7, 8, 3]) == [
  Hunk { from: 1, to: 2, new_from: 1, new_to: 3 },
  Hunk { from: 3, to: 4, new_from: 4, new_to: 4 },
]
