// The places where two lists differ.
import diff

// Items `from..to` of the old list became items `new_from..new_to` of the new one.
pub data Hunk { from: Size, to: Size, new_from: Size, new_to: Size }

pub fn between<T: Key>(before: [T], after: [T]) -> List<Hunk> {
  var hunks = List<Hunk>(), from = 0, new_from = 0
  changes = diff.items(before, after)
  for run in changes.chunks_by(change => change is :same(_, _)) {
    to = from + run.count(change => change is not :added(_))
    new_to = new_from + run.count(change => change is not :removed(_))
    if run[0] is not :same(_, _) { hunks.push(Hunk { from, to, new_from, new_to }) }
    (from, new_from) = (to, new_to)
  }

  hunks
}

expect between([1, 2], [1, 2]).is_empty()

expect between([1, 2, 3, 4], [1, 7, 8, 3]) == [
  Hunk { from: 1, to: 2, new_from: 1, new_to: 3 },
  Hunk { from: 3, to: 4, new_from: 4, new_to: 4 },
]
