// Kills, power cuts, failing disks, and two commands at once.
import server/scenarios { check_all_or_nothing, check_concurrent, write_file }
import ../main { english, french, long, output, with_book, with_files }

test "a store is created whole or not at all" with scenarios {
  with_files([("en", english), ("fr", french)], () => {
    check_all_or_nothing("book create en fr", reads: ["book show", "book check"])
  })
}

test "only one of two runs creates a store" with scenarios {
  with_files([("en", english), ("fr", french), ("empty", "")], () => {
    check_concurrent("book create en fr", "book create en empty", reads: ["book show"])
  })
}

// Every kind of command that changes a store.
table Change | command: Str {
  insert     | "book insert fr 2 Attention."
  replace    | "book replace en 2-3 'Wait. Then open the cover.'"
  correct    | "book correct en 2 'Wait until the rollers stop.'"
  delete     | "book delete en 2"
  revise     | "book revise en long"
  confirm    | "book confirm en 1-2"
  pair       | "book pair --en 2 --fr 2"
  unconfirm  | "book unconfirm en 3"
}

// Leaves a confirmed pairing, a new sentence and old wording for a change to work on, and
// the file that `revise` reads.
fn begin_work() {
  write_file("long", long)
  _ = output("book confirm en 3")
  _ = output("book replace fr 2 \"Attendez l'arrêt total des rouleaux avant d'ouvrir le capot.\"")
}

test "whatever fails, text, pairings and the list of changes are all old or all new"
    with scenarios {
  set_time_limit(5m)
  change = each(Change.all)
  with_book(() => {
    begin_work()
    check_all_or_nothing(change.command, reads: ["book show", "book export en", "book check"])
  })
}

test "two commands at once act as if one ran after the other" (first: Change?, second: Change?)
    with scenarios {
  with_book(() => {
    begin_work()
    check_concurrent(first?.command else "book show", second?.command else "book show", reads: [
      "book show", "book check",
    ])
  })
}
