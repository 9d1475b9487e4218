// A damaged store is reported, and never shown.
import server/scenarios { CommandResult, read_file_bytes, run_command, write_file }
import ../main { english, failure, long, output, with_book }

test "a damaged page is reported, and never shown" (position: u16, is_cut: Bool) with scenarios {
  with_book(() => {
    var pages = read_file_bytes("book/pages") else panic("the store has a page file")
    at = Int(position) % pages.size
    if is_cut { pages.truncate(at) } else { pages[at] ^= 1 }
    write_file("book/pages", pages)
    problem = if is_cut { "is missing" } else { "fails its checksum" }
    for command in ["book check", "book export en"] {
      expect run_command(command) == failure(4, "book is damaged: page {at / 4096} {problem}")
    }
  })
}

test "a page file that's cut to nothing is damage, and isn't written over" with scenarios {
  with_book(() => {
    write_file("book/pages", "")
    for command in ["book check", "book status", "book insert en 1 New."] {
      expect run_command(command) == failure(4, "book is damaged: page 0 is missing")
    }

    expect run_command("book create en fr") == failure(1, "there is already a store at book")
  })
}

// Rewords a sentence, and puts back each page that changed in turn, as a lost write would.
pub fn check_older_pages_are_reported() {
  older = read_file_bytes("book/pages") else panic("the store has a page file")
  _ = output("book replace en 1 'Stop the drill.'")
  newer = read_file_bytes("book/pages") else panic("the store has a page file")
  shown = CommandResult { stdout: output("book show") }
  damaged = failure(4, "book is damaged: its pages aren't all from the same version")
  for at in 0..older.size by 4096 {
    mixed = concat([newer[..at], older[at..at + 4096], newer[at + 4096..]])
    if mixed == newer { continue }
    write_file("book/pages", mixed)
    expect run_command("book check") == damaged

    // A free page holds just a checksum, and only `check` and a change read it.
    expect run_command("book show") == if newer.le16(at + 12) == 4 { shown } else { damaged }
  }
}

test "an older copy of a page is reported, and never shown" with scenarios {
  text = each(english, long)
  with_book(() => {
    write_file("revised", text)
    _ = output("book revise en revised")
    check_older_pages_are_reported()
  })
}
