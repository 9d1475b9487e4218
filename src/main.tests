// These tests run the real main on a simulated machine. Here are the helpers for that, and the
// tests of making a store, reading it and being refused. Each other subject has a file in
// commands/.
import server/scenarios { CommandResult, read_file_bytes, run_command, write_file }
import ./releases { Release, pages_from }

pub const english =
  "Stop the press. Wait until the rollers have stopped turning before\nyou open the "
    + "cover, and never reach inside while the lamp is lit.\n\nWear gloves.\n"

pub const french =
  "Arrêtez la presse. Attendez l'arrêt complet des rouleaux avant d'ouvrir le capot. "
    + "N'y mettez jamais la main tant que le voyant est allumé.\n\nPortez des gants.\n"

// Enough to need new pages.
pub const long = english.repeat(60)

// The basic rules cut these in the wrong places.
pub const chapter_english = "# Chapter 2. Safety\nAsk Ms. Roy for form No. 4. J.-P. Roy signs it. "
  + "“Dr. Lee is in,” she said. See art. 5 of the Act.\n"

pub const chapter_french =
  "# Chapitre 2. Sécurité\nDemandez à Mme Roy le formulaire no 4. J.-P. Roy "
    + "le signe. « Le Dr Lee est là », dit-elle. Voir l’art. 5 de la Loi.\n"

// Runs a test's commands on a machine that has these files, and no store.
pub fn with_files(files: [(Str, [u8])], scene: fn()) {
  scenarios.run(main, autostart: false, files: files, scene)
}

// The machine has the store `book`, which is made from the files `en` and `fr`, with these texts.
pub fn with_texts(en: Str, fr: Str, scene: fn()) {
  with_files([("en", en), ("fr", fr)], () => {
    _ = output("book create en fr")
    scene()
  })
}

// The machine has the store `book`, which is made from `english` and `french`.
pub fn with_book(scene: fn()) { with_texts(english, french, scene) }

// The machine has the store `book`, as this release left it.
pub fn with_older_book(release: Release, scene: fn()) {
  with_files([("book/pages", pages_from(release))], scene)
}

pub fn output(command: Str) -> Text {
  ran = run_command(command)
  expect (ran.exit_code, ran.stderr) == (0, "")
  ran.stdout
}

pub fn failure(exit_code: u8, message: Str) -> CommandResult {
  CommandResult { exit_code, stderr: "bitext: {message}\n" }
}

// The sentences of one language, as `show` words them.
pub fn shown_sentences(language: Str) -> Text {
  lines = output("book show")
  own = lines.lines().filter(line => line.starts_with("  {language} "))
  own.map(line => line.cut_text(": ").1 else panic("a sentence follows its number")).join("|")
}

// The first line of each pairing in the book.
pub fn pairing_lines() -> List<Text> {
  output("book show").lines().filter(line => not line.starts_with(" ")).map(line => "{line}")
}

const middle = """
  en 2 = fr 2-3 (doubtful: sentences split differently)
    en 2: Wait until the rollers have stopped turning before you open the cover, and never reach inside while the lamp is lit.
    fr 2: Attendez l'arrêt complet des rouleaux avant d'ouvrir le capot.
    fr 3: N'y mettez jamais la main tant que le voyant est allumé.

  """

test "a new store is aligned, and can be read from either language" with scenarios {
  with_files([("en", english), ("fr", french)], () => {
    expect output("book create en fr")
      == "3 English sentences and 4 French in 3 pairings: 0 confirmed, 1 doubtful\n"
    expect output("book jump en 2") == middle
    expect output("book jump fr 3") == middle
    expect output("book jump fr 4")
      == "en 3 = fr 4\n  en 3: Wear gloves.\n  fr 4: Portez des gants.\n"
    expect output("book doubtful") == middle
    expect output("book show") == output("book jump en 1") + middle + output("book jump en 3")
    expect output("book export en") == english
    expect output("book export fr") == french
    expect output("book check") == "ok\n"
  })
}

test "either text may be empty" with scenarios {
  with_files([("en", english), ("empty", "")], () => {
    _ = output("half create en empty")
    expect output("half jump en 1")
      == "en 1 = nothing at the start of fr (doubtful: unmatched)\n  en 1: Stop the press.\n"
    _ = output("blank create empty empty")
    expect output("blank show") + output("blank export en") + output("blank check") == "ok\n"
  })
}

test "each failure has its message and exit code" with scenarios {
  with_book(() => {
    expect run_command("book jump en 4") == failure(1, "the English text has 3 sentences")
    expect run_command("book create en fr") == failure(1, "there is already a store at book")
    expect run_command("other show") == failure(1, "there is no store at other")
    expect run_command("book jump en 0").exit_code == 2
    expect run_command("book jump de 1").exit_code == 2
    expect run_command("book changes de").exit_code == 2
    expect run_command("other create en x") == failure(3, "x: no such file or folder")
    write_file("latin", [0xe9])
    expect run_command("other create en latin").exit_code == 3
  })
}

test "a count of a thousand is written as it's typed" with scenarios {
  with_files([("en", "Go. ".repeat(999) + "Go.\n"), ("fr", "Va. ".repeat(999) + "Va.\n")], () => {
    totals = "1000 English sentences and 1000 French in 1000 pairings: 0 confirmed, 0 doubtful\n"
    expect output("big create en fr") == totals
    expect output("big status") == totals
    expect run_command("big jump en 1001") == failure(1, "the English text has 1000 sentences")
  })
}

test "an edit that's refused changes nothing" with scenarios {
  with_book(() => {
    pages = read_file_bytes("book/pages")
    for command in ["insert en 5 New.", "replace en 3-4 New.", "delete en 4"] {
      expect run_command("book {command}") == failure(1, "the English text has 3 sentences")
    }

    expect run_command("book replace en 1 ' '") == failure(2, "the new text is blank")
    for blank in ["", "\u{a0}\n", "\u{202f} \u{3000}", "\u{b}"] {
      write_file("blank", blank)
      expect run_command("book revise en blank") == failure(2, "the new text is blank")
    }

    expect read_file_bytes("book/pages") == pages
  })
}
