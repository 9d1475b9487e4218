// `revise`, which takes a new version of a whole text.
import random
import shlex
import unicode
import server/scenarios { write_file }
import ../fixtures { pick }
import ../main { english, output, pairing_lines, with_book, with_older_book, with_texts }
import ../prose
import ../releases { Release, Rules }

test "a revised file unconfirms what's reworded, and not what's only wrapped anew" with scenarios {
  with_book(() => {
    _ = output("book confirm en 1-3")
    revised = english.replace("before\nyou ", "before you\n").replace("gloves", "thick gloves")
    write_file("revised", revised)
    _ = output("book revise en revised")
    expect pairing_lines() == [
      "en 1 = fr 1 (confirmed)",
      "en 2 = fr 2-3 (confirmed)",
      "en 3 = fr 4 (doubtful: en changed)",
    ]
    expect output("book export en") == revised
  })
}

test "rewording a sentence doesn't move its confirmation to a look-alike" with scenarios {
  en = "Open the lid. Wear gloves. Drain the tank. Wear gloves. Close it."
  fr = "Ouvrez le capot. Mettez des gants. Videz le bac. Gardez vos gants. Fermez-le."
  with_texts(en, fr, () => {
    _ = output("book confirm en 1-5")
    write_file("new", "Open the top. Wear a mask. Drain the tray. Wear gloves. Shut it.")
    _ = output("book revise en new")
    expect pairing_lines().filter(line => line.ends_with("(confirmed)"))
      == ["en 4 = fr 4 (confirmed)"]
  })
}

test "a byte-order mark in a text's first sentence survives a revision" with scenarios {
  with_book(() => {
    _ = output("book replace en 1 '\u{feff}Stop the press.'")
    _ = output("book confirm en 1-3")
    own = output("book export en")
    write_file("own", each("", "\u{feff}") + own)
    expect output("book revise en own").ends_with("3 confirmed, 0 doubtful\n")
    expect output("book export en") == own

    write_file("revised", own.replace("gloves", "mitts"))
    _ = output("book revise en revised")
    expect pairing_lines()[0] == "en 1 = fr 1 (confirmed)"

    // Before any other sentence, it's just the file's mark.
    write_file("revised", own.replace("Stop the press. ", ""))
    _ = output("book revise en revised")
    expect output("book export en") == english.replace("Stop the press. ", "")
  })
}

// Words whose neighbors decide where a sentence ends.
const awkward_words: List<Text> = [
  "Go.", "Title", "and", "#", "-", "4.", "3.1.", "5", "Ms.", "No.", "l’art.", "J.-P.", "“Dr.",
  "“A.”", "»",
]

// Characters that don't show, and that reading or writing a file might drop.
const unseen: List<Text> = ["\u{feff}", "\u{a0}", "\u{b}", "\u{c}", "\r", "\u{2028}"]

fn awkward_text(edit rng: random.Rng) -> Text {
  gaps: List<Text> = [" ", " ", " ", "", "\n", "\r\n", "\n\n"]
  var text = pick(edit rng, gaps)
  for _ in 0..=rng.below(5) {
    while rng.below(3) == 0 { text.add(pick(edit rng, unseen)) }
    text.add(pick(edit rng, awkward_words) + pick(edit rng, gaps))
  }

  text
}

fn english_count() -> Int {
  output("book status").cut(' ').0.to_int() else panic("the status starts with a count")
}

// Makes one edit to the English text, and leaves at least one sentence.
fn edit_awkwardly(edit rng: random.Rng) {
  count = english_count()
  text = awkward_text(edit rng)
  write_file("new", text + output("book export en"))
  _ = output(match rng.below(if count > 1 { 4 } else { 3 }) {
    0 => "book insert en {1 + rng.below(count + 1)} -- {shlex.quote(text)}"
    1 => "book replace en {1 + rng.below(count)} -- {shlex.quote(text)}"
    2 => "book revise en new"
    else => "book delete en {1 + rng.below(count)}"
  })
}

// Corrects one English sentence, to the first that some awkward text has.
fn correct_awkwardly(edit rng: random.Rng, rules: Rules) {
  found = prose.split(awkward_text(edit rng), rules)
  text = found.first_where(each => not unicode.trim(each).is_empty()) else panic("it has a word")
  _ = output("book correct en {1 + rng.below(english_count())} -- {shlex.quote(text)}")
}

// Edits the book in rounds, and after each one revises it with its own export.
fn check_own_export_changes_nothing(seed: u32, rules: Rules) {
  var rng = random.new(seed)
  _ = output("book insert en 1 '{unseen[seed % unseen.size]}Go.'")
  for edit_count in 0..5 {
    for _ in 0..edit_count { edit_awkwardly(edit rng) }
    _ = output("book confirm en 1-{1 + rng.below(english_count())}")
    if rng.below(2) == 0 { correct_awkwardly(edit rng, rules) }

    (shown, exported) = (output("book show"), output("book export en"))
    write_file("own", exported)
    _ = output("book revise en own")
    expect (output("book show"), output("book export en")) == (shown, exported)
  }
}

test "a revision with a store's own export changes nothing, whatever came before" (
  seed: u32,
  is_older: Bool,
) with scenarios {
  if is_older {
    with_older_book(:third, () => check_own_export_changes_nothing(seed, Release.third.rules))
  } else {
    with_book(() => check_own_export_changes_nothing(seed, releases.latest.rules))
  }
}
