// `correct`, which makes no work for the other editor.
import server/scenarios { read_file_bytes, run_command }
import ../main { failure, output, pairing_lines, shown_sentences, with_book, with_texts }

test "a correction makes no work, and is the old wording of a later edit" with scenarios {
  en = "# Before you start\n\nRead this chapter before your frist shift. Wear gloves.\n"
    + "Keep the floor around the press dry.\n\nReport every accident the same day.\n"
  fr = "# Avant de commencer\n\nLisez ce chapitre avant votre premier service. Portez des gants.\n"
    + "Gardez le sol sec autour de la prese.\n\nSignalez tout accident le jour même.\n"
  with_texts(en, fr, () => {
    five = "5 English sentences and 5 French in 5 pairings:"
    expect output("book status") == "{five} 0 confirmed, 0 doubtful\n"
    for command in [
      "confirm en 1-3",
      "correct en 2 'Read this chapter before your first shift.'",
      "correct fr 4 'Gardez le sol sec autour de la presse.'",
    ] {
      expect output("book {command}") == "{five} 3 confirmed, 0 doubtful\n"
    }

    expect run_command("book correct fr 3 'Portez des gants. Et des lunettes.'")
      == failure(1, "a correction has to be one sentence")
    expect output("book export fr") == fr.replace("prese", "presse")

    expect output("book replace en 2 'Read this chapter before your second shift.'")
      == "{five} 2 confirmed, 1 doubtful\n"
    expect output("book changes") == """
      en 2 = fr 2 (doubtful: en changed)
        en 2: Read this chapter before your second shift.
        fr 2: Lisez ce chapitre avant votre premier service.
        was en: Read this chapter before your first shift.

      """
  })
}

test "a confirmed pairing of any shape stays, however much a correction differs" with scenarios {
  (sides, number) = each(
    ("--en 2 --fr 2", 2),
    ("--en 2 --fr 2-3", 2),
    ("--en 1-2 --fr 1", 2),
    ("--en 2-3 --fr 2-3", 2),
    ("--en 2-3 --fr 2-3", 3),
    ("--en 2", 2),
  )

  with_book(() => {
    totals = output("book pair {sides}")
    pairings = pairing_lines()
    expect output("book correct en {number} Go.") == totals
    expect pairing_lines() == pairings
    expect shown_sentences("en").split('|').get(number - 1) == "Go."
  })
}

test "an unconfirmed pairing is realigned with a correction's length" with scenarios {
  with_book(() => {
    _ = output("book correct en 2 'Wait until the rollers stop before you open the cover.'")
    _ = output("book correct en 3 'Never reach inside while the lamp is lit, and wear gloves.'")
    expect pairing_lines()
      == ["en 1 = fr 1", "en 2 = fr 2", "en 3 = fr 3-4 (doubtful: sentences split differently)"]
    expect output("book changes") == ""
  })
}

test "a correction takes no earlier change off the list" with scenarios {
  with_book(() => {
    _ = output("book replace en 3 'Wear a maks.'")
    _ = output("book correct en 3 'Wear a mask.'")
    _ = output("book correct fr 4 'Portez vos gants.'")
    expect output("book changes") == """
      en 3 = fr 4 (doubtful: en changed)
        en 3: Wear a mask.
        fr 4: Portez vos gants.
        was en: Wear gloves.

      """

    // A sentence that was only added has no old wording to keep it there.
    _ = output("book confirm en 1-3")
    _ = output("book insert en 4 'Tie back long hiar.'")
    _ = output("book correct en 4 'Tie back long hair.'")
    expect output("book changes")
      == "en 4 = nothing after fr 4 (doubtful: en changed, unmatched)\n"
        + "  en 4: Tie back long hair.\n"
  })
}

test "a correction that's refused changes nothing" with scenarios {
  with_book(() => {
    pages = read_file_bytes("book/pages")
    for (arguments, expected) in [
      ("1 'Stop. Now.'", failure(1, "a correction has to be one sentence")),
      ("1 'Stop\n\nnow.'", failure(1, "a correction has to be one sentence")),
      ("4 New.", failure(1, "the English text has 3 sentences")),
      ("4 'Stop. Now.'", failure(1, "the English text has 3 sentences")),
      ("1 ''", failure(2, "the new text is blank")),
      ("4 '\u{a0} '", failure(2, "the new text is blank")),
      ("0 New.", failure(2, "NUMBER must be at least 1 (see --help)")),
      ("1-2 New.", failure(2, "NUMBER has to be an integer (see --help)")),
      ("1-1 New.", failure(2, "NUMBER has to be an integer (see --help)")),
    ] {
      expect run_command("book correct en {arguments}") == expected
    }

    expect read_file_bytes("book/pages") == pages
  })
}
