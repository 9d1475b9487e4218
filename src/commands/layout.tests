// The breaks and the indentation that `export` prints after an edit by number.
import server/scenarios { run_command }
import ../main { failure, output, with_book, with_texts }

// Makes a store with one text in both languages, and expects these edits to leave another in
// English.
fn check_layout(text: Str, commands: [Text], expected: Str) {
  with_texts(text, text, () => {
    for command in commands { _ = output("book {command}") }
    expect output("book export en") == expected
    expect output("book export fr") == text
  })
}

test "edits by number keep the layout" with scenarios {
  (command, expected) = each(
    ("delete en 2", "One.\n\nThree.\n"),
    ("delete en 3", "One. Two.\n"),
    ("delete en 1-3", ""),
    ("replace en 2 'New. '", "One. New.\n\nThree.\n"),
    ("replace en 2 'New. More.'", "One. New. More.\n\nThree.\n"),
    ("insert en 3 New.", "One. Two.\n\nNew. Three.\n"),
    ("insert en 1 Title", "Title\n\nOne. Two.\n\nThree.\n"),
    ("insert en 2 '# Title'", "One.\n# Title\n\nTwo.\n\nThree.\n"),
    ("insert en 4 Four.", "One. Two.\n\nThree.\nFour.\n"),
  )

  check_layout("One. Two.\n\nThree.\n", [command], expected)
}

test "deleting across the end of a paragraph keeps the break" with scenarios {
  check_layout("One. Two.\n\nThree. Four.\n", ["delete en 2-3"], "One.\n\nFour.\n")
}

const gear = "- Gear\n  - Gloves\n  - Boots\n- Press\n"

test "an edit changes no other line's indentation" with scenarios {
  (text, command, expected) = each(
    (gear, "delete en 3", "- Gear\n  - Gloves\n- Press\n"),
    (gear, "delete en 1", "  - Gloves\n  - Boots\n- Press\n"),
    (gear, "insert en 3 '- Goggles'", "- Gear\n  - Gloves\n  - Goggles\n  - Boots\n- Press\n"),
    (gear, "insert en 3 '  - Thick'", "- Gear\n  - Gloves\n    - Thick\n  - Boots\n- Press\n"),
    (gear, "insert en 3 Or.", "- Gear\n  - Gloves\n\n  Or.\n  - Boots\n- Press\n"),
    (gear, "correct en 2 '- Glove\n'", "- Gear\n  - Glove\n  - Boots\n- Press\n"),
    (gear, "replace en 2-3 '- Mitts\n- Boots'", "- Gear\n  - Mitts\n  - Boots\n- Press\n"),
    (gear, "replace en 2-3 '- Mitts\n\t- Boots'", "- Gear\n  - Mitts\n\t- Boots\n- Press\n"),
    (gear, "replace en 3-4 '- Press'", "- Gear\n  - Gloves\n- Press\n"),
    ("\tFrist one. Two.\n", "correct en 1 'First one.'", "\tFirst one. Two.\n"),
    ("\n\n\tOne. Two.\n", "delete en 1", "\n\n\tTwo.\n"),
    ("\n\n\tOne. Two.\n", "insert en 1 New.", "\n\n\tNew. One. Two.\n"),
    ("\n\n\tOne. Two.\n", "insert en 1 Title", "\n\n\tTitle\n\n\tOne. Two.\n"),
    ("One.\r\n\r\n    code\r\n\r\nNext.\r\n", "delete en 2", "One.\r\n\r\nNext.\r\n"),
    ("One.\n\nTwo.\n\n    code\n", "delete en 2", "One.\n\n    code\n"),
  )

  check_layout(text, [command], expected)
}

test "a break that was typed is kept like one from the file" with scenarios {
  (command, expected) = each(
    ("correct en 3 'A new paragraph.'", "One. Two.\n\nA new paragraph. More.\n"),
    ("replace en 3 New.", "One. Two.\n\nNew. More.\n"),
    ("delete en 3", "One. Two.\n\nMore.\n"),
    ("insert en 3 New.", "One. Two.\n\nNew. A new paragrpah. More.\n"),
    ("correct en 2 Two", "One. Two\n\nA new paragrpah. More.\n"),
  )

  check_layout("One. Two.\n", ["insert en 3 '\nA new paragrpah. More.'", command], expected)
}

test "a final space in TEXT doesn't pull up the next heading or item" with scenarios {
  (text, command, expected) = each(
    (
      "# Gear\n\nWear gloves.\n\n# Press\n",
      "insert en 3 'Tie back hair. '",
      "# Gear\n\nWear gloves.\n\nTie back hair.\n# Press\n",
    ),
    ("1. Stop.\n2. Open it.\n", "insert en 2 'Wait \t'", "1. Stop.\nWait\n2. Open it.\n"),
    ("3. Safety\n3.1. Stop.\n", "insert en 2 '3.0. Look. '", "3. Safety\n3.0. Look.\n3.1. Stop.\n"),
    (gear, "insert en 3 '- Hat. '", "- Gear\n  - Gloves\n  - Hat.\n  - Boots\n- Press\n"),
  )

  check_layout(text, [command], expected)
}

test "an inserted item or heading doesn't run into its neighbors" with scenarios {
  list = "- Gloves.\n- Boots.\n\nStart the press.\n"
  parted = "- Gloves.\n- Boots.\n\n- Goggles.\n\nStart the press.\n"
  (text, command, expected) = each(
    (list, "insert en 3 '- Goggles.'", parted),
    (list, "insert en 3 '- Goggles.\n'", parted),
    (list, "insert en 2 '- Goggles.'", "- Gloves.\n- Goggles.\n- Boots.\n\nStart the press.\n"),
    (list, "replace en 2 '- Boots.\n- Goggles.'", parted.replace("Boots.\n", "Boots.")),
    ("One. Two.\n", "insert en 2 '# Heading'", "One.\n# Heading\n\nTwo.\n"),
    ("One. Two.\n", "insert en 2 '  - Hat. Mind it. '", "One.\n  - Hat. Mind it.\n\nTwo.\n"),
    ("One. Two.\n", "insert en 2 'Bring:\n1) A hat.'", "One. Bring:\n1) A hat.\n\nTwo.\n"),
    ("One. ", "insert en 2 '- Hat.'", "One.\n- Hat.\n"),
  )

  check_layout(text, [command], expected)
}

test "a correction leaves the layout that a replacement does" with scenarios {
  arguments = "en {each(1..=3)} '{each("New.", " New. ", "New.\n\n", "no stop")}'"
  with_book(() => {
    _ = output("twin create en fr")
    _ = output("book correct {arguments}")
    _ = output("twin replace {arguments}")
    expect output("book export en") == output("twin export en")
  })
}

test "an outline outlasts a round of edits" with scenarios {
  en = "3. Safety\n3.1. Read this chapter first.\n3.2. Bring your own gear:\n- Clothes\n"
    + "  - A pair of leather gloves\n  - Steel boots\n- Tools\n\n"
    + "Start the press only when the guard is down.\n"
  fr = "3. Sécurité\n3.1. Lisez d’abord ce chapitre.\n3.2. Apportez votre matériel :\n"
    + "- Vêtements\n  - Une paire de gants de cuir\n  - Bottes en acier\n- Outils\n\n"
    + "Ne démarrez la presse que si le carter est baissé.\n"
  with_texts(en, fr, () => {
    expect output("book jump en 1-2") == """
      en 1 = fr 1
        en 1: 3. Safety
        fr 1: 3. Sécurité
      en 2 = fr 2
        en 2: 3.1. Read this chapter first.
        fr 2: 3.1. Lisez d’abord ce chapitre.

      """
    for (command, sentence_count, pairing_count, doubtful_count) in [
      ("status", 8, 8, 0),
      ("delete en 6", 7, 7, 1),
      ("insert en 5 '- Safety goggles. '", 8, 8, 2),
      ("insert en 8 '- A packed lunch for the night shift.'", 9, 8, 3),
      ("insert en 10 '\nCall the forman if it jams. Then wait.'", 11, 10, 5),
      ("correct en 10 'Call the foreman if it jams.'", 11, 10, 5),
    ] {
      expect output("book {command}")
        == "{sentence_count} English sentences and 8 French in {pairing_count} pairings: "
          + "0 confirmed, {doubtful_count} doubtful\n"
    }

    expect output("book export en") == """
      3. Safety
      3.1. Read this chapter first.
      3.2. Bring your own gear:
      - Clothes
        - Safety goggles.
        - A pair of leather gloves
      - Tools

      - A packed lunch for the night shift.

      Start the press only when the guard is down.

      Call the foreman if it jams. Then wait.

      """
  })
}

test "pairing by hand, a longer break and the later lines of TEXT, in one session" with scenarios {
  en = "- Gear\n  - Gloves\n  - Steel boots\n\nStop the press. See the note. Always wear a maks.\n"
    + "Report every accident the same day.\n"
  fr =
    "- Matériel\n  - Des gants\n  - Bottes en acier\n\nArrêtez la presse. Portez bien un masque.\n"
      + "Signalez tout accident le jour même.\n"
  with_texts(en, fr, () => {
    totals = "7 English sentences and 6 French in 6 pairings: 0 confirmed, 1 doubtful\n"
    expect output("book status") == totals
    expect output("book doubtful") == """
      en 1-2 = fr 1 (doubtful: sentences split differently)
        en 1: - Gear
        en 2: - Gloves
        fr 1: - Matériel

      """
    expect output("book pair --en 5")
      == "7 English sentences and 6 French in 7 pairings: 1 confirmed, 0 doubtful\n"
    expect run_command("book pair --en 4 --fr 5")
      == failure(1, "a confirmed pairing is in the way: en 5 = nothing after fr 4")
    expect output("book unconfirm en 5") == totals

    expect output("book correct en 6 'Always wear a mask.\n\n'") == totals
    expect output("book replace en 2-3 '- Mittens\n- Steel boots\n- Hat'")
      == "8 English sentences and 6 French in 6 pairings: 0 confirmed, 2 doubtful\n"
    expect output("book export en") == """
      - Gear
        - Mittens
        - Steel boots
      - Hat

      Stop the press. See the note. Always wear a mask.

      Report every accident the same day.

      """
  })
}
