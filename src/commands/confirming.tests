// `confirm`, `unconfirm` and `pair`.
import server/scenarios { run_command }
import ../main { failure, output, pairing_lines, with_book, with_texts }

test "pairings are confirmed and unconfirmed by any of their sentences" with scenarios {
  with_book(() => {
    original = pairing_lines()
    expect output("book confirm en 1-3 --skip-doubtful").ends_with("2 confirmed, 1 doubtful\n")
    _ = output("book confirm fr 3")
    expect pairing_lines()
      == ["en 1 = fr 1 (confirmed)", "en 2 = fr 2-3 (confirmed)", "en 3 = fr 4 (confirmed)"]
    expect output("book doubtful") == ""
    _ = output("book unconfirm fr 1-2")
    expect pairing_lines() == [original[0], original[1], "en 3 = fr 4 (confirmed)"]
    expect run_command("book confirm fr 4-5") == failure(1, "the French text has 4 sentences")
  })
}

test "a pairing made by hand is confirmed, and its neighbors are realigned" with scenarios {
  with_book(() => {
    _ = output("book pair --fr 3")
    expect pairing_lines() == [
      "en 1 = fr 1",
      "en 2 = fr 2 (doubtful: lengths differ)",
      "nothing after en 2 = fr 3 (confirmed)",
      "en 3 = fr 4",
    ]
    for _ in 0..2 { _ = output("book pair --en 1-2 --fr 1-2") }
    expect pairing_lines()[0] == "en 1-2 = fr 1-2 (confirmed)"
  })
}

test "a sentence that's confirmed as unmatched frees its partner for the one before it"
    with scenarios {
  en = "Read this chapter before your first shift starts. Wear gloves. See the note below."
  fr = "Lisez ce chapitre avant le début de votre tout premier service ici. Portez bien vos gants."
  with_texts(en, fr, () => {
    expect pairing_lines()[1] == "en 3 = fr 2"
    _ = output("book pair --en 3")
    expect pairing_lines()
      == ["en 1 = fr 1", "en 2 = fr 2", "en 3 = nothing after fr 2 (confirmed)"]
  })
}

test "neighbors are paired across an unmatched sentence by unconfirming it for a while"
    with scenarios {
  en = "Stop the press. See the note below, which is for this edition. Wear gloves."
  with_texts(en, "Arrêtez la presse. Portez des gants.", () => {
    for command in [
      "pair --en 2",
      "confirm en 1-3",
      "insert fr 2 'Appelez un responsable.'",
      "insert en 2 'Call a supervisor.'",
    ] {
      _ = output("book {command}")
    }

    expect run_command("book pair --en 2 --fr 2")
      == failure(1, "a confirmed pairing is in the way: en 3 = nothing after fr 1")
    for command in ["unconfirm en 3", "pair --en 2 --fr 2", "pair --en 3"] {
      _ = output("book {command}")
    }

    expect pairing_lines() == [
      "en 1 = fr 1 (confirmed)",
      "en 2 = fr 2 (confirmed)",
      "en 3 = nothing after fr 2 (confirmed)",
      "en 4 = fr 3 (confirmed)",
    ]
  })
}

test "a pairing can't overlap or cross a confirmed one, or be too large" with scenarios {
  with_book(() => {
    _ = output("book confirm en 2")
    for sides in ["--en 1 --fr 4", "--en 3 --fr 1", "--en 1 --fr 1-2", "--en 2"] {
      expect run_command("book pair {sides}")
        == failure(1, "a confirmed pairing is in the way: en 2 = fr 2-3")
    }

    for sides in ["", "--en 1-2", "--en 1-3 --fr 1"] {
      expect run_command("book pair {sides}").exit_code == 2
    }
  })
}
