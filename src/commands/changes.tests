// The list of changes, which tells each editor what the other has done.
import server/scenarios { write_file }
import ../main { output, pairing_lines, with_book, with_texts }

test "a new sentence is unmatched until it's translated" with scenarios {
  with_book(() => {
    _ = output("book confirm en 1-3")
    _ = output("book insert en 2 'Call a supervisor.'")
    expect output("book doubtful")
      == "en 2 = nothing after fr 1 (doubtful: en changed, unmatched)\n  en 2: Call a supervisor.\n"
    _ = output("book insert fr 2 'Appelez un responsable.'")
    expect pairing_lines() == [
      "en 1 = fr 1 (confirmed)",
      "en 2 = fr 2 (doubtful: en changed, fr changed)",
      "en 3 = fr 3-4 (confirmed)",
      "en 4 = fr 5 (confirmed)",
    ]
  })
}

test "a change is doubtful until it's confirmed, and unconfirming doesn't bring it back"
    with scenarios {
  with_book(() => {
    _ = output("book replace en 1 'Stop the drill.'")
    _ = output("book replace fr 4 'Portez un masque.'")
    expect output("book confirm en 1-3 --skip-doubtful").ends_with("0 confirmed, 3 doubtful\n")
    expect pairing_lines()[0] == "en 1 = fr 1 (doubtful: en changed)"

    _ = output("book {each("confirm fr 1", "pair --en 1 --fr 1")}")
    _ = output("book unconfirm en 1-3")
    expect pairing_lines() == [
      "en 1 = fr 1",
      "en 2 = fr 2-3 (doubtful: sentences split differently)",
      "en 3 = fr 4 (doubtful: fr changed)",
    ]
  })
}

const notice_english = "Press the red button.\nCall extension 214.\nThe first aid kit hangs by the "
  + "door.\nWear gloves.\nReport every accident on the same day.\n"

const notice_french =
  "Appuyez sur le bouton rouge.\nAppelez le poste 214.\nLa trousse de secours est "
    + "près de la porte.\nPortez des gants.\nSignalez tout accident le jour même.\n"

test "each editor sees what the other has changed, until it's confirmed" with scenarios {
  with_texts(notice_english, notice_french, () => {
    five = "5 English sentences and 5 French in"
    expect output("book status") == "{five} 5 pairings: 0 confirmed, 0 doubtful\n"
    expect output("book changes") == ""
    expect output("book confirm en 1-5") == "{five} 5 pairings: 5 confirmed, 0 doubtful\n"

    write_file(
      "en",
      notice_english.replace("214", "999").replace("Wear gloves.\n", "") + "Tie back long hair.\n",
    )
    expect output("book revise en en") == "{five} 6 pairings: 3 confirmed, 3 doubtful\n"
    expect output("book {each("changes", "changes en")}") == """
      en 2 = fr 2 (doubtful: en changed)
        en 2: Call extension 999.
        fr 2: Appelez le poste 214.
        was en: Call extension 214.
      nothing after en 3 = fr 4 (doubtful: en changed, unmatched)
        fr 4: Portez des gants.
        was en: Wear gloves.
      en 5 = nothing after fr 5 (doubtful: en changed, unmatched)
        en 5: Tie back long hair.

      """
    expect output("book changes fr") == ""

    write_file("fr", notice_french.replace("214", "999").replace("Portez des gants.\n", ""))
    four = "5 English sentences and 4 French in 5 pairings:"
    expect output("book revise fr fr") == "{four} 3 confirmed, 2 doubtful\n"
    expect output("book confirm en 1-5 --skip-doubtful") == "{four} 3 confirmed, 2 doubtful\n"
    expect output("book changes fr") == """
      en 2 = fr 2 (doubtful: en changed, fr changed)
        en 2: Call extension 999.
        fr 2: Appelez le poste 999.
        was en: Call extension 214.
        was fr: Appelez le poste 214.

      """

    expect output("book confirm fr 2") == "{four} 4 confirmed, 1 doubtful\n"
    expect output("book changes") == output("book jump en 5")
  })
}

test "a sentence that's moved is listed in both places, and one that's wrapped anew isn't"
    with scenarios {
  with_texts(notice_english, notice_french, () => {
    _ = output("book confirm en 1-5")
    wrapped = notice_english.replace("Press the red button.\n", "").replace(" ", "\n")
    rest = wrapped.replace("\n214.", " 214.")  // At the start of a line, it's an item's mark.
    write_file("en", rest + "Press the red button.\n")
    _ = output("book revise en en")
    expect output("book changes") == """
      nothing at the start of en = fr 1 (doubtful: en changed, unmatched)
        fr 1: Appuyez sur le bouton rouge.
        was en: Press the red button.
      en 5 = nothing after fr 5 (doubtful: en changed, unmatched)
        en 5: Press the red button.

      """
  })
}

test "deleting a sentence and then its unmatched translation leaves no work" with scenarios {
  with_book(() => {
    _ = output("book confirm en 1-3")
    _ = output("book delete en 3")
    expect output("book changes").ends_with("  was en: Wear gloves.\n")
    expect output("book delete fr 4").ends_with("2 confirmed, 0 doubtful\n")
    expect output("book changes") == ""
  })
}

test "after several edits, the wording from before the first is shown" with scenarios {
  with_texts("Call\n  extension 214.\u{1b}", "Appelez le poste 214.", () => {
    for number in [215, 214] { _ = output("book replace en 1 'Call extension {number}.'") }
    expect output("book jump fr 1") == """
      en 1 = fr 1 (doubtful: en changed)
        en 1: Call extension 214.
        fr 1: Appelez le poste 214.
        was en: Call extension 214.\u{fffd}

      """
  })
}

test "an unmatched sentence's wording goes to the first that's put between the same neighbors"
    with scenarios {
  with_texts("One. Two. Three. Four.", "", () => {
    write_file("revised", "Five. Six. Three.")
    _ = output("book revise en revised")
    expect output("book show") == """
      en 1 = nothing at the start of fr (doubtful: en changed, unmatched)
        en 1: Five.
        was en: One.
        was en: Two.
      en 2 = nothing at the start of fr (doubtful: en changed, unmatched)
        en 2: Six.
      en 3 = nothing at the start of fr (doubtful: unmatched)
        en 3: Three.

      """
  })
}
