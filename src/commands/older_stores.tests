// Stores that each release made, from golden/. releases.stet says how they differ.
import server/scenarios { run_command, write_file }
import ../main {
  chapter_english, chapter_french, english, failure, french, output, shown_sentences, with_book,
  with_older_book,
}
import ../releases { Release, pages_from }
import ./damage { check_older_pages_are_reported }

// The first two releases each made a store from `long` and `french`, and then deleted English
// sentences 91-180. It has a branch, two leaves and free pages.
test "a store whose links have no checksums, or CRCs, is read, and is protected after a change"
    with scenarios {
  with_older_book(each(Release.first, Release.second), () => {
    expect output("book export en") == english.repeat(30)
    expect output("book export fr") == french
    expect output("book check") == "ok\n"

    _ = output("book confirm en 90")
    expect output("book export en") == english.repeat(30)
    expect output("book check") == "ok\n"
    check_older_pages_are_reported()
  })
}

// The third release made its store from the chapter, and then confirmed all of it.
const third_release_listing = """
  en 1 = fr 1 (confirmed)
    en 1: # Chapter 2.
    fr 1: # Chapitre 2.
  en 2-3 = fr 2 (confirmed)
    en 2: Safety Ask Ms.
    en 3: Roy for form No.
    fr 2: Sécurité Demandez à Mme Roy le formulaire no 4.
  en 4 = fr 3 (confirmed)
    en 4: 4. J.-P.
    fr 3: J.-P.
  en 5 = fr 4 (confirmed)
    en 5: Roy signs it.
    fr 4: Roy le signe.
  en 6-7 = fr 5 (confirmed)
    en 6: “Dr.
    en 7: Lee is in,” she said.
    fr 5: « Le Dr Lee est là », dit-elle.
  en 8 = fr 6 (confirmed)
    en 8: See art.
    fr 6: Voir l’art.
  en 9 = fr 7 (confirmed)
    en 9: 5 of the Act.
    fr 7: 5 de la Loi.

  """

test "an older store keeps its text and its confirmed pairings, even those that were cut wrongly"
    with scenarios {
  with_older_book(:third, () => {
    for (language, text) in [("en", chapter_english), ("fr", chapter_french)] {
      expect output("book export {language}") == text
      write_file("own", text)
      _ = output("book revise {language} own")
      expect output("book show") == third_release_listing
    }

    revised = chapter_english.replace("signs", "files")
    write_file("revised", revised)
    _ = output("book revise en revised")
    expect output("book export en") == revised
    expect output("book show")
      == third_release_listing
        .replace("signs", "files")
        .replace("fr 4 (confirmed)", "fr 4 (doubtful: en changed)")
        .replace("le signe.\n", "le signe.\n  was en: Roy signs it.\n")
  })
}

test "an older store cuts new text by its own rules" with scenarios {
  with_older_book(:third, () => {
    _ = output("book replace en 1-9 'Ask Ms. Roy.'")
    _ = output("book insert en 3 'See art. 5.'")
    expect shown_sentences("en") == "Ask Ms.|Roy.|See art.|5."
  })
}

test "a correction has to be one sentence by the store's own rules" with scenarios {
  with_book(() => {
    _ = output("book correct en 1 'Ask Ms. Roy.'")
    write_file("book/pages", pages_from(:third))
    expect run_command("book correct en 1 'Ask Ms. Roy.'")
      == failure(1, "a correction has to be one sentence")
  })
}

// The fourth release made its store from 40 copies of three sentences, confirmed all of it, and
// then reworded English sentence 119 to this. It has a branch and two leaves.
const fourth_release_edit =
  "en 119 = fr 119\n  en 119: Call extension 215.\n" + "  fr 119: Appelez le poste 214.\n"

test "a store from before the list of changes has nothing on it, and keeps its confirmations"
    with scenarios {
  with_older_book(:fourth, () => {
    expect output("book status").ends_with("120 pairings: 119 confirmed, 0 doubtful\n")
    expect output("book jump en 119") == fourth_release_edit
    expect output("book changes") == ""

    // This writes just a part of the tree again.
    expect output("book confirm en 119").ends_with("120 confirmed, 0 doubtful\n")
    expect output("book export fr")
      == "Voyez Mme Roy. Appelez le poste 214. Portez des gants.\n".repeat(40)

    expect output("book replace fr 1 'Voyez Mme Lee.'").ends_with("119 confirmed, 1 doubtful\n")
    expect output("book changes")
      == "en 1 = fr 1 (doubtful: fr changed)\n  en 1: Ask Ms. Roy.\n"
        + "  fr 1: Voyez Mme Lee.\n  was fr: Voyez Mme Roy.\n"
    expect output("book check") == "ok\n"
  })
}

// The fifth release made this text by inserting `- Goggles.` and `\nA new paragrpah. More.`, and
// then confirmed all of it.
const fifth_release_text = "3. Safety\n3.1. Wear gloves.\n\n- Gloves.\n- Goggles.\n- Boots.\n\n"
  + "One. Two.\n\nA new paragrpah. More.\n"

test "a break that was typed into an older store is kept too" with scenarios {
  with_older_book(:fifth, () => {
    expect output("book export en") == fifth_release_text
    totals = output("book status")
    expect output("book correct en 8 'A new paragraph.'") == totals
    expect output("book export en") == fifth_release_text.replace("paragrpah", "paragraph")
  })
}

test "an older store goes on cutting section numbers in the old places" with scenarios {
  with_older_book(:fifth, () => {
    shown = output("book show")
    write_file("own", fifth_release_text)
    _ = output("book revise en own")
    expect output("book show") == shown

    _ = output("book replace en 3-9 '99. Nut\n100. Washer'")
    expect shown_sentences("en") == "3. Safety 3.1.|Wear gloves.|99. Nut 100.|Washer"
  })
}

// The sixth release made its store with `- Gloves`, confirmed all of it, and then replaced that
// item.
test "a store from the sixth release keeps its list, its indentation and its rules" with scenarios {
  with_older_book(:sixth, () => {
    expect output("book export en") == "3. Safety\n3.1. Ask Ms. Roy for:\n  - Mitts\n  - Boots\n"
    expect output("book changes") == """
      en 3 = fr 3 (doubtful: en changed)
        en 3: - Mitts
        fr 3: - Gants
        was en: - Gloves

      """

    _ = output("book replace en 3-4 '99. Nut\n100. Washer'")
    expect shown_sentences("en") == "3. Safety|3.1. Ask Ms. Roy for:|99. Nut|100. Washer"
  })
}

test "a store from any earlier release takes a correction" with scenarios {
  with_older_book(each(Release.first, :second, :third, :fourth, :fifth), () => {
    _ = output("book confirm en 1")
    (totals, shown) = (output("book status"), shown_sentences("en"))
    expect output("book correct en 1 Go.") == totals
    expect shown_sentences("en") == "Go." + shown[shown.find_or_end('|')..]
    expect output("book changes") + output("book check") == "ok\n"
  })
}
