// Where a new store cuts its texts into sentences.
import server/scenarios
import ../main { chapter_english, chapter_french, output, shown_sentences, with_texts }

test "headings and names aren't cut in two" with scenarios {
  with_texts(chapter_english, chapter_french, () => {
    totals = "5 English sentences and 5 French in 5 pairings: 0 confirmed, 0 doubtful\n"
    expect output("book status") == totals
    expect shown_sentences("en")
      == "# Chapter 2. Safety|Ask Ms. Roy for form No. 4.|"
        + "J.-P. Roy signs it.|“Dr. Lee is in,” she said.|See art. 5 of the Act."
    expect shown_sentences("fr")
      == "# Chapitre 2. Sécurité|Demandez à Mme Roy le "
        + "formulaire no 4.|J.-P. Roy le signe.|« Le Dr Lee est là », dit-elle.|Voir l’art. 5 de la Loi."

    expect output("book replace en 2 'Ask Ms. Lee for form No. 12.'")
      == totals.replace("0 doubtful", "1 doubtful")
    expect output("book export en")
      == chapter_english.replace("Roy for form No. 4", "Lee for form No. 12")
  })
}

test "a section number stays with its clause" with scenarios {
  with_texts("3. Safety\n3.1. Wear gloves.\n", "99. Nut\n100. Washer\n", () => {
    expect shown_sentences("en") == "3. Safety|3.1. Wear gloves."
    expect shown_sentences("fr") == "99. Nut|100. Washer"
    _ = output("book replace en 1 '3. Safety rules'")
    expect output("book export en") == "3. Safety rules\n3.1. Wear gloves.\n"
  })
}

test "words that only look like abbreviations still end a sentence" with scenarios {
  en = "Leave a gap of 5 mm.|Wait 50 ms.|Is it hot?|No.|Press “A.”|Printing is an art.|"
    + "Mr. Roy and Mr. Lee wrote Sec. 3 of Vol. 2."
  fr = "Laissez un jour de 5 mm.|Attendez 50 ms.|Est-ce chaud ?|Non.|Appuyez sur “A.”|"
    + "Imprimer est un art.|MM. Roy et Lee ont écrit la sec. 3 du vol. 2."
  with_texts(en.replace("|", " ") + "\n", fr.replace("|", " ") + "\n", () => {
    expect output("book status")
      == "7 English sentences and 7 French in 7 pairings: 0 confirmed, 0 doubtful\n"
    expect (shown_sentences("en"), shown_sentences("fr")) == (en, fr)
  })
}
