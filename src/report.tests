import ./pairing { Pairing }
import ./sentence { OldWording, Sentence }

fn holder(text: Str) -> Sentence {
  held = [(Language.fr, "a"), (Language.en, "z"), (Language.en, "a")].map(((language, word)) => {
    OldWording { language, text: "{text}{word}" }
  })

  Sentence { text, held }
}

test "old wording is listed by language, then by holder, then by arrival" {
  pairing = Pairing { english: [holder("Y"), holder("X")], french: [holder("W")] }
  expect listing([Placed { before: Counts {}, pairing }]) == """
    en 1-2 = fr 1 (doubtful: en changed, fr changed, sentences split differently)
      en 1: Y
      en 2: X
      fr 1: W
      was en: Yz
      was en: Ya
      was en: Xz
      was en: Xa
      was en: Wz
      was en: Wa
      was fr: Ya
      was fr: Xa
      was fr: Wa

    """
}
