// Helpers that several modules' tests make their inputs with.
import random
import ./pairing { Pairing }
import ./sentence { sentences_of }

pub fn pairing_of(english: [Text], french: [Text], is_confirmed: Bool = false) -> Pairing {
  Pairing { english: sentences_of(english), french: sentences_of(french), is_confirmed }
}

pub fn pick(edit rng: random.Rng, choices: [Text]) -> Text { choices[rng.below(choices.size)] }
