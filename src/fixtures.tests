// Values that several modules' tests start from.
import ./pairing { Pairing }
import ./sentence { sentences_of }

pub fn pairing_of(english: [Text], french: [Text], is_confirmed: Bool = false) -> Pairing {
  Pairing { english: sentences_of(english), french: sentences_of(french), is_confirmed }
}
