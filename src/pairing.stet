// Sentences that translate each other.
//
// A pairing holds its sentences' text, and a document is nothing but its pairings in order. So
// there is no way to store a sentence that's in two pairings or in none, or two pairings that
// cross.
import ./cost { Language, Length, mismatch, weight }
import ./prose
import ./sentence { OldWording, Sentence, cleared, texts_of, unmarked }

// A mismatch of two standard deviations, which about one true translation in twenty reaches.
const doubtful_mismatch = 20_000

pub data Pairing { english: List<Sentence>, french: List<Sentence>, is_confirmed: Bool = false }
  where english.size <= 2 and french.size <= 2 and english.size + french.size > 0,
    not is_confirmed or (is_unlisted(english) and is_unlisted(french))

fn is_unlisted(side: [Sentence]) -> Bool { side.all(sentence => not sentence.is_listed()) }

// Confirming sentences takes them off the list of changes.
pub fn Pairing.confirmed(english: [Sentence], french: [Sentence]) -> Pairing {
  claim result.is_confirmed
    and result.english == unmarked(texts_of(english))
    and result.french == unmarked(texts_of(french))

  Pairing { english: cleared(english), french: cleared(french), is_confirmed: true }
}

pub table Doubt  | text: Str {
  unmatched      | "unmatched"
  lengths_differ | "lengths differ"
  regrouped      | "sentences split differently"
}

pub fn Pairing.side(self, language: Language) -> [Sentence] {
  match language {
    :en => @english
    :fr => @french
  }
}

// The same pairing, with other text in one sentence. Its confirmation and its entries stay.
pub fn Pairing.with_text(self, language: Language, at: Size, text: Str) -> Pairing {
  var side = copy @side(language)
  side[at].text = text
  match language {
    :en => Pairing { ..self, english: side }
    :fr => Pairing { ..self, french: side }
  }
}

// Whether it has a new sentence of a language, or holds old wording of it.
pub spec fn Pairing.has_entry(self, language: Language) -> Bool {
  (any sentence in @side(language) { sentence.is_new }) or any sentence in @english + @french {
    any earlier in sentence.held { earlier.language == language }
  }
}

pub fn Pairing.has_changed(self, language: Language) -> Bool {
  claim result == @has_entry(language)
  claim if @is_confirmed { not result }

  @side(language).any(sentence => sentence.is_new)
    or @english.any(sentence => sentence.holds(language))
    or @french.any(sentence => sentence.holds(language))
}

// The old wording of one language that a pairing's sentences hold, in the order that it's listed.
pub fn Pairing.old_wording(self, language: Language) -> List<OldWording> {
  held = @english.flat_map(sentence => sentence.held) + @french.flat_map(sentence => sentence.held)
  held.filter(each => each.language == language)
}

// Whether an editor should look at this pairing. The tree saves how many pairings are doubtful, so
// a change to this rule or to the costs needs a new version of the store's format.
pub fn Pairing.is_doubtful(self) -> Bool {
  @has_changed(:en) or @has_changed(:fr) or @doubt() is not none
}

// Why these sentences may not belong together, if there's a reason.
pub fn Pairing.doubt(self) -> Doubt? {
  claim if @is_confirmed { result is none }

  // A sentence with no translation is never passed over until someone has confirmed that.
  claim (result is some(:unmatched))
    == (not @is_confirmed and (@english.size == 0 or @french.size == 0))

  if @is_confirmed { return none }
  if @english.is_empty() or @french.is_empty() { return :unmatched }
  if mismatch(@weight(:en), @weight(:fr)) >= doubtful_mismatch { return :lengths_differ }
  if @english.size + @french.size > 2 { :regrouped } else { none }
}

fn Pairing.weight(self, language: Language) -> cost.Weight {
  weight(language, @side(language).sum(sentence => length(sentence.text)))
}

// The number of characters in a sentence, with each run of white space inside it counted as one.
pub fn length(sentence: Str) -> Length { prose.wording(sentence).char_count() }

expect length("  Été\n  chaud.\n\n") == 10

test "each kind of doubt" {
  (short, long) = (Sentence { text: "a".repeat(50) }, Sentence { text: "a".repeat(100) })
  expect Pairing { english: [long], french: [long] }.doubt() is none
  expect Pairing { english: [], french: [long] }.doubt() == :unmatched
  expect Pairing { english: [short], french: [long] }.doubt() == :lengths_differ
  expect Pairing { english: [short, short], french: [long] }.doubt() == :regrouped
  expect Pairing { english: [short], french: [long], is_confirmed: true }.doubt() is none
}
