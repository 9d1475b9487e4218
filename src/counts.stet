// What the tree counts below each of its links.
import ./cost { Language }
import ./pairing { Pairing }

// The things that a pairing can be looked up by.
pub type Measure = sentences(Language) | pairings | confirmed | doubtful

pub data Counts {
  english: Size = 0,
  french: Size = 0,
  pairings: Size = 0,
  confirmed: Size = 0,
  doubtful: Size = 0,
}

pub fn Counts.of(pairing: Pairing) -> Counts {
  Counts {
    english: pairing.english.size,
    french: pairing.french.size,
    pairings: 1,
    confirmed: Int(pairing.is_confirmed),
    doubtful: Int(pairing.doubt() is not none),
  }
}

pub fn Counts.get(self, measure: Measure) -> Size {
  match measure {
    :sentences(:en) => @english
    :sentences(:fr) => @french
    :pairings => @pairings
    :confirmed => @confirmed
    :doubtful => @doubtful
  }
}

pub fn Counts.add(edit self, other: Counts) {
  @english += other.english
  @french += other.french
  @pairings += other.pairings
  @confirmed += other.confirmed
  @doubtful += other.doubtful
}
