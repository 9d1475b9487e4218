// What the tree counts below each of its links.
import ./cost { Language }
import ./pairing { Pairing }

// The things that a pairing can be looked up by.
pub type Measure = sentences(Language) | pairings | confirmed | doubtful

pub data Counts {
  english: Size = 0,
  french: Size = 0,
  pairings: Size = 0,
  confirmed: Size = 0,
  doubtful: Size = 0,
}

// How many items of a measure these pairings hold.
pub spec fn tally(pairings: [Pairing], measure: Measure) -> Int {
  pairings.sum(pairing => share(pairing, measure))
}

pub spec fn share(pairing: Pairing, measure: Measure) -> Int {
  match measure {
    :sentences(language) => pairing.side(language).size
    :pairings => 1
    :confirmed => Int(pairing.is_confirmed)
    :doubtful => Int(is_doubtful(pairing) == true)
  }
}

// A proof can't suppose that the method returns inside a `sum`, but it can read an optional result.
fn is_doubtful(pairing: Pairing) -> Bool? { pairing.is_doubtful() }

pub spec fn Counts.are_of(self, pairings: [Pairing]) -> Bool {
  @pairings == pairings.size
    and every measure: Measure { @get(measure) == tally(pairings, measure) }
}

pub fn Counts.of(pairing: Pairing) -> Counts {
  claim result.are_of([pairing])

  Counts {
    english: pairing.english.size,
    french: pairing.french.size,
    pairings: 1,
    confirmed: Int(pairing.is_confirmed),
    doubtful: Int(pairing.is_doubtful()),
  }
}

pub fn Counts.get(self, measure: Measure) -> Size {
  match measure {
    :sentences(:en) => @english
    :sentences(:fr) => @french
    :pairings => @pairings
    :confirmed => @confirmed
    :doubtful => @doubtful
  }
}

pub fn Counts.add(edit self, other: Counts) {
  claim @pairings == old @pairings + other.pairings
  claim every measure: Measure {
    @get(measure) == (old self).get(measure) + other.get(measure)
  }

  @english += other.english
  @french += other.french
  @pairings += other.pairings
  @confirmed += other.confirmed
  @doubtful += other.doubtful
}
