// Turns loose sentences into pairings.
import ./align
import ./cost { Length }
import ./pairing { Pairing, length }

// The lowest-cost pairings of one stretch.
pub fn pair_up(english: [Text], french: [Text]) -> List<Pairing> {
  var pairings = List<Pairing>(), i = 0, j = 0
  for shape in align.cheapest(lengths(english), lengths(french)) {
    pairings.push(Pairing {
      english: copy english[i..i + shape.english],
      french: copy french[j..j + shape.french],
    })

    i += shape.english
    j += shape.french
  }

  pairings
}

fn lengths(sentences: [Text]) -> List<Length> { sentences.map(sentence => length(sentence)) }
