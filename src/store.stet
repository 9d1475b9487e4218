// The engine's interface: a document, its translation and their pairings.
//
// A Store is one transaction. Nothing that's done to it is saved until `commit`.
import ./cost { Language }
import ./counts { Counts, Measure }
import ./pager { Access }
import ./realign
import ./sentences
import ./span { Span }
import ./tree { Placed, Tree }

pub type Store { tree: Tree }

// `count` is the number of sentences that there are.
pub data NoSuchSentence { language: Language, count: Size }

pub fn create(folder: Path, english: Str, french: Str) -> Store {
  var store = open(folder, :create)
  store.tree.splice(0, 0, realign.pair_up(sentences.split(english), sentences.split(french)))
  store
}

pub fn open(folder: Path, access: Access) -> Store {
  Store { tree: Tree(pager.open(folder, access)) }
}

pub fn Store.commit(take self) { (take @tree).commit() }

pub fn Store.totals(self) -> Counts { @tree.totals() }

pub fn Store.check(self) { @tree.check() }

// Every pairing that a measure counts.
pub fn Store.list(self, measure: Measure) -> List<Placed> {
  @tree.range(measure, 0, @totals().get(measure))
}

// The pairings that these sentences belong to.
pub fn Store.holding(self, language: Language, span: Span) -> List<Placed> {
  @check_reaches(language, span.to)
  @tree.range(:sentences(language), span.from, span.to)
}

pub fn Store.text(self, language: Language) -> Text {
  sentences.join(@list(:pairings).flat_map(placed => placed.pairing.side(language)))
}

fn Store.check_reaches(self, language: Language, position: Size) {
  count = @totals().get(:sentences(language))
  if position > count { fail NoSuchSentence { language, count } }
}
