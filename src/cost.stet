// What a pairing costs, judged by the lengths of its two sides alone.
//
// The model follows Gale and Church (1993): a translation's length is normally distributed about a
// multiple of the original's, with a variance that grows with the length. Taking square roots makes
// that variance constant, so a mismatch is just a squared difference. Costs are whole numbers, and
// 10,000 more means e times less likely.

// French runs about a tenth longer. The scale also turns a squared difference into a cost.
pub table Language | title: Str | scale: Scale {
  en               | "English"  | 3960
  fr               | "French"   | 3600
}

pub fn Language.other(self) -> Language {
  if self is :en { :fr } else { :en }
}

pub type Scale = Int where 1 <= it <= 4096

// A number of characters. No text can be longer.
pub type Length = Int where 0 <= it <= 1 << 48

// A length, on a scale that's the same for both languages.
pub type Weight = Int where 0 <= it <= 1 << 31

// How many sentences a pairing has on each side, and what it pays for being rarer than one to one.
pub table Shape | english: Size | french: Size | penalty: Size {
  one_to_one    | 1             | 1            | 0
  two_to_one    | 2             | 1            | 23_000
  one_to_two    | 1             | 2            | 23_000
  two_to_two    | 2             | 2            | 44_000
  english_only  | 1             | 0            | 45_000
  french_only   | 0             | 1            | 45_000
}

// The weight of one side of a pairing, which has a second sentence or a 0 in its place.
pub fn weight(language: Language, first: Length, second: Length = 0) -> Weight {
  ((first + second) * language.scale).isqrt()
}

pub fn mismatch(english: Weight, french: Weight) -> Int {
  claim 0 <= result <= 1 << 62

  (english - french) * (english - french)
}

test "a French sentence that's a tenth longer matches exactly" {
  expect mismatch(weight(:en, 100), weight(:fr, 110)) == 0
  expect mismatch(weight(:en, 40, 60), weight(:fr, 110)) == 0
  expect mismatch(weight(:en, 100), weight(:fr, 200)) == 47_961
}
