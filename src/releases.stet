// What each release wrote. This program reads a store from any of them, and writes what the last
// one did. golden/ has a store that each one made.
//
// A store doesn't say which release made it. Its header has a magic, which is brought up to date by
// any change, and the rules for where a sentence ends, which are kept for good.
import bytes { Bytes }

// The comment above each row says what else was new in that release.
pub table Release | magic: Str         | rules: Rules {
  // Only a page's own checksum protects it. See `Tree.add_checksums` and `pager.open`.
  first           | magic_without_list | :basic
  // A link has a CRC of what it leads to (`second_release_checksum` in pager.stet), and the header
  // counts commits.
  second          | magic_without_list | :basic
  // A link has a hash in place of the CRC, and a journal has the header from before its change.
  third           | magic_without_list | :basic
  // The header names its rules. One that doesn't has the basic rules.
  fourth          | magic_without_list | :whole_names
  // A sentence has its entries on the list of changes, and isn't just text (`Sentence.upgrade`).
  fifth           | magic_with_list    | :whole_names
  // An edit stores a line's indentation before its sentence (layout.stet).
  sixth           | magic_with_list    | :section_numbers
}

pub const latest = Release.sixth

// A release refuses a magic that it doesn't know. That stops one from before the list of changes
// from editing the parts of a later store that it could still read.
const magic_without_list = "bitext store 1\n"
const magic_with_list = "bitext store 2\n"

// The rules for where a sentence ends, which prose.stet applies. A store keeps those that it was
// made with, since others would find different sentences in its own text. So to change a rule, add
// a row.
//
// - `keeps_headings_whole`: a heading runs to the end of its line, and isn't cut at a stop.
// - `keeps_names_whole`: nothing is cut after `Ms.`, `MM.`, `J.-P.`, `“Dr.` or the `No.` of
//   `No. 4`.
// - `has_long_marks`: an item's mark may be `100.` or `3.1.`, and not just one or two digits.
pub table Rules   | keeps_headings_whole: Bool | keeps_names_whole: Bool | has_long_marks: Bool {
  basic           | false                      | false                   | false
  whole_names     | true                       | true                    | false
  section_numbers | true                       | true                    | true
}

// Stores already have these names for them, which count sets of rules and not releases.
pub Rules is Bytes {
  basic as "first", whole_names as "second", section_numbers as "third"
}
