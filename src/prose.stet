// Cuts English or French prose into sentences.
//
// No white space is lost. A sentence may have some before its words, which is its lead, and some
// after them, which is its gap. `split` leaves all that's between two sentences in the first one's
// gap. An edit moves a line's indentation to the lead of the sentence that starts it (layout.stet).
import unicode
import ./releases { Rules }

const blank = ascii_set_where(c => c.is_space())

// A full stop after one of these doesn't end a sentence.
const abbreviations: List<Text> = [
  "mr", "mrs", "dr", "prof", "st", "mme", "mmes", "mlle", "e.g", "i.e", "vs", "cf", "ex", "c.-à-d",
  "fig", "p", "pp", "chap", "approx", "env",
]

// Under rules that keep names whole, nor does one after these, if a number is next.
const number_labels: List<Text> = ["no", "art", "sec", "vol"]

// Text that's only white space has no sentences.
pub fn split(text: Str, rules: Rules) -> List<Text> {
  var found = List<Text>(), start = 0, word_start = text.skip(0, blank)
  var is_heading = starts_heading(text)
  while word_start < text.size {
    word_end = word_start + first_word(text[word_start..]).size
    word_start = text.skip(word_end, blank)
    gap = text[word_end..word_start]
    if word_start == text.size
        or is_boundary(text[start..word_end], is_heading, gap, text[word_start..], rules) {
      found.push(text[start..word_start])
      start = word_start
      is_heading = starts_heading(text[start..])
    }
  }

  found
}

// Separates a sentence from any white space that comes before it.
pub fn cut_lead(sentence: Str) -> (Str, Str) {
  start = sentence.skip(0, blank)
  (sentence[..start], sentence[start..])
}

// Separates a sentence from the white space that follows it.
pub fn cut_gap(sentence: Str) -> (Str, Str) {
  var end = sentence.size
  while end > 0 and blank.has(sentence[end - 1]) { end -= 1 }
  (sentence[..end], sentence[end..])
}

// The sentence on one line, with single spaces. Wrapping a paragraph anew doesn't change it.
pub fn wording(sentence: Str) -> Text { sentence.words().list().join(" ") }

// Whether `sentence` is complete, given the white space and the text that come after it.
pub fn is_boundary(sentence: Str, is_heading: Bool, gap: Str, rest: Str, rules: Rules) -> Bool {
  line_breaks = gap.count("\n")
  if line_breaks >= 2 { return true }
  next = first_word(rest)
  if line_breaks == 1 and (is_heading or is_line_mark(next, rules)) { return true }
  if is_heading and rules.keeps_headings_whole { return false }
  can_open_sentence(next) and has_final_stop(sentence, next, rules)
}

// The first word may be very long, so ask this once for each sentence.
pub fn starts_heading(text: Str) -> Bool { is_heading_mark(first_word(text)) }

pub fn starts_item(text: Str, rules: Rules) -> Bool { is_list_mark(first_word(text), rules) }

// Whether this text is a heading or an item, if it starts a line.
pub fn starts_with_mark(text: Str, rules: Rules) -> Bool { is_line_mark(first_word(text), rules) }

fn first_word(text: Str) -> Str { text.words().first() else "" }

// Whether a line that starts with this word is a heading or an item of a list.
fn is_line_mark(word: Str, rules: Rules) -> Bool {
  is_heading_mark(word) or is_list_mark(word, rules)
}

fn is_heading_mark(word: Str) -> Bool { word.bytes.all(c => c == '#') }

fn is_list_mark(word: Str, rules: Rules) -> Bool {
  if word is "-" | "*" | "•" { return true }
  number = word.strip_suffix(".") else word.strip_suffix(")") else return false
  if not rules.has_long_marks { return is_number(number, 2) }
  number.split('.').all(part => is_number(part, 3))  // A longer one may be a year.
}

fn is_number(word: Str, max_digits: Size) -> Bool {
  1 <= word.size <= max_digits and word.bytes.all(c => c.is_digit())
}

// French sets a space before some punctuation, which still belongs to the words before it.
fn can_open_sentence(word: Str) -> Bool {
  if word.chars.all(c => is_closer(c) or c.is_space()) { return false }
  (first, _) = word.decode_char(0) else return false
  not unicode.is_lower(first) and first is not '»' | '”' | ')' | '.' | '!' | '?' | ':' | ';' | ','
}

fn has_final_stop(sentence: Str, next: Str, rules: Rules) -> Bool {
  (body, closers) = unicode.split_suffix_where(sentence, c => is_closer(c) or c.is_space())
  if body.ends_with("!") or body.ends_with("?") or body.ends_with("…") { return true }
  stem = body.strip_suffix(".") else return false
  (earlier, word) = unicode.split_suffix_where(stem, c => not c.is_space() and c != '(')
  is_section_number = word.bytes.all(c => c.is_digit() or c == '.')
    and earlier.bytes.all(c => blank.has(c) or c == '#')

  if is_section_number { return false }
  if not rules.keeps_names_whole { return not is_short_form(word) }
  bare = if closers.chars.any(c => is_closing_quote(c)) { word } else { without_lead_in(word) }
  is_title = bare is "Ms" | "MM"  // In lower case, these are units.
  labels_a_number = number_labels.has(bare.lower_ascii()) and next[0].is_digit()
  not (is_short_form(bare) or is_hyphenated_initials(bare) or is_title or labels_a_number)
}

fn is_short_form(word: Str) -> Bool { is_initial(word) or abbreviations.has(word.lower_ascii()) }

fn is_initial(word: Str) -> Bool {
  word.char_count() == 1 and word.chars.all(c => unicode.is_upper(c))
}

fn is_hyphenated_initials(word: Str) -> Bool {
  plain = word.replace("\u{2010}", "-").replace("\u{2011}", "-")
  plain.split_text(".-").all(part => is_initial(part))
}

// What follows a word's last opening quotation mark, or its elided l' or d'. An apostrophe after
// other letters, as in DON'T, is neither.
fn without_lead_in(word: Str) -> Str {
  (lead_in, rest) = unicode.split_suffix_where(word, c => not is_opening_quote(c) and c != '’')
  before = lead_in.strip_suffix("'") else lead_in.strip_suffix("’") else return rest
  (_, letters) = unicode.split_suffix_where(before, c => unicode.is_letter(c) or c.is_digit())
  is_quote = letters.is_empty() and lead_in.ends_with("'")
  if is_quote or letters is "l" | "L" | "d" | "D" { rest } else { word }
}

fn is_opening_quote(c: Char) -> Bool { c is '"' | '\'' | '“' | '‘' | '«' }

fn is_closing_quote(c: Char) -> Bool { c is '"' | '\'' | '”' | '’' | '»' }

fn is_closer(c: Char) -> Bool { is_closing_quote(c) or c is ')' | ']' | '*' | '_' }
