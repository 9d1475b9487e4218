// What the commands print.
import printf
import ./cost { Language }
import ./counts { Counts }
import ./prose
import ./tree { Placed }

pub fn totals(counts: Counts) -> Text {
  english = counted(counts.english, "English sentence")
  pairings = counted(counts.pairings, "pairing")
  "{english} and {counts.french} French in {pairings}: "
    + "{counts.confirmed} confirmed, {counts.doubtful} doubtful\n"
}

pub fn counted(count: Size, noun: Str) -> Text {
  if count == 1 { "1 {noun}" } else { "{count} {noun}s" }
}

test counted {
  0, "pairing"         => "0 pairings"
  1, "pairing"         => "1 pairing"
  1_234_567, "pairing" => "1234567 pairings"
}

pub fn listing(found: [Placed]) -> Text {
  var text = ""
  for placed in found {
    text.add("{heading(placed)}{standing(placed)}\n")
    for language in Language.all {
      for at, sentence in placed.pairing.side(language) {
        number = placed.before.get(:sentences(language)) + at + 1
        text.add("  {language.name} {number}: {shown(sentence.text)}\n")
      }
    }

    for language in Language.all {
      for earlier in placed.pairing.old_wording(language) {
        text.add("  was {language.name}: {shown(earlier.text)}\n")
      }
    }
  }

  text
}

fn shown(sentence: Str) -> Text { printf.replace_control_chars(prose.wording(sentence)) }

pub fn heading(placed: Placed) -> Text { "{position(placed, :en)} = {position(placed, :fr)}" }

// An empty side still has a place in its text, which is where an editor would add the translation.
fn position(placed: Placed, language: Language) -> Text {
  if placed.span(language) is some(span) { return "{language.name} {span}" }
  from = placed.before.get(:sentences(language))
  if from == 0 {
    "nothing at the start of {language.name}"
  } else {
    "nothing after {language.name} {from}"
  }
}

fn standing(placed: Placed) -> Text {
  if placed.pairing.is_confirmed { return " (confirmed)" }
  var reasons = List<Text>()
  for language in Language.all {
    if placed.pairing.has_changed(language) { reasons.push("{language.name} changed") }
  }

  if placed.pairing.doubt() is some(doubt) { reasons.push(doubt.text) }
  if reasons.is_empty() { "" } else { " (doubtful: {reasons.join(", ")})" }
}
