import random
import ./fixtures { pick }
import ./layout { join }
import ./releases { latest }

fn cuts_by(text: Str, rules: Rules) -> Text {
  split(text, rules).map(sentence => wording(sentence)).join("|")
}

// For text that all the rules cut alike.
fn cuts(text: Str) -> Text {
  found = cuts_by(text, latest.rules)
  for rules in Rules.all { expect cuts_by(text, rules) == found }
  found
}

test cuts {
  ""                                         => ""
  " \n\n"                                    => ""
  "Stop. Look! Is it hot? Wait…  Go"         => "Stop.|Look!|Is it hot?|Wait…|Go"
  "A line that is\r\nwrapped. Next."         => "A line that is wrapped.|Next."
  "Safety\n\nwear gloves"                    => "Safety|wear gloves"
  "# 2. Safety\nWear gloves."                => "# 2. Safety|Wear gloves."
  "Bring:\n- a hat\n- a map\n1. Go in.\n2) Sit" => "Bring:|- a hat|- a map|1. Go in.|2) Sit"
  "It opened in\n1990. It shut."             => "It opened in 1990.|It shut."
  "Ask Dr. J. Roy (cf. Fig. 2). He knows."   => "Ask Dr. J. Roy (cf. Fig. 2).|He knows."
  "Add 2.5 ml, etc. and stir."               => "Add 2.5 ml, etc. and stir."
  "Say \"Stop.\" Then go."                   => "Say \"Stop.\"|Then go."
  "M. Roy dit : « Arrêtez ! » Êtes-vous prêt ? Oui." => "M. Roy dit : « Arrêtez ! »|Êtes-vous prêt ?|Oui."
  "« Non.\u{a0}» Écoutez. « Oui ! » dit-il." => "« Non.\u{a0}»|Écoutez.|« Oui ! » dit-il."
  "Use “plan A.” Then go."                   => "Use “plan A.” Then go."
  "Tapez « A. » Puis sortez."                => "Tapez « A. » Puis sortez."
  "Ask Sgt. Roy."                            => "Ask Sgt.|Roy."
}

test cuts_by {
  "# Part 2. Go! Now\nIt's hot.", :basic                       => "# Part 2.|Go!|Now It's hot."
  "# Part 2. Go! Now\nIt's hot.", :whole_names                 => "# Part 2. Go! Now|It's hot."
  "Ms. Li, MM. Roy, J.-P. Roy", :basic                         => "Ms.|Li, MM.|Roy, J.-P.|Roy"
  "Ms. Li, MM. Roy, J.-P. Roy", :whole_names                   => "Ms. Li, MM. Roy, J.-P. Roy"
  "No. 4, “Dr. Li, l'art. 5", :basic                           => "No.|4, “Dr.|Li, l'art.|5"
  "No. 4, “Dr. Li, l'art. 5", :whole_names                     => "No. 4, “Dr. Li, l'art. 5"
  "Parts\n10.2.3. Nut\n100) Pin", :whole_names                 => "Parts 10.2.3.|Nut 100) Pin"
  "Parts\n10.2.3. Nut\n100) Pin", :section_numbers             => "Parts|10.2.3. Nut|100) Pin"
  "Call extension\n214. Wait.", :section_numbers               => "Call extension|214. Wait."
  "II. Go\n\n**1.** Go\n\nJ.R. Li, **Dr. Li", :section_numbers => "II.|Go|**1.**|Go|J.R.|Li, **Dr.|Li"
  "Add\n3.1 ml since\n1999. Go", :section_numbers              => "Add 3.1 ml since 1999.|Go"
}

// What may stand right before an abbreviation or an initial.
const lead_ins: List<Text> = [
  "",
  "(",
  "\"",
  "'",
  "“",
  "‘",
  "«",
  "«\u{a0}",
  "l'",
  "L'",
  "l’",
  "L’",
  "d'",
  "D'",
  "d’",
  "D’",
  "“‘",
  "«L’",
  "d'“",
  "(l'",
  "so—“",
]

// Each has a stop inside it that doesn't end a sentence.
const names: List<Text> = [
  "Dr. Lee",
  "Ms. Roy",
  "MM. Roy",
  "cf. Roy",
  "c.-à-d. Roy",
  "J. Roy",
  "J.-P. Roy",
  "É.-J.-M. Roy",
  "J.\u{2011}P. Roy",
  "No. 4",
  "no. 4",
  "NO. 4b",
  "art. 5",
  "Art. 12(1)",
  "sec. 3",
  "SEC. 3",
  "vol. 2",
  "Vol. 1990",
]

// Each ends a sentence, even before a digit.
const endings: List<Text> = [
  "it.",
  "it?",
  "50 ms.",
  "5 mm.",
  "MS.",
  "Mm.",
  "a piano.",
  "“A.”",
  "\"A.\"",
  "'Dr.'",
  "‘J.-P.’",
  "(“Ms.”)",
  "«A. »",
  "«l'art.\u{a0}»",
  "“No.”",
  "“A”.",
  "“4.",
  "DON'T.",
  "WORLD’S.",
  "A-Z.",
  "J.-p.",
]

// Each ends a sentence, unless a digit is next.
const endings_before_words: List<Text> = ["No.", "an art.", "l’art.", "a sec.", "en VOL."]

test "a text is cut into just the headings and sentences that it was made of" (seed: u32) {
  var rng = random.new(seed), made = List<Text>(), may_start_with_digit = true
  for _ in 0..20 {
    is_heading = rng.below(4) == 0
    var sentence = if may_start_with_digit { pick(edit rng, ["Ask", "300"]) } else { "Ask" }
    if is_heading { sentence = "{pick(edit rng, ["#", "###"])} {sentence}" }
    for _ in 0..rng.below(4) {
      sentence.add(" " + pick(edit rng, lead_ins) + pick(edit rng, names))
      if is_heading { sentence.add(" " + pick(edit rng, endings) + " Then") }
    }

    may_start_with_digit = rng.below(4) > 0
    ending = pick(edit rng, if may_start_with_digit { endings } else { endings_before_words })
    gap = pick(edit rng, if is_heading { ["\n", " \r\n"] } else { [" ", "\n"] })
    made.push("{sentence} {ending}{gap}")
  }

  expect split(made.join(""), latest.rules) == made
}

test "a blank line or a list item ends a sentence, whatever stop comes before it" {
  (first, _) = names[each(0..names.size)].cut(' ')
  (gap, second) = each(("\n\n", "4 more"), ("\n", "4. More"), ("\n", "- more"), ("\n", "# More"))
  expect split("See {first}{gap}{second}", each(Rules.all)) == ["See {first}{gap}", second]
}

test "a number that starts a line starts a sentence just if it's an item's mark" (seed: u32) {
  var rng = random.new(seed)
  for _ in 0..20 {
    parts = List.filled_by(1 + rng.below(4), _ => pick(edit rng, [
      "3", "10", "100", "007", "3", "1999", "", "b",
    ]))
    ending = pick(edit rng, [".", ")", "", ":"])
    number = parts.join(".") + ending
    if number.is_empty() or (ending == "" and parts.last() == "") { continue }
    is_mark = ending is "." | ")" and parts.all(part => part is not "1999" | "" | "b")

    title = "Safety" + pick(edit rng, ["\n", "\r\n", "\n  "])
    text = "{title}{number} Wear gloves."
    if is_mark {
      expect split(text, latest.rules) == [title, "{number} Wear gloves."]
    } else {
      expect split(text, latest.rules) == split(text, :whole_names)
    }

    // The older rules stay as they were.
    was_mark = is_mark and number.size <= 3
    expect Rules.all[..2].all(rules => (split(text, rules)[0] == title) == was_mark)

    // So does every cut in the middle of a line.
    line = "Safety {number} Wear gloves. {number} Go."
    expect split(line, latest.rules) == split(line, :whole_names)
  }
}

const tokens: List<Text> = [
  "Word",
  "été",
  "Dr",
  "A",
  "No",
  "“",
  "l'",
  "-",
  "1",
  ".",
  ". ",
  "! ",
  " ",
  "\n",
  "\r\n",
  "\n\n",
  "»",
  "\u{a0}",
  "# ",
  "- ",
]

fn text_of(picks: [u8]) -> Text { picks.map(pick => tokens[Int(pick) % tokens.size]).join("") }

test "a document comes back byte for byte" (picks: List<u8>, other: Text, rules: Rules) {
  for text in [text_of(picks), other] {
    expect join(split(text, rules), rules)
      == if text.bytes.all(c => blank.has(c)) { "" } else { text }
  }
}

test "sentences from different places stay apart once they're joined" (
  parts: List<List<u8>>,
  rules: Rules,
) {
  mixed = parts.flat_map(picks => split(text_of(picks), rules).reversed())
  expect split(join(mixed, rules), rules).map(s => wording(s)) == mixed.map(s => wording(s))
}

expect join(["Bring these.", "- a hat", "- a map\n"], latest.rules)
  == "Bring these.\n- a hat\n- a map\n"

test "a long row of marks isn't read again for each mark" {
  expect split("Sign here" + " _".repeat(200_000), each(Rules.all)).size == 1
}

test "a long first word isn't read again for each line" {
  expect split("x".repeat(2_000_000) + "\nab".repeat(200_000), each(Rules.all)).size == 1
}
