fn cuts(text: Str) -> Text { split(text).map(sentence => wording(sentence)).join("|") }

test cuts {
  ""                                         => ""
  " \n\n"                                    => ""
  "Stop. Look! Is it hot? Wait…  Go"         => "Stop.|Look!|Is it hot?|Wait…|Go"
  "A line that is\r\nwrapped. Next."         => "A line that is wrapped.|Next."
  "Safety\n\nwear gloves"                    => "Safety|wear gloves"
  "# 2. Safety\nWear gloves."                => "# 2. Safety|Wear gloves."
  "Bring:\n- a hat\n- a map\n1. Go in.\n2) Sit" => "Bring:|- a hat|- a map|1. Go in.|2) Sit"
  "It opened in\n1990. It shut."             => "It opened in 1990.|It shut."
  "Ask Dr. J. Roy (cf. Fig. 2). He knows."   => "Ask Dr. J. Roy (cf. Fig. 2).|He knows."
  "Add 2.5 ml, etc. and stir."               => "Add 2.5 ml, etc. and stir."
  "Say \"Stop.\" Then go."                   => "Say \"Stop.\"|Then go."
  "M. Roy dit : « Arrêtez ! » Êtes-vous prêt ? Oui." => "M. Roy dit : « Arrêtez ! »|Êtes-vous prêt ?|Oui."
  "« Non.\u{a0}» Écoutez. « Oui ! » dit-il." => "« Non.\u{a0}»|Écoutez.|« Oui ! » dit-il."
}

const tokens: List<Text> = [
  "Word",
  "été",
  "Dr",
  "A",
  "1",
  ".",
  ". ",
  "! ",
  " ",
  "\n",
  "\r\n",
  "\n\n",
  "»",
  "\u{a0}",
  "# ",
  "- ",
]

fn prose(picks: [u8]) -> Text { picks.map(pick => tokens[Int(pick) % tokens.size]).join("") }

test "a document comes back byte for byte" (picks: List<u8>, other: Text) {
  for text in [prose(picks), other] {
    expect join(split(text)) == if text.bytes.all(c => blank.has(c)) { "" } else { text }
  }
}

test "sentences from different places stay apart once they're joined" (parts: List<List<u8>>) {
  mixed = parts.flat_map(picks => split(prose(picks)).reversed())
  expect split(join(mixed)).map(s => wording(s)) == mixed.map(s => wording(s))
}

expect join(["Bring these.", "- a hat", "- a map\n"]) == "Bring these.\n- a hat\n- a map\n"

test "a long row of marks isn't read again for each mark" {
  expect split("Sign here" + " _".repeat(200_000)).size == 1
}

test "a long first word isn't read again for each line" {
  expect split("x".repeat(2_000_000) + "\nab".repeat(200_000)).size == 1
}
