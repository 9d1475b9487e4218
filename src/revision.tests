import ./fixtures { pairing_of }
import ./realign { realign }

// "ab=x c=!" is two pairings, with a letter for each sentence. The second one is confirmed.
fn parse(outline: Str) -> List<Pairing> {
  outline.words().map(word => {
    (english, french) = word.trim_suffix("!").cut('=')
    pairing_of(letters(english), letters(french else ""), word.ends_with("!"))
  })
}

fn letters(word: Str) -> List<Text> { word.char_list().map(letter => "{letter}") }

fn spelled(side: [Sentence]) -> Text { side.map(each => each.text).join("") }

fn edit_english(outline: Str, from: Size, to: Size, sentences: Str) -> Text {
  realign(draft(parse(outline), :en, from, to, letters(sentences)))
    .map(pairing => {
      mark = if pairing.is_confirmed { "!" } else { "" }
      "{spelled(pairing.english)}={spelled(pairing.french)}{mark}"
    })
    .join(" ")
}

test edit_english {
  "", 0, 0, "a"                 => "a="
  "a=x! b=y! c=z!", 1, 2, "n"   => "a=x! n=y c=z!"
  "a=x! b=y! c=z!", 0, 3, "anc" => "a=x! n=y c=z!"
  "a=x! b=y! c=z!", 1, 2, ""    => "a=x! =y c=z!"
  "a=x! b=y!", 1, 1, "n"        => "a=x! n= b=y!"
  "ab=xy!", 1, 1, "n"           => "an=x b=y"

  // Of two sentences that read the same, the one that was named goes.
  "a=x! a=y!", 0, 1, ""         => "=x a=y!"

  // A confirmed sentence with no translation stays, even in the middle of an edit.
  "a=x =y! b=z", 0, 2, "mn"     => "m=x =y! n=z"
  "a=x =y! b=z", 0, 1, "mn"     => "mn=x =y! b=z"
  "=w! =x =y! =z", 0, 0, "mn"   => "=w! m=x =y! n=z"

  // Deleting one joins the stretches on each side of it.
  "a= b=! =x", 1, 2, ""         => "a=x"
}
