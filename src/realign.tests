test "only a stretch that has a loose piece is realigned" {
  english_alone = Pairing { english: ["Stop."], french: [] }
  french_alone = Pairing { english: [], french: ["Halte."] }
  fence = Pairing { english: ["No."], french: ["Il n'en est pas question."], is_confirmed: true }
  poor: List<Piece> = [:kept(english_alone), :kept(french_alone)]

  expect realign(poor + [Piece.kept(fence), :loose([], [])] + poor)
    == [english_alone, french_alone, fence, Pairing { english: ["Stop."], french: ["Halte."] }]
}

test "sentences aren't paired across a confirmed pairing" {
  fence = Pairing { english: ["No."], french: [], is_confirmed: true }
  expect realign([:loose(["Stop."], []), :kept(fence), :loose([], ["Halte."])]) == [
    Pairing { english: ["Stop."], french: [] },
    fence,
    Pairing { english: [], french: ["Halte."] },
  ]
}
