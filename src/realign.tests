import ./fixtures { pairing_of }

test "only a stretch that has a loose piece is realigned" {
  english_alone = pairing_of(["Stop."], [])
  french_alone = pairing_of([], ["Halte."])
  fence = pairing_of(["No."], ["Il n'en est pas question."], is_confirmed: true)
  poor: List<Piece> = [:kept(english_alone), :kept(french_alone)]

  expect realign(poor + [Piece.kept(fence), :loose([], [])] + poor)
    == [english_alone, french_alone, fence, pairing_of(["Stop."], ["Halte."])]
}

test "sentences aren't paired across a confirmed pairing" {
  fence = pairing_of(["No."], [], is_confirmed: true)
  draft: List<Piece> = [
    :loose([Sentence { text: "Stop." }], []),
    :kept(fence),
    :loose([], [Sentence { text: "Halte." }]),
  ]
  expect realign(draft) == [pairing_of(["Stop."], []), fence, pairing_of([], ["Halte."])]
}
