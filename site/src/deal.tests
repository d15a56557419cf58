fn all_cards(dealt: Game) -> List<Card> {
  dealt.yard.tracks.flat_map(cards => cards) + dealt.expected.map(booking => booking.card)
}

test "a deal has the cards for three trains in each livery" (shift: Shift, number: DealNumber) {
  cards = all_cards(deal(shift, number))
  expect cards.size == shift.liveries * 12
  for livery in Livery.all[..shift.liveries] {
    kinds = cards.filter(it => it.livery == livery).map(it => it.kind)
    expect [1, 2, 3, 4].map(n => kinds.count(it => it == :wagon(n))) == [3, 3, 2, 1]
    expect [2, 3, 4].map(n => kinds.count(it => it == :locomotive(n))) == [1, 1, 1]
  }
}

test "a deal is ready to play, and no batch books a track twice" (
  shift: Shift,
  number: DealNumber,
) {
  dealt = deal(shift, number)
  expect dealt.due() is none and dealt.ending() is none
  expect dealt.expected.size == shift.batches * 4
  for batch in dealt.expected.chunks(4) { expect Set.of(batch.map(it => it.track)).size == 4 }
}

test "a deal depends on its number alone" {
  expect deal(:main, 7) == deal(:main, 7)
  expect deal(:main, 7) != deal(:main, 8)
}
