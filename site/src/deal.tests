import ./notation { bookings_of, yard_of }

fn all_cards(dealt: Game) -> List<Card> {
  dealt.yard.tracks.flat_map(cards => cards) + dealt.expected.map(booking => booking.card)
}

test "a deal has the cards for three trains in each livery" (shift: Shift, number: DealNumber) {
  cards = all_cards(deal(shift, number))
  expect cards.size == shift.liveries * 12
  for livery in Livery.all[..shift.liveries] {
    kinds = cards.filter(it => it.livery == livery).map(it => it.kind)
    expect [1, 2, 3, 4].map(n => kinds.count(it => it == :wagon(n))) == [3, 3, 2, 1]
    expect [2, 3, 4].map(n => kinds.count(it => it == :locomotive(n))) == [1, 1, 1]
  }
}

// What's proved of an early call holds only for batches like these, so no deal is left to chance.
test "every deal is ready to play, and no batch books a track twice" {
  set_time_limit(120s)
  shift = each(Shift.branch, Shift.main, Shift.rush)
  for number in 1..=last_number {
    dealt = deal(shift, number)
    expect dealt.due() is none and dealt.ending() is none
    expect dealt.expected.size == shift.batches * 4
    for batch in dealt.expected.chunks(4) { expect Set.of(batch.map(it => it.track)).size == 4 }
  }
}

test "a deal depends on its number alone" {
  expect deal(:main, 7) == deal(:main, 7)
  expect deal(:main, 7) != deal(:main, 8)
}

// Saved games and the deal of the day depend on all that's pinned from here on. If one of these
// tests fails, people's games have changed under them, so undo the change and don't update the
// test.

test "the first deal of each shift is as it always was" {
  expect deal(:branch, 1)
    == Game(
      yard_of(["<r1 b2>", "<b3 <r2", "<b4 <rL4", "<b2 b3>", "r2>", "r3>", "rL3>", "<rL2"]),
      bookings_of("1:b1> 3:<r4 5:<bL2 8:r1> 2:<b1 3:<r2 6:<r1 8:<r3 1:<bL4 2:b1> 4:<bL3 6:<b2"),
      Pace { interval: 6, closing: 24 },
    )

  expect deal(:main, 1)
    == Game(
      yard_of([
        "<b2 g3>", "<r3 <r1", "b3> <bL3", "gL4> <g2", "rL4> rL3>", "<b2 <bL2", "r4> <r1", "<g4 <b3",
      ]),
      bookings_of("1:r2> 2:g1> 6:<g3 8:r2> 3:<b1 4:g1> 6:g1> 7:<b4 4:r1> 5:<g2 7:<g2 8:r2>")
        + bookings_of("1:<bL4 5:rL2> 6:<gL3 7:<b1 5:b2> 6:gL2> 7:r3> 8:b1>"),
      Pace { interval: 6, closing: 28 },
    )

  expect deal(:rush, 1)
    == Game(
      yard_of([
        "<y1 <r3 bL4>", "y1> <g1 <y3", "<y1 <rL3 b2>", "r2> <g2 <r2", "yL2> <bL2", "y2> b3>",
        "<rL4 <rL2", "<b1 <gL4",
      ]),
      bookings_of("4:<b1 5:b2> 6:g2> 8:y2> 1:r1> 3:<y3 5:b4> 7:<r3 2:<g2 4:r4> 7:<r2 8:<bL3")
        + bookings_of("1:yL4> 3:gL3> 6:g4> 7:<b1 1:b3> 2:<yL3 5:b2> 7:g1> 1:<g3 4:gL2> 5:y2> 8:g1>")
        + bookings_of("2:r1> 4:g3> 5:<r1 7:y4>"),
      Pace { interval: 5, closing: 40 },
    )
}

// A card and its track, as one number.
fn code(track: Int, placed: Card) -> Int {
  kind = match placed.kind {
    :wagon(number) => number
    :locomotive(load) => 3 + load
  }

  ((track * 4 + Int(placed.livery)) * 8 + kind) * 2 + Int(placed.facing)
}

// A checksum of every deal of a shift.
fn fingerprint(shift: Shift) -> u64 {
  var sum: u64 = 0
  for number in 1..=99_999 {
    dealt = deal(shift, number)
    var codes: List<Int> = [dealt.turns_left, dealt.pace.interval, dealt.pace.closing]
    for track, cards in dealt.yard.tracks {
      for placed in cards { codes.push(code(track, placed)) }
    }

    for booking in dealt.expected { codes.push(code(booking.track, booking.card)) }
    for next in codes { sum = sum *% 1_000_003 +% u64(next) }
  }

  sum
}

test "every deal of every shift is as it always was" {
  set_time_limit(120s)
  expect fingerprint(:branch) == 16191269656719971447
  expect fingerprint(:main) == 17797371002422244114
  expect fingerprint(:rush) == 18026996803720660137
}

fn number_on(day: Str) -> Int {
  of_the_day(time.Date.parse(day) else panic("{day} isn't a date"))
}

test number_on {
  "2027-01-08" => 27008
  "2027-12-31" => 27372
  "2028-02-29" => 28060
  "2099-12-31" => 99372
  "2100-01-01" => 1
}
