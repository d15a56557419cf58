// Games as the first release saved them. The page runs as JavaScript, so these also check that it
// shuffles as the other tests do. Don't update one that fails, since people hold games like it.
import test_tabs { BrowserTab, css }
import ./driver { advice, figures, on_track, open_game, play, score, store_game, title }

with test_tabs

fn open_saved(setup: Str, actions: [Str]) -> BrowserTab {
  tab = open_game()
  store_game(tab, "\{\"setup\":{setup},\"actions\":[{actions.join(",")}]}")
  tab.reload()
  tab
}

fn tracks(tab: BrowserTab) -> List<Text> { List.filled_by(8, i => on_track(tab, i + 1)) }

test "an old saved game of the branch line loads as it was left" {
  tab = open_saved(`{"shift":["branch",99999]}`, [
    `{"transfer":{"from":7,"to":3,"count":1}},{"transfer":{"from":3,"to":6,"count":3}}`,
    `"call_early","call_early","call_early"`,
  ])
  expect title(tab) == "Branch line, deal 99999"
  expect figures(tab) == ["300", "24 turns", "Every card has arrived."]
  expect tracks(tab) == [
    "rL2> <r3 b3> <r1", "<r1 b2> b3>", "b1> r4> <b4", "<b2 bL3> <b2", "bL4> <b1", "r2> b1> rL4>",
    "", "r2> bL2>",
  ]
}

test "an old saved game of the main line loads as it was left" {
  tab = open_saved(`{"shift":["main",27008]}`, [
    `"call_early","call_early","call_early"`,
    `{"transfer":{"from":0,"to":4,"count":1}},{"transfer":{"from":3,"to":1,"count":3}}`,
    `{"transfer":{"from":1,"to":4,"count":1}},{"transfer":{"from":4,"to":3,"count":3}}`,
    `"call_early","call_early"`,
  ])
  expect title(tab) == "Main line, deal 27008"
  expect figures(tab) == ["430", "28 turns", "Every card has arrived."]
  expect tracks(tab) == [
    "bL2> <bL4 b2> bL3> b3>",
    "<b1 <b3 r2> g1> <b4 <b1",
    "<g3 b1> <g3 g2> g4>",
    "r4>",
    "<b2 gL3> g1>",
    "r1> g2> <r2 rL4>",
    "r3> g1> r3> rL3> b2>",
    "<g2 <gL4 gL2> r1>",
  ]
}

// This deal's first shuffle made a train, so it was shuffled again.
test "an old saved game of rush hour loads as it was left" {
  tab = open_saved(`{"shift":["rush",7964]}`, [
    `"call_early"`,
    `{"transfer":{"from":7,"to":3,"count":3}},{"transfer":{"from":3,"to":2,"count":1}}`,
    `{"transfer":{"from":2,"to":7,"count":2}},{"transfer":{"from":3,"to":7,"count":1}}`,
    `"call_early","call_early"`,
  ])
  expect title(tab) == "Rush hour, deal 7964"
  expect figures(tab) == ["215", "5 turns", "16 cards still to come"]
  expect tracks(tab) == [
    "<r1 <g4 <y3 g3> <g2",
    "yL4> <b2 <r1 <r3",
    "<rL4 <rL3 <y3",
    "<r4 <gL2 <bL3 <gL3 g3> bL2>",
    "<b2 <b1 yL3> b4>",
    "g1> <b1",
    "y2> <r2 r1> <y1",
    "<b2",
  ]
}

const call = `"call_early"`

test "an old game that ended in a call which filled the yard opens as it stood before that call" {
  tab = open_saved(`{"shift":["rush",3774]}`, [call; 7])
  expect title(tab) == "Rush hour, deal 3774"
  expect figures(tab) == ["450", "5 turns", "4 cards still to come"]
  expect advice(tab)
    == "The next arrivals would fill every track. Make up a train, or the yard will jam."
  before = tracks(tab)
  play(tab, "341")
  tab.reload()
  expect figures(tab)[..2] == ["450", "4 turns"]
  tab.click("Undo")
  expect tracks(tab) == before
  tab.click("Undo")
  tab.reload()
  expect score(tab) == "375"
}

test "no other save that ends in a refused action is opened" {
  move = `{"transfer":{"from":2,"to":3,"count":1}}`
  (number, actions) = each(
    (3774, List.filled(8, call)),
    (3774, List.filled(7, call) + [move]),
    (3774, List.filled(6, call) + [move, call]),
    (3774, List.filled(6, call) + [move, move]),
    (19, List.filled(4, call)),
  )
  expect title(open_saved("\{\"shift\":[\"rush\",{number}]}", actions)) == "Branch line, deal 1"
}

test "old best scores are shown, each beside its own shift" {
  tab = open_game()
  tab.store(:local, "turntable.records", `{"best":[["rush",1200],["main",800]]}`)
  tab.reload()
  tab.click("New game")
  expect [1, 2, 3].map(n => tab.texts(css(".shift:nth-of-type({n}) .best")).join(""))
    == ["", "Best 800", "Best 1200"]
}
