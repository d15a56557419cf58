# Turntable Patience

Turntable Patience is a card game for one, set in a railway roundhouse. It's for people who like patience games and shunting puzzles, and it's played in a browser, by mouse, finger or keyboard.

The cards are locomotives and numbered wagons, which stand on eight tracks around a turntable. Each track has a door at its outer end. A train is a locomotive with its wagons behind it in order, and it leaves once it stands at a door, facing out. You win by sending out every train before the shed closes. The catch is that the only way to move cards is over the turntable, which turns them end for end, and that more cards keep arriving.

## Send out your first train

The game is a web page of HTML and SVG, written in Stet. With Stet and Node 22.15 or later installed, run this in the project's folder:

    stet run --watch

Open http://127.0.0.1:8080. On a first visit it shows Branch line, deal 1. If you've played before, choose that deal under **New game**. The red locomotive on track 8 is marked 1–2, so it needs the red 1 and the red 2 behind it.

1. Click the blue 2 on track 1, and then track 2. That uncovers the red 1.
2. Click the red 1 on track 1, and then track 5. It lands behind the red 2.
3. Click the red 2 on track 5, which picks up the red 1 too, and then track 8. The turntable reverses them, so they land as 1, 2.

The train steams out, and the page says "Away goes the red 1–2 train, for 60 points." For three short lessons, press **Teach me** before your first move, or look under **Rules**.

## The rules

### Moves and trains

To move, pick a card and then another track, or drag the card there. The cards between it and the turntable go too, and they land in reverse order, each facing the other way. A move takes one turn. The turntable holds four cards and a track holds six, and any run may go on any track that has room.

A locomotive that's marked 1–3 leaves when it stands at a door, facing out, with wagons 1, 2 and 3 of its color behind it. "Out" is away from the turntable, toward the track's own door. Only the locomotive's facing decides whether the train leaves. Anything behind the train rolls up to the door.

### Arrivals and closing

After every five or six turns, four cards come in, each where its dotted copy shows. A train that's made on the last turn leaves before they do. If a card finds its track full, or the arrivals leave every track full, the yard jams and you lose.

**Call early** brings the next arrivals in at once. It's refused, with the reason, just when they would jam the yard. After the last arrivals there's nothing to call, and the clock counts down to closing.

### Scores and deals

Each wagon that leaves earns 20 points, and 10 more if it faces forward. An early call earns 15 for each turn that you give up. If you clear the shed, each turn to spare earns 5.

There are three shifts, of 6, 9 and 12 trains. Each has 99,999 numbered deals and a deal of the day. Deals are shuffled, so some may not be winnable.

The browser keeps your best winning score for each shift. Hints, Undo, asking whether you can win and looking back are all free. But once you've pressed **Show me**, that deal of that shift never sets a best score in this browser. Best scores that are already kept stay.

There's no Redo, and a new deal can't be taken back.

## Help while you play

### Hints

**Hint** lights when four moves or fewer can send out a train before the next arrivals, or before closing, and leave a way through those arrivals. Either they come in straight after the last move without a jam, or some play in the turns that are left gets them in. That play isn't part of the hint, so a hint may leave a booked track full for you to clear. A hint is always one of the shortest, and promises nothing about later batches or about winning.

### Can I win?

In a shift, **Can I win?** looks for a way from here to a cleared shed, knowing all the cards to come. Each step of a way is a move or an early call. Within five seconds it gives the way's steps and final score, or says that it found none, though there may still be one. If the search ran out of time, while loading or looking, it says that instead, and suggests trying again. You can play on while it looks. A search or an answer lapses when the game changes, in any tab.

**Show me** comes with a yes. It points out the way's next step, which you can make yourself or by **Next step**. The way stays up while you follow it, and Undo steps back along it as far as where it began. Any other change to the game drops it, a restart included. You can hide it, and showing a hint hides it too. While you're still on it, asking again gives the rest of it, even after a reload. If the browser can't save that you've been shown the deal, Show me is refused, with the reason.

**Look back** is offered when no way is found, when a search has run out of time, and on a lost shift's notice. Within thirty seconds it finds an earlier position that has a way, where it found none one step later, or says that it found none even from the start. Nothing changes until you accept, which is like so many Undos and leaves the yes on show.

If any of Look back's searches ran out of time, it says so, and never that it found none. It still offers any way that it did find, and adds that a later position may do. After running out of time in a game that's still on, it begins with the position that you're in, and gives a yes if that has a way.

### Auto-call

While the **Auto-call** switch is on, a move of yours that sends out a train is followed by one early call, just as if you'd pressed Call early. The call is a step of its own, so one Undo takes back just the call. The switch is off at first, the browser remembers it, and all its tabs share it.

Nothing is called if the move brought in the arrivals by itself, if no cards are left to come, if the call would be refused, or if it would take the game off a way that's shown in that tab. A call that's missed isn't made up later. A train that leaves as cards come in calls nothing, and nor does turning the switch on, reloading or Undo.

## The controls

**Keys.** Press a track's number once for each card, and then the number of the track to take them to. Escape puts the cards down, C calls early, A turns Auto-call on or off, H shows the hint, W asks whether you can win, N takes the next step of a way that's shown, and U or Ctrl+Z undoes. Each of these acts once, however long it's held.

**Taps and drags.** With cards in hand, a press that stays on one other track until it lifts is a tap on that track, however far it slips. A drag from a card that leaves its track takes that card instead.

**The lines under the board** warn of either kind of jam for as long as the game is on. The warning stays up beside anything that's said about a held card, a hint, a refusal or a lesson. There's always room for both, so the board never moves. An automatic call is told of there too, with its points.

**The ending notice** guards against stray taps. For one second after it comes up, or its buttons change, they look unavailable, and a tap or click that begins on one does nothing. Nor does a press that began before that second, but one that begins any later presses the button. New words on the notice can move its buttons, so they count as a change. Keys and the Undo button work at once.

## Saving, and other limits

The browser keeps your game, and all its tabs share it. A tab that has fallen behind catches up in place of taking your move.

The first release allowed an early call that filled the yard, and a game that was saved after one opens as it stood just before that call. Any other save that breaks the rules can't be read. The page then starts Branch line deal 1, and says so under the board until you do something.

A browser that's killed, or two tabs that save at the same instant, can lose the latest moves. A killed browser can also forget a Show me from its last minute. A tab that's still running an earlier release doesn't know that Show me rules out a best score, or about Auto-call.

The search for a way keeps the 100 most promising positions after each step, and if that fails it tries again with 2,500. So it can miss a way, most of all in a crowded yard, and it doesn't try for a high score. It runs as Wasm in a worker, which is downloaded at the first question. On a slow device or connection, a search runs out of time after 3.5 s. The download goes on, so that the next try can have it from the browser's cache. Looking back takes eight searches at most.

Stet's pages are experimental. This one has been tried only in Chromium, and on no real phone.

## What's proved

`stet prove` shows these for every position and every action, which is a move or an early call. The proofs say nothing about code that panics.

**The game**

- A move is allowed just when the rules say, and reverses its cards' order and facing exactly. No other card changes, and a refused move changes nothing. No track ever holds a seventh card.
- There's always an allowed action until the game ends, and none after. Just those are accepted, and each uses the turns that the rules say. Only departures and arrivals follow, and they come to an end.
- Only a ready train leaves, and it goes before anything else happens. Cards arrive only when the turns run out, in order and one batch at most, and then the clock restarts. The number of cards never changes.
- The endings, the score and the check behind the jam warning are just as the rules say.
- An early call never jams the yard, and is refused only as the rules say. It brings in its whole batch, unless two cards are booked for one track.
- Auto-call adds an ordinary call after just the moves that its rule names, so it never takes you off a way that you're following. The move and the call bring in one batch at most.
- An animation has just what its action did, in order, with the right cards and tracks.

**Hints and ways**

Whatever a search finds is checked on every call, and it's those checks that are proved.

- A hint's moves are all accepted, and nothing arrives or leaves until the last. Then the train that it names goes first, and you can still get through the arrivals that were next.
- A way clears the shed from the position that it was checked against, at its last step and not before, with just the score that's given. A saved way is offered again only if you've followed it, and its remaining steps then win.
- The checks turn down no right hint or way.
- Unless the search can't be loaded, Look back tells of the time just when a search ran out, and answers that it found no way only if they all finished.
- Look back picks each position from between the latest where it found a way and the earliest where it didn't, until none is left between.

**Saved games and best scores**

- A saved game replays to just where its actions lead, or to no game if one is refused. Adding an action is the same as playing it, and dropping the last goes back just one step.
- Every list of actions that the first release allowed still opens, and no other. Each opens whole, apart from a last call that's now refused. A lesson never loads in place of a shift.
- Recording a win changes nothing if the deal is marked as shown, and otherwise keeps the higher score. No best score is lost or lowered.

## What's only tested

- **The page** hands each rule the right game and action, and shows and saves the answer. That covers the wording, the drawing, the controls, lessons, tabs, the switches, the layout on a phone, and when answers and ways come and go. The sounds aren't tested.
- **Every deal** is pinned by a checksum, and none books two cards of a batch for one track. The deck is right, and each card is kept through a game.
- **A shortest hint is found** whenever there is one, and the search never gives up. It's compared with trying every move, three deep, and every first move, four deep.
- **A hint is found quickly,** usually in fewer than ten positions. The worst of 1.3 million searches took about 7,000, and a sixth of a second.
- **A way is found** from the start of at least 95 of each shift's first 100 deals.
- **Look back** searches the right positions, and takes you to the right one, though a later one may be winnable too.
- **A search that fails** or runs out of time gets the right words, with a stand-in for the worker. The time limit itself was tried by hand.
- **Old saves** are read from their text, and Undo drops one action. Each win is recorded, with the marks read afresh, and Show me marks just its own deal.

Measured by hand in Chromium on four cores, a way was found for all of those 300 deals, each within 0.09 s of the press. In twenty lost games of the full 75 steps, looking back took from 0.9 to 2.1 s, and finding no way took up to 0.5 s.

## The code

    stet test       # needs Chromium too
    stet prove
    stet release    # writes the site to site/dist

The code is all in site/src, with each file's tests and styles beside it. The tests share driver.tests and stories.tests.

| Part | Files |
|-|-|
| The rules, which have no vars or views | card, yard, train, game, auto_call, deal, lesson, notation, playthrough, roster |
| The rules written out again, for the claims | rulebook, first_release |
| Hints, and the search for one | hint, outlook, hint_search, prospect |
| Ways, and the search for one | way, trail, answer, hindsight, way_search, sketch, way_searcher |
| Places, movement and wording | plan, motion, outcome, words |
| The page's state | session, hand, hinting, inquiry, suggestion, remarks, playback, auto_call_switch, saves, screen, sound |
| What the player does | gesture, keys, controls |
| The board | board, scenery, stall, card_art, arrivals, route, traffic |
| The rest of the page | app, panel, guidance, ending, new_game, help |

Only controls.stet changes the game in session.stet. It then tells the rest of the page's state, and none of that calls back.

Keep the spec functions, `tells_of_time` and the tests' slow searches apart from the code that they check, however alike they look. way_search.stet has its own copy of the rules, for speed.

A saved game is its deal and its list of actions, which are played again to load it. So a change to the shuffle or to a shift's pace would change the games that people have saved, and deal.tests and saves.tests fail at one. An automatic call is saved as an ordinary call. The switch, the way that the game is on, and each shown deal's mark have keys of their own.

Of Stet's parts, the page uses the look, icons, dialog, shortcuts and extra/sortable/dragging. It leaves out these:

- extra/sortable's lists move one `<li>` at a time, and not a run of cards in an SVG.
- extra/undo doesn't save its history. Here Undo drops the last saved action, so it works after a reload.
- Toasts would cover cards, and tooltips need a pointer. The lines under the board say what's going on instead.
