# Turntable Patience

A patience game in a railway roundhouse, where the only way to move a run of cards is to turn it end for end. It's a web page of HTML and SVG, written in Stet. Stet's pages are experimental, and this one has been tried only in Chromium.

    stet run --watch    # serves it at http://127.0.0.1:8080
    stet test           # needs Node 22.15 or later, and Chromium
    stet prove
    stet release        # writes the site to site/dist

## How to play

Send out every train before the shed closes. **Teach me** starts three short lessons.

- **Move.** Pick a card and then another track, or drag it there. The cards between it and the turntable go too. They land in reverse order, each facing the other way. The table holds four cards, and a track holds six. With cards in hand, a press that stays on one other track until it lifts is a tap on that track, however far it slips. A drag from a card that leaves its track takes that card instead.
- **Trains.** A locomotive that's marked 1–3 leaves when it stands at a door, facing out, with wagons 1, 2 and 3 of its color behind it. Anything behind those rolls up to the door. Each wagon earns 20, and 10 more if it faces forward.
- **Arrivals.** After every five or six turns, four cards come in, each where its dotted copy shows. If one finds its track full, or they leave every track full, the yard jams and you lose. A line under the board warns of both for as long as the game is on, along with anything that's said about a held card, a hint, a refusal or a lesson. There's always room for the two, so the board never moves. Calling them early earns 15 for each turn that you give up. That's refused, with the reason, just when they would jam the yard.
- **Auto-call.** While this switch is on, a move of yours that sends out a train is followed by one early call, just as if you'd pressed Call early. The line under the board says so, with the points. Nothing is called if the move brought in the arrivals by itself, if no cards are left to come, if the call would be refused, or if it would take the game off a way that's shown in that tab. A call that's missed isn't made up later, and a train that leaves as cards come in calls nothing. The call is a step of its own, so one Undo takes back just the call. Turning the switch on, reloading and Undo never call anything. It's off at first, the browser remembers it, and all its tabs share it.
- **Closing.** After the last arrivals, the clock counts down to closing. If you clear the shed, each turn to spare earns 5.
- **The ending notice.** For one second after it comes up, or its buttons change, they look unavailable, and a tap or click that begins on one does nothing. Nor does a press that began before that second. New words on the notice can move its buttons, so they count as a change. One second is the limit: a tap that begins any later presses the button. Keys and the Undo button work at once.
- **Hints.** The button lights when four moves or fewer can send out a train before the next arrivals, or before closing, and leave a way through those arrivals. Either they come in straight after the last move without a jam, or some play in the turns that are left gets them in. That play isn't part of the hint, so a hint may leave a booked track full for you to clear. It's always one of the shortest such hints, and promises nothing about later batches or about winning. Hints and Undo are free.
- **Can I win?** In a shift, this looks for a way from here to a cleared shed, knowing all the cards to come. Each step is a move or an early call. Within five seconds it gives the way's steps and final score, or says that it found none, which doesn't mean that there is none. If the search ran out of time, while loading or looking, it says that instead, and suggests trying again. You can play on while it looks. A search or an answer lapses when the game changes, in any tab.
- **Show me** comes with a yes. It points out the way's next step, which you can make yourself or by **Next step**. The way stays up while you follow it, and Undo steps back along it as far as where it began. Any other change to the game drops it, a restart included. You can hide it, and showing a hint hides it. While you're still on it, asking again gives the rest of it, even after a reload.
- **Look back** is offered when no way is found, when a search has run out of time, and on a lost game's notice. Within thirty seconds it finds an earlier position that has a way, where it found none one step later, or says that it found none even from the start. If any of its searches ran out of time, it says so, and never that it found none. It still offers any way that it did find, and adds that a later position may do. After running out of time in a game that's still on, it begins with the position that you're in, and gives a yes if that has a way. Nothing changes until you accept, which is like so many Undos and leaves the yes on show.
- **Best scores.** Asking and looking back are free. But once you've pressed Show me, that deal of that shift never sets a best score in this browser. Best scores that are already kept stay. If the browser can't save that you've been shown the deal, Show me is refused, with the reason.
- **Keys.** Press a track's number once for each card, and then the number of the track to take them to. Escape puts them down, C calls early, A turns Auto-call on or off, H shows the hint, W asks whether you can win, N takes the next step of a way that's shown, and U or Ctrl+Z undoes. Each of these acts once, however long it's held.

There are three shifts, of 6, 9 and 12 trains, each with 99,999 numbered deals and a deal of the day. Deals are shuffled, so some may not be winnable. The browser keeps your game and your best winning scores. All its tabs share one game, and a tab that has fallen behind catches up in place of taking your move.

A game that was saved after an early call had filled the yard, which the first release allowed, opens as it stood just before that call. Any other save that breaks the rules can't be read. The page then starts Branch line deal 1, and says so under the board until you do something.

Saving has a limit: a browser that's killed, or two tabs that save at the same instant, can lose the latest moves. A killed browser can also forget a Show me from its last minute, and a tab that's still running an earlier release doesn't know about that rule, or about Auto-call. There's no Redo, and a new deal can't be taken back.

The brief leaves some things open, and these are the readings here. "Out" is away from the turntable, toward a track's own door. Any run may go on any track that has room. Only the locomotive's facing decides whether a train leaves. A train that's made on the last turn leaves before the arrivals.

## How often a way is found, and how fast

These were measured on the built site in Chromium, on a machine with four cores, from the press to the answer on a freshly loaded page. No real phone was tried.

| From the start of deals 1 to 100 | Ways found | Median time | Longest |
|-|-|-|-|
| Branch line | 100 | 0.04 s | 0.07 s |
| Main line | 100 | 0.04 s | 0.07 s |
| Rush hour | 100 | 0.05 s | 0.09 s |

In twenty lost games of Rush hour, each of the full 75 steps, looking back took from 0.9 to 2.1 s. Finding no way, one step after the position that it offered, took up to 0.5 s.

After each step the search keeps the 100 most promising positions, and if that fails it tries again with 2,500. So it can miss a way, most of all in a crowded yard, and it doesn't try for a high score. It runs as Wasm in a worker, which is downloaded at the first question. On a slow device or connection, a search runs out of time after 3.5 s. The download goes on, so that the next try can have it from the browser's cache. Looking back takes eight searches at most.

## What's proved

`stet prove` shows these for every position and every action, which is a move or an early call. Most are proved against rulebook.stet, which has the rules of a whole game, written plainly.

The proofs cover the rules, and not the page that uses them. That the page hands a rule the right game and action, and then shows and saves its answer, is only tested. So are the deals, and where the cards are drawn. The proofs also say nothing about code that panics.

**The game**

- **A move reverses its cards' order and facing exactly.** They land behind what was on the track, and no other card changes. A move that's refused changes nothing.
- **A move never exceeds the table's or a track's capacity.** It's allowed just when it takes one to four cards to another track that has room. Nothing else can put a seventh card on a track either.
- **On your turn, every allowed action is accepted,** and no other. Until the game has ended there's always one to take, and after that there's none.
- **An action does what the rules say, and nothing more.** A move uses exactly one turn. An early call gives up the turns that are left, and moves no card that was on a track. Then only departures and arrivals follow, and they always come to an end.
- **Only a train that's ready leaves,** and it does so before any card arrives or you move again.
- **Cards arrive only when the turns have run out,** in their booked order and one batch at most, and then the clock restarts. An early call brings in its whole batch, as long as no two of its cards are booked for one track. That no deal books them so is only tested, for every deal.
- **The number of cards never changes,** counting those to come, those on the tracks and those that have left.
- **A game is won just when every card has come and gone.** It jams just when a card that's due has no room, or every track is full. The shed closes only when the turns after the last arrivals have run out. No game ends before a train that's ready has left.
- **The score is the sum that's given under "How to play".**
- **The check behind the jam warning is exact.** It says yes just when the game would jam if the turns ran out now.
- **An action's animation has just what the action did:** its move, if it has one, and then each departure and arrival in order, with the right cards and tracks.

**Calling early**

- **Calling early never jams the yard.** On your turn it's refused only if it would, or if there's nothing to call.
- **Auto-call adds a call after just the moves that "How to play" says,** and adds nothing with the switch off. It's the same action as a call by hand, so it never jams the yard, and earns the bonus for just the turns that the move left. A move and its call bring in one batch at most between them. If the move is the next step of a way that's shown, the call never takes you off that way.

**Hints and ways to win**

The searches aren't proved. What one finds is checked on every call, by playing it on a copy of the game, and it's those checks that are proved. So a hint or a way that's offered is right, but that one is found at all is only tested.

- **A hint really sends out its train before the next arrivals.** Each of its moves is accepted, and no card arrives and no train leaves until the last. Then the train that it names is the first to go.
- **After a hint, you can still get through the arrivals that were next.** They come in without a jam, either at once or after some play that the rules allow.
- **A way really wins from the position that it was checked against.** Every step is accepted, and the shed is cleared at the last step and not before, with just the score that's given. That it lapses when the game changes is only tested.
- **A saved way is offered again only if you've followed it** from where it began. You get the rest of its steps, and they win from where you stand.
- **The checks turn down nothing that's right:** no hint of up to four moves that keeps both promises, and no steps that win.
- **Look back owns up to running out of time.** Unless the search can't be loaded, its answer tells of the time just when one of its searches ran out. It answers that it found no way only if they all finished. Three things are only tested: the wording, that "Can I win?" does the same, and that Look back searches the position that you're in when it has to.
- **Of where Look back goes, only its narrowing down is proved.** Each position that it picks lies between one where a way was found, if there's been one, and one that was ruled out or ran out of time. It has no more to pick just when no position is left between them. That it searches those positions, and takes you back to the right one, is only tested. A later position may still be winnable, since a search can miss a way or run out of time.

**Saved games and best scores**

- **Replaying a saved game ends just where its actions lead** from its deal, and gives no game if one of them is refused. Adding an action to it comes to the same as playing that action, and without its last action it ends just where the game stood before. That Undo drops just that one action is only tested.
- **Every list of actions that the first release allowed still opens, and no other.** Each opens whole, apart from a last call that today's rules refuse. first_release.stet has the old rule. A lesson is never loaded in place of a shift. Reading the saved text into that list, and that the deals haven't changed, are only tested.
- **Recording a win never loses or lowers a best score.** It changes nothing if the deal is marked as shown, and otherwise keeps the higher of the new score and that shift's best. It's only tested that each win is recorded, that "Show me" marks that deal and no other, and that the marks are read afresh at a win. "How to play" gives two cases in which a mark is missed, under the limits of saving.

## What's only tested

- That the search finds a hint whenever there is one, and one of the shortest. It has no limit at which it gives up. In small yards and in crowded ones, it's compared with trying every move, up to three moves deep. In real deals and crowded yards it's compared, four moves deep, with trying every first move, and it has to put back together trains that four random moves broke up.
- That the search is quick, since the page waits for it. It usually looks at fewer than ten positions. The worst of 1.3 million searches in real deals, played into crowded yards, looked at about 7,000, which took a sixth of a second as JavaScript. Tests hold it to a budget.
- That a way is found from the start of at least 95 of each shift's first 100 deals, and that looking back needs at most eight searches. What the page says when searches run out of time, or find nothing even from the start, is tested with a stand-in for the worker. The times above, the time limit itself with a download that's held up, and what the page says if the search can't be loaded, were tried by hand.
- That an answer lapses when the game changes, so that the way on offer is always for the position on the board, and when a way is shown, hidden and dropped.
- That the ending notice's buttons take no tap or click in their first second, by finger and by mouse, in won and lost shifts and lessons.
- That tabs share the Auto-call switch, and that turning it on, reloading and Undo call nothing.
- The deck and the shuffle, and that each particular card is kept through a whole game. A checksum pins all 99,999 deals of each shift, with its pace, and an old saved game of each is loaded in the page.
- That the page hands the rules the action that the player chose, and shows what they answer. That includes the wording of a hint, and where the cards are drawn during a scene.
- All else that the page shows and does: previews, dragging, taps that slip, keys, lessons, the browser's storage, best scores and the layout on a phone. The sound's switch is tested, but not the sounds.

## The code

It's all in site/src, with each file's tests and styles beside it.

| Part | Files |
|-|-|
| The rules, which have no vars or views | card, yard, train, game, rulebook, first_release, auto_call, hint, outlook, search, prospect, way, trail, planner, sketch, hindsight, deal, lesson, notation, playthrough, roster |
| Places, movement and wording, which have none either | plan, motion, words |
| The page's state | session, inquiry, searcher, playback, hand, keys, saves, screen, sound |
| The board | board, scenery, stall, card_art, arrivals, route, traffic |
| The rest of the page | app, panel, guidance, ending, new_game, help |

A saved game is its deal and its list of actions, which are played again to load it. So a change to the shuffle or to a shift's pace would change the games that people have saved, and deal.tests and saves.tests fail at one. An automatic call is saved as an ordinary call, so the switch has no say in how a game loads. The switch, the way that the game is on, and the mark of each deal that's been shown, are saved under keys of their own.

Of Stet's parts, the page uses the look, icons, dialog, shortcuts and extra/sortable/dragging. It leaves out these:

- extra/sortable's lists, which move one `<li>` at a time, and not a run of cards in an SVG.
- extra/undo, whose history isn't saved. Here Undo drops the last saved action, so it works after a reload.
- toasts and tooltips. The box under the board says what's going on, without covering a card or needing a pointer.
