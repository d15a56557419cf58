# Reviews

## 2027-01-09, of commit e057b43

One bug was found, in the page. None was found in the rules, the hints, the ways or Auto-call.

Steps are written as in TICKET.md. "The opening" is Branch line deal 29, played C C C 253 542 523 184 822 511 411 814 721 641 362 624 423, which 711 then wins with 790. "The last turn" is the opening and then 721 271 five times, which 711 still wins with 740.

### What was tried

All of this was on the built site in Chromium, unless it says otherwise.

- 470 games of random deals in all three shifts, with two tabs, reloads, Undo, hints and the switch turned at random. Each of some 4,400 steps was compared with a separate model of the cards, clock, score, jam warning and automatic call. All 694 hints sent out a train, and all 459 ways won in just their steps and with just their score. Looking back was used 91 times, and took 1.3 s at most.
- The plays of the ticket's cases 1 to 6, double clicks and taps at nine screen sizes, a held Enter, a drag on a scrolled phone, odd deal numbers, and asking 60 times in quick succession.
- Storage that's full or forbidden, two tabs that move at once, a killed browser, a tab on an older release, and a search whose download fails or is slow.
- In a test, the search found a way from the start of each of deals 101 to 1,100, taking the shifts in turn.

### Bugs

**1. Playing on without waiting can press a button of the ending notice, which erases the game.**

- **Input.** On a touch screen of 360 by 640, with animations on, reach the last turn and tap out 721. Half a second later its card is still rolling, and the clock still says "1 turn". Begin another move, as you may after any other: tap a card on track 1, and then a free place on track 7, at (187, 426).
- **Right answer.** The game is lost but still there, with its notice, so that "Take that back" or "Look back" can rescue it. The two taps were aimed at a card and a track, and README.md says that a new deal can't be taken back.
- **What it did.** The first tap brought up the notice, and the second pressed "Another deal". A random deal replaced all 27 steps, with no question asked, and Undo was disabled. That happened with 250, 400 and 600 ms between the taps. A free place on track 8 presses "Play it again", which erases the game too. It also happened at 390 by 844, and with a mouse at 1920 by 1080 on track 6. At 1280 by 800, no place's center lies under either button.

### For the owner to decide

README.md names each of these, so they aren't counted as bugs.

1. **Should a search that ran out of time say so?** It counts as finding no way, and Look back builds on that. Play 721 on the last turn, and press "Look back" as the page's first question. The right offer is 1 step back. With the search's download held up for 4 s, it offered 2. At 12 s it offered 23, and accepting took the score from 660 to 310, with no Redo. At 30 s it said "I found no way to win, even from the start of this deal." None of those mentioned the connection, though a download that fails outright does.
2. **May a deal that's been shown still set a best score in these two cases?** Your rule says never. After the opening, press "Show me", kill the browser two seconds later, reopen it and play 711: the best score becomes 790. It does too if 711 is played in a tab that's still running the release from before "Can I win?". The newer tab then says both "This doesn't count as a best score" and "Your best on this shift is 790."
3. **Should Auto-call hold back on a way that's shown?** This is README.md's open question. The ticket says that it calls "whenever" a move sends out a train. In Branch line deal 27, with the switch on, press "Show me" and then N four times. A train leaves with 2 turns left, nothing is called, and the page doesn't say why. The help does.

## 2027-01-09, a second review, of commit 9600882

One more bug was found, a small one in the page's handling of taps. The code is as the review above saw it, so that review's bug and questions still stand. Steps are written as they are there.

### What was tried

This looked where the review above didn't. It was all on the built site in Chromium, with touch emulated, unless it says otherwise.

- Taps that slip, a finger that rests before it drags, two fingers, a zoomed page, and a drag that meets a key, a scene, a lost focus or a turned phone.
- What comes up under a dialog's or a notice's button once it's pressed, at 18 screen sizes, including phones on their side.
- Keys in each dialog, on the switch, after the focused button has gone, and with Ctrl, Shift or the number pad.
- "Today's deal" in six languages and time zones, the Back button after another tab was shown a way, storage cleared in mid-game, a lesson while another tab plays, and asking again after a failed download.
- Following 291 hints of two moves or more. None changed its moves or its train on the way.
- 7,200 random taps, drags and keys in two tabs, with animations on. There was no error, and after each of the 60 rounds both tabs showed what a reload did.
- In a test, 106 positions after careless play. The search found a way from 57, and found one again from all 1,702 positions along those ways. Every one of them won.

### Bugs

**1. A tap that slips 5 pixels on the target track's card drops the move, and picks up that card instead.**

- **Input.** In a fresh browser, on a touch screen of 360 by 640, tap the blue 2 on track 1. Then tap the red 3 on track 6, at (256, 397), letting the finger slide 5 pixels before it lifts. The card is 30 pixels wide, so the finger stays on it.
- **Right answer.** The move 161. README.md and the help say "Pick a card and then another track", and the browser itself reports this as a tap. The same slip on a free place of track 6 does make the move, and so does a slip of 4 pixels on the card.
- **What it did.** Nothing moved, the blue 2 was put down, and the line under the board said "1 card from track 6. Now choose another track." The next tap then spent a turn on a move that wasn't meant: tapping the blue 2 to try again played 611, and tapping a card on track 2 played 621. Undo takes that back. Slips of 6, 8 and 12 pixels dropped the move too, as they did at 390 by 844, and with a mouse at 1280 by 800.

### For the owner to decide

README.md says "There's no Redo, and a new deal can't be taken back", so these aren't counted as bugs.

1. **Should one slip be able to erase a game?** Here are two more that do, besides the first review's bug.
   - At 360 by 640, lose Rush hour deal 462 by C 133 242 711 212 581, press "Look back", and tap "Stay here" twice, at (228, 398). "Another deal" comes up under the lower two fifths of that button. A quick double tap is safe, but with 420 ms or more between the taps, a random deal replaced the game. So it did at 390 by 844, and with a mouse at 1280 by 800 from 520 ms.
   - U repeats while it's held. Holding it for two seconds undid all 27 steps of a lost game, and nothing brings them back.
