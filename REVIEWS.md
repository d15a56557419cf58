# Reviews

## 2027-01-09, of commit e057b43

One bug was found, in the page. None was found in the rules, the hints, the ways or Auto-call.

Steps are written as in TICKET.md. "The opening" is Branch line deal 29, played C C C 253 542 523 184 822 511 411 814 721 641 362 624 423, which 711 then wins with 790. "The last turn" is the opening and then 721 271 five times, which 711 still wins with 740.

### What was tried

All of this was on the built site in Chromium, unless it says otherwise.

- 470 games of random deals in all three shifts, with two tabs, reloads, Undo, hints and the switch turned at random. Each of some 4,400 steps was compared with a separate model of the cards, clock, score, jam warning and automatic call. All 694 hints sent out a train, and all 459 ways won in just their steps and with just their score. Looking back was used 91 times, and took 1.3 s at most.
- The plays of the ticket's cases 1 to 6, double clicks and taps at nine screen sizes, a held Enter, a drag on a scrolled phone, odd deal numbers, and asking 60 times in quick succession.
- Storage that's full or forbidden, two tabs that move at once, a killed browser, a tab on an older release, and a search whose download fails or is slow.
- In a test, the search found a way from the start of each of deals 101 to 1,100, taking the shifts in turn.

### Bugs

**1. Playing on without waiting can press a button of the ending notice, which erases the game.**

- **Input.** On a touch screen of 360 by 640, with animations on, reach the last turn and tap out 721. Half a second later its card is still rolling, and the clock still says "1 turn". Begin another move, as you may after any other: tap a card on track 1, and then a free place on track 7, at (187, 426).
- **Right answer.** The game is lost but still there, with its notice, so that "Take that back" or "Look back" can rescue it. The two taps were aimed at a card and a track, and README.md says that a new deal can't be taken back.
- **What it did.** The first tap brought up the notice, and the second pressed "Another deal". A random deal replaced all 27 steps, with no question asked, and Undo was disabled. That happened with 250, 400 and 600 ms between the taps. A free place on track 8 presses "Play it again", which erases the game too. It also happened at 390 by 844, and with a mouse at 1920 by 1080 on track 6. At 1280 by 800, no place's center lies under either button.

### For the owner to decide

README.md names each of these, so they aren't counted as bugs.

1. **Should a search that ran out of time say so?** It counts as finding no way, and Look back builds on that. Play 721 on the last turn, and press "Look back" as the page's first question. The right offer is 1 step back. With the search's download held up for 4 s, it offered 2. At 12 s it offered 23, and accepting took the score from 660 to 310, with no Redo. At 30 s it said "I found no way to win, even from the start of this deal." None of those mentioned the connection, though a download that fails outright does.
2. **May a deal that's been shown still set a best score in these two cases?** Your rule says never. After the opening, press "Show me", kill the browser two seconds later, reopen it and play 711: the best score becomes 790. It does too if 711 is played in a tab that's still running the release from before "Can I win?". The newer tab then says both "This doesn't count as a best score" and "Your best on this shift is 790."
3. **Should Auto-call hold back on a way that's shown?** This is README.md's open question. The ticket says that it calls "whenever" a move sends out a train. In Branch line deal 27, with the switch on, press "Show me" and then N four times. A train leaves with 2 turns left, nothing is called, and the page doesn't say why. The help does.
