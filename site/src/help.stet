// The dialog that gives the rules.
import widgets/dialog
import widgets/shortcuts
import ./card { Card, end_for_end }
import ./card_art { CardArt }
import ./controls
import ./game { points_per_early_turn, points_per_spare_turn }
import ./keys
import ./notation { cards_of }
import ./plan { Spot, card_pitch }
import ./screen
import ./session
import ./train { points_per_forward_wagon, points_per_wagon }
import ./words

const backward_train = cards_of("r3> <r2 r1> rL3>")

pub view Help(on.close) {
  <dialog.Dialog class="help" aria-label="How to play" on.close={on.close()}>
    <h2 tabindex="-1" autofocus>"How to play"</h2>
    <p>"Send out every train before the shed closes."</p>

    <h3>"Turn the cards"</h3>
    <p>
      "Pick a card and then another track, or drag it there. Every card between it and the turntable goes too, and they land in reverse order, each facing the other way. That takes one turn. The table holds four cards, and a track holds six."
    </p>
    <div class="example">
      <Strip cards={backward_train}/>
      "lands as"
      <Strip cards={end_for_end(backward_train)}/>
    </div>

    <h3>"Make up trains"</h3>
    <p>
      "A train leaves when its locomotive stands at the door facing out, with wagons of its color behind it, counting up from 1. One that's marked 1–3 needs wagons 1, 2 and 3. Each wagon earns {points_per_wagon}, and {points_per_forward_wagon} more if it faces forward."
    </p>

    <h3>"Mind the arrivals"</h3>
    <p>
      "Every few turns, the four dotted cards arrive. If one finds its track full, or they fill every track, the yard jams and the game is lost. Call them early, and you get {points_per_early_turn} for each turn that you give up. A call that would jam the yard is refused. After the last of them, the clock counts down to closing, and each turn that you have to spare earns {points_per_spare_turn}."
    </p>
    <p>
      "With “Auto-call” on, a move that sends out a train also calls the next arrivals early, for the same bonus. It calls one batch, and none if the move brought the cards in itself or the call would be refused. Nor will it take you off a way that you're being shown. The call is a step of its own, so one Undo takes back just the call."
    </p>

    <h3>"Take a hint"</h3>
    <p>
      "The hint lights up when it has found four moves or fewer that send out a train before the next arrivals, and leave you a way to get those cards in without a jam. You may still have to make room for them yourself. It doesn't look further ahead than that."
    </p>

    <h3>"Ask whether you can win"</h3>
    <p>
      "In a shift, “Can I win?” looks for a way to clear the shed, knowing all the cards to come. It gives the way's steps and final score, or says that it found none, though there may still be one. Then, or when you've lost, “Look back” tries to find an earlier position that has a way, and offers to take you back there. Both are free. If a search runs out of time, as it may on a slow connection, the answer says so, and you can try again."
    </p>
    <p>
      "“Show me” points out the way a step at a time. Make each step yourself, or press “Next step”. Undo goes back along it, and any other move drops it. Once you've pressed “Show me”, that deal never sets a best score in this browser."
    </p>

    <div class="wide-only">
      <h3>"Keys"</h3>
      <p>
        "Press a track's number once for each card to pick up, and then the number of the track to take them to."
      </p>
      <shortcuts.Sheet commands={keys.named}/>
    </div>

    <footer>
      <button
        on.click={
          controls.start(:lesson(:turning))
          on.close()
        }
      >
        "Take the lessons"
      </button>
      <button class="primary" on.click={on.close()}>"Back to the game"</button>
    </footer>
  </dialog.Dialog>
}

// A length of track, with its door on the left.
view Strip(cards: [Card]) {
  <svg
    viewBox="-60 -42 320 84"
    role="img"
    aria-label={cards.map(it => words.card_name(it)).join(", ")}
  >
    <path class="door" d="M -52 -42 V -22 M -52 22 V 42"/>
    <g transform="rotate({screen.tilt})">
      for place, standing in cards key place {
        spot = Spot { bearing: -90.0 - screen.tilt, distance: -F64(place) * card_pitch }
        <CardArt shown={standing} spot={spot}/>
      }
    </g>
  </svg>
}
