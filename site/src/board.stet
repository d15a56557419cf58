// The roundhouse, with the cards on its tracks.
import ./arrivals { ArrivalLine }
import ./game { Game }
import ./gesture { Dragged }
import ./playback
import ./route { Route }
import ./scenery { Grounds, Turntable }
import ./screen
import ./session
import ./stall { Stall }
import ./suggestion
import ./traffic { Traffic }
import ./yard { track_count }

pub view Board(shown: Game) {
  // A card that has begun to come in is drawn as traffic.
  live is_arriving = playback.scene?.motion is some(:arrival(_))
  live waiting = shown.next_batch()[if @is_arriving { 1 } else { 0 }..].list()

  <svg
    id="board"
    viewBox={screen.view_box}
    role="group"
    aria-label="The roundhouse"
    on.pointerdown={gesture.begin(:floor, event)}
    on.pointerup={gesture.release()}
    on.pointercancel={gesture.give_up_tap()}
    on.touchmove={if gesture.is_under_way { event.prevent_default() }}
  >
    <g
      transform="rotate({screen.tilt})"
      role="presentation"
      on.pointermove={gesture.slide(event.client_x, event.client_y)}
      on.click={gesture.click(:floor, event)}
    >
      <Grounds/>
      <Turntable heading={playback.bridge}/>
      <ArrivalLine batch={@waiting} is_suggested={suggestion.step == :call_early}/>
      // This goes under the cards, so that it never hides one.
      if suggestion.step is some(:transfer(move)) {
        <Route
          move={move}
          shed={shown.yard}
          is_target_booked={@waiting.any(it => it.track == move.to)}
        />
      }
      for track in 0..track_count {
        cards = playback.scene.map(it => it.standing(track)) else shown.yard.tracks[track]
        booked = @waiting.first_where(it => it.track == track)?.card
        <Stall track={track} cards={cards} booked={booked}/>
      }
      if playback.scene is some(scene) { <Traffic scene={scene}/> }
      <Dragged/>
    </g>
  </svg>
}
