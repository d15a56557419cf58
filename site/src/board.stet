// The roundhouse, with the cards on its tracks.
import ./arrivals { ArrivalLine }
import ./game { Game }
import ./scenery { Grounds, Turntable }
import ./screen
import ./session
import ./stall { Stall }
import ./yard { track_count }

pub view Board(shown: Game) {
  <svg
    id="board"
    viewBox={screen.view_box}
    role="group"
    aria-label="The roundhouse"
    on.click={session.let_go()}
  >
    <g transform="rotate({screen.tilt})">
      <Grounds/>
      <Turntable heading={0.0}/>
      <ArrivalLine batch={shown.next_batch()}/>
      for track in 0..track_count {
        booked = shown.next_batch().first_where(it => it.track == track)?.card
        <Stall track={track} cards={shown.yard.tracks[track]} booked={booked}/>
      }
    </g>
  </svg>
}
