// Draws whatever is moving.
import ./card_art { CardArt }
import ./motion { Scene, steamed }
import ./plan { Spot, berth }
import ./playback
import ./screen { Level }
import ./train { Train }
import ./yard { Track }

const puffs = 14

pub view Traffic(scene: Scene) {
  <g class="traffic">
    for i, placed in scene.rolling(playback.progress) key i {
      <CardArt shown={placed.card} spot={placed.spot} class="rolling"/>
    }
    if scene.motion is :departure(track, leaving) {
      <Steam track={track}/>
      <Takings track={track} leaving={leaving}/>
    }
  </g>
}

// Each puff stays where the chimney was when it came out, and spreads as it fades.
view Steam(track: Track) {
  door = berth(track, 0)

  for puff in 0..puffs {
    born = 0.6 * F64(puff) / F64(puffs)
    age = (playback.progress - born) / 0.4
    if age <= 0.0 or age >= 1.0 { continue }
    spot = Spot { ..door, distance: door.distance + 14.0 + steamed(born) }
    <circle
      class="steam"
      transform={spot.transform()}
      cx={age * F64(puff * 37 % 130 - 65)}
      cy={age * 30.0}
      r={9.0 + 36.0 * age}
      opacity={0.8 * (1.0 - age)}
    />
  }
}

view Takings(track: Track, leaving: Train) {
  spot = berth(track, 1)

  <g transform={spot.transform()} opacity={(4.0 * playback.progress - 1.2).clamp(0.0, 1.0)}>
    <Level bearing={spot.bearing}>
      <text class="takings" y={40.0 - 50.0 * playback.progress}>"+{leaving.points()}"</text>
    </Level>
  </g>
}
