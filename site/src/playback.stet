// Plays the scenes of the latest action.
import ./motion { Scene }
import ./sound

pub var scene: Scene? = none
pub var progress = 0.0

// The bridge's bearing when the scene began.
var resting = 0.0

pub live bridge = @scene.map(it => it.bridge(@resting, @progress)) else @resting

pub action play(scenes: List<Scene>) {
  restart if running

  for next in scenes {
    end_scene()
    @scene = next
    sound.announce(next.motion)
    if not Window.matches_media("(prefers-reduced-motion: reduce)") { await run(next) }
  }

  end_scene()
}

// The player never has to wait for a scene to end.
pub fn skip() {
  play.stop()
  end_scene()
}

fn run(playing: Scene) {
  began = await Window.next_frame()
  while @progress < 1.0 {
    now = await Window.next_frame()
    @progress = min(1.0, (now - began) / playing.milliseconds())
  }
}

fn end_scene() {
  if @scene is some(ended) { @resting = ended.bridge(@resting, 1.0) }
  @scene = none
  @progress = 0.0
}
