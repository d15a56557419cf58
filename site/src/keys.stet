// The keyboard's shortcuts.
import widgets/shortcuts { Command }
import ./controls
import ./gesture
import ./inquiry
import ./session
import ./yard { Track, track_count }

pub type Shortcut = track(Track) | put_down | call_early | auto_call | hint | ask | next_step | undo

// These are the ones that the help lists. It explains the tracks' keys in a sentence.
pub const named: List<Command<Shortcut>> = [
  Command { id: :put_down, label: "Put the cards down", keys: "escape" },
  Command { id: :call_early, label: "Call the arrivals early", keys: "c" },
  Command { id: :auto_call, label: "Turn Auto-call on or off", keys: "a" },
  Command { id: :hint, label: "Show or hide the hint", keys: "h" },
  Command { id: :ask, label: "Can I win?", keys: "w" },
  Command { id: :next_step, label: "Take the way's next step", keys: "n" },
  Command { id: :undo, label: "Undo", keys: "u" },
]

const commands: List<Command<Shortcut>> = named
  + [Command { id: Shortcut.undo, label: "Undo", keys: "mod+z" }]
  + List.filled_by(track_count, i => Command {
    id: Shortcut.track(i),
    label: "Track {i + 1}",
    keys: "{i + 1}",
  })

var listener = shortcuts.Listener()

pub fn press(key: KeyEvent) {
  shortcut = @listener.press(key, commands) else return

  // A key that's held too long shouldn't spend turns, or undo steps that nothing can bring back.
  if key.repeat { return }
  match shortcut {
    :track(track) => controls.choose_track(track)
    :put_down => gesture.cancel()
    :call_early => controls.call_early()
    :auto_call => controls.toggle_auto_call()
    :hint => controls.toggle_hint()
    :ask => inquiry.ask()
    :next_step => controls.take_way_step()
    :undo => controls.undo()
  }
}
