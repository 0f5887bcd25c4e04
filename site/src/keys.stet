// The keys that work during a game. The help's list of them is drawn from the same commands.
import widgets/shortcuts { Command }
import ./play
import ./sound

pub type Key = lay | pause | mute

pub const commands: List<Command<Key>> = [
  Command { id: Key.lay, label: "Lay the mat", keys: "space" },
  Command { id: Key.pause, label: "Pause", keys: "escape" },
  Command { id: Key.mute, label: "Turn the sound off or on", keys: "m" },
]

var listener = shortcuts.Listener()

pub fn press(event: KeyEvent) {
  if play.screen != :playing { return }
  key = @listener.press(event, commands) else return

  // A key that's held down counts once.
  if event.repeat { return }
  match key {
    :lay => play.lay_mat()
    :pause => play.pause()
    :mute => sound.toggle()
  }
}
