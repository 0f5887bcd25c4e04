// Fresh Reeds on Top: a stacking game about keeping a floating island in one piece.
import icons { Icon }
import widgets/shortcuts { Command }
import ./hud
import ./play
import ./screens
import ./sound
import ./stage { Stage }

type Key = lay | pause | mute

const commands: List<Command<Key>> = [
  Command { id: Key.lay, label: "Lay the mat", keys: "space" },
  Command { id: Key.pause, label: "Pause", keys: "escape" },
  Command { id: Key.mute, label: "Turn the sound off or on", keys: "m" },
]

var listener = shortcuts.Listener()

fn press(event: KeyEvent) {
  if play.screen != :playing { return }
  key = @listener.press(event, commands) else return

  // A key that's held down counts once.
  if event.repeat { return }
  match key {
    :lay => play.lay_mat()
    :pause => play.pause()
    :mute => sound.toggle()
  }
}

view Page() {
  <main class="dark" on.keydown={press(event)}>
    <Stage/>
    match play.screen {
      :title => <screens.Title/>
      :playing => <hud.Commentary/>
      :paused => <screens.Paused/>
      :finished => <screens.Ending game={play.game}/>
    }
    <header class="top">
      if play.screen is :playing | :paused { <hud.Figures game={play.game}/> }
      <div class="tools">
        if play.screen is :playing | :paused {
          <button class="icon" aria-label="Pause" on.click={play.pause()}>
            <Icon name={icons.pause}/>
          </button>
        }
        <button
          class="icon"
          aria-label="Mute"
          aria-pressed={sound.is_muted}
          on.click={sound.toggle()}
        >
          <Icon name={if sound.is_muted { icons.volume_x } else { icons.volume_2 }}/>
        </button>
      </div>
    </header>
  </main>
}
