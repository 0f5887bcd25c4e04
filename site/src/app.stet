// Fresh Reeds on Top: a stacking game about keeping a floating island in one piece.
import icons { Icon }
import ./gestures
import ./help { Help }
import ./hud
import ./keeping
import ./rules/kept { Kept }
import ./keys
import ./play
import ./rules/round { Round }
import ./screens
import ./sound
import ./stage { Stage }

// The game changes only by a new start, by Continue, or by a press of the player's. These cover
// every handler and task, and `Round` claims that its other methods leave the game alone.
claim never uses Round.new except [play.start]
claim never uses Round.replay except [Kept.round]
claim never uses play.begin except [play.start, play.continue_kept]
claim never uses play.start except [screens.Title, screens.Ending]
claim never uses play.continue_kept except [screens.Title]
claim never uses play.give_up except [screens.Paused]
claim never uses play.show_title except [play.give_up, screens.Ending, leave_outdated_game]
claim never uses Round.press except [play.press]
claim never uses play.press except [play.lay_mat]
claim never uses play.lay_mat except [keys.press, stage.press]

// The kept game changes only as a mat is laid, or a game is given up.
claim never uses keeping.save except [play.lay_mat]
claim never uses keeping.clear except [play.lay_mat, play.give_up]

var shows_help = false

live is_in_game = play.screen is :playing | :paused

view Page() {
  <main class="dark" on.mount={gestures.watch()} on.keydown={keys.press(event)}>
    <Stage/>
    match play.screen {
      :title(pace) => <screens.Title first_choice={pace}/>
      :playing => <hud.Advice/>
      :paused => if not @shows_help { <screens.Paused/> }
      :finished => <screens.Ending game={play.game} pace={play.game_pace}/>
    }
    <header class="top">
      if @is_in_game { <hud.Figures game={play.game}/> }
      <Tools/>
      if play.screen == :playing { <hud.News/> }
    </header>
    if @shows_help { <Help on.close={close_help()}/> }
  </main>
}

view Tools() {
  <div class="tools" class.beside-figures={@is_in_game}>
    if @is_in_game {
      <button class="icon" aria-label="Pause" on.click={play.pause()}>
        <Icon name={icons.pause}/>
      </button>
    }
    <button class="icon" aria-label="Mute" aria-pressed={sound.is_muted} on.click={sound.toggle()}>
      <Icon name={if sound.is_muted { icons.volume_x } else { icons.volume_2 }}/>
    </button>
    <button class="icon" aria-label="How to play" on.click={open_help()}>
      <Icon name={icons.circle_question_mark}/>
    </button>
  </div>
}

fn open_help() {
  play.pause()
  @shows_help = true
}

fn close_help() {
  @shows_help = false
  if play.screen == :paused { play.resume() }
}

// Back or Forward may wake the page just as it was left. If the kept game has changed meanwhile,
// going on with this one would take back the mats that were laid since.
task leave_outdated_game {
  loop {
    await Window.wait_for(["pagehide"])
    kept_then = keeping.newest()
    await Window.wait_for(["pageshow"])
    if @is_in_game and not play.game.is_over() and keeping.newest() != kept_then {
      @shows_help = false
      play.show_title()
    }
  }
}
