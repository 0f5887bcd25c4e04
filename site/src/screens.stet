// What's shown over the lake before a game, while it's paused, and after it.
import browser
import widgets/dialog
import ./rules/game { Game }
import ./keeping
import ./rules/kept { Kept }
import ./play
import ./records
import ./rules/slide { Pace }
import ./tapestry { Tapestry }

pub view Title(first_choice: Pace) {
  var pace = first_choice
  live is_start_first = keeping.offer is none

  <section class="title">
    <hgroup>
      <h1>"Fresh Reeds on Top"</h1>
      <p>"The island rots from below. Lay new mats across its seams, and keep everyone afloat."</p>
    </hgroup>
    <div class="choices">
      if keeping.offer is some(game) { <Continue game={game}/> }
      <button
        class={if @is_start_first { "primary big" } else { "second" }}
        autofocus={@is_start_first}
        on.click={play.start(@pace)}
      >
        "Start"
      </button>
      <div class="segmented" role="group" aria-label="Pace">
        for choice in Pace.all {
          <button aria-pressed={@pace == choice} on.click={@pace = choice}>{choice.title}</button>
        }
      </div>
      if records.best(@pace) > 0 { <Best pace={@pace}/> }
      <Invitation/>
    </div>
  </section>
}

view Continue(game: Kept) {
  <div class="kept">
    <button
      class="primary big"
      autofocus
      aria-describedby="kept-game"
      on.click={play.continue_kept()}
    >
      "Continue"
    </button>
    <p id="kept-game">
      "Lake {game.lake}, {game.pace.name} pace, {game.places.size.with_noun("mat", "mats")} laid."
    </p>
  </div>
}

view Invitation() {
  lake = play.linked_lake else return

  if play.linked_pace is some(linked) {
    <p>"You've been invited to lake {lake}, at the {linked.name} pace."</p>
  } else {
    <p>"You've been invited to lake {lake}."</p>
  }
}

view Best(pace: Pace) {
  <p class="best">
    "Your best at this pace is {records.best(pace).with_noun("season", "seasons")}."
  </p>
}

pub view Paused() {
  <dialog.Dialog class="paused" aria-label="Paused" on.close={play.resume()}>
    <h2>"Paused"</h2>
    if keeping.has_failed {
      <p>"This browser couldn't save your island, so a reload would lose it."</p>
    }
    <div class="buttons">
      <button class="primary" autofocus on.click={play.resume()}>"Resume"</button>
      <button on.click={play.give_up()}>"Give up this island"</button>
    </div>
  </dialog.Dialog>
}

pub view Ending(game: Game, pace: Pace) {
  var has_focus_moved = false

  // gestures.stet drops taps and clicks on an unready button. A key can still reach and press it.
  live is_unready = not play.has_ending_sunk_in

  // "Play again" gets the focus late, so it mustn't take it from a button that's been chosen since.
  live offers_replay = play.has_ending_sunk_in and not @has_focus_moved
  live cause = if game.island.has_slipped() {
    "The island slipped its stake."
  } else {
    "Too many families found no room."
  }

  <section
    class="ending"
    aria-label="The end of the game"
    on.mount={document.on_focusin(_ => @has_focus_moved = true)}
  >
    <div class="summary">
      <p>{@cause}</p>
      <h2>"{game.score().with_noun("season", "seasons")} afloat"</h2>
      <p>"You laid {game.turn.with_noun("mat", "mats")} on lake {game.lake}."</p>
      if play.holds_record {
        <p class="best new">"That's a new record!"</p>
      } else if records.best(pace) > 0 {
        <Best pace={pace}/>
      }
      <div class="buttons">
        <button
          class="primary"
          aria-disabled={@is_unready}
          autofocus={@offers_replay}
          on.click={play.start(pace)}
        >
          "Play again"
        </button>
        <button aria-disabled={@is_unready} on.click={play.show_title()}>"Change pace"</button>
      </div>
      <Challenge game={game} pace={pace} is_unready={@is_unready}/>
    </div>
    <Tapestry rows={play.round.history}/>
  </section>
}

// Copies a link that deals a friend the same mats, at the same pace.
view Challenge(game: Game, pace: Pace, is_unready: Bool) {
  var notice = ""

  fn copy_link() {
    link = "{window.location.origin}{window.location.pathname}?lake={game.lake}&pace={pace.name}"
    lasted = game.score().with_noun("season", "seasons")
    is_copied = await Clipboard.write(
      "I kept my reed island afloat for {lasted} at the {pace.name} pace. Can you? {link}"
    )
    @notice = if is_copied {
      "Copied. The link deals the same mats."
    } else {
      "Send them this link: {link}"
    }
  }

  <button class="link" aria-disabled={is_unready} on.click={await copy_link()}>
    "Challenge a friend"
  </button>
  <p class="notice" role="status">{@notice}</p>
}
