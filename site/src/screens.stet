// What's shown over the lake before a game, while it's paused, and after it.
import widgets/dialog
import ./game { Game }
import ./play
import ./slide { Pace }

var pace = Pace.lively

pub view Title() {
  <section class="title">
    <hgroup>
      <h1>"Fresh Reeds on Top"</h1>
      <p>"The island rots from below. Lay new mats across its seams, and keep everyone afloat."</p>
    </hgroup>
    <div class="choices">
      <button class="primary big" autofocus on.click={play.start(@pace)}>"Start"</button>
      <div class="segmented" role="group" aria-label="Pace">
        for choice in Pace.all {
          <button aria-pressed={@pace == choice} on.click={@pace = choice}>{choice.title}</button>
        }
      </div>
      if play.linked_lake is some(lake) { <p>"You've been invited to lake {lake}."</p> }
    </div>
  </section>
}

pub view Paused() {
  <dialog.Dialog class="paused" aria-label="Paused" on.close={play.resume()}>
    <h2>"Paused"</h2>
    <div class="buttons">
      <button class="primary" autofocus on.click={play.resume()}>"Resume"</button>
      <button on.click={play.show_title()}>"Give up this island"</button>
    </div>
  </dialog.Dialog>
}

pub view Ending(game: Game) {
  live cause = if game.island.mats.is_empty() {
    "The island slipped its stake."
  } else {
    "Too many families found no room."
  }

  <section class="ending" aria-label="The end of the game">
    <div class="summary">
      <p>{@cause}</p>
      <h2>"{game.seasons_kept().with_noun("season", "seasons")} afloat"</h2>
      <p>"You laid {game.turn.with_noun("mat", "mats")} on lake {game.lake}."</p>
      <div class="buttons">
        <button class="primary" autofocus on.click={play.start(@pace)}>"Play again"</button>
        <button on.click={play.show_title()}>"Change pace"</button>
      </div>
    </div>
  </section>
}
