// The figures along the top, and the lines of news and advice.
import icons { Icon }
import ./rules/game { Game, losses_allowed, mends_for_long_mat }
import ./play
import ./rules/seasons { Season, turns_per_season }
import ./words

pub view Figures(game: Game) {
  live laid = turns_per_season - seasons.turns_left(game.turn)
  live width = game.island.ground.width()

  <dl class="figures">
    <div id="season">
      <dt>"Year {seasons.years_passed(game.turn) + 1}"</dt>
      <dd>
        <Icon name={icon_of(game.season())}/>
        {game.season().title}
        <Pips filled={@laid} total={turns_per_season} noun="mats laid this season"/>
      </dd>
    </div>
    <div id="score"><dt>"Seasons"</dt><dd>"{game.score()}"</dd></div>
    <div id="room" class.short={@width < game.columns_needed()}>
      <dt>"Columns"</dt>
      <dd>"{@width} " <small>"need {game.columns_needed()}"</small></dd>
    </div>
    <div id="lost" class.short={game.families_lost >= losses_allowed - 1}>
      <dt>"Families lost"</dt>
      <dd>"{min(game.families_lost, losses_allowed)} " <small>"of {losses_allowed}"</small></dd>
    </div>
    <div id="mends">
      <dt>"Long mat"</dt>
      <dd><Pips filled={game.mends} total={mends_for_long_mat} noun="mends"/></dd>
    </div>
  </dl>
}

fn icon_of(season: Season) -> icons.Drawing {
  match season {
    :harvest => icons.wheat
    :dry => icons.sun
    :winds => icons.wind
    :rains => icons.cloud_rain
  }
}

view Pips(filled: Int, total: Int, noun: Str) {
  <span class="pips" role="img" aria-label="{filled} of {total} {noun}">
    for pip in 0..total { <i class.filled={pip < filled}></i> }
  </span>
}

pub view News() {
  <div class="news" class.crowded={play.news.size > 3} role="status">
    if play.is_news_fresh {
      for place, remark in play.news key (play.game.turn, place) {
        <p class="tone-{remark.tone.name}">{remark.text}</p>
      }
    }
  </div>
}

pub view Advice() {
  live advice = words.advice(play.game)

  if not play.game.is_over() {
    <p class="advice tone-{@advice.tone.name}" aria-live="polite">{@advice.text}</p>
  }
}
