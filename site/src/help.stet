// How to play, with a small picture for each rule.
import widgets/dialog
import widgets/shortcuts
import ./rules/boats { patience }
import ./rules/game { losses_allowed, mends_for_long_mat }
import ./keys
import ./rules/seasons { turns_per_season }
import ./rules/village { house_width }

pub view Help(on.close) {
  <dialog.Dialog class="help" aria-label="How to play" on.close={on.close()}>
    <header>
      <h2>"How to play"</h2>
      <button class="primary" autofocus on.click={on.close()}>"Got it"</button>
    </header>
    <p class="muted">
      "On Lake Titicaca, Uros families live on islands of totora reed, and lay fresh reeds on top as the old ones rot away below."
    </p>
    <ul>
      <Rule
        title="Overlap to bind."
        text="Tap, click or press Space to lay the mat. It binds every mat that it shares a column with. Touching end to end isn't enough."
      >
        <Bundle x={4} y={32} width={35} color="#e6c764"/>
        <Bundle x={41} y={32} width={35} color="#e6c764"/>
        <Bundle x={22} y={21} width={36} color="#5fae3e"/>
      </Rule>
      <Rule
        title="Cover the seams."
        text="A striped mat rots once you've laid yours. A red seam opens then, and an amber one a turn later. Whatever no longer connects to the stake drifts away."
      >
        <Bundle x={4} y={27} width={35} color="#e6c764"/>
        <Bundle x={41} y={27} width={35} color="#e6c764"/>
        <Bundle x={20} y={38} width={40} color="#47201a"/>
        <path d="M24 47l5-8m4 8l5-8m4 8l5-8m4 8l5-8" stroke="#ff5a2a" stroke-width="3"/>
        <path d="M40 16v22" stroke="#f0402a" stroke-width="2" stroke-dasharray="3 2"/>
        <circle cx="40" cy="12" r="6" fill="#f0402a" stroke="white"/>
        <path d="M40 8.5v4m0 1.5v1.5" stroke="white" stroke-width="1.6"/>
      </Rule>
      <Rule
        title="Keep room."
        text="A house needs {house_width} columns, and a new family comes every other season."
      >
        <path d="M29 38v-14h22v14z" fill="#e9c874"/>
        <path d="M24 26l16-17l16 17z" fill="#c8994a"/>
        <path d="M37 38v-9h6v9z" fill="#e5397a"/>
        <Bundle x={22} y={38} width={36} color="#5fae3e"/>
      </Rule>
      <Rule
        title="Bring them ashore."
        text="A family with no room waits in its boat for {patience} mats, and its number counts them down. Widen the island in time and it comes ashore, the longest waiting first. If not, it rows away for good. The game ends when {losses_allowed} families are lost."
      >
        <path d="M40 24v18" stroke="#5d3f24" stroke-width="2"/>
        <rect x="29" y="6" width="22" height="22" rx="4" fill="#fff6dc" stroke="#5d3f24"/>
        <text x="40" y="23" text-anchor="middle" font-size="17" font-weight="700" fill="#0b2238">
          "{patience}"
        </text>
        <path
          d="M12 30q1 20 28 19q27 1 28-17q-6 9-28 8q-22 1-28-10z"
          fill="#e9c874"
          stroke="#8a6230"
        />
      </Rule>
      <Rule
        title="Last the seasons."
        text="A season is {turns_per_season} mats, and each year is harsher. Save all your ground from red seams {mends_for_long_mat} times, with nothing adrift between, to earn a long mat."
      >
        <Bundle x={18} y={16} width={44} color="#5fae3e"/>
        <Bundle x={4} y={31} width={72} color="#5fae3e"/>
      </Rule>
    </ul>
    <shortcuts.Sheet commands={keys.commands}/>
  </dialog.Dialog>
}

view Rule(title: Str, text: Str, children: view()) {
  <li>
    <svg viewBox="0 0 80 56" aria-hidden="true">children()</svg>
    <p><strong>{title}</strong>" {text}"</p>
  </li>
}

view Bundle(x: Int, y: Int, width: Int, color: Literal) {
  <rect x={x} y={y} width={width} height="10" rx="2" fill={color} stroke="#2b1c10"/>
}
