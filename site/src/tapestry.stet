// A whole game as a strip of weaving, with a row for each turn and the first at the bottom.
import ./rules/mat { Span, columns }
import ./rules/round { Row }
import ./rules/seasons { Season }

// A short game isn't stretched to fill the loom.
const fewest_rows = 20

pub view Tapestry(rows: [Row]) {
  live height = max(rows.size, fewest_rows)

  <figure>
    <svg
      viewBox="0 0 {columns} {@height}"
      preserveAspectRatio="none"
      role="img"
      aria-label="The island's width after each of {rows.size} turns"
    >
      for turn, row in rows key turn {
        y = @height - turn - 1
        <g class="season-{seasons.season_of(turn).name}">
          <Thread span={row.before} y={y} class="lost"/>
          <Thread span={row.after} y={y} class="ground"/>
          <Thread span={row.laid} y={y} class="laid"/>
        </g>
      }
    </svg>
    <figcaption>
      <ul aria-label="Key to the seasons">
        for season in Season.all {
          <li><i class="season-{season.name}"></i>{season.title}</li>
        }
      </ul>
      "Your island, woven upward a turn at a time. Pale is the mat you laid, and red is ground that was lost."
    </figcaption>
  </figure>
}

view Thread(span: Span, y: Int, ...rect) {
  <rect x={span.left} y={y} width={span.width()} height="0.86" .../>
}
