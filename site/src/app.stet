// Fresh Reeds on Top: a stacking game about keeping a floating island in one piece.
import ./hud
import ./play
import ./stage { Stage }

view Page() {
  <main class="dark" on.keydown.space.prevent={play.lay_mat()}>
    <Stage/>
    <header class="top"><hud.Figures game={play.game}/></header>
    <hud.Commentary/>
  </main>
}
