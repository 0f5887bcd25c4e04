// Fresh Reeds on Top: a stacking game about keeping a floating island in one piece.
import ./play
import ./stage { Stage }

view Page() {
  <main on.keydown.space.prevent={play.lay_mat()}>
    <Stage/>
  </main>
}
