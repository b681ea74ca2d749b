// The controls beside the poster.
import ./hand
import ./paint/vessels { rgb_of }
import ./rules/acts { Act }
import ./rules/stroke { Pigment }
import ./show

pub view Inks() {
  <div class="inks" role="group" aria-label="Ink">
    for pigment in Pigment.all {
      (r, g, b) = rgb_of(pigment)
      <button
        class="plain"
        aria-label={pigment.label}
        aria-pressed={hand.pigment == pigment}
        style.background-color="rgb({r} {g} {b})"
        on.click={hand.dip(pigment)}
      ></button>
    }
  </div>
}

pub view Acts() {
  <div class="buttons" role="group" aria-label="Ready-made acts">
    for act in Act.all {
      <button disabled={show.acts_on_stage.has(act)} on.click={show.draw(act.strokes())}>
        {act.label}
      </button>
    }
  </div>
}
