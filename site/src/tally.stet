// Who's in the chair, what just happened, and where the tiles are.
import ./rules/sides { Side }
import ./salon/script { commentary }
import ./salon/sitters { billing }
import ./saving
import ./show

pub view Tally() {
  <section class="tally" aria-label="In the chair">
    if show.rerun_number is some(number) {
      <p role="status">
        if show.role == :replay {
          "Watching floor {number} again"
        } else {
          "Retaking floor {number}"
        }
      </p>
    }
    <h2>{billing(show.visit)}</h2>
    <p id="commentary">{show.commentary}</p>
    <dl>
      <div><dt>"On the head"</dt><dd>{show.tiles_left}</dd></div>
      for side in Side.all {
        <div class="by-{side.name}">
          <dt>"Cut by {side.title}"</dt>
          <dd>{show.tiles_cut.on(side)}</dd>
        </div>
      }
    </dl>
    if show.role == :replay {
      <button on.click={show.stop_watching()}>"Back to the salon"</button>
    }

    // The captions are out of sight from here, and the floor in the salon has none yet.
    if saving.unsaved_floors > 0 {
      <p role="alert">
        "{saving.unsaved_floors.with_noun("floor", "floors")} couldn't be saved on this device."
      </p>
    }
  </section>
}
