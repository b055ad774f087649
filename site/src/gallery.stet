// The whole frieze, close up, under the salon.
import browser
import ./double_click
import ./paint/enamel { Stamps }
import ./paint/frame { Frame }
import ./paint/panel { paint_panel }
import ./paint/pen { pen_of }
import ./picture { jump_to_picture }
import ./rules/haircut { Band }
import ./salon/frieze { most_panels }
import ./salon/sitters { billing }
import ./saving { Exhibit }
import ./show

const whole_canvas = Frame { x: 0.0, y: 0.0, width: 1080.0, height: 240.0 }

pub view Gallery() {
  <section class="gallery" aria-labelledby="frieze">
    <h2 id="frieze">"The frieze"</h2>
    if saving.frieze.panels.is_empty() {
      <p>"Nobody is bald yet. Each finished floor will hang here, one stroke to a snip."</p>
    } else {
      <p>
        "One stroke to a snip, and the newest floor first. This browser keeps the last {most_panels}."
        " Move the chin or a dial while you watch one again, and you retake it."
      </p>
    }
    <div class="panels">
      for exhibit in saving.exhibits key exhibit.panel.number {
        <Figure exhibit={exhibit}/>
      }
    </div>
  </section>
}

// When the browser's graphics restart, it gives the canvas back blank.
fn keep_painted(canvas: HTMLCanvasElement, bands: [Band]) {
  paint_panel(pen_of(canvas), Stamps(), bands, whole_canvas)
  canvas.on_contextrestored(_ => paint_panel(pen_of(canvas), Stamps(), bands, whole_canvas))
}

view Figure(exhibit: Exhibit) {
  live can_be_watched = exhibit.panel.floor.cues() is not none

  fn watch(click: PointerEvent) {
    double_click.ignore_second_half(click)
    show.watch(exhibit)

    // The button stays in view for as long as it says "Up next".
    if show.next_number is none { jump_to_picture() }
  }

  <figure>
    (number, floor) = (exhibit.panel.number, exhibit.panel.floor)
    snips = floor.bands.size.with_noun("snip", "snips")
    overreactions = floor.overreactions.with_noun("overreaction", "overreactions")

    // It's painted as it appears, so other bands need another canvas.
    <canvas
      key={floor.bands}
      width={whole_canvas.width}
      height={whole_canvas.height}
      role="img"
      aria-label="A zigzag of {floor.bands.sum(band => band.tiles.size)} tiles"
      on.mount={keep_painted(element, floor.bands)}
    ></canvas>
    <figcaption>
      <strong id="floor-{number}">"{number}. {billing(floor.visit)}"</strong>
      <span>
        "{snips}, {overreactions} · {floor.dials?.words() else "mixed settings"}"
        if floor.is_meddled { " · meddled" }
        if floor.retake is some(retake) {
          " · retake of {retake.original} from snip {retake.first_snip}"
        }
      </span>
      if not exhibit.is_saved { <em>"not saved"</em> }
      if @can_be_watched {
        <button aria-describedby="floor-{number}" on.click={watch(event)}>
          if show.next_number == number { "Up next" } else { "Watch again" }
        </button>
      }
    </figcaption>
  </figure>
}
