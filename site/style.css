@import "stet/look";

@palette { color: #8fe3c2 }

:root {
  --wall: #08252a;
  --ivory: #fbf4e4;
  --soft: #b5d4cf;
  --brass: #d9ab55;
  --butter: #ffe08a;
  --font-heading: "Iowan Old Style", "Palatino Linotype", Palatino, Georgia, serif;
}

body, main { background: var(--wall); color: var(--ivory) }

h1, h2 { font: italic 600 1em/1.2 var(--font-heading); color: var(--butter) }

button:not(.primary) { background: #17474d }
button:not(.primary):hover { background: #215c63 }

/* On a narrow screen, the words go above and below the picture. */
.salon { position: relative; display: grid; grid-template-columns: minmax(0, 1fr); container-type: inline-size }
.salon > header { padding: 0.9rem 1rem }
.salon > header h1 { font-size: 1.9rem; line-height: 1 }
.salon > header p { margin-top: 0.5em; color: var(--soft) }

.controls, .tally { width: min(100%, 33rem); margin-inline: auto; padding: 1rem }

/* The room is 820 high, and the cutters need 450 on each side of its middle (geometry.stet). The
   header takes 6rem of a sideways phone's first screen. */
.picture { position: relative; height: min(50cqw * 820 / 450, max(72svh, 20rem), max(100svh - 6rem, 10rem)) }

/* A large font keeps them there on a laptop too, where the title mustn't be smaller than on the wall. */
@media (min-width: 1100px) and (min-height: 600px) {
  .salon > header h1 { font-size: 2.1rem }
}

/* With room for the font, the picture fills the window and the words hang on its wall. */
@media (min-width: 1100px) and (min-height: 600px) and (min-width: 68.75em) and (min-height: 37.5em) {
  .salon { --controls-width: clamp(12.5rem, 16cqw, 17rem) }

  .picture {
    --middle-to-words: min(32.8cqw, 48.6cqw - var(--controls-width));
    height: min(100svh, var(--middle-to-words) * 820 / 450);
  }

  .salon > header { position: absolute; z-index: 1; top: 12.5%; left: 2%; width: 15%; padding: 0 }
  .salon > header h1 { font-size: min(2.7vw, 5.4svh) }
  .salon > header p, .tally { font-size: clamp(0.8rem, min(1.1vw, 2.1svh), 1.25rem) }
  .tally { position: absolute; bottom: 33%; left: 2%; width: 15%; padding: 0 }

  /* The tally is taller in a replay or a retake, and needs this part of the wall. */
  .salon:has(.tally [role="status"]) > header p { display: none }

  .controls {
    position: absolute;
    top: 12.5%;
    right: 1.2%;
    width: var(--controls-width);
    padding: 0.85rem;
    border: 1px solid #d9ab5560;
    border-radius: 0.8rem;
    background: #08252aee;
  }

  /* A touch screen's buttons make the controls 23rem tall, and the floor begins 72% of the way down. */
  @media (pointer: coarse) {
    .controls { top: min(12.5%, 72% - 23.2rem) }
  }
}
