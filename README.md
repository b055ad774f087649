# Just Evening It Up

Two rival pairs of scissors, Ruby and Cobalt, keep correcting each other's side of a head of enamel tiles. Each cuts perfectly level with the other side. Then the head tips toward its heavier half, the shortened curls spring up, and it's wrong again. The clippings set in the bathroom floor as a zigzag, one stroke to a snip. At baldness the scissors bow, the floor slides up into the frieze, and the next sitter rolls in.

It's a web page written in Stet, whose pages are experimental. It has been tried only in Chromium.

    stet run --watch    # serves the page, and needs Node 22.15 or later
    stet test           # the page tests need Chromium
    stet prove

## Using it

- **Curliness** sets how far cut ends spring. Straight hair leaves a long, fine zigzag, and bedsprings a few broad strokes.
- **Rivalry** sets how soon a cutter overreacts, which makes the zigzag flare. Watch their eyebrows.
- **Nudge the chin** by poking or dragging it, or with the buttons or the left and right arrow keys. A nudge wears off, so the worst moment is just before a snip.
- Pause (or P), the pace and the sound are beside those. If your device asks for reduced motion, the page starts paused.

The top of the wall shows the newest floors, and the last 48 are hung full size below the salon. They're kept in this browser. A reload starts the current haircut over, with the dials as they first were.

## Where the brief was silent

- An overreaction is still a level cut. The cutter hauls its own side down first, and so takes too much.
- An unevenness counts as visible if it's about half a tile or more. With less, the cutters agree, until the sitter sneezes.
- A lock parts at its first tile below the line, so a curl that dips under the line falls whole.
- Turning curliness down lets the curls unwind and hang lower, but adds no tiles.
- The cutters needn't take turns. Whoever's side is lower as the blades close makes the cut.

## The rules, and how they're checked

| Rule | Proved | Only tested |
|-|-|-|
| Every tile that leaves the head lands in the floor. | Color for color, the head and the floor's bands always add up to the original hair. Each snip adds one band in its cutter's name, and changes no earlier one. The layout has one spot for each tile of a band. | That no two spots overlap, that the tiles you see falling are the band's, and that they reach their spots. |
| Hair never grows back mid-cut. | A snip leaves every lock as it was, or shorter from the tip. No other code can change the hair. | That the remaining tiles don't jump at the cut. |
| Each snip answers an unevenness that you can see, and is level. | Given how low each tile hangs, there's a snip exactly when the sides' lowest points are 6 units or more apart, where a tile is 12.5. It cuts the lower side level with the other's lowest point, takes at least one tile, and leaves the other side alone. | Working out how low the tiles hang. The cutters and the painter get their tiles from the same function. |
| The floor joins the frieze. | Adding a floor keeps it as it is, and drops only the oldest panels beyond 48. | That it's added at baldness, and saved. |
| Different settings leave different patterns. | | Each dial's extremes, on every hairstyle. |
| Every sitter ends up bald. | | Every hairstyle, at nine settings and under random meddling. |

The tipping, the springing and the controls are tested too. The drawing is checked only at sample pixels and by eye. Which noise comes when is tested, but nobody has listened to the sound.

## The code

It's all in site/src. rules/ has the judging, the cutting and the floor's layout. salon/ moves the head, the hair and the cutters, and knows nothing of the browser. paint/ draws on the canvas. At the top, show.stet has the page's state, sound.stet plays the noises, and the rest are views.

The page uses Stet's look, icons, shortcuts and tooltips. None of the other parts has a job here.
