# Just Evening It Up

This is a web page to watch, and to meddle with. Two rival pairs of scissors, Ruby and Cobalt, keep correcting each other's side of a head of enamel tiles. Each cuts perfectly level with the other side. Then the head tips toward its heavier half, the shortened curls spring up, and it's wrong again.

The clippings set in the bathroom floor as a zigzag, with one stroke to a snip. At baldness the scissors bow, the floor slides up into a frieze, and the next sitter rolls in. You choose how curly the hair is and how bitter the rivalry, and you can nudge the chin at the worst moment.

## Watch a haircut

The page is written in Stet, whose pages are experimental, and it has been tried only in Chromium. With Stet and Node 22.15 or later, run this in the project's folder:

    stet run

1. Open http://127.0.0.1:8080. On your first visit, Odette rolls in with 732 tiles on her head.
2. Leave her alone. The tally says "Snip 1: Ruby takes 40 tiles.", and the next two snips take 28 and 20.
3. After about a minute, or sooner if you press "5×", she is bald. Her floor hangs below the salon, with the caption "32 snips, 4 overreactions · wavy, prickly".
4. Press "Watch again" under that floor, and then an arrow key. You have taken over, and the haircut goes another way.

The same haircut runs without a browser. This shows her first three snips, when she's left alone and when her chin is nudged once at two seconds:

    $ stet eval site/src/salon/chin.tests 'cuts_of(odette_after([]))[..3]' 'cuts_of(odette_after(nudges(:right, 1)))[..3]'
    cuts_of(odette_after([]))[..3] => [40, 28, 20]
    cuts_of(odette_after(nudges(:right, 1)))[..3] => [50, 42, 28]

`stet prove` proves the claims. `stet test --scripts` runs the tests, which need Chromium and take over ten minutes.

## What is proved, and what is only tested

A *visit* is one sitter's turn in the chair. A *stroke* is the shape that one snip's tiles make in the floor. A *panel* is a floor that hangs in the frieze, and the *strip* along the top of the wall shows the newest panels. A *tug* is the pull on the hair before an overreaction.

### Proved

Each of these says what is proved, and then which part of the job is only tested.

- **Every tile that leaves the head lands in the floor.** Color for color, the head and the floor always add up to the original hair. Each snip's tiles fall one for one, in order and in their cutter's name, bound for the spots that they'll have in the frieze. It's only tested that they get there without a jump, and that all is at rest before the floor slides.
- **Each tile has a spot to itself, and keeps it.** No two overlap by more than a millionth of a tile, and later snips move none, though the picture may squeeze them all together.
- **Every tile of a finished floor is in view.** Its place and size put it inside the salon's floor and inside its panel, and the strip's slots are inside the picture. A finished retake and its original both fit at the scale that they share. It's only tested that tiles stay on a sliding floor, and are painted in those places.
- **Hair never grows back mid-cut.** Whatever you do, each lock stays as it was or gets shorter from the tip, and the painter is given just the tiles that are left. It's only tested that those don't jump at a cut, and that the page keeps a sitter until the visit is over.
- **Each snip answers an unevenness that you can see, and is level.** Hair is cut only as the blades close, and just when one side hangs about half a tile or more below the other. The snip cuts that side level with the other's lowest point, takes at least one tile, and leaves the other side alone. The head keeps still until the blades have crossed it. Working out where the tiles hang, and painting them there, are only tested.
- **Overreactions flare, other strokes narrow with their cuts, and none lies flat.** The snip after a tug is an overreaction, and no other is. With three tiles or more, it ends where [Reading the floor](#reading-the-floor) says. Any other stroke ends past the middle by about the square root of its tiles, unless it runs out of them. It's only tested when tempers lead to a tug, and that overreactions are saved as such.
- **A nudge pushes the chin by the same amount either way, and no push goes past the stop.** It's only tested that a key, a button or a poke is one nudge, that a drag reaches the stop, and what the head and the cutters do next.
- **A scroll never drags.** No finger starts a drag while it has gone as far up or down as sideways, or once it counts as a scroll. The rest of [Fingers](#fingers) is only tested, including that a finger ever does anything. No pen has been tried.
- **At baldness, the whole floor joins the frieze.** Nobody bows and no floor is handed over before then, and nothing changes a floor after its last snip. Adding it takes down only the oldest panels beyond 48. No saved number, however large, can crash that or the choice of the next sitter. It's only tested that it's saved once and at that moment, and that other tabs repaint.
- **A failed save loses no floor while its tab is open.** The tab keeps its newest 48 unsaved floors and shows them after the saved ones. A save adds each once, in order, and saved floors keep their numbers. Storage itself, the later tries, the new numbers, the captions and the warning are only tested.
- **Saving doesn't hang a floor early.** It changes no panel in its own tab, unless storage somehow held more than 48. It's only tested that this lasts while other tabs save or recordings are dropped, and that the floor slides to the slot where it stays.
- **Dropping a recording takes the oldest,** and changes nothing else. It's only tested that the dropping stops as soon as the frieze fits.
- **Left alone, a replay lays the same floor.** Two haircuts with the same visit and the same timed moves agree tile for tile, whatever their frames. Each move that does something before the last snip is recorded, and a replay starts with those moves. It's only tested that it keeps them to its end, that its dials move, and that recordings survive storage and still lay their old floors. Refusing a spoiled one is tested too, and rests on a 32-bit checksum.
- **Watching changes nothing.** A replay adds no floor, and never becomes a retake by itself. Neither a replay nor a retake changes the visit that waits, and a floor that's up next waits its turn. It's only tested that lifting a hand from the waiting chin just lets go, that storage is unchanged, and what the page shows meanwhile.
- **A retake keeps the strokes from before you took over.** Only the chin or a dial takes over, only before the last snip, and the next snip is noted as the retake's first. The rest of [Retakes](#retakes) is only tested.

### Only tested

- **Every sitter ends up bald,** in every style at nine settings, and under random meddling that never stops. A snip or a sneeze comes at least every six seconds.
- **Different settings leave different patterns.** For the first six sitters, at every notch of the other dial, Rivalry 0, 5 and 10 each swing at least two rows wider than the last. Curliness 10 leaves fewer strokes than 0, and starts wider.
- **The sitter's expression changes slowly,** from trust through alarm to resignation as the hair goes. The sitter also follows the blades, and winces at a tug.
- **The scissors stay in view, and words cover nothing.** This is tried in about 50 windows, at font sizes 16, 18, 20 and 24.
- **A double click on "Watch again" does what one click does.**
- **The picture survives a restart of the graphics,** pixel for pixel. The second that's allowed for this is counted in frames, and no real graphics card has been tried.
- **The tipping, the springing and the controls work as described.** Which noise comes when is tested too, but nobody has listened to the sound.

### Where the proofs stop

- Those about the haircut begin once a touch counts as a nudge, a drag or a turn of a dial.
- They're about the values that the painter is given. The canvas is checked by reading sample pixels in Chromium, and by eye.
- They say what may happen to the hair, and would all hold of a salon where time stood still and the blades never closed.
- Those of overlap and fit cover floors of up to 100,000 columns and rows, and pictures from 100 to 100,000 units wide. It's only tested that a real floor has under 2,000 of either, and that a picture is at least 900 wide.
- The one about the stop allows a chin whose place isn't a number. Only a drag across a face with no width could give it one.
- They cover calls that return. Indexes and sums that aren't proved safe are checked at run time, as are the ranges of the settings in a saved frieze.

## The finer rules

### The controls

- **Curliness** sets how far cut ends spring. Straight hair leaves a long, fine zigzag, and bedsprings leave a few broad strokes. It acts at once, and turning it down lowers the hem. That isn't hair growing back, since no tile is added.
- **Rivalry** sets how soon a cutter overreacts, and how far the zigzag then flares. Big cuts fray tempers faster, as their eyebrows show. A temper that's already lost plays out, even at Rivalry 0. The lowest notches may cut alike in very curly hair.
- A reload puts both dials as they first were.
- **You move the chin** by poking or dragging it, or with the buttons or the left and right arrow keys. A poke pushes it away, and a click on the "nudge" hint is a poke on that side.
- A poke, a button or a key moves the chin a quarter of the way from the middle to the *stop*, which is as far as a drag goes. It starts from wherever the chin is, so four quick nudges reach the stop and a fifth adds nothing. The hair's weight, a tug or a sneeze can tip the head further.
- A nudge wears off, so the worst moment is just before a snip.
- Pause (or P), the pace and the sound are beside the dials. The chin can't be moved during a pause. If your device asks for reduced motion, the page starts paused.

### Fingers

- A finger on the face or a dial does nothing until it lifts, or is more than 10 pixels from where it landed. If it lifts first, it's a tap where it landed. If it has gone further sideways than up or down, it's a drag from there. Otherwise it's a scroll, which leaves the chin, the dials and the recording alone.
- A pen counts as a finger.
- The first finger on the chin or a dial keeps it until it lifts, and any others do nothing.
- A finger that sets off sideways and then veers may count as a drag, even if the page then scrolls. A browser that starts to scroll within the 10 pixels takes the finger away, so that it does nothing.

### The cutting

- The cutters needn't take turns. Whoever's side is lower as the blades close makes the cut, even twice running. A line and a glow show the unevenness, which is enough to see on a phone.
- If the sides look level, the cutters agree, until the sitter sneezes. A touch of the chin makes them look again, and if it's still level, the sneeze comes at once.
- A lock parts at its first tile below the line, so a curl that dips under the line falls whole.
- An overreaction is still a level cut. The cutter tugs its own side down first, and so takes too much. It's an overreaction even if a nudge delays it, or hands it to the other cutter.

### Reading the floor

- **An ordinary stroke** crosses the middle, and ends further out for a bigger cut: 2 rows for 9 tiles, 5 for 36 and 8 for 81. If it runs out of tiles before the middle, the next stroke goes on the same way.
- **An overreaction** ends at least two rows further from the middle than the stroke before it. It aims for three rows up to Rivalry 5, and for six at Rivalry 10, beyond both that stroke and an ordinary one of its own size. It gains those unless it runs out of tiles or reaches row 16. It crosses the floor just when it has the tiles to flare on the far side, and otherwise flicks outward on the side where it starts.
- **A stroke needs a tile in every row,** beginning on the row where the last one ended. So a flare takes three tiles. An overreaction of two tiles gains one row, and a single tile gains none. From the middle row, a two-tile overreaction carries on the same way, where other strokes turn back.
- A stroke covers at least as many rows as it has tiles in its fullest row.
- The floor has 16 rows on each side of the middle, and gains more if meddling calls for them. A long or wide zigzag is squeezed to fit the picture.
- A floor that was saved without a record of its overreactions is drawn with ordinary strokes.

### The frieze, and saving it

- The newest 48 floors hang full size below the salon, and are kept in this browser. An unreadable frieze shows as empty.
- A caption says "meddled" if the chin was moved before the last snip, even in the replayed part of a retake.
- **A floor is saved at the snip that takes the last tile.** Someone who comes back after that finds it whole, and finds the next sitter. A reload before that snip starts the haircut over.
- In its own tab, a floor isn't in the strip or the frieze until it has slid up, and no old panel comes down for it before then. Other tabs show it at once. If they save more floors meanwhile, the strip parts and it slides in before those.
- **A floor that couldn't be saved waits in its own tab,** and counts among the 48. Its caption says "not saved" until it is, and a warning under the tally counts such floors from the last snip on. That tab still shows what other tabs save.
- The tab tries again to save them, all together, each time it finishes a floor, and as it's closed or reloaded. They go after the floors that are saved by then, so a waiting floor's number may change.
- Waiting floors go with their tab if storage is still full then, or if the browser ends it without warning.
- If more than 48 wait, the oldest comes down and the rest are numbered afresh. A retake of that floor keeps the number that it had, which is then another floor's.
- **A haircut's recording is saved with its floor, and waits with it.** If there's room for the floors but not for every recording, the oldest recordings go first. So a new one that's too big to fit at all costs all the others.
- **If two tabs save within about a tenth of a second of each other, one floor may be lost,** since a browser has no lock on this storage. So may any waiting floors that were saved along with it.
- A tab that's left open on an older version of the page may drop recordings when it saves, and "meddled" and "retake of" from captions. The pictures survive.

### Watching a floor again

- **"Watch again"** brings the picture into view and presses Play. The haircut happens as it did, with every nudge, drag and turn of a dial at its moment. Pause, pace and sound stay yours. Its floor fades after the bow.
- A recording ends at the last snip. After that, a replay's chin is left alone, and it ignores your touches and your dials.
- **The visit that you interrupted waits,** as if paused, and a hand that was on its chin lets go when it lifts. It goes on with its own dials when the replay ends, or when you press "Back to the salon", which leaves a pause as it is. Choosing a floor during a replay switches to it, and the same visit still waits.
- **A floor is "Up next"** if you choose it during a retake, or between a visit's last snip and the end of its slide. The button presses Play, and says that until the salon's floor has slid up. The latest choice wins. When its turn comes it brings the picture into view, and plays even if it has come down by then.
- A click or tap that begins within half a second and 30 pixels of one on the button does nothing, whatever is under it by then. That's real time from the end of the first, at any pace, and pixels of the screen, at any zoom. Keys, and presses that are later or further away, work as usual.
- A floor whose recording is missing, unreadable, altered or another floor's keeps its picture and caption, and has no button.
- Some saved floors have a stronger nudge, which an older version made. They replay as they were cut, and your nudges in a retake have today's size. A tab on that version has no button for a floor with today's nudge.
- A reload forgets any replay, unfinished retake and waiting visit.

### Retakes

- **Move the chin or turn a dial before a replay's last snip, and it's a retake.** A dial does this during a pause too. The rest of the recording is dropped, and a recorded drag lets go. Once a floor hangs in the frieze, the line under "The frieze" says how.
- A retake is a real haircut, over a faint outline of the original. A replay has the original's final scale from the start, and the retake shares it, so no tile jumps as you take over.
- There's no way back from a retake, and the waiting visit goes on once its floor has slid up.
- That floor is a new one, which can be watched and retaken too. Its caption counts the whole haircut, and adds, say, "retake of 3 from snip 6", which is the first snip after you took over. The 3 follows the original's number if saving changes that, and stays if the original comes down.
- Retakes don't move the queue. A reload seats whoever follows the newest floor that isn't a retake, even if retakes have pushed it off the frieze.

### The picture

- From 360 pixels wide upward, and up to a browser font of size 24, both pairs of scissors stay whole in the picture. No words or buttons cover them, the floor or each other. The one exception is the "nudge" hint on the sitter's cape, which the blades pass behind.
- The words grow with the font, and go above and below the picture if its wall has no room for them. On the wall, the title goes by the size of the window, and so does the tally where that makes it larger. A touch screen's taller controls move up where they would reach the floor.
- On a sideways phone at size 16, the whole picture is on the first screen.
- If the browser's graphics restart, the salon, the strip and every panel are painted again as soon as the canvases are given back, also during a pause. The haircut goes on as it would have.

## The code

It's all in site/src, with the tests beside it. There, a *band* is the tiles of one snip.

- rules/ has the judging, the cutting and the floor's layout.
- salon/ moves the head, the hair and the cutters, records and replays the haircuts, and keeps track of the floors. It knows nothing of the browser.
- paint/ draws on the canvas, starting from stage.stet.
- show.stet has the haircut that's on show, clock.stet drives it, saving.stet stores the frieze, and sound.stet plays the noises.
- gestures.stet has the pad and the slider that any control for tapping or dragging should draw. They tell taps, drags and scrolls apart by hand.stet, and skip a second press by double_click.stet. The other files at the top are views.
- The page's tests of the chin and the dials are in chin_and_dials.tests, and those of saving are in saving.tests. Tests share the two helpers.tests. The scripts in test/ drive Chromium themselves, for what a page test has no step for.

The spec functions, the tests' `Twin`, `play` and `Model`, and their own colors and measurements are there to check the code. Keep them apart from it, however alike they look.

The page uses Stet's look, icons, shortcuts and tooltips. It leaves extra/gestures, which takes every finger from the browser, and so can't tell a scroll from a drag. None of the other parts has a job here.
