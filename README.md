# Just Evening It Up

Two rival pairs of scissors, Ruby and Cobalt, keep correcting each other's side of a head of enamel tiles. Each cuts perfectly level with the other side. Then the head tips toward its heavier half, the shortened curls spring up, and it's wrong again. The clippings set in the bathroom floor as a zigzag, one stroke to a snip. At baldness the scissors bow, the floor slides up into the frieze, and the next sitter rolls in.

It's a web page written in Stet, whose pages are experimental. It has been tried only in Chromium.

    stet run --watch    # serves the page, and needs Node 22.15 or later
    stet test --scripts # the page tests and the scripts need Chromium
    stet prove

## Using it

- **Curliness** sets how far cut ends spring. Straight hair leaves a long, fine zigzag, and bedsprings a few broad strokes.
- **Rivalry** sets how soon a cutter overreacts, and how far that makes the zigzag flare. Big cuts fray tempers faster. Watch their eyebrows. Its lowest notches may cut alike in very curly hair.
- **Nudge the chin** by poking or dragging it, or with the buttons or the left and right arrow keys. A poke, a button or a key moves it a quarter of the way from the middle to the stop, which is as far as a drag goes. That starts from wherever the chin is, so four quick nudges reach the stop and a fifth adds nothing. A nudge wears off, so the worst moment is just before a snip. A poke pushes the chin away from it, and a click on the "nudge" hint is a poke on that side.
- **A finger on the face or a dial** does nothing until it lifts, or is more than 10 pixels from where it landed. If it lifts first, it's a tap where it landed. If it has gone further sideways than up or down, it's a drag from there. Otherwise it's a scroll, and leaves the chin, the dials and the recording alone. A pen counts as a finger.
- **A finger that sets off sideways and then veers may count as a drag,** even if the page then scrolls. And a browser that starts to scroll within the 10 pixels takes the finger away, so that it does nothing.
- Pause (or P), the pace and the sound are beside those. If your device asks for reduced motion, the page starts paused.

The top of the wall shows the newest floors, and the last 48 are hung full size below the salon. They're kept in this browser. A reload puts the dials as they first were.

- **A floor is saved at the snip that takes the last tile.** Someone who comes back after that finds it whole, and finds the next sitter. A reload before that snip starts the haircut over.
- In the tab where it was cut, a floor isn't on the wall or in the frieze until it has slid up, and no old panel comes down for it before then. Other tabs show it at once. If they save more floors meanwhile, the wall parts and it slides in before those.
- **A floor that couldn't be saved waits in its own tab,** and its caption says "not saved" until it is. A warning under the tally counts such floors, from the last snip on. That tab still shows what other tabs save.
- The tab tries again to save them, all together, each time it finishes another floor, and as it's closed or reloaded. They go after the floors already saved, in the order that they were finished. So a waiting floor's number may change, but a saved floor keeps its number.
- Waiting floors go with their tab if storage is still full then, or if the browser ends it without warning.
- The frieze holds the newest 48, counting those that wait.
- An unreadable frieze shows as empty.
- **If two tabs save within about a tenth of a second of each other, one floor may be lost,** since a browser has no lock on this storage. So may any waiting floors that were saved along with it.
- **A tab that's left open on an older version of the page may drop recordings and caption words when it saves.** Those words are "meddled" and "retake of". The pictures survive.

If the browser's graphics restart, the salon, the wall and every panel are painted again as soon as the canvases are given back, also during a pause. The haircut goes on as it would have.

From 360 pixels wide upward, and up to a browser font of size 24, both pairs of scissors stay whole in the picture, and no words or buttons cover them, the floor or each other. The one exception is the "nudge" hint on the sitter's cape, which the blades pass behind. The words grow with the font, and go above and below the picture if its wall has no room for them. On the wall, the title goes by the size of the window, and so does the tally where that makes it larger. On a sideways phone at size 16, the whole picture is on the first screen.

## Watching a floor again

**Watch again,** under a floor in the frieze, brings the picture into view and presses Play. That haircut happens as it did, with every nudge, drag and turn of a dial at its moment. Pause, pace and sound stay yours. A replay adds nothing to the frieze, so its floor fades after the bow.

Once a floor hangs in the frieze, the line under "The frieze" says how to retake one.

- **A double click does what one click does.** A click or tap that begins within half a second and 30 pixels of one on the button does nothing, whatever is under it by then. That's real time from the end of the first, at any pace, and pixels of the screen, at any zoom. Keys, and presses that are later or further away, work as usual.
- **The visit that you interrupted waits,** as if paused. It goes on with its own dials when the replay ends, or you press "Back to the salon". Choosing a floor during a replay switches to it, and the same visit still waits.
- **Move the chin or turn a dial before the last snip, and it's a retake.** The rest of the recording is dropped, and a recorded drag lets go. After the last snip, a replay ignores both.
- A retake is a real haircut, over a faint outline of the original at the same scale. There's no way back from it, and the waiting visit goes on once its floor has slid up.
- Its floor is a new one, which can be watched and retaken too. The caption counts the whole haircut, and adds "retake of 3 from snip 6", which is the first snip after you took over. The 3 follows the original's number if saving changes that, and stays if the original comes down.
- Retakes don't move the queue. A reload seats whoever follows the newest floor that isn't a retake, even if retakes have pushed it off the frieze.
- **Up next.** During a retake, or from a visit's last snip to the end of its slide, the button presses Play and says "Up next" until that floor has slid up. The latest choice wins.
- A caption says "meddled" if the chin was moved before the last snip, in a retake's replayed part too.
- **A recording is saved with its floor, and waits with it.** If there's room for the floors but not for every recording, the oldest recordings go first. So a recording that's too big to fit costs the older ones. A floor whose recording is missing or unreadable keeps its picture and caption, and has no button.
- **A floor from when nudges were stronger still replays as it was cut,** with those nudges at their old size. In a retake of it, yours are gentle. A tab on an older version has no button for a floor with a gentle nudge.
- A reload forgets any replay, unfinished retake and waiting visit.

Where the ticket was silent:

- "Back to the salon" during a pause stays paused. A floor that's up next brings the picture into view when its turn comes, and plays even if it has come down by then.
- A dial takes over during a pause too. The chin can't be moved then, so it doesn't.
- A hand that was on the waiting visit's chin lets go of it when it lifts, as in a pause.
- A recording ends at the last snip, so a replay's chin is left alone during the bow.
- A replay has its original's final scale from the start, so that no tile jumps as you take over.
- A recording that has been altered, or belongs to another floor, counts as unreadable.
- If more than 48 floors wait in one tab, the oldest comes down and the rest are numbered afresh. A retake of that floor keeps the number that it had, which is then another floor's.

## Reading the floor

- **An ordinary stroke** crosses the middle, and ends further out for a bigger cut: 2 rows for 9 tiles, 5 for 36 and 8 for 81. If it runs out of tiles before the middle, the next stroke goes on the same way.
- **An overreaction** ends at least two rows further from the middle than the stroke before it. It aims for three rows up to Rivalry 5, and for six at Rivalry 10, beyond both that stroke and an ordinary one of its own size. With too few tiles to flare on the far side, it flicks outward on the side where it starts.
- **The limit is one tile to a row,** beginning on the row where the last stroke ended. So a flare takes three tiles. An overreaction of two tiles gains one row, and a single tile gains none. From the middle row, a two-tile overreaction carries on the same way, where other strokes turn back.
- **No stroke lies flat.** Each covers at least as many rows as it has tiles in its fullest row.
- The floor has 16 rows on each side of the middle, and gains more if meddling calls for them. A long or wide zigzag is squeezed to fit the picture, but every tile keeps its row and its place in it.
- Floors that were saved without a record of which snips were overreactions are drawn as ordinary strokes.

## Where the brief was silent

- An overreaction is still a level cut. The cutter hauls its own side down first, and so takes too much. The next snip after a tug is the overreaction, even if a nudge delays it or hands it to the other cutter.
- An unevenness counts as visible if it's about half a tile or more. With the line and the glow, that's enough to see on a phone too. With less, the cutters agree, until the sitter sneezes. A touch of the chin makes them look again, and if it's still level, the sneeze comes at once.
- A lock parts at its first tile below the line, so a curl that dips under the line falls whole.
- The first finger on the chin or a dial keeps it until it lifts, and any others do nothing.
- The cutters needn't take turns. Whoever's side is lower as the blades close makes the cut, even twice running.
- An unwinding curl isn't hair that grows back, as no tile is added. So Curliness acts at once, though turning it down lowers the hem.
- A temper that's already lost plays out, also at Rivalry 0.

## The rules, and how they're checked

A *visit* is one sitter's turn in the chair. A *band* is the tiles of one snip, a *stroke* is the shape that they make in the floor, and a *spot* is one tile's place there. A *panel* is a floor that hangs in the frieze. A *tug* is the pull on the hair before an overreaction.

| Rule | Proved | Only tested |
|-|-|-|
| Every tile that leaves the head lands in the floor. | Color for color, the head and the floor's bands always add up to the original hair. Each snip adds one band in its cutter's name, made of just the tiles that it cut, in order. Each of those tiles falls as one clipping, bound for the spot that it will have in the frieze. | That a clipping gets to its spot without a jump, and that all have set, and the floor has stopped squeezing, before it slides away. |
| Each tile has a spot to itself, and keeps it. | A floor has one spot for each tile, and no two overlap by more than a millionth of a tile. Later snips change no band and move no spot, though the picture may squeeze them all together. | |
| Every tile of a finished floor is in view. | The place and size that are worked out for each tile put all of it inside the picture's floor, and inside its panel. Each of the wall's slots is inside the picture. | That tiles stay on the floor as it slides, and that they're painted in those places. For the longest zigzag and for one that gained rows, each tile's color is read back in its panel, on the wall and, unless a cutter is in front of it, on a phone's floor. |
| Hair never grows back mid-cut. | However time passes or the chin is touched during a visit, every lock stays as it was, or gets shorter from the tip. The painter is given just the tiles that are left, in their own colors. | That the remaining tiles don't jump at the cut, and that the page keeps a sitter until the visit is over. |
| Each snip answers an unevenness that you can see, and is level. | Hair is cut only as the blades close. They cut if one side's lowest tile hangs about half a tile or more below the other's, and never otherwise. The snip cuts the lower side level with the other's lowest point, takes at least one tile, and leaves the other side alone. The head keeps still until the blades have crossed it. | That the blades ever close. Working out where the tiles hang, and that they're painted there. Before each snip of one haircut in every style, the locks' ends, a fifth of the other tiles, the space below each side and the line are read back, where nothing covers them. |
| A nudge moves the chin by the same amount either way, and nothing takes it past the stop. | A nudge changes your push on the chin by a quarter of the way from the middle to the stop, or takes it to the stop if that's nearer. Your push never goes past the stop. | That a key, a button or a poke arrives as one nudge, that a drag reaches the stop, and that the head follows your push. The hair's weight, a tug or a sneeze tips the head too, so the chin that you see can go further than the stop. How a nudge wears off, that it breaks a truce, and the snips that follow. |
| Scrolling changes nothing, and a tap that slips is a tap. | No finger starts a drag while it has gone as far up or down as sideways. Once it counts as a scroll, no move of it drags. | The 10 pixels, that a finger ever taps or drags, that a scroll doesn't end in a tap, and that the face and the dials go by this rule. Fingers on each side of the 10 pixels and of the diagonal are tried in Chromium, and a dial is compared with a click on it. No pen has been tried. |
| An overreaction flares, and other strokes narrow with their cuts. | The snip after a tug is an overreaction, and no other is. With three tiles or more, its stroke ends at least two rows further out than the one before. It gains the three to six rows that it aims for, unless it runs out of tiles or reaches row 16. If it starts on one side, it crosses to the other only when it has the tiles to flare there, and then always does. Any other stroke ends past the middle by about the square root of its tiles, unless it runs out of them. | When tempers lead to a tug, and that the marks are saved. |
| No stroke lies flat. | A stroke has tiles in every row from its start to its end, and never more in one row than it has rows. | |
| The scissors stay in the picture. | | That scissors of a stated size keep within a fixed part of the room, under random meddling, and that this part is in view and uncovered at 40 window sizes, and at 50 during a replay, along with the floor. That size is read back from the painted handles and blades as they hover, aim, tug, cut, stand and bow, wherever they're clear of the sitter and the floor. |
| Words cover nothing, at any font size up to 24. | | At sizes 16, 18, 20 and 24, in about 50 windows each, every word and button is compared with the floor, the cutters' part of the room and all the others. That's in a visit, with the warning and in a replay, and at sizes 16 and 24 on a touch screen too. That the words grow is tested in four windows. |
| At baldness, the floor joins the frieze. | Nobody bows, and no floor is handed over, while there's a tile on the head. That floor has all the hair that the sitter came in with, and neither time nor a touch changes it after the last snip. Adding it keeps it as it is, and drops only the oldest panels beyond 48. No saved floor number or visit number, however large, can crash that or the choice of the next sitter. | That it's saved once, in the frame of the last snip, also when two tabs save one just after the other. That the wall and the frieze are repainted when another tab changes a panel. |
| A failed save loses no floor while its tab is open, and none passes for saved. | A tab keeps its newest 48 unsaved floors, and shows them after the saved ones. A save adds each of them once, in order. The floors already saved keep their numbers, and only the oldest beyond 48 come down. | Reading and writing the browser's storage, that floors stay unsaved if it refuses, and the tries that follow. The new panels' numbers, the captions and the warning. Two real tabs, and three tabs' bookkeeping under random steps, are compared with plain models. |
| A floor isn't hung until it has slid up. | Saving a floor neither hangs it in its own tab nor takes an old panel down there, unless storage somehow held more than 48. | That this holds when recordings are dropped for room, that it lasts while other tabs save, and that the floor slides to the slot where it stays. |
| Left alone, a replay lays the floor that hangs in the frieze. | Two finished haircuts with the same visit and the same timed moves have the same floor, tile for tile, however their time was split into frames. Each move before the last snip is recorded, unless it does nothing. The recording reads back as those moves, and a replay starts with them. | That a replay keeps those moves to its end, that the recording survives storage, and that the dials move. That a spoiled recording is refused, which rests on a 32-bit checksum. Recordings with the old nudge and the new are kept in tests, which fail if a later version would lay other floors from them. |
| Watching changes nothing. | A replay adds no floor to the frieze, and left alone it never becomes a retake. Time, nudges, drags and dials in a replay or a retake leave the waiting visit as it is, and so does their ending. A floor that's chosen during a retake, or after a visit's last snip, waits its turn. | That lifting a hand that was on the waiting visit's chin does no more than let go. That the page calls the next sitter only at a visit's end, and that what's stored is unchanged. The fade, the buttons and the tally. |
| A double click on "Watch again" does what one click does. | | That a second press by mouse or finger changes nothing that the page shows, with the button at every 25 pixels down the window. Presses on each side of the half second and the 30 pixels, and keys. |
| A retake keeps the strokes from before you took over. | Moving the chin or changing a dial before the last snip takes over, and no other move does. The hair and the strokes are as they were at that moment, and later snips change no stroke. The next snip is noted as the retake's first. At the scale that they end up sharing, every tile of both floors is in view. | That the rest of the recording is dropped, that a recorded drag lets go, the outline's painting, and "meddled". The original's number and the next sitter after a reload, which are compared with a plain model of three tabs. |
| A restart of the graphics changes nothing that you see afterwards. | | Chromium's graphics process is restarted in a haircut and in a pause, and each canvas is wiped alone. Every pixel is then compared with an undisturbed tab's. The second that's allowed is counted in frames, and no real graphics card has been tried. |
| The oldest recordings go first. | Dropping one takes the oldest, and changes nothing else in any panel. | That the dropping stops as soon as the frieze fits, against Chromium's real limit. A new recording that's too big to fit at all goes last, so it costs all the others. |
| Different settings leave different patterns. | | For the first six sitters, at every notch of the other dial: Rivalry 0, 5 and 10 each swing at least two rows wider than the last, and Curliness 10 leaves fewer strokes than 0, and starts wider. |
| Every sitter ends up bald. | | Every hairstyle, at nine settings, and under random meddling, even if it never stops or the chin is left held. A snip or a sneeze comes at least every six seconds. |
| The sitter's expression changes slowly. | | From snip to snip, in every style, it goes from trust through alarm to resignation, in step with the hair that's lost. It also follows the blades, winces at a tug, and stays in range under random meddling. One sitter's painted mouth is read back at three points of a haircut. |

Where the proofs stop:

- Those about the haircut begin once a touch counts as a nudge, a drag or a turn of a dial.
- They're about the values that the painter is given, and never about the canvas. That's checked by reading pixels in Chromium, and by eye.
- The proofs of overlap and fit cover floors of up to 100,000 columns and rows, and pictures from 100 to 100,000 units wide. It's only tested that a real floor has under 2,000 of either, and that a picture is at least 900 wide.
- The proof about the stop allows a chin whose place isn't a number. Only a drag across a face with no width could give it one.
- They say what may happen to the hair, and would all hold of a salon where time stood still. That it moves on is only tested.
- They cover calls that return. Indexes and sums that the compiler can't prove safe are checked at run time, as are the ranges of a saved frieze's furies and dials when it's read.

The tipping, the springing and the controls are tested too. Which noise comes when is tested, but nobody has listened to the sound.

## The code

It's all in site/src. rules/ has the judging, the cutting and the floor's layout. salon/ moves the head, the hair and the cutters, records and replays the haircuts, keeps track of the floors, and knows nothing of the browser. paint/ draws on the canvas. At the top, show.stet has the page's state and saves the frieze, sound.stet plays the noises, hand.stet tells taps, drags and scrolls apart, double_click.stet drops the second press after "Watch again", and the rest are views. The lemmas are in a proofs/ folder in rules/, salon/ and paint/. The scripts in test/ drive Chromium themselves, for what a page test has no step for.

The page uses Stet's look, icons, shortcuts and tooltips. It leaves extra/gestures, which takes every finger from the browser, and so can't tell a scroll from a drag. None of the other parts has a job here. The frieze is read through `storage.slot` but written with `Storage`, since a slot whose save has failed stops hearing other tabs.
