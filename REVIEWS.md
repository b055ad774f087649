# Reviews

The bugs below have since been fixed, and README.md has the owner's answers to the questions.

## 2027-01-08, of 04c238c

I drove the built page in Chromium by keys, mouse and emulated touch. No real phone or other browser was tried.

These were right:

- The ticket's cases 1 to 5, by the arrow keys, and a poke.
- Two random sessions of nudges, drags, dials, pauses, replays and retakes. All 24 floors, 12 of them retakes, replayed with the same snips after a reload, and watching changed nothing in storage.
- A tab on the version before the gentle nudge, beside one on this. All of their floors replay here, and the old tab's save kept the new recording.
- Storage that's blocked or full, a full frieze, reduced motion, a dial during a replay's bow, and P after the focused button is disabled or removed.
- A replay with the warning about unsaved floors, at ten window sizes from 360 to 3440 wide. The tally and the controls stay off the floor.

### Bug: on a phone, scrolling from the face meddles, and turns a replay into a retake

**Input.** On a touch screen of 390 by 844, put a finger on the face and swipe up to scroll the page, 11° off vertical: 12 moves, each 10 pixels up and 2 to the right. The browser takes it as a scroll, and the page moves about 120 pixels. Do it two seconds into:

1. Odette's first visit, at Curliness 3 and Rivalry 4.
2. A replay of floor 1, with 48 floors in the frieze.

**Right answer.** The page scrolls, and nothing else happens, as with a swipe that's exactly vertical. Odette lays her 32 snips, starting 40, 28, 20, without "meddled", and the replay stays a replay. README says that the chin is moved by a poke, a drag, a button or a key, and that a replay adds nothing to the frieze. The face is in the middle of a phone's first screen, and the frieze is a scroll away.

**What it did.**

1. Odette laid 28 snips, starting 48, 37, 23, and her caption says "meddled".
2. The tally changed to "Retaking floor 1", and "Back to the salon" went. The unwanted retake was saved as floor 49, and floor 1 came down for good.

The replay is taken over at 360 by 740 too, and by slower and faster swipes of 11° to 22°. At 6° it isn't.

### For the owner to decide

- **Should one recording that can't fit cost all the others?** Finish three floors untouched, leave 9,000 characters of storage free, and drag the chin for ten seconds of the fourth. All four lose "Watch again", with no warning. 3,109 characters are then free, and the three old recordings took only 120. That is "oldest first" to the letter, but giving them up gained nothing.
- **Should a tap that slips still be a poke?** At 360 or 390 wide, a finger that slips 5 pixels makes a drag, though Chromium still calls it a click. A poke at the left of Odette's chin at two seconds makes her first snip 50 tiles. With that slip to the left it's 32, so the chin went the other way.
- **Should the page say when it can't read the frieze?** With the stored text cut short by 20 characters, a reload shows an empty frieze and no warning. The next save sets the text aside, and the page has no way to get it back. I only saw this by editing storage.
- **Should every notch of Rivalry show in curly hair?** At Curliness 10, Odette has 17 snips and no overreaction at both Rivalry 0 and 1. Barnaby has 15 and none at 0, 1 and 2.

## 2027-01-08, a second review, of 532073a

I looked where the review above didn't, in the built page in Chromium, by mouse, keys and emulated touch. No real phone or other browser was tried. The code hasn't changed since then, so its bug is still open.

These were right:

- The ticket's case 6. Four quick clicks or taps, on a button or on the chin, and a drag that starts on the "nudge" hint, all reach the stop.
- Arrow keys with Alt, Ctrl, Meta or Shift, which don't nudge, and a capital P, which pauses.
- Leaving the page and coming Back while another tab saves, with the browser's back/forward cache and without.
- Visits 7 to 48 at twelve settings each. All 504 end bald, with every tile in the floor and the right count of overreactions.
- A frieze of 48 floors that were dragged throughout, which is two million characters. It loads in 1.5 seconds, and its frames are no slower than with 48 untouched floors.

### Bug 1: a double click on "Watch again" starts a retake, which can cost the oldest floor

**Input.** Have floors 1 to 48 in the frieze, in a window of 1440 by 900. Scroll until floor 40's "Watch again" is 350 pixels from the top, and double-click it without moving the mouse.

**Right answer.** Floor 40 replays, as it does after one click, and the frieze stays as it is. README says that a replay adds nothing to the frieze, and that a retake takes moving the chin or turning a dial. The viewer aimed at neither.

**What it did.** The second click counted as a poke. The tally said "Retaking floor 40" at once, with no "Back to the salon". The retake was saved as floor 49, "meddled · retake of 40 from snip 1", and floor 1 came down for good.

It happens with 60, 150 or 300 ms between the clicks, and with that button anywhere from 250 to 450 pixels down. Elsewhere the second click turns a dial, with the same takeover: at 1920 by 1080 with the button 250 down, and by a double tap at 390 by 844 with it 400 to 420 down.

### Bug 2: once the browser's graphics restart, no tile is drawn in the salon until a reload

**Input.** With the canvas accelerated and four floors in the frieze, restart Chromium's GPU process during a haircut, as a driver reset would. I used DevTools' `Browser.crashGpuProcess`, with `--use-angle=swiftshader --ignore-gpu-blocklist --enable-gpu-rasterization`. The page keeps running, and the browser gives all its canvases back, with `contextrestored`.

**Right answer.** The picture comes back. SPEC.md has a head of enamel tiles, every one of which lands in the floor.

**What it did.** The room and the floor vanished, the hair turned to dark cords with no tiles, and the scissors and their words smeared over the picture. All four panels were empty. The room came back for the next sitter, but the tiles didn't: with 105 tiles cut, Anselm's floor was bare, and the wall's panels and the four old ones were still blank. Nothing saved is lost, and a reload mends it, at the cost of the haircut in progress.

### Bug 3: with a larger font in the browser, the controls cover the floor and words overlap

**Input.** Set Chromium's font size to 24 ("Very large"), and open the page in a window of 1366 by 657, as on a small laptop.

**Right answer.** README says that from 360 pixels wide upward, no words or buttons cover the floor.

**What it did.** The controls reach 96 pixels down over the floor, which is half its depth. The sitter's name is printed over the line under the title, and in a replay "Watching floor 4 again" is printed over the title. At size 20 ("Large") the controls reach 12 pixels over the floor. The zigzags that I looked at stopped short of them, and a window of 1920 by 950 is fine at both sizes.

### For the owner to decide

- **Should a scroll that starts on a dial turn it?** At 390 by 844, swipe straight up from near the right end of Curliness. The page scrolls, and Curliness goes from 3 to 8, so Odette lays 17 snips and not 32. In a replay with a full frieze, it started a retake that took floor 1 down. A plain slider does the same in Chromium, so I don't count it as a bug, but mending the scroll from the face would leave this one.
- **Is the gap between two tabs' saves still acceptable?** README says that a floor may be lost "within a few milliseconds". With a full frieze, one was lost in all 18 tries where the saves were up to 64 ms apart, and in none of the 20 where they were over 100 ms apart. Neither tab warns of it.
- **Should the arrows in the "‹ nudge ›" hint point the way that they push?** A click on its "‹" is a poke at the left, and moves the chin right: Odette's first snip takes 50 tiles. The "← Nudge" button moves it left, for 31.
