# Reviews

## 2027-01-08, of 04c238c

I drove the built page in Chromium by keys, mouse and emulated touch. No real phone or other browser was tried.

These were right:

- The ticket's cases 1 to 5, by the arrow keys, and a poke.
- Two random sessions of nudges, drags, dials, pauses, replays and retakes. All 24 floors, 12 of them retakes, replayed with the same snips after a reload, and watching changed nothing in storage.
- A tab on the version before the gentle nudge, beside one on this. All of their floors replay here, and the old tab's save kept the new recording.
- Storage that's blocked or full, a full frieze, reduced motion, a dial during a replay's bow, and P after the focused button is disabled or removed.
- A replay with the warning about unsaved floors, at ten window sizes from 360 to 3440 wide. The tally and the controls stay off the floor.

### Bug: on a phone, scrolling from the face meddles, and turns a replay into a retake

**Input.** On a touch screen of 390 by 844, put a finger on the face and swipe up to scroll the page, 11° off vertical: 12 moves, each 10 pixels up and 2 to the right. The browser takes it as a scroll, and the page moves about 120 pixels. Do it two seconds into:

1. Odette's first visit, at Curliness 3 and Rivalry 4.
2. A replay of floor 1, with 48 floors in the frieze.

**Right answer.** The page scrolls, and nothing else happens, as with a swipe that's exactly vertical. Odette lays her 32 snips, starting 40, 28, 20, without "meddled", and the replay stays a replay. README says that the chin is moved by a poke, a drag, a button or a key, and that a replay adds nothing to the frieze. The face is in the middle of a phone's first screen, and the frieze is a scroll away.

**What it did.**

1. Odette laid 28 snips, starting 48, 37, 23, and her caption says "meddled".
2. The tally changed to "Retaking floor 1", and "Back to the salon" went. The unwanted retake was saved as floor 49, and floor 1 came down for good.

The replay is taken over at 360 by 740 too, and by slower and faster swipes of 11° to 22°. At 6° it isn't.

### For the owner to decide

- **Should one recording that can't fit cost all the others?** Finish three floors untouched, leave 9,000 characters of storage free, and drag the chin for ten seconds of the fourth. All four lose "Watch again", with no warning. 3,109 characters are then free, and the three old recordings took only 120. That is "oldest first" to the letter, but giving them up gained nothing.
- **Should a tap that slips still be a poke?** At 360 or 390 wide, a finger that slips 5 pixels makes a drag, though Chromium still calls it a click. A poke at the left of Odette's chin at two seconds makes her first snip 50 tiles. With that slip to the left it's 32, so the chin went the other way.
- **Should the page say when it can't read the frieze?** With the stored text cut short by 20 characters, a reload shows an empty frieze and no warning. The next save sets the text aside, and the page has no way to get it back. I only saw this by editing storage.
- **Should every notch of Rivalry show in curly hair?** At Curliness 10, Odette has 17 snips and no overreaction at both Rivalry 0 and 1. Barnaby has 15 and none at 0, 1 and 2.
