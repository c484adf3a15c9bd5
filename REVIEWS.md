# Reviews

## 2027-01-09, after "Put one magnet back"

No bug found.

I drove the built page in Chromium, with its own mouse, key and touch events.

- 26 drawn weeks, of all four kinds, with about 5,300 drags, arrow keys, Undos, reloads and tries at
  putting back, all among four neighboring sheets. After each, no magnet stood on a sheet and the
  night's limits held. Putting back gave the door that a separate model gave, depths included. Each
  comic matched its forecast, and "Redo last night" brought back the same door.
- 1,022 doors, whose forecasts (3,556 errands, two with a tie for the nearest paper) matched a
  separate model of the brief's reading rules.
- Escape during a drag, letting go outside the door, and double clicks on buttons that change the
  screen, at widths from 390 to 1920.
- Putting a sheet back in one tab while another tab drags it. Going back from Sunday dinner to
  Tuesday and putting a sheet back, which kept the record. A night of 3,000 steps, which stayed
  quick.
- Storage that's full or blocked, a save cut short, a huge position, and a save with nine nights.

### For the owner to decide

The first two are in README.md's rules, and differ from the ticket. The examples start from a new
game, in week 1.

1. **One Undo can take back two magnets.** Drag the dog's photo to (120, 620), "Throw this out" to
   (120, 480), the menu to (226, 318) and "Throw this out" to (340, 440). Put the photo back, which
   gives "1 left", and press Undo once. Both other sheets go home, and it says "3 left". The ticket
   says one step at a time. Nothing warns of it, and there's no redo.
2. **A moved sheet can't always go back.** After the first two of those drags, "Put it back" is
   grayed out for the photo. The advice says what to move first.
3. **A save that can't be read starts a new game without a word.** With the saved text cut short,
   the page opens at Monday, and its scrapbook is lost. The first move replaces the save. The old
   text is kept under `refrigerator-door.unread`, but nothing tells the player. I only got there by
   editing the save by hand.
4. **By keyboard, the button only reaches the sheet that moved last.** Drag "Call him" and then the
   dog's photo, focus "Call him", and Tab on to "Put it back". Passing over the photo chooses it, as
   the advice shows, so Enter puts back the photo. Backspace reaches either.
5. **Taps on a phone are delicate.** These were seen with emulated touch at 390 wide, so try a real
   phone. A tap that slips 4 pixels moves the sheet and spends a magnet. A tap right beside another
   sheet, such as (371, 700) on the calendar page, describes the right sheet while the finger is
   down, and its neighbor once it lifts.

## 2027-01-09, a second look

One small bug found. I drove the built page in Chromium, and kept to what the review above left out.

- Over 2,000 clicks and taps on sheets, each with a pixel of wobble, in windows from 390 to 1920
  wide, including scrolled pages and phones on their side.
- 84 nights played on four earlier builds, whose saves all opened here with the same door and
  errands. A tab of the one-week build, left open beside this one, didn't harm the other weeks.
- 144 weeks that were searched for a crowded door (up to 42 sheets) or a full dinner. Each Sunday
  drew at 320 wide, with a thread and a panel for each errand. On the most crowded, with the
  processor slowed six times, nothing that I timed took a second.
- That the bubbles and stars of all 114 scenes fit their panels at 320 wide.
- Dark mode, forced colors, two fingers, a long press, the wheel or the right button during a drag,
  the browser's Back, and playing in one tab while another asks whether to go back.

### Bug: in some windows, clicking a sheet moves it and spends a magnet

**Input.** Use a mouse, in a browser whose scrollbars take up room, with 1024 by 830 pixels for the
page. Start a new game. Press on Grandpa's photo at pixel (527, 284), move one pixel to the right,
and let go.

**The right answer.** That's a tap. The photo stays at (590, 308), it still says "3 left", and the
advice says who can read it. README.md and House rules both say to tap a sheet to learn that, and
the same click does just that at 1024 by 800 or 860.

**What it did.** The scrollbar went away and the door grew while the button was down. The photo
moved to (573, 296), it said "2 left", and the advice didn't describe the photo. The move was saved,
though Undo takes it back. The same click sends "Frame this" from (604, 660) to (586, 639).

**Where.** It took a window up to some 20 pixels too short for the page, and I saw it at widths from
900 to 1100, but not from 1200 up. There it hit 8 or 9 of Monday's 12 sheets. The page's height
varies by night, so other windows meet it later in the week. At 960 by 945, on the Friday of the
first play in `weeks_with_every_scene`, it hit 17 of 21. A click with no wobble was fine. This isn't
item 5 above, where the finger itself slips far enough to drag.

### For the owner to decide

1. **The sixth present is hidden when Grandpa doesn't come.** It's listed, but the "Meanwhile..."
   panel covers it in the picture. In week 2, these slides (magnet, x, y) hide "a picture of
   himself":

       Monday     (1, 365, 56)    (6, 446, 372)   (6, 304, 339)
       Tuesday    (17, 211, 466)  (16, 404, 147)  (3, 199, 357)
       Wednesday  (24, 439, 576)  (7, 497, 449)   (6, 193, 365)
       Thursday   (15, 320, 330)  (7, 436, 560)   (28, 439, 507)
       Friday     (31, 337, 514)  (28, 431, 496)  (13, 401, 218)
       Saturday   (6, 244, 464)   (26, 530, 512)  (19, 248, 329)
       Sunday     (13, 238, 176)  (7, 315, 558)   (0, 198, 141)

2. **With forced colors, the height chart has no bands.** That's how a high-contrast theme shows the
   page, and House rules speaks of each person's "colored band". The dotted lines across the door
   still show.
