# Reviews

## 2027-01-09, after "Put one magnet back"

No bug found.

I drove the built page in Chromium, with its own mouse, key and touch events.

- 26 drawn weeks, of all four kinds, with about 5,300 drags, arrow keys, Undos, reloads and tries at
  putting back, all among four neighboring sheets. After each, no magnet stood on a sheet and the
  night's limits held. Putting back gave the door that a separate model gave, depths included. Each
  comic matched its forecast, and "Redo last night" brought back the same door.
- 1,022 doors, whose forecasts (3,556 errands, two with a tie for the nearest paper) matched a
  separate model of the brief's reading rules.
- Escape during a drag, letting go outside the door, and double clicks on buttons that change the
  screen, at widths from 390 to 1920.
- Putting a sheet back in one tab while another tab drags it. Going back from Sunday dinner to
  Tuesday and putting a sheet back, which kept the record. A night of 3,000 steps, which stayed
  quick.
- Storage that's full or blocked, a save cut short, a huge position, and a save with nine nights.

### For the owner to decide

The first two are in README.md's rules, and differ from the ticket. The examples start from a new
game, in week 1.

1. **One Undo can take back two magnets.** Drag the dog's photo to (120, 620), "Throw this out" to
   (120, 480), the menu to (226, 318) and "Throw this out" to (340, 440). Put the photo back, which
   gives "1 left", and press Undo once. Both other sheets go home, and it says "3 left". The ticket
   says one step at a time. Nothing warns of it, and there's no redo.
2. **A moved sheet can't always go back.** After the first two of those drags, "Put it back" is
   grayed out for the photo. The advice says what to move first.
3. **A save that can't be read starts a new game without a word.** With the saved text cut short,
   the page opens at Monday, and its scrapbook is lost. The first move replaces the save. The old
   text is kept under `refrigerator-door.unread`, but nothing tells the player. I only got there by
   editing the save by hand.
4. **By keyboard, the button only reaches the sheet that moved last.** Drag "Call him" and then the
   dog's photo, focus "Call him", and Tab on to "Put it back". Passing over the photo chooses it, as
   the advice shows, so Enter puts back the photo. Backspace reaches either.
5. **Taps on a phone are delicate.** These were seen with emulated touch at 390 wide, so try a real
   phone. A tap that slips 4 pixels moves the sheet and spends a magnet. A tap right beside another
   sheet, such as (371, 700) on the calendar page, describes the right sheet while the finger is
   down, and its neighbor once it lifts.
