# The Refrigerator Door

You are whatever makes the magnets creep. Grandpa turns 80 on Sunday, nobody has noticed, and this
family does whatever the fridge says. Each night you slide up to three magnets, so that "Call him"
or "Throw this out" ends up beside a different paper. Each morning's errands become a comic, and
leave new clutter on the door. There are 114 scenes to find, and six ways for Sunday to end.

- **Drag** a sheet, or Tab to it and use the **arrow keys**. Escape calls off a drag.
- The **threads** show who will take which note to mean what. Tap a sheet to learn who can read it,
  or press a face to see the door as that person does.
- **Let morning come** when you're ready. You can go back to any night from the week's comics.
- The game and its scrapbook are saved in the browser.

It's written in Stet, whose pages are experimental. It has only been tried in Chromium.

    stet run --watch    # serves the page, and needs Node 22.15 or later
    stet prove          # proves the claims
    stet test           # runs the tests, some of them in Chromium
    stet release        # writes the site to site/dist

## The rules that it keeps

The brief gives three rules. Under each is what this page takes it to mean.

1. **A note applies to the nearest visible paper that makes sense with its verb.** Distance is from
   middle to middle, and a tie goes to the paper in front. People come one at a time, tallest first,
   and start with the highest note that they can act on. Of two equally high notes, the one further
   back goes first. A note comes down once it's been acted on, so only one person acts on it. A note
   that nobody can act on stays up.
2. **Nobody acts on writing that is covered or outside their view.** The words of both the note and
   the paper have to be wholly inside the reader's band of the door. They count as covered if
   another sheet overlaps any part of the box around them. A covered picture doesn't matter.
3. **Every paper stays under exactly one magnet until someone removes it.** A magnet carries its
   sheet with it, and only grips bare door, so it never stands on a second sheet. A sheet may hang
   over other sheets and their magnets.

The page adds one of its own: at most three magnets move in a night, each by no more than 200 units
on a door that's 680 wide. If the door ever has no bare spot left, new clutter isn't put up.

## What's proved

These hold for every door that the code can make.

- An errand's note and paper are both uncovered and in its reader's view, the paper makes sense with
  the verb, and no other such paper is nearer. A person finds no errand only if there's none to find.
- Each sheet is pressed by its own magnet and no other, and lies within the door.
- A night adds and removes nothing, leaves each sheet with the magnet that it had, and keeps to the
  limits on how many magnets move and how far.
- After a morning's errands, each sheet is just where it was, unless an errand removed it.

The proofs take as given the sizes of the sheets, where their words and middles are, how distance is
worked out, each person's band, and the table of which verbs make sense with which papers. They
treat sheets as upright, though they're drawn with a tilt of about a degree. They say nothing about
a call that panics or never ends.

## What's only tested

- The order of people and of notes, and that each person finds the door as the last one left it.
- That every sensible errand has a scene, where new clutter goes, and what leads to each ending. An
  idle week forgets the birthday, and a perfect week is possible.
- The page itself: dragging, touch, keys, Undo, the forecast, the comic, Sunday dinner, the
  scrapbook, saving, two tabs at once, and fitting a phone.

How the drawings look, and that the lettering fills the box that the rules give it, were only
checked by eye.

## The code

In site/src, rules/ has the door and its claims, story/ has the script and the week, art/ has the
drawings, and views/ has the screens. game.stet, hand.stet and playback.stet hold the state. A save
is the slides of each night and the scrapbook. The rest is worked out by playing those slides again,
so a change to the schedule also changes a week that's in progress.

The page uses Stet's look, icons, dialog and tabs. It leaves out these parts:

- extra/sortable puts rows in order, and magnets go anywhere on a plane.
- extra/undo keeps copies in memory. The saved list of slides is already a history, and lasts
  through a reload.
- extra/zoomable pans by dragging, which is how magnets move.
- widgets/tooltips would cover nearby sheets during a drag, so the advice sits beside the door.
- widgets/shortcuts is for commands across a page, and the arrow keys here belong to one magnet.
