# The Refrigerator Door

This is a puzzle game for the browser, in which you are whatever makes the magnets creep. Grandpa
turns 80 on Sunday, nobody has noticed, and this family does whatever the fridge says. Each night
you slide a few magnets, so that a note such as "Call him" ends up beside a different paper. Each
morning's errands become a comic, and leave new clutter on the door. You have seven nights to meet
seven goals for his party. There are 114 scenes to find, and six ways for Sunday to end.

## Starting it

The game is written in Stet, whose pages are experimental, and has only been tried in Chromium. It
needs Node 22.15 or later. Run `stet run --watch` in this folder, and open the address it prints.

## Your first night

1. A new game opens at "Monday, 3 a.m.", with "3 left". The threads on the door, and the forecast
   beside it, show who will take which note to mean what. The first line is "Dad: Call him → the
   plumber's card".
2. Drag "Call him" straight down as far as it will go, which is beside Grandpa's photo. It now says
   "2 left", and the forecast has "Mom: Call him → Grandpa's photo".
3. Press **Let morning come**. The comic's second panel is "Mom calls Grandpa, who dictates a recipe
   for no reason at all."
4. When the comic is over, press **Lights out**. It's "Tuesday, 3 a.m.", and Nana's recipe is on the
   door. Now a grown-up has to make it.

## Playing

- **Drag** a sheet, which is a note or a paper. Escape calls off a drag. You can also Tab to a sheet
  and use the **arrow keys**, with **Shift** for the smallest steps.
- **Tap** a sheet, and the advice says who can read it. Press a **face** to see the door as that
  person does.
- **Undo** takes back your last step. **Put it back** returns the sheet that the advice is
  describing, and **Backspace** or **Delete** returns the one that has the focus.
- **This week's comics** lets you go back to any night, and the **Scrapbook** has the scenes you've
  found. **Other weeks** lists four weeks, each with its own twist, and your records in them.

## The rules

Each rule is marked as proved or as only tested. A proved rule holds in all four weeks, for every
door that the code can make and for any slides, even those of a damaged save. A *slide* is one move
of one magnet, and *dusk* is the start of a night. Places are in units from the top left corner of
the door, which is 680 wide and 780 high. The three rules that SPEC.md gives are in bold.

### Reading the door

Each person sees one band of the door. Dad's usually runs from 0 down to 260, Mom's from 170 to 440,
Josie's from 350 to 620 and Pip's from 530 to 780. Dad and Mom are the grown-ups.

These rules are proved:

- **Nobody acts on writing that is covered or outside their view.** The reader has to be home, and
  the words of both the note and the paper have to be wholly inside their band. Words are covered if
  another sheet overlaps any part of the box around them. A covered picture doesn't matter.
- **A note applies to the nearest visible paper that makes sense with its verb.** Distance is from
  middle to middle, and a tie goes to the paper in front.
- People come one at a time, tallest first. Each starts with the highest note that they can act on,
  or the one further back if two are level, and goes on until they have nothing left to do. Everyone
  has one turn, so nobody comes back for what a shorter person uncovers, and the morning ends.
- An errand takes down its note, and its paper if the verb says so, and the next is read from the
  door that this leaves. Nothing else changes, so a note that nobody can act on stays up.
- A day's errands are the forecast for the door that its night left.
- Clutter moves and removes nothing, and the next night begins with the door that it leaves. When
  the family looks for a place for a new sheet, they find one unless no spot on a grid of 12 units
  is bare. Then the door is full, and the sheet is dropped.

It's only tested that every sensible errand has a scene, which clutter arrives and where it goes,
and that no paper is up twice.

### Moving magnets

These rules are proved:

- **Every paper stays under exactly one magnet until someone removes it,** and so does every note.
  It's always the same magnet, and a sheet that's removed is gone. A magnet only grips bare door,
  but its sheet may hang over other sheets and their magnets. No sheet hangs off the door.
- A night adds and removes nothing. At most three magnets move, each to no more than 200 from its
  place at dusk, except that week 4 has its own limits. Moving a magnet again is free.
- A slide is only refused if it would pass those limits, hang off the door or stand its magnet on a
  sheet, and then nothing changes. Otherwise its sheet goes where it was sent, in front of the rest.
- The door that's previewed during a drag is the one that saving its slide gives.
- With Shift, a step sideways gets nearer to the column of any allowed spot on that side, and a step
  up or down that column gets nearer to the spot. Neither goes past it.

These are only tested:

- A press by finger or mouse that stays less than 10 pixels from where it began is a tap, however
  large the door is drawn, and never moves a sheet or spends a magnet. Once it has gone that far
  it's a drag, and can come back to make a smaller move.
- A drag moves its sheet only by what the pointer moved, as far as the rules allow, and at the scale
  that the door had when it became a drag. So scrolling or resizing the page moves no sheet.
- A drag or a key aims its magnet at the right spot, and moves no other sheet once it's saved with
  the night's other slides. A press holds, describes and focuses the same sheet.

### Taking moves back

These rules are proved:

- Undo drops the last slide, and only drops more if the rest couldn't all be played without it.
  Going back to a night brings back its slides, and keeps the earlier nights'.
- A sheet that's put back returns to its place at dusk, at its old depth among those that haven't
  moved. Its slides are gone, and its magnet can be spent again. Every other sheet keeps its place
  and its order, and any that counted as moved still does.
- Putting back is only refused if the sheet hasn't moved tonight, or if another magnet stands where
  it hung, since it would then be under two. Then nothing changes. A sheet that only hangs over the
  place doesn't matter.

These are only tested:

- Undo, going back and a reload each give back exactly the door that was there, depths included.
- Several moves in a row of one magnet are one step for Undo. If they end exactly where they began,
  they're cancelled, and the sheet doesn't come to the front.
- Putting back isn't a step for Undo, and doesn't work during a drag. If a magnet is in the way, the
  button is grayed out and the advice names its sheet.
- Undo passes over a step that stood a magnet where a sheet has since been put back, so that magnet
  goes to where it was before. If a third magnet is now standing there, the same press takes back
  its step too, and dragging the sheet there by hand doesn't cancel its moves.

### The goals and Sunday dinner

It's proved that a goal is met exactly when one of its errands has been run that week, and that just
the first such errand gets its star.

| Goal | What earns it |
|-|-|
| A grown-up remembers | A grown-up calls about or remembers the calendar page or the poster, or frames the poster. |
| Grandpa is asked over | Anyone asks his photo to dinner. |
| The cake he misses | A grown-up makes Nana's recipe. |
| A present he'd use | A grown-up buys the binoculars, or anyone makes them. |
| An old friend | Anyone calls the band, or asks it to dinner. |
| The lights stay on | A grown-up pays the electric bill or the final notice. |
| The floor stays dry | A grown-up calls about the plumber's card, or anyone asks him to dinner. |

These rules are proved too:

- The plumber is a guest exactly when someone has asked him to dinner, so calling or paying him
  isn't enough.
- In a row of up to seven dishes or presents, each has a place within the width of the picture,
  clear of the next. When Grandpa doesn't come, the places are left of the "Meanwhile..." panel.

These are only tested:

- Whoever else is asked is a guest too, except that Mr. Dragon only comes for a child. Guests are
  listed and seated in the order that they were first asked.
- No week brings a longer row, and every dish and present is drawn in its place. A row of five or
  more moves left to make room for the panel.
- A dinner gets the right score and ending. Every scene and ending can be reached in week 1 by drags
  that a player could make.

### The four weeks

Each week has its own first door and arrivals. It's proved that each twist applies on just these
days, and that neither Mom's nor Pip's changes anyone else's view.

1. **An ordinary week** has no twist.
2. **Mom's away** on the mornings of Tuesday to Friday, and reads nothing then.
3. **The step stool** has Pip seeing only from 90 to 340, so he comes after Dad and before Mom.
4. **Fresh wax** lets only two magnets move each night, but each goes up to 300.

These rules are proved too:

- Saving a change to one week leaves the others' slides and records as they were, and choosing a
  week changes none of them.
- Each week's record has its best score and its endings. A play counts once it reaches Sunday dinner
  and not before, even in a save from before there were records. Nothing lowers a best score or
  takes an ending away.
- The scrapbook loses nothing through any move, going back, starting again or choosing a week.

These are only tested:

- Each week can be won by drags, and ends in "Nobody remembered" if nothing is moved.
- All four are open from the start, and a new player begins in week 1. Choosing one brings it back
  as a reload would, with tonight's moves and Undo.
- Every new scene goes into the one scrapbook. A record has nothing more than its dinners gave, and
  lists its endings in the order that they were first reached.
- On the mornings that Mom's away and the nights that lead to them, her face is marked "away" and
  can't be pressed, and her band isn't drawn. If you were looking through her eyes, that ends.
- On his stool Pip is still a child, and puts up his clutter at that height unless no spot there is
  bare.

### Saves

The game is saved in the browser, and its tabs share it, including the chosen week. Saves carry no
version and name magnets by number, so a week's first door and arrivals must never change.

These rules are proved:

- A new slide is added to the night's slides, unless its magnet ends up there without it, and no
  other magnet's slide is dropped.
- A night's slides are all played if they keep to its limits and end with every magnet on bare door.

These are only tested:

- The page only saves slides that can all be played. In other saves, a slide that breaks the rules
  is skipped. One that only stood on a sheet counts again once later slides leave every magnet on
  bare door, unless a slide before then broke another rule.
- Saved weeks still have the doors, errands, goals, endings and scrapbook that they always had. A
  save from when there was one week opens as week 1.
- A press only changes the game that its tab is showing. If the tab was asleep while another played
  on, its first press just brings it up to date.
- A save that can't be read is reported at the top of the window before anything replaces it, and
  the game is a new one. A tab that was already open keeps its game, and says that instead. No other
  save is reported.
- That notice stays, even through a reload, until the player changes the game or presses Dismiss.
  Either saves the game that's showing, and keeps the old text under `refrigerator-door.unread`. If
  the browser has no room for that, the old text stays, and is reported again after a reload.

### What the page shows

It's proved that the boxes which threads are kept out of take in all the writing that no sheet
covers, even if the rest of those words are covered. The rest is only tested:

- Sheets are drawn where the rules have them, from back to front, with their lettering and pictures
  inside the boxes that the rules use. The comic shows what the forecast said.
- A thread joins its two sheets, has its reader's face at its note, and hides no letter, though a
  shadow may fall on one. Its line takes the clearest of six curves and passes behind any words
  still in its way, and most of it shows. A face or a small ring moves aside. In the morning, the
  first thread waits half a second for the sheets to pop into view.
- What the advice and the forecast say of a sheet fits the door and the morning. In weeks 2 and 3
  they say when it's at a height that nobody sees, unless it's covered too, when they only say that.
- The page names the week and its twist. Its hints, house rules, magnets left, dotted circle and
  height chart are that week's, and Pip's face and band are clear of the others.
- A high-contrast theme keeps each band's place and color and a pressed face's name, and takes no
  other patch of color off any screen. The page fits a phone.

How the drawings look was only checked by eye.

### Where the proofs stop

The proofs are about what the game works out. What the page then draws, what each press does, and
writing the game to the browser and reading it back are only tested.

They take as given the sizes of the sheets and of their words, each person's usual band, and the
tables of which verbs make sense with which papers and which take their paper down. They say nothing
about a call that panics, or, apart from the morning, one that never ends. They would still hold if
the family never tried to put anything up, or if an errand had the wrong joke, or brought the wrong
dish, present or guest, as long as the goals and the plumber's place at dinner were right.

Three things are checked as the page runs, and panic if they're false: that a first door's magnets
all grip, that the script has a scene for each errand, and that there's room for a face or a ring.

## The code

    stet prove          # proves the claims
    stet test --scripts # runs the tests, some of them in Chromium
    stet release        # writes the site to site/dist

A save has only each week's slides and record, the chosen week and the scrapbook. The rest is worked
out by playing those slides again. In site/src:

- rules/ has the door, the night and the morning, with their claims. Its outcome.stet,
  putting_back.stet and pin_lists.stet have only what the proofs need.
- story/ has the script and the weeks. twist.stet has each week's rules, and plans.stet its door and
  arrivals.
- art/ has the drawings, and views/ has the screens.
- save.stet, game.stet, hand.stet, eyes.stet and playback.stet hold the state, and gesture.stet
  tells a tap from a drag.

Tests sit beside what they check, and share the helpers in each helpers.tests. The spec functions
and the tests' models repeat the code on purpose, so keep them apart from it. The plays in
story/tours.tests reach every scene and ending and win every week, and slow/find_weeks.stet searches
for such plays. The scripts in test/ check what a page test can't: the pixels of threads, forced
colors, a scrollbar that goes away, a late second click and the right button.

The page uses Stet's look, icons, dialog and tabs. It leaves out these parts:

- extra/sortable puts rows in order, and magnets go anywhere on a plane.
- extra/undo keeps copies in memory. The saved list of slides is already a history, and lasts
  through a reload.
- extra/zoomable pans by dragging, which is how magnets move.
- extra/gestures has its own limit for a tap, and measures from the door's corner, which can move.
- widgets/toasts has no way for the page to take one down, as a move does the notice of an unread
  save.
- widgets/tooltips would cover nearby sheets during a drag, so the advice sits beside the door.
- widgets/shortcuts is for commands across a page, and the keys here belong to one magnet.
