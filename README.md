# The Refrigerator Door

You are whatever makes the magnets creep. Grandpa turns 80 on Sunday, nobody has noticed, and this
family does whatever the fridge says. Each night you slide a few magnets, so that "Call him"
or "Throw this out" ends up beside a different paper. Each morning's errands become a comic, and
leave new clutter on the door. There are 114 scenes to find, and six ways for Sunday to end.

- **Drag** a sheet, or Tab to it and use the **arrow keys**, with **Shift** for the smallest steps.
  Escape calls off a drag.
- **Put it back** returns the sheet that the advice is describing to where the night found it.
  **Backspace** or **Delete** does the same for the sheet that has the focus.
- The **threads** show who will take which note to mean what. Tap a sheet to learn who can read it,
  or press a face to see the door as that person does.
- **Let morning come** when you're ready. You can go back to any night from the week's comics.
- **Other weeks** lists four weeks to play, each with its own twist, and your records in them.
- The game and its scrapbook are saved in the browser.

It's written in Stet, whose pages are experimental. It has only been tried in Chromium.

    stet run --watch    # serves the page, and needs Node 22.15 or later
    stet prove          # proves the claims
    stet test --scripts # runs the tests, some of them in Chromium
    stet release        # writes the site to site/dist

## The rules that it keeps

The brief gives three rules. Under each is what this page takes it to mean.

1. **A note applies to the nearest visible paper that makes sense with its verb.** Distance is from
   middle to middle, and a tie goes to the paper in front. People come one at a time, tallest first,
   and start with the highest note that they can act on. Of two equally high notes, the one further
   back goes first. A note comes down once it's been acted on, so only one person acts on it. A note
   that nobody can act on stays up. Everyone has one turn a morning, so nobody comes back for a
   note or a paper that a shorter person uncovers.
2. **Nobody acts on writing that is covered or outside their view.** The words of both the note and
   the paper have to be wholly inside the reader's band of the door. They count as covered if
   another sheet overlaps any part of the box around them. A covered picture doesn't matter.
3. **Every paper stays under exactly one magnet until someone removes it.** A magnet carries its
   sheet with it, and only grips bare door, so it never stands on a second sheet. A sheet may hang
   over other sheets and their magnets.

The page adds some of its own.

- **A night.** At most three magnets move, each by no more than 200 units on a door that's 680 wide
  and 780 high. Week 4 has other limits. Moving a magnet again is free. Several moves in a row of
  one magnet are one step for Undo, and if they end exactly where they began they're cancelled, so
  its sheet doesn't come to the front.
- **Taps and drags.** By finger or by mouse, however large the door is drawn, a press that stays
  less than 10 pixels from where it began is a tap, and never moves a sheet or spends a magnet. Once
  it has gone that far it's a drag, and can come back to make a smaller move. A drag moves its sheet
  only by what the pointer moved, as far as the rules allow, and at the scale that the door had when
  it became a drag. So scrolling or resizing the page under the pointer moves no sheet.
- **Putting back.** A sheet that has moved tonight returns to its place at dusk, at its old depth
  among those that haven't moved, and its magnet can be spent again. Every other sheet stays where
  it is. It isn't a step for Undo, and that magnet's steps are gone. It doesn't work during a drag.
  The brief's third rule comes first, in two ways:
  - A sheet can't go back while another magnet stands where it hung, since it would then be under
    two. The button is grayed out, and the advice names what's in the way. Another sheet that only
    hangs over the place doesn't matter.
  - Undo passes over a step that stood a magnet where a sheet has since been put back, so that
    magnet goes to where it was before. If a third magnet is now standing there, the same press
    takes back its step too, and dragging the sheet there by hand doesn't cancel its moves.
- **Guests** are listed and seated in the order that they were first asked. The plumber is one if
  anyone asks him to dinner, but not for being called or paid. Mr. Dragon only comes for a child.
- **Dishes and presents** are all in the picture of Sunday dinner. When Grandpa doesn't come, a row
  of five or more moves left, to keep clear of the "Meanwhile..." panel.
- **Clutter** is dropped if the door is full, which is when no spot on a grid of 12 units is bare.
- **Threads** never hide words that no sheet covers, even if the rest of that writing is covered.
  A line takes the clearest of six curves, and passes behind any words that are still in its way. A
  face or a small ring moves aside. In the morning, the first thread waits half a second for the
  sheets to pop into view. Shadows may fall on words.
- **Saves** carry no version. They name magnets by number, so each week's first door and its
  arrivals are fixed, and must not change. A save from when there was one week opens as week 1.
  A saved slide that breaks the rules is skipped. One that only stood on a sheet counts again once
  later slides leave every magnet on bare door, unless a slide before then broke another rule.
- **A save that can't be read** is reported at the top of the window, and the game is a new one. A
  tab that was already open keeps its game, and says that instead. The notice stays, even through a
  reload, until the player changes the game or dismisses it. Either saves the game that's showing,
  and keeps the old text under `refrigerator-door.unread`. If the browser has no room for that, the
  old text stays where it was, and is reported again after a reload.
- **A press** only changes the game that its tab is showing. If the tab was asleep while another
  played on, its first press just brings it up to date.

These errands earn the goals, and no others do. The grown-ups are Dad and Mom.

- **A grown-up remembers:** a grown-up calls about or remembers the calendar page, or calls about,
  remembers or frames the poster.
- **Grandpa is asked over:** anyone asks his photo to dinner.
- **The cake:** a grown-up makes Nana's recipe.
- **A present:** a grown-up buys the binoculars, or anyone makes them.
- **An old friend:** anyone calls the band, or asks it to dinner.
- **The lights:** a grown-up pays the electric bill or the final notice.
- **The floor:** a grown-up calls about the plumber's card, or anyone asks him to dinner.

### The four weeks

Each has its own first door and arrivals. Each can be won, and ends in "Nobody remembered" if
nothing is moved. The brief's rules hold in all of them, for whoever is home and what they can then
see.

1. **An ordinary week.** Counting down from the top of the door, Dad sees from 0 to 260, Mom from
   170 to 440, Josie from 350 to 620 and Pip from 530 to 780.
2. **Mom's away** on the mornings of Tuesday to Friday, and reads nothing. On those mornings and the
   nights that lead to them, her face is marked "away" and can't be pressed, and her band isn't
   drawn. If you were looking through her eyes, that ends. Nobody else's view changes.
3. **The step stool.** Pip sees from 90 to 340 and nothing lower, so he comes after Dad and before
   Mom. He puts up his clutter at that height, unless no spot there is bare. He's still a child.
4. **Fresh wax.** Only two magnets move each night, but each goes up to 300 units.

- **Out of view.** In weeks 2 and 3 there are heights that nobody sees, and the advice and the
  forecast say so of a sheet that's there. If it's also covered, they speak only of the covering.
- **Choosing.** All four weeks are open from the start, and a new player begins in week 1. Choosing
  one brings it back as a reload would, with tonight's moves and Undo. The choice is saved, and tabs
  share it. Nothing done in one week changes another's doors, moves or records, but they all add to
  one scrapbook.
- **Records.** Each week keeps its best score, and its endings in the order that they were first
  reached. A play counts once its Sunday dinner has been shown, even in a save from before there
  were records. Nothing lowers a best score or takes an ending away.
- **The page's words** are true of the week that's showing, which it names along with its twist.

## What's proved

A slide is one move of one magnet, and dusk is the start of a night. These rules hold in all four
weeks, for every door that the code can make, and for any slides, even those of a damaged save.

The proofs are about what the game works out. What the page then draws, what each press does, and
writing the game to the browser and reading it back are only tested.

- **An errand.** Its reader is home. Its note and paper are both uncovered and in their view, and
  the paper makes sense with the verb. No other such paper is nearer, or as near and further to the
  front. No note that the reader could act on is higher, or as high and further back.
- **A morning.** Each errand is read from the door just as the one before left it. It takes down its
  note, and its paper if the verb says so, and nothing else is moved, reordered or added. People
  come in the order of their bands from the top, each goes on until they have nothing left to do,
  and the morning ends.
- **The door.** Each sheet is pressed by its own magnet and no other, and lies within the door.
- **A night.** It adds and removes nothing, leaves each sheet with the magnet that it had, and keeps
  to the limits on how many magnets move and how far.
- **One slide.** It's only refused if it would move a fourth magnet (on wax, a third), end more than
  200 from its place at dusk (on wax, 300), hang off the door or put its magnet on a sheet. Then
  nothing changes. Otherwise its sheet goes where it was sent, in front of the rest. That a drag or
  a key has just this effect, once it's saved with the night's other slides, is only tested.
- **The twists.** Each day of a week is played by that week's rules. Mom is away from Tuesday to
  Friday of week 2 and at no other time, and runs no errand then. Pip is on his stool in just week
  3, and there acts only on words from 90 to 340. Neither changes anyone else's view. The door is
  waxed in just week 4.
- **Shift and the arrow keys.** For any allowed spot, a step sideways gets nearer to its column, and
  a step up or down that column gets nearer to the spot. Neither goes past it. Where a drag or an
  arrow key without Shift aims a magnet is only tested.
- **The week.** Each night begins with the door that the day before left. A sheet stays under the
  same magnet until an errand removes it, and is then gone. Clutter moves and removes nothing. When
  the family looks for a place for a new sheet, they find one unless the door is full.
- **The goals.** Each is met exactly when one of the errands listed above has been run that week.
  An errand gets a goal's star exactly when it's the first to earn that goal.
- **The plumber** is on Sunday's list of guests exactly when someone has asked him to dinner.
- **Room at dinner.** In a row of up to seven dishes or presents, each has a place within the width
  of the picture, clear of the next and left of the "Meanwhile..." panel. That no week brings more,
  and that the drawings and the panel keep to their places, are only tested.
- **The forecast.** A day's errands are the forecast for the door that its night left. The door
  that's previewed during a drag is the one that saving its slide gives.
- **Room for the words.** The boxes that threads are kept out of take in all the writing that no
  sheet covers.
- **The saved slides.** A new slide is saved, unless its magnet ends up there without it, and no
  other magnet's slide is dropped. A night's slides are all played if they keep to its limits and
  end with every magnet on bare door.
- **Undo and going back.** Undo drops the last slide. It only drops more if the rest couldn't all be
  played without it. Going back to a night brings back that night's slides, and keeps the earlier
  nights'.
- **Putting back.** The sheet returns to where it was at dusk, at its old depth among those that
  haven't moved. Its slides are gone, and its magnet is given back. Every other sheet stays where it
  is, in the same order, and any that counted as moved still does. It's only refused if the sheet
  hasn't moved tonight, or another moved magnet is in its place, and then nothing changes. Which of
  the other magnets' earlier steps are left for Undo is only tested.
- **The scrapbook** loses nothing through a slide, Undo, putting back, going back, starting again or
  choosing a week. That each new scene goes into it is only tested.
- **The weeks are kept apart.** Saving a change to one week leaves the others' slides and records as
  they were, and choosing a week changes none of them.
- **Records.** A play counts in its week's record once it reaches Sunday dinner, and not before.
  Nothing that's played later lowers the best score or drops an ending. That a dinner gets the right
  score and ending, and that the record has nothing more than its dinners gave, are only tested.

### Where the proofs stop

They take as given the sizes of the sheets and of their words, each person's usual band, and the
tables of which verbs make sense with which papers and which take their paper down. They say nothing
about a call that panics, or, apart from the morning, one that never ends. They would still hold if
the family never tried to put anything up, or if an errand had the wrong joke, or brought the wrong
dish, present or guest, as long as the goals and the plumber's place at dinner were right.

Three things are checked as the page runs, and panic if they're false: that a first door's magnets
all grip, that the script has a scene for each errand, and that there's room for a face or a ring.

## What's only tested

- That Undo, going back to a night and a reload each give back exactly the door that was there,
  including which sheet is in front, and that the forecast on the page is what the comic then shows.
  Drawn games check these against a model that keeps a copy of each door, and on the page itself.
- That once a sheet has been put back, a drag still moves no other sheet, and Undo takes back the
  other magnets' steps as the rules above say. Drawn games on a crowded door check these. Page tests
  check the button, its keys, its advice, and a reload and a morning after it.
- That a tap moves nothing and a drag follows the pointer. Drawn presses check these by mouse and by
  finger, in five windows, while the page is resized or scrolled. test/scrollbars.mjs checks them in
  a window whose scrollbar goes away during the press.
- That the page draws the sheets where the rules have them, from back to front. Chromium measures
  every sheet, to check that its lettering is inside the box that the rules give it, and its paper
  and picture inside its outline.
- That no thread changes a pixel of any letter, at night, during a drag or in the morning, which
  test/threads.mjs checks on drawn doors. Page tests check that each thread still joins its two
  sheets, that most of its line shows, and that its face is at its note.
- That each of the 114 scenes and six endings can be reached in week 1 by drags that a player could
  make. Each of the four weeks can be won that way, and forgets the birthday if nothing is moved.
- That the page only saves slides which can all be played, and that the weeks which reach every
  scene and ending still have the doors, errands, goals, endings and scrapbook that they always had.
  So do an idle and a perfect play of each later week, and a save from when there was one week opens
  as week 1.
- That whoever is asked to dinner is a guest, in order, and has a seat. The exception is Mr. Dragon,
  whom only a child can find.
- That every sensible errand has a scene, which clutter arrives and where it goes (including Pip's,
  from his stool), that no paper is up twice, and what leads to each ending.
- That what the page says of a sheet fits the door and the morning, that a press holds, describes
  and focuses the same sheet, and that no control changes a game that its tab isn't showing.
- That a save which can't be read is reported before anything replaces it, and its text is kept,
  whether a tab loads it, hears of it or wakes to it. No other save is reported.
- That the hints, the advice, the house rules, the magnets left, the dotted circle and the height
  chart are those of the week that's showing, and that Pip's face and band are clear of the others.
- That a high-contrast theme keeps each band's place and color and a pressed face's name, and takes
  no other patch of color off any screen, which test/forced_colors.mjs checks.
- The rest of the page: dragging, touch, keys, the comic, Sunday dinner, the scrapbook, the list of
  weeks, saving, two tabs at once, and fitting a phone.

How the drawings look was only checked by eye.

## The code

In site/src, rules/ has the door and its claims, story/ has the script and the week, art/ has the
drawings, and views/ has the screens. game.stet, hand.stet and playback.stet hold the state, and
gesture.stet tells a tap from a drag. A save is each week's slides and record, the chosen week and
the scrapbook. The rest is worked out by playing those slides again. story/twist.stet has each
week's rules, and story/plans.stet its door and arrivals. The plays in story/tours.tests reach every
scene and ending and win every week, and slow/find_weeks.stet searches for such plays.
rules/outcome.stet has the proof about putting back.

The page uses Stet's look, icons, dialog and tabs. It leaves out these parts:

- extra/sortable puts rows in order, and magnets go anywhere on a plane.
- extra/undo keeps copies in memory. The saved list of slides is already a history, and lasts
  through a reload.
- extra/zoomable pans by dragging, which is how magnets move.
- extra/gestures has its own limit for a tap, and measures from the door's corner, which can move.
- widgets/toasts has no way for the page to take one down, as a move does the notice of an unread
  save.
- widgets/tooltips would cover nearby sheets during a drag, so the advice sits beside the door.
- widgets/shortcuts is for commands across a page, and the keys here belong to one magnet.
