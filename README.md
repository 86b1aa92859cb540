# The Bored Stapler

A puzzle for the browser. Slide papers around a desk while a stapler bites on every third move,
joining whatever is in its jaws. Staple each report together in as few moves as you can, and keep
the lunch menu out of it.

Drag a sheet, or pick one and use the arrow keys. The list beside the desk picks a sheet that's
buried. There's undo, there are hints, and the **?** button lists the keys. The paper trail lists
your moves, "What went wrong?" names the ones that lost par and the desk, and "Warn me" tells you
when a desk is lost. "Hush" stops the stapler's chatter, and gives its bubble's room to the desk.
Fifteen desks make up the working week, and 485 more follow as overtime. Best scores are kept in the
browser, and the address names the desk, so it can be sent to a friend.

    stet run --watch                  # serves it at http://127.0.0.1:8080
    stet prove                        # proves the claims
    stet test                         # runs the tests, many of them in Chromium
    stet test --scripts               # also runs those in test/, which need Python 3
    stet release                      # writes the site to site/dist

On a touch screen of at least 360 by 640 pixels upright, or 667 by 375 sideways, the speech bubble,
the whole desk, the controls and the whole pile are in view together as the page opens. Those sizes
are of the room that the browser gives the page. A smaller screen may have to be scrolled, and the
bubble then stays in full view at the top. At those sizes and up, the bubble and the whole desk are
also in view while the trail is open. All of this holds with Hush on too, whenever the bubble is out.

Asking for a hint or "What went wrong?" scrolls the page just far enough to show the bubble and the
whole desk, with neither over the other, and so does the reply when it comes. If a sheet is held,
that waits until it's let go. Words that weren't asked for, such as a warning, never scroll the page,
so they may overlap a desk that has been scrolled under them. So may a reply, if the page is scrolled
after it has come.

It's written in Stet, whose pages are experimental. It has only been tried in Chromium.

## Rules

1. A move slides one sheet by one square, with all that's stapled to it. No other sheet moves.
2. Every third move ends in a bite, which joins exactly the sheets that cover the jaws, along with
   whatever they were already joined to.
3. Joined sheets never part, and keep their offsets.
4. The stacking order never changes.
5. A desk is spoiled as soon as sheets from different sets are joined. It's finished when each
   report is one bundle and nothing is spoiled. Either one ends the game.
6. Paper shoves a mug or an eraser, and any that stand in line in front of it.
7. A move is refused if it would put paper or a mug over the edge, or shove something onto paper or
   into the stapler. An eraser does go over the edge.

The brief left these open, so they were decided here.

- A refused move doesn't count toward the bite, and there's no way to pass.
- Undo takes back a whole move, with its bite. It's the only way that a staple comes out. It
  remembers the last 1,000 steps, and a restart is one of them.
- The lunch menu is a set, but not a report. Two menus needn't be joined, and it's harmless if they
  are.
- Par is the fewest moves possible, and earns three stars. One bite more earns two, and any other
  finish earns one. Hints and undo cost nothing.
- The Desks list has the week, and below it the overtime desks, in pages that end at each hundred.
  It opens at the page of the open desk, which is marked. Each desk shows the stars that its best
  score earns, and the week and overtime each have a total.
- A staple that went through one sheet is crumpled, even if that sheet was already part of a bundle.
  One that went through several is straight, even if they were already joined. Neither ever changes.
- A drag ends at a bite that joins sheets, since what's held may have changed shape.
- A drag only makes the moves that the finger or mouse made. If scrolling, turning, resizing or
  zooming shifts the desk under a held sheet, that drag ends, and the moves that it had made stay.
- Until a sheet is let go, the game never shifts or resizes the desk on the screen, however the page
  was scrolled. The bubble and the panel keep their heights meanwhile. So words that outgrow the
  bubble, as in large type, spill below it, and a panel that grows is cut short.
- A second finger that comes down on paper takes over from the first, which then holds nothing.
- A sound plays with its move, or never. It's dropped if the browser doesn't allow sound yet, as
  during the first touch of a page, or takes over 0.3 seconds to start its audio. Once the browser
  allows sound, each move has its own, which runs to its end unless the browser interrupts it.
- In a high-contrast theme, whatever is marked as present, open or picked has the theme's highlight
  colors, words and all. In Chromium's light and dark themes, that's a contrast of at least 4.5 to 1.
- A reload starts the open desk again, and so does leaving it for another and coming back.
- A hint gives up, and says so, after trying 50,000 positions.
- A number always names the same desk, since scores and addresses go by it. So if a change makes a
  desk differ from published_desks.txt, mend the change and not the file.

### Finding what went wrong

Three things must always hold.

- The stapler never blames the wrong move. What it says was lost could be had before that move, and
  can't be after it.
- "Go back" always lands on a desk that can be finished.
- An entry of the trail gives exactly the position that the player had, staples and all.

**The paper trail** lists the game's moves after "Start", with the sheets that each bite caught.

- Choosing an entry is like that many Undos or Redos. It's silent, and the picked sheet stays picked.
- Undone moves stay listed until a new move replaces them. Those that Undo no longer reaches drop
  off, and so does "Start".
- A restart begins an empty trail. Undoing it brings the old one back whole, with any undone moves.
  Redo then makes the restart again, unless one of those moves has been chosen since.
- A window that's 1,248 pixels wide always shows the trail, unless it's a short touch screen. In any
  other, the Trail button opens it in place of the controls and the pile, and on a phone the score.
- The arrow keys slide paper even while an entry has the focus, so Tab and Enter choose one.

**"What went wrong?"**, or Q, names the first move after which no finish makes par, and the first
after which there's no finish at all, of the moves up to the present position.

- Each of its searches gives up after trying 50,000 positions, as a hint does. It halves the moves
  that are in question each time, so it doesn't search from all of them. If a search that gave up,
  or a move that has dropped off, leaves an answer in doubt, it says that it can't tell.
- "Go back" leads to just before the move that lost the desk, or if the desk isn't lost, the one that
  lost par. Where that move isn't named, it leads to a position from which a finish was found: the
  earliest if the desk isn't lost, and otherwise the latest. If there's none, it restarts the desk.
- Any change of position or desk drops the question, the answer and its marks. Picking a sheet and a
  refused move don't. Of a hint and an answer, the bubble has the one that was asked for last.
  Once a refused move has put a hint's words away, the answer or the warning that they hid is back.

**"Warn me"** starts off, and is kept in the browser. While it's on, the stapler checks each position
that the game comes to, by a move or by Undo, Redo or the trail. It has a hint's limit, and only
speaks if it's sure that the desk can't be finished. A warning stands through any further moves.
A position that was warned of is remembered until another desk is opened, so going between two of
them keeps the warning without a break. Any other has to be checked first, unless it follows one.

None of these costs stars or changes a best score. Within two seconds, the FILED or SPOILED stamp
has moved off the paper, to the top edge of the desk. With reduced motion, it starts there.

### Hush

Two things must always hold.

- Turning Hush on or off changes nothing in the game: not the position, the picked sheet, the trail
  or a score.
- A drag makes the same moves with Hush on as with it off.

**"Hush"**, or B, starts off, and is kept in the browser. While it's on, greetings, small talk,
"Chomp" remarks and excuses are neither shown nor read out. It doesn't affect sounds.

- The bubble comes out for a hint, an answer, a warning and a filed desk, for just as long as they'd
  be in it with Hush off. So a refused move puts a hint's words away, though not its arrow, and
  leaves an answer or a warning as it is.
- It also comes out for a spoiled report. Hush's ticket didn't list that, but the brief says that one
  is always announced.
- While the bubble is away, the desk grows up into its room, as far as the width allows. The controls
  and the pile stay where they are as it comes and goes.
- From when a sheet is grabbed until the finger or button lifts, the desk keeps its place and size,
  even if a bite has ended the drag or Hush is switched. A bubble that has no room waits until then.
  Its words are read out at once, and the SPOILED or FILED stamp doesn't wait either.

## What's proved, and what's only tested

**Proved,** for every desk, unless the code panics, as it would on an overflow. The files named here
are in site/src/rules.

The desk (desk.stet, clutter.stet and play.stet):

- A desk starts with just the sheets, mugs and erasers that it was given, and with no sheet stapled.
  A layout is refused exactly when they don't fit.
- Rules 1 to 5 hold. Only a bite ends a game, and it only spoils one if two different sets are in
  the jaws.
- Rule 6 holds: a mug or an eraser moves exactly when paper or another of them comes onto its square.
  No two ever share a square.
- Rule 7 holds: while the game is on, the desk refuses those moves and no others, and gives a true
  reason.
- The sheets that are found at a square are exactly those that cover it, in the pile's order.
- A bite that catches paper adds one staple, in the jaws and on the top sheet there. It's straight if
  several sheets are in the jaws, and crumpled if there's one. No move alters an earlier staple.

The trail (trail.stet and history.stet):

- Each entry is exactly what its move made of the entry before, staples and all.
- A new move alters no earlier entry. Choosing an entry goes to it, and alters none.

Hints, warnings and "What went wrong?" (solver.stet, lost.stet and inquest.stet):

- A finish that the solver finds, from any position, can be played, and none is shorter. If it says
  that a desk can't be finished, it can't.
- A position that's remembered as lost can't be finished, and nor can any that the trail leads to
  from it. Remembering one forgets no other. That the page warns of just those, and remembers each
  one that it warns of, is only tested.
- If a move is blamed for losing par or the desk, that was within reach at every earlier entry of the
  trail, and has been out of reach ever since.
- Whatever is said to be kept is still within reach. Whatever is said to be lost isn't, even when no
  move is named.
- There's a "Go back" unless the answer is that nothing went wrong. It leads to a position that can
  be finished, or else restarts the desk.
- If a move is blamed for the desk, "Go back" leads to just before it. The same goes for a move
  that's blamed for par, if the answer also says that the desk isn't lost. Which position it chooses
  in any other case is only tested.

Scores (overtime.stet, level.stet, catalog.stet and record.stet):

- The par that's worked out for an overtime desk is the fewest moves that finish it.
- A finish in par earns three stars, one bite more earns two, and any longer one earns one.
- In the Desks list, a desk has the stars that its best score earns against its par in
  published_desks.txt, and none if it has no score.
- A finish keeps the better score for that desk, and changes no other desk's.

**Where the proofs stop.** These three things are only tested.

- That a search gets to an answer. A stapler that always gave up, or always said that it can't tell,
  would meet every claim above.
- The undo history, which each move passes through on its way to the desk. A move that it accepts is
  proved to give the right position. It isn't proved to accept every move that the desk would, or to
  pass on the desk's reason for a refusal. Nor is it proved where Undo and Redo lead, or when old
  moves drop off.
- The page. No proof says that it gives the rules the right values, or that it draws, says and saves
  what they return.

**Only tested,** and how:

- That the week's fifteen pars, which are written by hand, are the solver's. All 500 pars are also
  checked by a plain search that shares only the rules with it.
- That each desk has a finish, which "Go back" relies on when it restarts one. For an overtime desk,
  that's also checked whenever it's opened, and the page panics if none is found.
- That each number names the desk that it always has. All 500 layouts and pars are compared with
  site/src/rules/published_desks.txt.
- That the Desks list gives stars by the same par that each desk is played to, on all 500.
- All that the page shows and does. The announcement of a spoiled report, the drawing, the panel and
  the trail are compared with a model after every move, undo, redo, restart, choice of an entry and
  reload of fourteen drawn games. Dragging, hints, answers, warnings, the stamp, saving, the
  stapler's other remarks and which way is up have examples.
- That Undo, Redo and the trail go where extra/undo would, on generated games.
- That the question names the moves that a plain search of every position does, on generated games
  on a small desk, and that a hint finds a finish after "Go back". test/long_game.py asks after
  1,010 moves, and times moves while "Warn me" is searching.
- That the list has each overtime desk once, with its stars, and that the totals add up.
  test/list_speed.py checks that it opens within half a second, with all 500 desks finished.
- That nothing sticks out sideways on six screens from 320 to 1180 pixels wide, with a touch screen
  and without. On 36 screens, from 280 pixels high, the whole desk can be seen at once and leaves a
  finger room to scroll.
- That the whole game is in view, with 44 pixels each way for every button in it. That's tried on 106
  touch screens with six positions, and on the two smallest with every greeting and through six
  drawn games. The open trail is tried on the 106 too. On seven small screens, the bubble stays in
  view however the page is scrolled.
- All of Hush. Four drawn games, of keys and drags, are played on a hushed phone and an unhushed one.
  After each step they have the same position, picked sheet, trail and score, and say the same but
  for the chatter. On the 106 screens, a hushed game is in view with its bubble out or away. On those
  and five smaller ones, the desk takes the bubble's room, and the bubble moves no button. What's
  read out is judged by the page's live regions, and no screen reader was tried.
- That a drag ends when the desk shifts, and only then, for nine ways of scrolling, turning and
  resizing, by mouse and by finger. test/held_sheet.py adds zooming and a half turn. It also checks
  that the game doesn't shift a held desk, on ten scrolled screens, some with scroll bars or large type.
- That a hint or an answer is seen with the whole desk, on eight screens, and that nothing else
  scrolls the page for the bubble.
- That a warned position has its warning whenever the game is there, with no break. That's watched
  through two drawn games, and test/long_game.py keeps a warning through 1,010 moves.
- That marks can be read in high contrast. test/high_contrast.py measures their pixels in Chromium's
  two emulated themes. No real Windows theme was tried.
- Which sounds play, and that none is kept for a later move. test/sounds.py listens to the built page
  in Chromium, before and after its first touch, hushed, and with audio that's slow or interrupted.

No test judges how the sounds sound, or watches the animations.

## The code

The page is in site/src. rules/ has the rules, the desks, the trail, the solver and the inquest into
what went wrong, with no vars or views, and rules/proofs/ has the lemmas of the last two. game.stet
holds the game that's being played, and hints.stet, question.stet and warnings.stet search it.
speech.stet decides what the stapler says, and stage.stet whether the bubble or the desk has the room
for it, and when the page may move. picture/ draws the desk in SVG, and panel/ and dialogs/ are the
HTML around it. The scripts in test/ drive the built site, for what a page test can't check: sound,
real time, forced colors, zoom, scroll bars and the browser's font.

The page uses Stet's look, icons, dialog, tooltips and shortcuts. It leaves out these parts.

- extra/undo can't list its steps, which the trail has to. It's the model in the history's test.
- widgets/list_keys would take the arrow keys from the paper whenever an entry had been clicked.
- widgets/dialog's sheet is modal, and the bubble and the desk have to work while the trail is open.
- extra/gestures merges all fingers into one pan and zoom. Here one finger holds one sheet, and
  moves it by whole squares.
- extra/sortable lets people reorder a list, and the pile's order must never change.
- widgets/toasts go away by themselves. The news of a spoiled report has to stay until it's undone.
- extra/data_table's table has nothing to show here, since the list of desks is a gallery of links.
  Only its pagination is used.
