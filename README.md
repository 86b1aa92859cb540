# The Bored Stapler

The Bored Stapler is a puzzle for the browser. You slide papers around a desk while a stapler bites
on every third move, joining whatever is in its jaws. Staple each report together in as few moves as
you can, and keep the lunch menu out of it. Fifteen desks make up the working week, and 485 more
follow as overtime.

## Starting and playing

The page is written in Stet, whose pages are experimental, and it has only been tried in Chromium.
To serve it, run this in the project's folder.

    stet run --watch

Open <http://127.0.0.1:8080/?desk=1>. The red square is the stapler's jaws. Budget 2 already lies in
them, and Budget 1 is picked, in the top left corner.

1. Press the Right arrow key twice. The count in the jaws goes down from 3 to 1.
2. Press the Down arrow key. Budget 1 slides into the jaws, and the stapler bites both sheets.
3. The desk is stamped FILED, you earn three stars, and the stapler says this.

   > All filed. 3 moves, and it can't be done in fewer. I almost felt something.

4. Press N for the next desk.

You can also drag a sheet, and the pile beside the desk picks one that's buried. If you get stuck, Z
undoes a move, H asks for a hint, and Q asks "What went wrong?". The **?** button lists every key.
Your best scores are kept in the browser, and the address names the desk, so you can send it to a
friend.

## The rules

### What must always hold

1. A move slides one sheet by one square, with all that's stapled to it. No other sheet moves.
2. Every third move ends in a bite, which joins exactly the sheets that cover the jaws, along with
   whatever they were already joined to.
3. Joined sheets never part, and keep their offsets.
4. The stacking order never changes.
5. A desk is spoiled as soon as sheets from different sets are joined. It's finished when each
   report is one bundle and nothing is spoiled. Either one ends the game.
6. Paper shoves a mug or an eraser, and any that stand in line in front of it.
7. A move is refused if it would put paper or a mug over the edge, or shove something onto paper or
   into the stapler. An eraser does go over the edge.
8. A spoiled report is always announced, even with Hush on.
9. An entry of the paper trail gives exactly the position that the player had, staples and all.
10. The stapler never blames the wrong move. What it says was lost could be had before that move,
    and can't be after it.
11. "Go back" always lands on a desk that can be finished.
12. Hush changes nothing in the game. Switching it leaves the position, the picked sheet, the trail
    and the scores alone, and a drag makes the same moves with it on or off.
13. A number always names the same desk, since scores and addresses go by it. If a change makes a
    desk differ from site/src/rules/published_desks.txt, mend the change and not the file.

### Moves and scores

- A refused move doesn't count toward the bite, and there's no way to pass.
- The lunch menu is a set, but not a report. Two menus needn't be joined, and it's harmless if they
  are.
- A staple through one sheet is crumpled, even if that sheet is part of a bundle. One through
  several is straight, even if they were already joined. Neither ever changes.
- Par is the fewest moves possible, and earns three stars. One bite more earns two, and any other
  finish earns one. Undo, the trail, hints, answers and warnings cost no stars and change no best
  score.
- The Desks list has the week, and then overtime in pages that end at each hundred. It opens at the
  page of the open desk, which is marked. Each desk shows the stars of its best score, and the week
  and overtime each have a total.
- A reload starts the open desk again, and so does leaving it for another and coming back.

### Undo and the paper trail

- Undo takes back a whole move, with its bite, and is the only way that a staple comes out. It
  remembers the last 1,000 steps, and a restart counts as one.
- The trail lists the moves after "Start", with the sheets that each bite caught. Choosing an entry
  is like that many Undos or Redos. It's silent, and the picked sheet stays picked.
- Undone moves stay listed until a new move replaces them. Those that Undo no longer reaches drop
  off, and so does "Start".
- A restart begins an empty trail. Undoing it brings the old one back whole, with any undone moves.
  Redo then makes the restart again, unless one of those moves has been chosen since.
- The arrow keys slide paper even while an entry has the focus, so Tab and Enter choose one.

### Hints, answers and warnings

Each search for one of these gives up after trying 50,000 positions. A hint then says so.

**"What went wrong?"** looks at the moves up to the present position. It names the first after which
no finish makes par, and the first after which there's no finish at all.

- Each search halves the moves that are in question. If one that gave up, or a move that has dropped
  off, leaves the answer in doubt, the stapler says that it can't tell.
- "Go back" leads to just before the move that lost the desk, or if the desk isn't lost, the one
  that lost par. Where that move isn't named, it leads to a position from which a finish was found:
  the earliest if the desk isn't lost, and otherwise the latest. If there's none, it restarts the
  desk.
- Any change of position or desk drops the question, the answer and its marks in the trail. Picking
  a sheet and a refused move don't.

**"Warn me"** has the stapler check each position that the game comes to, by a move or by Undo, Redo
or the trail. The switch starts off, and is kept in the browser.

- It only warns when it's sure that the desk can't be finished, and the warning stands through any
  further moves.
- A position that was warned of is remembered until another desk is opened, so going between two of
  them keeps the warning without a break. Any other has to be checked first, unless it follows one.

### The speech bubble and Hush

- Of a hint and an answer, the bubble has the one that was asked for last. Either hides a warning.
- A refused move puts a hint's words away, though not its arrow, and brings back the answer or the
  warning that they hid. It leaves an answer or a warning in the bubble, after its excuse.
- "Hush", or B, starts off, and is kept in the browser. While it's on, greetings, small talk,
  "Chomp" remarks and excuses are neither shown nor read out. It doesn't affect sounds.
- A hushed bubble comes out for a hint, an answer, a warning and a filed or spoiled desk, for just
  as long as they'd be in it with Hush off.
- While the bubble is away, the desk grows up into its room, as far as the width allows. The
  controls and the pile stay where they are as it comes and goes.

### Dragging

A sheet is *held* from when it's grabbed until the finger or the button lifts. Its drag may end
sooner, and the moves that it had made stay.

- A drag ends at a bite that joins sheets, since what's held may have changed shape.
- A drag only makes the moves that the finger or mouse made. So it also ends if scrolling, turning,
  resizing or zooming shifts the desk.
- A second finger that comes down on paper takes over from the first, which then holds nothing.
- While a sheet is held, the game never shifts or resizes the desk, however the page was scrolled,
  and even if Hush is switched. The bubble and the panel keep their heights, so words that outgrow
  the bubble, as in large type, spill below it, and a panel that grows is cut short. A hushed bubble
  that has no room waits, but its words are read out and the stamp comes at once.

### The screen and sound

- On a touch screen that gives the page at least 360 by 640 pixels upright, or 667 by 375 sideways,
  the bubble, the whole desk, the controls and the whole pile are in view as the page opens. The
  bubble and the whole desk also are while the trail is open. A smaller screen may have to be
  scrolled, and the bubble then stays in full view at the top. All of this holds with Hush on too,
  whenever the bubble is out.
- A window that's at least 1,248 pixels wide always shows the trail, unless it's a short touch
  screen. In any other, the Trail button opens it in place of the controls and the pile, and on a
  phone the score.
- Asking for a hint or an answer scrolls the page just far enough to show the bubble and the whole
  desk, with neither over the other, and so does the reply. That waits until no sheet is held. Words
  that weren't asked for, such as a warning, never scroll the page. So they may overlap a desk
  that's scrolled under them, and so may a reply if the page is scrolled after it has come.
- Within two seconds, the FILED or SPOILED stamp has moved off the paper, to the top edge of the
  desk. With reduced motion, it starts there.
- In a high-contrast theme, whatever is marked as present, open or picked has the theme's highlight
  colors, words and all. In Chromium's light and dark themes, that's a contrast of at least 4.5 to
  1.
- A sound plays with its move, or never. It's dropped if the browser doesn't allow sound yet, as
  during the first touch of a page, or takes over 0.3 seconds to start its audio. Otherwise each
  move has its own, which runs to its end unless the browser interrupts it.

## What's proved

These hold for every desk, unless the code panics, as it would on an overflow.

- **The desk.** Rules 1 to 7 hold, and a refusal gives a true reason. While the game is on, no other
  move is refused. Only a bite ends a game, and it only spoils one if two sets are in the jaws. Only
  a shove moves a mug or an eraser, and no two of those share a square. A desk starts with just what
  it was given and nothing stapled, and a layout is refused exactly when that doesn't fit. The
  sheets that are found at a square are exactly those that cover it, in the pile's order.
- **Staples.** A bite that catches paper adds one staple of the right kind, in the jaws and on the
  top sheet there. No move alters an earlier staple.
- **The trail.** Each entry is exactly what its move made of the one before. A new move alters no
  earlier entry. Choosing an entry goes to it, and alters none.
- **Hints.** A finish that the solver finds can be played, and none is shorter. If it says that a
  desk can't be finished, it can't.
- **Warnings.** A position that's remembered as lost can't be finished, and nor can any that the
  trail leads to from it. Remembering one forgets no other.
- **Answers.** What a move is blamed for losing was within reach at every earlier entry, and at none
  since. Whatever is said to be kept is within reach, and whatever is said to be lost isn't.
- **"Go back".** An answer has one unless nothing went wrong. It leads to a position that can be
  finished, or else restarts the desk. It leads to just before a move that's blamed for the desk, or
  for par if the desk is said not to be lost.
- **The bubble.** It's given something to say whenever the game has ended, or a question or a
  warning stands, even with Hush on or after a refused move.
- **Scores.** An overtime desk's par is the fewest moves that finish it, and a finish earns the
  stars that the rules give. The Desks list gives them for the best score, against the published
  par, and gives none without a score. A finish keeps the better score for its desk, and changes no
  other.

## What's only tested

- **That a search gets to an answer.** A stapler that always gave up would meet every claim. Answers
  are compared with a plain search, on generated games on a small desk. Where "Go back" leads in the
  cases that aren't proved has examples.
- **Undo and Redo.** A move that the undo history accepts is proved to give the right position. That
  it accepts all that the desk would, passes on a refusal's reason, leads to the right place and
  drops old moves is tested, mostly against extra/undo on generated games.
- **The 500 desks.** All are compared with published_desks.txt, and their pars with a plain search
  and with the Desks list's. That's also what shows that the week's handwritten pars are right, and
  that each desk has a finish, which "Go back" relies on when it restarts one. An overtime desk is
  checked again whenever it's opened, and the page panics if it finds no finish.
- **The whole page.** No proof says that it gives the rules the right values, or that it draws,
  says, remembers and saves what they return. The picture, the panel, the trail and the news of a
  spoiled report are compared with a model through fourteen drawn games. Hush is compared with an
  unhushed twin through four, and warnings are watched through two. The rest has examples.
- **The layout.** The whole game is checked to be in view, with 44 pixels each way for every button,
  on 106 touch screens. Smaller screens, windows with a mouse, scrolled pages and held sheets are
  tried at several sizes each.
- **What needs a real browser.** The scripts in test/ check sound, high contrast, zoom, scroll bars,
  large type and the mouse's buttons. They also play 1,010 moves, time moves during a search, and
  check that the Desks list opens within half a second.

No test judges how the sounds sound, or watches the animations. No real screen reader or Windows
contrast theme was tried.

## Working on it

    stet prove              # proves the claims
    stet test               # runs the tests, many of them in Chromium
    stet test --scripts     # also runs those in test/, which need Python 3
    stet release            # writes the site to site/dist

The page is in site/src. Its tests are beside the code, and share what's in helpers/.

| To change | Look in |
|-|-|
| the rules, the desks, the trail or the searches | rules/, which has no vars or views, and has its lemmas in proofs/ |
| the game that's being played | game.stet |
| hints, answers or warnings | hints.stet, question.stet, warnings.stet and search_limit.stet |
| what the stapler says | bubble.stet for what wins, remarks.stet for the words, and speech.stet for the view |
| a held sheet | dragging.stet, and pin.stet for what's kept still |
| the layout | app.css, with stage.stet for Hush, and scrolling.stet for replies |
| what's drawn | picture/ for the desk's SVG, and panel/ and dialogs/ for the HTML |

The page uses Stet's look, icons, dialog, tooltips and shortcuts. It leaves out these parts.

- extra/undo can't list its steps, which the trail has to.
- widgets/list_keys would take the arrow keys from the paper whenever an entry had been clicked.
- widgets/dialog's sheet is modal, and the bubble and the desk have to work while the trail is open.
- extra/gestures merges all fingers into one pan and zoom, and here one finger holds one sheet.
- extra/sortable lets people reorder a list, and the pile's order must never change.
- widgets/toasts go away by themselves, and the news of a spoiled report has to stay.
- extra/data_table gives only its pagination, since the list of desks is a gallery of links.
