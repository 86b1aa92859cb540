# Reviews

## 2027-01-09, of 223903a

One small bug, in the layout. No wrong move, hint, answer or score was found, and no panic.

### Bug: on a scrolled phone, the desk jumps while the finger is still down

- **Input.** On a touch screen of 412 by 700, open desk 10 and turn Hush on. Make these 14 moves:
  Minutes 2 left, Pitch 1 down, Budget 2 down, Minutes 1 left, Minutes 1 up, Minutes 2 left,
  Minutes 2 left, Budget 2 right, Budget 2 down, Minutes 1 right, Minutes 1 left, Minutes 1 left,
  Pitch 1 up, Pitch 2 left. Pick Minutes 2 in the pile, and scroll to the bottom of the page. Drag
  from column 3, row 4 one square to the right, and keep the finger down.
- **Right answer.** The desk stays put. README.md says that "until the finger or button lifts, the
  desk keeps its place and size, even if a bite has ended the drag".
- **What it did.** The desk and the controls jumped 28 pixels down, with the finger still on the
  screen. It's the same with Hush off, at 402 by 700 and 414 by 715, and on the last of desk 15's
  hinted moves. It didn't happen at 360 by 640, 393 by 660 or 430 by 740. The bite had already ended
  the drag, so no move was changed.

### For the owner to decide

None of these is counted as a bug.

- **"Warn me" can stay silent on a lost desk.** On desk 349, slide Lunch menu 2 up, Minutes 2 left,
  Minutes 1 right and Minutes 2 right. A full search shows that there's no finish, but no warning
  comes, and a hint and "What went wrong?" each give up after four seconds. README.md allows that,
  but the switch's tip promises to speak "as soon as the desk can't be finished".
- **A reload, or Back and then Forward, loses the game in progress** and its trail, without asking.
  Best scores are kept.
- **The bubble can cover the desk on a scrolled phone.** At 360 by 640, hushed, scroll desk 15 to the
  bottom and tap Hint. The bubble hides 78 of the 182 pixels of desk that were showing. Hush's ticket
  says that it mustn't cover the desk, and README.md that it stays in view.
- **A second finger that brushes any paper ends the first one's drag.** Once it lifts, a waiting
  bubble comes out and a hushed desk shrinks, though the first finger is still down.

### What was tried

All of it was on the built site, in Chromium, with emulated touch. Sound and screen readers weren't
tried.

- 154 random games, of 10,780 keys, drags, undos, hints and questions, on 15 screens, with Hush and
  "Warn me" on and off. After each step the position was compared with a separate model of the rules.
- Some 1,500 of those games' hints, warnings and answers were checked by a separate plain search.
  None was wrong. About one check in seven was too large for it.
- All 500 desks open as published, and each one's first hint promises par, within 0.2 seconds.
  Questions after 128 to 257 moves took under five seconds.
- The longest answers and excuses fit the bubble on 22 screens.
- Odd desk numbers in the address, a site in a subfolder, Back during a search, keys behind a dialog,
  undoing a restart, a worse finish after a better one, and two tabs. Storage that's blocked, full
  or cut short doesn't stop the game.

## 2027-01-09, of 8ec1c39

A second look, at what the first doesn't list. One new bug, in the colors, and more ways to reach the
first review's. No wrong rule, lost score or panic was found.

### Bug: in a high-contrast theme, the present move and the open desk can't be read

- **Input.** Turn on forced colors, as a Windows contrast theme does. Here they were emulated. In a
  window of 1366 by 768, open desk 2 and press Left and Right. Look at the trail, and then open Desks.
- **Right answer.** "2. Lunch menu right" and "2. Out to lunch" are as legible as their neighbors.
  They say where the player is, and such a theme is used by people who need the contrast.
- **What it did.** The trail's present entry is white on cream in the light theme, and black on dark
  brown in the dark one. Those are contrasts of 1.1 and 1.5 to 1. In the light theme, the open desk's
  name is black on navy, at 1.6 to 1. The other entries and desks are clear.

### The first review's bug also happens with a mouse, and on a spoiled desk

- **Input.** In a window of 815 by 631, with a mouse, open desk 12 and press Down and Up. Scroll to
  the bottom. Drag from column 6, row 1 one square to the left, and keep the button down.
- **Right answer.** The desk stays put until the button lifts, as README.md says.
- **What it did.** The report was spoiled, and the desk jumped 28 pixels down, with Hush on or off.
  It jumped 9 at 1025 by 600, and didn't at 1366 by 600. Other drags that spoil desk 12 made it jump
  28 on a hushed touch screen of 320 by 568. No move was changed.

### For the owner to decide

None of these is counted as a bug.

- **Scrolling or turning the screen while a sheet is held makes a move.** At 1366 by 600, on desk 15,
  hold the mouse on column 4, row 3, turn the wheel one notch down, and stir the mouse by a pixel.
  Minutes 1 slides down. Turning a phone under a finger slid a sheet too. Undo takes it back.
- **A hint and then a refused move hide a warning.** On desk 2, hushed, with "Warn me" on, press
  Left, Right, H and Up. The bubble goes, with its "What went wrong?", until the next pick or move.
  With Hush off, only the excuse is said. Without the H, the warning stays in both.
- **Only the first of several refused moves makes a sound.** On desk 1, press Up and then Left. With
  Hush on, the second gets no response at all.
- **The Hush switch moves out from under the mouse.** In a window of 1366 by 650, it goes 51 pixels
  to the right when it's turned on, so a second click in the same place doesn't turn it off.
- **Large type on a narrow phone lets the bubble push the desk about.** With the browser's font at 24
  pixels, at 320 by 568, press Left, Right, Q and Up on desk 2. The last moves the desk by 20 pixels.
  It never moved at the usual 16, or on a screen at least 360 wide.
- **The Desks list doesn't scroll to the open desk.** At 360 by 640, desk 349 is on the right page
  and marked, but over 1,100 pixels below the screen.
- **Desk 2's greeting outlasts its truth.** After Down and Down, the stapler still says "The lunch
  menu is in my jaws", though it isn't, and the next move bites.

### What was tried

All of it was on the built site, in Chromium. No real screen reader, speaker or touch screen was used.

- 3,845 random drags in 466 games, by mouse and by finger, in windows from 320 to 1,500 pixels wide,
  scrolled and not. The desk only moved under a drag as described above.
- Hints, excuses, warnings and answers on 20 screens, with fonts of 16, 20 and 24 pixels. Dark mode,
  both forced-color themes, and the help in a window of 320 by 256.
- The keyboard: the order of Tab, keys after the focused button is disabled or removed, keys on a
  switch, held keys, capitals and modifiers. On a Russian layout Ctrl+Z undoes, but a plain Z doesn't.
- Which tones each move schedules, and what the accessibility tree holds while hushed.
- Undo and Redo through exactly 1,000 steps, with two restarts among them.
- A page that comes back from the back-forward cache after another tab has saved a score, which keeps
  both scores. Saved scores of the wrong shape are set aside, and not destroyed.
