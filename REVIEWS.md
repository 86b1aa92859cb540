# Reviews

## 2027-01-09, of 223903a

One small bug, in the layout. No wrong move, hint, answer or score was found, and no panic.

### Bug: on a scrolled phone, the desk jumps while the finger is still down

- **Input.** On a touch screen of 412 by 700, open desk 10 and turn Hush on. Make these 14 moves:
  Minutes 2 left, Pitch 1 down, Budget 2 down, Minutes 1 left, Minutes 1 up, Minutes 2 left,
  Minutes 2 left, Budget 2 right, Budget 2 down, Minutes 1 right, Minutes 1 left, Minutes 1 left,
  Pitch 1 up, Pitch 2 left. Pick Minutes 2 in the pile, and scroll to the bottom of the page. Drag
  from column 3, row 4 one square to the right, and keep the finger down.
- **Right answer.** The desk stays put. README.md says that "until the finger or button lifts, the
  desk keeps its place and size, even if a bite has ended the drag".
- **What it did.** The desk and the controls jumped 28 pixels down, with the finger still on the
  screen. It's the same with Hush off, at 402 by 700 and 414 by 715, and on the last of desk 15's
  hinted moves. It didn't happen at 360 by 640, 393 by 660 or 430 by 740. The bite had already ended
  the drag, so no move was changed.

### For the owner to decide

None of these is counted as a bug.

- **"Warn me" can stay silent on a lost desk.** On desk 349, slide Lunch menu 2 up, Minutes 2 left,
  Minutes 1 right and Minutes 2 right. A full search shows that there's no finish, but no warning
  comes, and a hint and "What went wrong?" each give up after four seconds. README.md allows that,
  but the switch's tip promises to speak "as soon as the desk can't be finished".
- **A reload, or Back and then Forward, loses the game in progress** and its trail, without asking.
  Best scores are kept.
- **The bubble can cover the desk on a scrolled phone.** At 360 by 640, hushed, scroll desk 15 to the
  bottom and tap Hint. The bubble hides 78 of the 182 pixels of desk that were showing. Hush's ticket
  says that it mustn't cover the desk, and README.md that it stays in view.
- **A second finger that brushes any paper ends the first one's drag.** Once it lifts, a waiting
  bubble comes out and a hushed desk shrinks, though the first finger is still down.

### What was tried

All of it was on the built site, in Chromium, with emulated touch. Sound and screen readers weren't
tried.

- 154 random games, of 10,780 keys, drags, undos, hints and questions, on 15 screens, with Hush and
  "Warn me" on and off. After each step the position was compared with a separate model of the rules.
- Some 1,500 of those games' hints, warnings and answers were checked by a separate plain search.
  None was wrong. About one check in seven was too large for it.
- All 500 desks open as published, and each one's first hint promises par, within 0.2 seconds.
  Questions after 128 to 257 moves took under five seconds.
- The longest answers and excuses fit the bubble on 22 screens.
- Odd desk numbers in the address, a site in a subfolder, Back during a search, keys behind a dialog,
  undoing a restart, a worse finish after a better one, and two tabs. Storage that's blocked, full
  or cut short doesn't stop the game.
