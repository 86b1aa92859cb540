# The Bored Stapler

A puzzle for the browser. Slide papers around a desk while a stapler bites on every third move,
joining whatever is in its jaws. Staple each report together in as few moves as you can, and keep
the lunch menu out of it.

Drag a sheet, or pick one and use the arrow keys. The list beside the desk picks a sheet that's
buried. There's undo, there are hints, and the **?** button lists the keys. Fifteen desks make up
the working week, and 485 more follow as overtime. Best scores are kept in the browser, and the
address names the desk, so it can be sent to a friend.

    stet run --watch                  # serves it at http://127.0.0.1:8080
    stet prove                        # proves the claims
    stet test                         # runs the tests, many of them in Chromium
    stet release                      # writes the site to site/dist

It's written in Stet, whose pages are experimental. It has only been tried in Chromium.

## Rules

1. A move slides one sheet by one square, with all that's stapled to it. No other sheet moves.
2. Every third move ends in a bite, which joins exactly the sheets that cover the jaws, along with
   whatever they were already joined to.
3. Joined sheets never part, and keep their offsets.
4. The stacking order never changes.
5. A desk is spoiled as soon as sheets from different sets are joined. It's finished when each
   report is one bundle and nothing is spoiled. Either one ends the game.
6. Paper shoves a mug or an eraser, and any that stand in line in front of it.
7. A move is refused if it would put paper or a mug over the edge, or shove something onto paper or
   into the stapler. An eraser does go over the edge.

The brief left these open, so they were decided here.

- A refused move doesn't count toward the bite, and there's no way to pass.
- Undo takes back a whole move, with its bite. It's the only way that a staple comes out.
- The lunch menu is a set, but not a report. Two menus needn't be joined, and it's harmless if they
  are.
- Par is the fewest moves possible, and earns three stars. One bite more earns two, and any other
  finish earns one. Hints and undo cost nothing.
- A drag ends at a bite that joins sheets, since what's held may have changed shape.
- A reload starts the open desk again.

## What's proved, and what's only tested

**Proved,** for every desk and every move that doesn't panic, as one would if a number overflowed:

- Rules 1 to 5 (`Desk.after` and `Desk.outcome` in site/src/rules/desk.stet). Sheets start loose,
  and a desk is only spoiled by a bite that has two different sets in the jaws.
- Rule 6: a thing moves just if the bundle, or another thing that moves, comes onto its square.
- Rule 7, both ways: while the game is on, a move is refused just if one of those would happen. No
  two things ever share a square. Which reason the stapler gives is only tested, as are the shapes
  of the desk and the stapler that the rule is measured against.
- Noting a finish keeps the better score, and loses no other desk's.

**Only tested:**

- That each par is the fewest moves. The solver is compared with a brute-force search on small
  desks, and then solves all 500. Hints come from the same solver, which gives up, and says so,
  after trying 50,000 positions.
- All that the page shows and does. That includes the announcement of a spoiled report, the
  drawing, dragging, the keys, undo, stars and saving.

No test listens to the sounds or watches the animations.

## The code

All of it is in site/src. rules/ has the rules, the desks and the solver, with no vars or views.
game.stet holds the game that's being played. picture/ draws the desk in SVG, and panel/ and
dialogs/ are the HTML around it.

The page uses Stet's look, icons, dialog, tooltips, shortcuts and undo. It leaves out these parts.

- extra/gestures merges all fingers into one pan and zoom. Here one finger holds one sheet, and
  moves it by whole squares.
- extra/sortable lets people reorder a list, and the pile's order must never change.
- widgets/toasts go away by themselves. The news of a spoiled report has to stay until it's undone.
- extra/data_table has nothing to show here, since the list of desks is a gallery of links.
