// The desks of the working week, three to a day. The tests check each par against the solver.
import ./level { Level, level, sheet }

pub const week: List<Level> = [
  level(
    "First day",
    "I bite on every third move. Get both Budget sheets into my jaws by then. Or don't.",
    par: 3,
    plan: [".....m", "......", "...X..", "......", "......"],
    papers: [
      sheet(:lunch, at: (0, 3), size: (3, 2)),
      sheet(:budget, at: (3, 2), size: (2, 3)),
      sheet(:budget, at: (0, 0), size: (2, 2)),
    ],
  ),
  level(
    "Out to lunch",
    "The lunch menu is in my jaws. I can't tell it from a budget, and I won't try.",
    par: 6,
    plan: ["......", "...X..", "......", "......", "......"],
    papers: [
      sheet(:budget, at: (3, 0), size: (3, 3)),
      sheet(:budget, at: (1, 2), size: (2, 3)),
      sheet(:lunch, at: (1, 0), size: (4, 2)),
    ],
  ),
  level(
    "Coffee break",
    "Paper shoves mugs. A mug won't go over the edge, or onto other paper.",
    par: 6,
    plan: ["......", "......", "m.X...", "......", "...m.."],
    papers: [
      sheet(:lunch, at: (1, 2), size: (4, 2)),
      sheet(:budget, at: (1, 2), size: (2, 3)),
      sheet(:budget, at: (0, 0), size: (2, 2)),
    ],
  ),
  level(
    "Over the edge",
    "Erasers do go over the edge. It's the only thing I look forward to.",
    par: 9,
    plan: ["......", "..X..e", "..e...", "......", "......"],
    papers: [
      sheet(:lunch, at: (3, 3), size: (3, 2)),
      sheet(:budget, at: (0, 1), size: (2, 3)),
      sheet(:budget, at: (0, 0), size: (2, 3)),
      sheet(:budget, at: (3, 1), size: (2, 3)),
    ],
  ),
  level(
    "Double booked",
    "Two reports. The first will have to get out of my jaws before the second goes in.",
    par: 9,
    plan: ["......", "......", "..X...", "......", "......"],
    papers: [
      sheet(:minutes, at: (4, 3), size: (2, 2)),
      sheet(:budget, at: (3, 2), size: (2, 3)),
      sheet(:budget, at: (1, 2), size: (2, 3)),
      sheet(:minutes, at: (0, 1), size: (3, 3)),
    ],
  ),
  level(
    "Working lunch",
    "Two reports and a menu. I'm told that this is called multitasking.",
    par: 12,
    plan: ["......", "......", "....X.", "......", "......"],
    papers: [
      sheet(:minutes, at: (3, 0), size: (2, 3)),
      sheet(:minutes, at: (1, 1), size: (2, 3)),
      sheet(:budget, at: (4, 2), size: (2, 3)),
      sheet(:budget, at: (0, 2), size: (3, 3)),
      sheet(:lunch, at: (4, 0), size: (2, 3)),
    ],
  ),
  level(
    "The long way",
    "One of these sheets is a long way off. I'll be biting in the meantime.",
    par: 12,
    plan: [".......", "......e", ".X..m..", ".......", "......."],
    papers: [
      sheet(:minutes, at: (5, 2), size: (2, 2)),
      sheet(:minutes, at: (0, 0), size: (2, 3)),
      sheet(:lunch, at: (3, 3), size: (4, 2)),
      sheet(:budget, at: (0, 2), size: (2, 3)),
      sheet(:budget, at: (0, 1), size: (3, 2)),
    ],
  ),
  level(
    "Elbow room",
    "Mind what shape you make. You'll be dragging it around afterward.",
    par: 12,
    plan: ["...m..", "...m..", "..X...", "......", "......"],
    papers: [
      sheet(:lunch, at: (0, 0), size: (3, 3)),
      sheet(:budget, at: (1, 2), size: (3, 3)),
      sheet(:budget, at: (3, 2), size: (3, 2)),
      sheet(:budget, at: (0, 1), size: (3, 2)),
    ],
  ),
  level(
    "Second helpings",
    "Two menus. Staple them to each other if you like. Nobody reads them.",
    par: 12,
    plan: ["......e", ".......", "....X..", ".......", ".mm...."],
    papers: [
      sheet(:budget, at: (3, 0), size: (3, 3)),
      sheet(:budget, at: (2, 0), size: (2, 3)),
      sheet(:lunch, at: (4, 1), size: (3, 3)),
      sheet(:lunch, at: (4, 2), size: (3, 3)),
      sheet(:budget, at: (3, 2), size: (2, 3)),
    ],
  ),
  level(
    "Inbox zero",
    "Three reports and no lunch. Morale is as you'd expect.",
    par: 15,
    plan: ["....m..", ".......", "..X....", ".......", "......."],
    papers: [
      sheet(:minutes, at: (5, 1), size: (2, 3)),
      sheet(:budget, at: (0, 1), size: (3, 2)),
      sheet(:pitch, at: (3, 2), size: (2, 3)),
      sheet(:pitch, at: (0, 2), size: (3, 2)),
      sheet(:budget, at: (2, 0), size: (2, 3)),
      sheet(:minutes, at: (4, 3), size: (3, 2)),
    ],
  ),
  level(
    "Quarterly review",
    "Four sheets of Budget. The numbers get worse toward the end.",
    par: 15,
    plan: ["......", ".....m", "..X...", "......", "...m.."],
    papers: [
      sheet(:budget, at: (1, 0), size: (2, 3)),
      sheet(:budget, at: (2, 1), size: (3, 2)),
      sheet(:budget, at: (0, 1), size: (3, 2)),
      sheet(:lunch, at: (0, 2), size: (3, 3)),
      sheet(:budget, at: (4, 2), size: (2, 3)),
    ],
  ),
  level(
    "Reply all",
    "Everyone has sent everything to everyone.",
    par: 15,
    plan: ["..m....", ".......", "....X..", ".......", "......."],
    papers: [
      sheet(:minutes, at: (2, 2), size: (3, 2)),
      sheet(:lunch, at: (4, 2), size: (3, 3)),
      sheet(:minutes, at: (3, 0), size: (3, 2)),
      sheet(:budget, at: (1, 2), size: (2, 3)),
      sheet(:budget, at: (4, 2), size: (3, 2)),
      sheet(:budget, at: (5, 0), size: (2, 3)),
    ],
  ),
  level(
    "Nobody washes up",
    "Three mugs. One of them has been here longer than I have.",
    par: 15,
    plan: [".m.....", ".......", "...X..m", "....m..", "......."],
    papers: [
      sheet(:budget, at: (2, 2), size: (2, 3)),
      sheet(:budget, at: (5, 3), size: (2, 2)),
      sheet(:minutes, at: (2, 1), size: (2, 3)),
      sheet(:minutes, at: (3, 0), size: (3, 2)),
      sheet(:lunch, at: (2, 0), size: (3, 3)),
    ],
  ),
  level(
    "Tight deadline",
    "It's a small desk and a long afternoon.",
    par: 18,
    plan: [".....m", "......", "...X..", "..m...", "......"],
    papers: [
      sheet(:minutes, at: (2, 1), size: (3, 2)),
      sheet(:lunch, at: (3, 2), size: (3, 3)),
      sheet(:budget, at: (0, 2), size: (2, 3)),
      sheet(:minutes, at: (0, 2), size: (2, 2)),
      sheet(:budget, at: (3, 2), size: (3, 2)),
    ],
  ),
  level(
    "Five to five",
    "The last desk of the week. I'd say I'll miss you.",
    par: 18,
    plan: ["......m", "......e", "...X...", ".......", ".......", "...m..."],
    papers: [
      sheet(:lunch, at: (2, 0), size: (3, 3)),
      sheet(:minutes, at: (4, 3), size: (3, 3)),
      sheet(:pitch, at: (4, 1), size: (2, 3)),
      sheet(:budget, at: (0, 3), size: (2, 3)),
      sheet(:pitch, at: (2, 1), size: (2, 3)),
      sheet(:budget, at: (1, 2), size: (3, 2)),
      sheet(:minutes, at: (2, 2), size: (3, 2)),
    ],
  ),
]
