import ../rules/level { level, sheet }

test "an L of two joined sheets is traced round the outside only" {
  papers = [
    sheet(:budget, at: (0, 0), size: (1, 2)),
    sheet(:budget, at: (0, 1), size: (2, 1)),
    sheet(:budget, at: (2, 0), size: (1, 1)),
  ]
  start = level("", "", plan: ["...", "X.."], papers: papers).start
  joined = start.after(2, :down).after(2, :up).after(2, :down)
  expect outline(joined, 1)
    == "M0 -100h100M0 -100v100M100 -100v100"
      + "M0 100h100M0 0v100"
      + "M100 0h100M100 100h100M200 0v100"
}
