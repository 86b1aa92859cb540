const jaws = Square { x: 2, y: 0 }

// A sheet that's two squares wide, so it's in the jaws if x is 1 or 2.
fn strip(x: Int, bundle: Int) -> Sheet {
  Sheet { topic: :budget, area: Area { x, y: 0, width: 2, height: 1 }, bundle }
}

fn bundles_after_bite(sheets: [Sheet]) -> List<Int> { bitten(sheets, jaws).map(it => it.bundle) }

test "a bite joins every layer in the jaws, and none that only lies between them" {
  expect bundles_after_bite([strip(1, 0), strip(0, 1), strip(2, 2), strip(3, 3), strip(2, 4)])
    == [0, 1, 0, 3, 0]
}

test "a bite brings along what was already stapled to those layers" {
  expect bundles_after_bite([strip(0, 0), strip(2, 1), strip(1, 0), strip(3, 1)]) == [1, 1, 1, 1]
}

test "a bite of one sheet, or of none, joins nothing" {
  expect bundles_after_bite([strip(0, 0), strip(2, 1)]) == [0, 1]
  expect bundles_after_bite([strip(0, 0), strip(3, 1)]) == [0, 1]
  expect bundles_after_bite([]) == []
}

test "a bundle slides as one, and the other sheets stay" {
  expect slid([strip(0, 0), strip(1, 1), strip(1, 0)], 0, :right)
    == [strip(1, 0), strip(1, 1), strip(2, 0)]
}
