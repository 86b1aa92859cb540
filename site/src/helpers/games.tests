// Games that several tests play, and the two ways of writing one down.
import test_tabs { BrowserTab, css }
import ../rules/grid { Direction }

// Presses each of the keys, which are separated by spaces.
pub fn press_all(tab: BrowserTab, keys: Str) {
  for key in keys.split(' ') { tab.press(key) }
}

// Reads moves such as "Budget 1 up, Lunch menu left", as each sheet's name and its direction.
pub fn parse_moves(moves: Str) -> List<(Text, Direction)> {
  var parsed = List<(Text, Direction)>()
  for move in moves.split_text(", ") {
    (name, some(way)) = move.cut_last(' ') else panic("{move} isn't a move")
    parsed.push((name, Direction.from_name(way) else panic("{way} isn't a direction")))
  }

  parsed
}

pub fn pick(tab: BrowserTab, name: Str) { tab.click(css(".layers button", showing: name)) }

pub fn slide_all(tab: BrowserTab, moves: Str) {
  for (name, direction) in parse_moves(moves) {
    pick(tab, name)
    tab.press(direction.name)
  }
}

// The games below are keys for `press_all`. Each begins with the top sheet picked, as a desk opens.

// Budget 1 goes straight to the jaws, which makes par.
pub const files_desk_1 = "right right down"

// Move 2 loses par, move 3 bites Budget 2 alone, and move 6 joins the two.
pub const files_desk_1_over_par = "right left down right s up w right"

// Move 3 staples the lunch menu to Budget 2.
pub const spoils_desk_1 = "w up right right"

// Move 2 leaves the menu no way out of the jaws, which loses par and the desk. Up is then refused.
pub const loses_desk_2 = "left right"

// Move 5 loses par, and move 6 the desk. The second is the same game, for `slide_all`.
pub const loses_desk_5 = "w up left w w left w w left s up s up"

pub const loses_desk_5_by_name =
  "Minutes 2 up, Minutes 2 left, Budget 1 left, Minutes 2 left, Minutes 1 up, Budget 1 up"

// Move 3 staples all four sets together, which makes the longest announcement.
pub const spoils_desk_15 = "s s s up down up"

// A search takes many frames to find that there's no finish. Down is then refused.
pub const loses_desk_244 = "s right s s right w right w w down down"

// Move 2 loses par, and a search from the last move gives up. Right is then refused.
pub const stumps_on_desk_349 = "s s up s left s s right w w right left w down"

// This makes par, which is 12.
pub const files_desk_500 =
  "left left w w right w w left left up s s left w right right w w right left left"
