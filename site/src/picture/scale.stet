// The picture's measurements, in the units of its viewBox.
import ../rules/desk { Surface }
import ../rules/grid { Square }

pub const unit = 100

// There's floor around the desk for erasers to fall on, and more at the top, for the stapler's
// hinge.
pub const side_margin = 30
pub const top_margin = 62

pub fn picture_width(surface: Surface) -> Int { surface.width * unit + 2 * side_margin }
pub fn picture_height(surface: Surface) -> Int { surface.height * unit + top_margin + side_margin }

pub fn center(square: Square) -> (Int, Int) {
  (square.x * unit + unit / 2, square.y * unit + unit / 2)
}
