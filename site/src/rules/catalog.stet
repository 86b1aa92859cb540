// Every desk in the game, by its number.
import ./level { Level }
import ./overtime { overtime_level }
import ./week { week }

pub const last_desk = 500

pub type DeskNumber = Int where 1 <= it <= last_desk

pub fn level_numbered(number: DeskNumber) -> Level {
  if number <= week.size { week[number - 1] } else { overtime_level(number) }
}
