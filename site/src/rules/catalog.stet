// Every desk in the game, by its number.
import ./level { Level, stars_for }
import ./overtime { overtime_level }
import ./record { Record }
import ./week { week }

pub const last_desk = 500

pub type DeskNumber = Int where 1 <= it <= last_desk

pub fn level_numbered(number: DeskNumber) -> Level {
  if number <= week.size { week[number - 1] } else { overtime_level(number) }
}

// Solving all the overtime desks takes many seconds, so their pars are read from this file as the
// page is built. A test compares each with the solver's.
const published: Str = embed "published_desks.txt"
const pars: List<Int> = published.lines().map(par_in)

// A line begins as in "16, par 9: ".
fn par_in(line: Str) -> Int {
  line.cut(':').0.cut_last(' ').1?.to_int() else panic("there's no par in {line}")
}

pub fn par_of(number: DeskNumber) -> Int { pars[number - 1] }

// The stars that the best score on a desk earns.
pub fn stars_on(record: Record, number: DeskNumber) -> Int {
  claim 0 <= result <= 3 and (result == 0) == (record.best_on(number) is none)
  claim if record.best_on(number) is some(best) {
    (result == 3) == (best <= par_of(number)) and (result == 1) == (best > par_of(number) + 3)
  }

  moves = record.best_on(number) else return 0
  stars_for(moves, par_of(number))
}
