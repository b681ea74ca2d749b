// The cell in the spotlight.
import ./show

pub var number: Int? = none

// The show slows down while that cell goes through the heart and lungs, so each chamber can be
// seen.
pub live pace = if @number is some(it) and show.circus.troupe.cells[it].place is :inside(_, _) {
  0.4
} else {
  1.0
}

pub fn follow(cell: Int?) { @number = cell }

// This prefers a cell that's just starting its round trip.
pub fn toggle() {
  starting = show.circus.troupe.cells.find_where(cell => cell.place is :inside(:right_atrium, _))
  @number = if @number is none { starting else 0 } else { none }
}
