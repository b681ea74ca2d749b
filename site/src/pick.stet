// The Retouch switch, and the vessel that's picked.
import ./rules/picking { vessel_near }
import ./rules/point { Point }
import ./show

pub var is_retouching = false

// The pick goes by its vessel's id, since Undo and Redo can move that in the drawing order.
var id: Size? = none

// The picked vessel's place in drawing order.
pub live vessel = show.circus.poster.circuit.place_of(@id)

pub fn set_retouching(is_on: Bool) {
  @is_retouching = is_on
  drop()
}

pub fn choose(place: Int?) {
  @id = place.map(it => show.circus.poster.circuit.layouts[it].id)
}

pub fn choose_near(target: Point, reach: F64) {
  choose(vessel_near(show.circus.poster.circuit, target, reach))
}

pub fn drop() { @id = none }

// If the id were kept, the pick would come back with an Undo, or go to a new vessel with that id.
pub fn drop_if_gone() {
  if @vessel is none { drop() }
}
