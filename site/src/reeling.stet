// Vessels that have already left the circulation, and are still being wound in.
import ./paint/vessels { Vessel }

// In milliseconds.
const reeling_time = 900.0

pub data Reel { vessels: List<Vessel>, progress: F64 = 0.0 }

pub var reel: Reel? = none

// Any that were still on the reel vanish, even if there are no others to wind in.
pub fn start(take vessels: List<Vessel>) {
  @reel = if vessels.is_empty() { none } else { Reel { vessels } }
}

pub fn stop() { @reel = none }

pub fn wind(milliseconds: F64) {
  if edit @reel is some(reel) { reel.progress += milliseconds / reeling_time }
  if @reel is some(reel) and reel.progress >= 1.0 { stop() }
}
