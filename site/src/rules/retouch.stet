// The ways to correct one vessel where it lies.
import ./layout { Layout }
import ./stroke { Pigment, Stroke, pinned, thinnest, widest }

pub type Retouch = squeeze | widen | reink(Pigment) | remove

pub fn Retouch.would_change(self, stroke: Stroke) -> Bool {
  match self {
    :squeeze => stroke.widths().any(width => width > thinnest)
    :widen => stroke.widths().any(width => width < widest)
    :reink(pigment) => pigment != stroke.pigment
    :remove => true
  }
}

// Every stroke is pinned first, or the later ones would look afresh for something to join.
pub fn Retouch.applied(self, strokes: [Stroke], layouts: [Layout], vessel: Int) -> List<Stroke> {
  var after = pinned(strokes, layouts)
  match self {
    :squeeze => after[vessel].notches -= 1
    :widen => after[vessel].notches += 1
    :reink(pigment) => after[vessel].pigment = pigment
    :remove => _ = after.remove(vessel)
  }

  after
}
