// The ways to correct one vessel where it lies.
import ./layout { Layout }
import ./stroke { Pigment, Stroke, pinned, thinnest, widest }

pub type Retouch = squeeze | widen | reink(Pigment) | remove

pub fn Retouch.would_change(self, stroke: Stroke) -> Bool {
  match self {
    :squeeze => stroke.widths().any(width => width > thinnest)
    :widen => stroke.widths().any(width => width < widest)
    :reink(pigment) => pigment != stroke.pigment
    :remove => true
  }
}

// Every stroke is pinned first, or the later ones would look afresh for something to join.
pub fn Retouch.applied(self, strokes: [Stroke], layouts: [Layout], vessel: Int) -> List<Stroke> {
  claim is_retouched(strokes, layouts, vessel, self, result)

  var after = pinned(strokes, layouts)
  match self {
    :squeeze => after[vessel].notches -= 1
    :widen => after[vessel].notches += 1
    :reink(pigment) => after[vessel].pigment = pigment
    :remove => _ = after.remove(vessel)
  }

  after
}

// Whether just this vessel's stroke has changed, in just this way, and all are pinned as they lay.
pub spec fn is_retouched(
  before: [Stroke],
  layouts: [Layout],
  vessel: Int,
  how: Retouch,
  after: [Stroke],
) -> Bool {
  removed = if how is :remove { 1 } else { 0 }
  turn = match how {
    :squeeze => -1
    :widen => 1
    else => 0
  }

  0 <= vessel < before.size and after.size == before.size - removed and every j, now in after {
    i = if j < vessel { j } else { j + removed }
    layouts.get(i) is some(layout)
      and identical(now.pinned_to, some(layout))
      and identical(now.dabs, before[i].dabs)
      and now.notches == before[i].notches + (if i == vessel { turn } else { 0 })
      and now.pigment == if i == vessel and how is :reink(ink) { ink } else { before[i].pigment }
  }
}
