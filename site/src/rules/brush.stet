// Turns a gesture into a stroke. The slower the hand, the wider the vessel.
import ./paper
import ./point { Point }
import ./stroke { Dab, Pigment, Stroke, spacing, thinnest, widest }

// At this many units a second, or fewer, the brush is at its widest.
const crawl = 70.0

// A dab's width is averaged with this many on each side, since a pointer's speed is jittery.
const smoothing = 8

data Mark { at: Point, width: F64 }

pub type Brush { pigment: Pigment, marks: List<Mark>, hand: Point, time: F64 } where marks.size >= 1

// Times are in milliseconds.
pub fn Brush.new(pigment: Pigment, start: Point, time: F64) -> Brush {
  hand = paper.kept_inside_border(start)
  Brush { pigment, marks: [Mark { at: hand, width: thinnest }], hand, time }
}

fn width_at(speed: F64) -> F64 { (widest * (crawl / speed).pow(0.9)).clamp(thinnest, widest) }

pub fn Brush.move_to(edit self, point: Point, time: F64) {
  hand = paper.kept_inside_border(point)
  distance = hand.distance(@hand)
  if distance < spacing { return }

  seconds = max(time - @time, 0.1) / 1000.0
  @line_to(hand, width_at(distance / seconds))
  @time = time
}

// Draws on at a set width, whatever the speed.
pub fn Brush.line_to(edit self, point: Point, width: F64) {
  @hand = paper.kept_inside_border(point)
  if @marks.size == 1 { @marks[0].width = width }

  var at = @marks[@marks.size - 1].at
  while at.distance(@hand) >= spacing {
    at = at.toward(@hand, spacing / at.distance(@hand))
    @marks.push(Mark { at, width })
  }
}

// The stroke so far, less any end that's in the ring. It's none if too little is left.
pub fn Brush.stroke(self) -> Stroke? {
  first = try @marks.find_where(mark => not paper.is_in_ring(mark.at))
  last = try @marks.find_last_where(mark => not paper.is_in_ring(mark.at))
  marks = @marks[first..last + 1]
  if marks.size < 3 { return none }

  // People draw small details slowly, and an eye shouldn't turn into a highway.
  limit = min(4.0 + 1.5 * F64(marks.size), widest)
  Stroke { pigment: @pigment, dabs: List.filled_by(marks.size, i => smoothed(marks, i, limit)) }
}

fn smoothed(marks: [Mark], index: Int, width_limit: F64) -> Dab {
  near = marks[max(index - smoothing, 0)..min(index + smoothing + 1, marks.size)]
  width = near.sum(mark => mark.width) / F64(near.size)

  var at = marks[index].at
  if 0 < index < marks.size - 1 { at = (marks[index - 1].at + at + marks[index + 1].at) / 3.0 }

  // Tenths are fine enough to draw, and short to save.
  Dab {
    at: Point(at.x.round_to(1), at.y.round_to(1)),
    width: width.round_to(1).clamp(thinnest, width_limit),
  }
}
