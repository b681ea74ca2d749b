// Strokes for the other tests to draw with.
import ./brush { Brush }
import ./point { Point }
import ./stroke { Stroke }

pub fn line(x1: F64, y1: F64, x2: F64, y2: F64, width: F64 = 8.0) -> Stroke {
  var brush = Brush(:crimson, Point(x1, y1), 0.0)
  brush.line_to(Point(x2, y2), width)
  brush.stroke() else panic("the line is too short")
}

// Generated strokes run between the pegs of a small grid, so that they often meet, cross and loop.
pub type Peg = Int where 0 <= it < 12
pub data Doodle { from: Peg, via: Peg, to: Peg, width: u8 }

fn place_of(peg: Peg) -> Point { Point(F64(100 + peg % 4 * 60), F64(300 + peg / 4 * 60)) }

pub fn strokes_of(doodles: [Doodle]) -> List<Stroke> {
  doodles.filter_map(doodle => {
    var brush = Brush(:teal, place_of(doodle.from), 0.0)
    for peg in [doodle.via, doodle.to] { brush.line_to(place_of(peg), F64(doodle.width)) }
    brush.stroke()
  })
}
