// What the other tests share: strokes to draw with, and ways to run and measure a poster.
import ./brush { Brush }
import ./circuit { Circuit }
import ./circus { Circus }
import ./paper
import ./point { Point }
import ./stroke { Stroke }

// A longer step is quicker to test, and carries each cell further at once.
pub fn pass_time(edit circus: Circus, time: Duration, step: Duration = 100ms) {
  for _ in 0..time.ms() by step.ms() { circus.advance(step.ms()) }
}

// Each vessel's share of the traffic, in drawing order.
pub fn percents(circuit: Circuit) -> List<Int> {
  circuit.vessel_flows().map(flow => (flow + 500) / 1000)
}

pub fn line(x1: F64, y1: F64, x2: F64, y2: F64, width: F64 = 8.0) -> Stroke {
  var brush = Brush(:crimson, Point(x1, y1), 0.0)
  brush.line_to(Point(x2, y2), width)
  brush.stroke() else panic("the line is too short")
}

// Equal dashes that don't touch, down one column and up the next, so each vein joins the last.
pub fn dashes(count: Size, length: F64, width: F64) -> List<Stroke> {
  List.filled_by(count, i => {
    row = if i / 25 % 2 == 0 { i % 25 } else { 24 - i % 25 }
    (x, y) = (F64(420 - i / 25 * 124), F64(60 + row * 32))
    line(x, y, x - length, y, width: width)
  })
}

// Tiny strokes that use up a poster's room, well clear of the Seal.
pub fn specks(count: Size) -> List<Stroke> {
  List.filled_by(count, i => {
    (x, y) = (F64(60 + i % 7 * 50), F64(180 + i / 7 * 22))
    line(x, y, x + 20.0, y, width: 3.0)
  })
}

// 160 upright hairlines, in 20 columns and 8 rows.
pub fn hatching() -> List<Stroke> {
  List.filled_by(160, i => {
    (x, y) = (F64(800 + i % 20 * 16), F64(220 + i / 20 * 76))
    line(x, y, x, y + 60.0, width: 2.2)
  })
}

// Generated strokes run between the twelve pegs of a board, so that they often meet, cross and
// loop.
pub type Board = grid | ring | border | both_sides
pub type Peg = Int where 0 <= it < 12
pub data Doodle { from: Peg, via: Peg, to: Peg, width: u8 }

// The first four are exactly on the ring's edge, at its sides, the gate and the top. Then come
// some that are just off the edge, the ring's center, and some that are clear of it.
const ring_pegs = [
  Point(428, 500), Point(772, 500), Point(600, 672), Point(600, 328), Point(427, 508),
  Point(722, 622), Point(479, 379), Point(606, 673), Point(600, 500), Point(380, 500),
  Point(820, 500), Point(600, 720),
]

// The corners and sides of the border, and some places that are near enough to join a line on it.
const border_pegs = [
  Point(44, 44), Point(300, 44), Point(44, 300), Point(1156, 44), Point(1156, 856), Point(44, 856),
  Point(900, 856), Point(1156, 600), Point(150, 60), Point(160, 44), Point(60, 60),
  Point(1140, 700),
]

fn Board.place_of(self, peg: Peg) -> Point {
  match self {
    :grid => Point(F64(100 + peg % 4 * 60), F64(300 + peg / 4 * 60))
    :ring => ring_pegs[peg]
    :border => border_pegs[peg]
    :both_sides => Point([300.0, 800.0, 400.0, 900.0][peg % 4], F64(280 + peg / 4 * 220))
  }
}

pub fn strokes_of(doodles: [Doodle], board: Board) -> List<Stroke> {
  doodles.filter_map(doodle => {
    var brush = Brush(:teal, board.place_of(doodle.from), 0.0)
    for peg in [doodle.via, doodle.to] { brush.line_to(board.place_of(peg), F64(doodle.width)) }
    brush.stroke()
  })
}

fn points_between(from: Peg, to: Peg, board: Board) -> List<Point> {
  strokes_of([Doodle { from, via: to, to, width: 8 }], board)[0].dabs.map(dab => dab.at)
}

test "the boards have strokes under the ring, from its edge, along the border and on each side" {
  tunnel = points_between(0, 10, :ring)
  expect tunnel[0].distance(paper.ring_center) == paper.ring_radius and tunnel.any(paper.is_in_ring)
  expect points_between(0, 3, :border).all(point => point.y == paper.border)
  expect points_between(2, 10, :both_sides).all(point => point.x < 428.0)
  expect points_between(1, 9, :both_sides).all(point => point.x > 772.0)
}
