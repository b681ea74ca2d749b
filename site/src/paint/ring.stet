// The center ring, with its heart, its two lung tents and its cannon.
import browser
import math { pi, tau }
import ../rules/paper { ring_center, ring_radius }
import ../rules/point { Point }
import ../rules/routes
import ../rules/troupe { troupe_size }
import ../rules/usher { beat_length, squeeze_length }
import ./pen { Pen, at, circle, cream, fill, gold, line, navy, outline, polygon, red, soot, star }

const vein_blue = "#6f93c4"
const stale = "#b5cbe8"
const fresh = "#ffd9c4"

const right_side = routes.vena_cava + routes.right_ventricle
const left_side = routes.left_atrium + routes.left_ventricle + routes.barrel

// How hard the heart is squeezing, from 0 to 1.
fn squeeze(clock: Int) -> F64 {
  (pi * min(F64(clock % beat_length) / F64(squeeze_length), 1.0)).sin().powi(2)
}

// All that the cells pass in front of.
pub fn paint_ring(pen: Pen, clock: Int) {
  at(pen, ring_center, () => {
    paint_stands(pen)
    paint_floor(pen)
    at(pen, Point(0, 60), () => paint_heart(pen, squeeze(clock)))
    paint_passages(pen)
  })
}

// All that they pass behind.
pub fn paint_props(pen: Pen, clock: Int) {
  breath = (tau * F64(clock) / F64(4 * beat_length)).sin()
  for side in [-1.0, 1.0] {
    at(pen, ring_center + Point(side * 74.0, -28), () => paint_tent(pen, breath))
  }

  at(pen, ring_center + Point(0, 7.0 * squeeze(clock)), () => paint_cannon(pen))
  at(pen, paper.muzzle, () => paint_smoke(pen, F64(clock % beat_length) / F64(beat_length)))
}

fn paint_stands(pen: Pen) {
  circle(pen, Point {}, ring_radius)
  fill(pen, "#f4d68f")
  outline(pen, navy, 10)
  outline(pen, vein_blue, 7)
  pen.fill_style = "#c9953f"
  for number in 0..troupe_size {
    seat = routes.seat(number)
    pen.fill_rect(seat.x - 2.0, seat.y - 2.0, 4, 4)
  }
}

fn paint_floor(pen: Pen) {
  circle(pen, Point {}, 137)
  fill(pen, navy)
  outline(pen, soot, 10)
  outline(pen, cream, 8)
  pen.line_cap = :butt
  pen.set_line_dash([tau * 137.0 / 48.0])
  outline(pen, red, 8)
  pen.set_line_dash(List<F64>())
  pen.line_cap = :round
  for (x, y, size) in [
    (108, 4, 8), (106, 46, 6), (84, 82, 8), (50, 111, 5), (-114, 2, 7), (-34, -104, 6),
    (34, -104, 6),
  ] {
    star(pen, Point(F64(x), F64(y)), F64(size))
    fill(pen, gold)
  }
}

fn paint_heart(pen: Pen, squeezed: F64) {
  pen.scale(1.04 - 0.1 * squeezed, 1.03 - 0.06 * squeezed)
  pen.begin_path()
  pen.move_to(0, 68)
  pen.bezier_curve_to(-50, 46, -84, 8, -82, -26)
  pen.bezier_curve_to(-80, -64, -24, -72, 0, -42)
  pen.bezier_curve_to(24, -72, 80, -64, 82, -26)
  pen.bezier_curve_to(84, 8, 50, 46, 0, 68)
  fill(pen, red)
  outline(pen, gold, 3)
}

// Every wall is painted before any hollow, so that the pipes open into the chambers.
fn paint_passages(pen: Pen) {
  for (wall, right, left) in [(1.5, soot, soot), (0.0, stale, fresh)] {
    for lung in routes.lungs {
      paint_pipe(pen, lung[..lung.size / 2 + 1], right, wall)
      paint_pipe(pen, lung[lung.size / 2..], left, wall)
    }

    paint_pipe(pen, right_side, right, wall)
    paint_pipe(pen, left_side, left, wall)
    paint_chambers(pen, -1, right, wall)
    paint_chambers(pen, 1, left, wall)
  }
}

fn paint_pipe(pen: Pen, route: [Point], color: Str, wall: F64) {
  line(pen, route)
  outline(pen, color, 10.0 + 2.0 * wall)
}

fn paint_chambers(pen: Pen, side: F64, color: Str, wall: F64) {
  circle(pen, Point(side * 47.0, 32), 18.0 + wall)
  fill(pen, color)
  pen.begin_path()
  pen.ellipse(side * 25.0, 79, 18.0 + wall, 27.0 + wall, side * 0.45, 0, tau)
  fill(pen, color)
}

// A tent swells and sinks as it breathes. Its origin is the middle of its doorstep.
fn paint_tent(pen: Pen, breath: F64) {
  pen.scale(1.0 + 0.04 * breath, 1.0 + 0.03 * breath)
  peak = Point(0, -72)
  polygon(pen, [
    peak,
    peak + Point(0, -17),
    peak + Point(17, -12.0 + 2.0 * breath),
    peak + Point(0, -7),
  ])
  fill(pen, gold)
  outline(pen, soot, 1.2)
  for stripe in 0..7 {
    (left, right) = (F64(stripe) * 12.0 - 42.0, F64(stripe) * 12.0 - 30.0)
    color = if stripe % 2 == 0 { "#17908c" } else { cream }

    // The middle stripes are drawn up like curtains, to show the cells taking on oxygen.
    polygon(pen, [
      Point(left, hem(left)),
      Point(left * 0.9, -38),
      Point(right * 0.9, -38),
      Point(right, hem(right)),
    ])
    fill(pen, color)
    outline(pen, soot, 0.8)
    line(pen, [peak])
    pen.quadratic_curve_to(right * 0.4, -50, right, -38)
    pen.arc(left + 6.0, -38, 6, 0, pi)
    pen.quadratic_curve_to(left * 0.4, -50, peak.x, peak.y)
    fill(pen, color)
    outline(pen, soot, 0.8)
  }
}

fn hem(x: F64) -> F64 {
  if x.abs() < 10.0 { -27.0 } else { 0.0 }
}

fn paint_cannon(pen: Pen) {
  polygon(pen, [
    Point(-10, -110), Point(10, -110), Point(15, -16), Point(8, 0), Point(-8, 0), Point(-15, -16),
  ])
  fill(pen, gold)
  outline(pen, soot, 1.5)
  line(pen, [Point(-5, -104), Point(-9, -20)])
  outline(pen, "#fff0bd", 2.5)
  for (y, reach) in [(-110.0, 11.0), (-84.0, 10.5), (-22.0, 14.0)] {
    line(pen, [Point(-reach, y), Point(reach, y)])
    outline(pen, soot, 8)
    outline(pen, red, 5.5)
  }

  star(pen, Point(1, -53), 9)
  fill(pen, red)
}

fn paint_smoke(pen: Pen, age: F64) {
  for puff in 0..5 {
    circle(
      pen,
      Point.polar(8.0 + 24.0 * age.sqrt(), -pi * (F64(puff) + 1.0) / 6.0),
      4.0 + 8.0 * age,
    )
    fill(pen, "rgb(255 255 255 / {(1.0 - age).powi(2)})")
  }
}
