// The red cells, in their hats.
import browser
import math { pi, tau }
import ../rules/cell { Cell }
import ../rules/circuit { Circuit }
import ../rules/circus { Circus }
import ../rules/point { Point }
import ../rules/routes { location }
import ./pen {
  Pen, at, circle, cream, fill, gold, line, navy, outline, polygon, red, scatter, soot,
}
import ./ring { paint_props, paint_ring }

// Vessels tunnel under the ring, and flights pass over everything.
type Layer = on_paper | in_ring | in_air

fn layer_of(cell: Cell, circuit: Circuit) -> Layer {
  match cell.place {
    :seat | :inside(_, _) => :in_ring
    :parachute(_, _) => :in_air
    :road(road) => match circuit.channels[road.channel].kind {
      :flight => :in_air
      :vessel(_) => :on_paper
      :vein => :in_ring
    }
  }
}

pub fn paint_performance(pen: Pen, circus: Circus) {
  paint_layer(pen, circus, :on_paper)
  paint_ring(pen, circus.troupe.clock())
  paint_layer(pen, circus, :in_ring)
  paint_props(pen, circus.troupe.clock())
  paint_layer(pen, circus, :in_air)
}

fn paint_layer(pen: Pen, circus: Circus, layer: Layer) {
  size = if layer == :in_ring { 0.85 } else { 1.15 }
  for number, cell in circus.troupe.cells {
    if layer_of(cell, circus.poster.circuit) == layer { paint_cell(pen, circus, number, size) }
  }
}

pub fn paint_cell(pen: Pen, circus: Circus, number: Int, size: F64) {
  cell = circus.troupe.cells[number]
  at(pen, location(number, cell.place, circus.poster.circuit), () => {
    pen.scale(size, size)
    pen.rotate(tilt(cell, number, F64(circus.troupe.clock()) / 1000.0))
    if cell.place is :parachute(_, _) { paint_parachute(pen) }
    paint_body(pen, cell.oxygen(circus.poster.circuit))
    paint_hat(pen, number)
  })
}

// Cells on the road turn somersaults, and the rest sway in a wave.
fn tilt(cell: Cell, number: Int, seconds: F64) -> F64 {
  if cell.place is :road(_) { return seconds * (scatter(number, 4) - 0.5) * 12.0 }
  0.3 * (seconds * 4.0 + F64(number) * 0.08).sin()
}

// Oxygen turns a cell from wine to scarlet, and is carried under one arm as a bubble.
fn paint_body(pen: Pen, oxygen: F64) {
  pen.begin_path()
  pen.ellipse(0, 0, 5.8, 4.9, 0, 0, tau)
  glow = (oxygen * 10.0).round().to_int_clamped(0, 10)
  fill(pen, "rgb({164 + 9 * glow} {40 + 2 * glow} {82 - 3 * glow})")
  outline(pen, "#4a0d1a", 0.8)
  pen.fill_style = "white"
  for x in [-2.9, 0.7] { pen.fill_rect(x, -1.9, 2.2, 2.6) }
  pen.fill_style = soot
  for x in [-2.1, 1.1] { pen.fill_rect(x, -0.9, 1.1, 1.5) }
  if oxygen < 0.05 { return }

  circle(pen, Point(6, 2.5), 3.2 * oxygen.sqrt())
  fill(pen, "#e6faff")
  outline(pen, "#3b8fb5", 0.6)
}

fn paint_hat(pen: Pen, number: Int) {
  match number % 3 {
    0 => {
      pen.fill_style = soot
      pen.fill_rect(-4.6, -5.2, 9.2, 1.4)
      pen.fill_rect(-2.7, -10.5, 5.4, 6)
      pen.fill_style = gold
      pen.fill_rect(-2.7, -6.6, 5.4, 1.4)
    }
    1 => {
      polygon(pen, [Point(-3.4, -4), Point(0, -12), Point(3.4, -4)])
      fill(pen, "#17908c")
      circle(pen, Point(0, -12), 1.5)
      fill(pen, red)
    }
    else => {
      polygon(pen, [Point(-3.2, -4), Point(-2.3, -9), Point(2.3, -9), Point(3.2, -4)])
      fill(pen, gold)
      outline(pen, soot, 0.7)
    }
  }
}

fn paint_parachute(pen: Pen) {
  line(pen, [Point(-10, -18), Point(0, 0), Point(10, -18)])
  outline(pen, navy, 0.5)
  pen.begin_path()
  pen.arc(0, -18, 10, pi, tau)
  pen.close_path()
  fill(pen, cream)
  outline(pen, navy, 0.7)
  pen.begin_path()
  pen.ellipse(0, -18, 4, 10, 0, pi, tau)
  fill(pen, red)
}
