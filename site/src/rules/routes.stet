// Where each cell is on the poster, including its way through the heart and the tents.
import math { pi, tau }
import ./cell { Place, Road }
import ./circuit { Circuit }
import ./commute { Room }
import ./paper { ring_center }
import ./point { Point, along, curve }
import ./troupe { troupe_size }

// Routes are measured from the ring's center. The heart faces us, so its right is on our left.
pub const vena_cava = curve([(0, 172), (-4, 140), (-58, 112), (-100, 70), (-100, 32), (-46, 32)])
pub const right_ventricle = curve([(-46, 32), (-42, 58), (-24, 96), (-12, 68), (-13, 26)])

pub const lungs = [
  curve([
    (-13, 26), (-16, -18), (-36, -52), (-76, -54), (-78, -16), (-40, -12), (30, -8), (46, 32),
  ]),
  curve([(-13, 26), (-16, -18), (10, -50), (76, -54), (78, -16), (70, -2), (58, 12), (46, 32)]),
]

pub const left_atrium = curve([(46, 32), (54, 40), (38, 56)])
pub const left_ventricle = curve([(38, 56), (36, 72), (24, 80)])
pub const barrel = curve([(24, 80), (12, 60), (12, 20), (0, -10), (0, -112)])

pub fn lung_of(number: Int) -> Int { number % 2 }

pub fn location(number: Int, place: Place, circuit: Circuit) -> Point {
  match place {
    :seat => ring_center + seat(number)
    :inside(room, progress) => ring_center + in_room(number, room, progress)
    :road(road) => road.point(circuit) + weave(number, road)
    :parachute(from, progress) => {
      from.toward(ring_center + seat(number), progress) + Point(0, -70) * (pi * progress).sin()
    }
  }
}

// Cells weave from wall to wall, and so fill a wide vessel.
fn weave(number: Int, road: Road) -> Point {
  Point.polar(0.8 * road.radius, F64(number) * 2.4 + road.position * 0.3)
}

pub fn seat(number: Int) -> Point { in_aisle(number, 0) }

fn in_room(number: Int, room: Room, progress: F64) -> Point {
  match room {
    :aisle => in_aisle(number, progress)
    :right_atrium => along(vena_cava, progress) + elbow_room(number) * progress.powi(6)
    :right_ventricle =>
      along(right_ventricle, progress) + elbow_room(number) * (1.0 - progress.powi(3))
    :lungs => along(lungs[lung_of(number)], progress)
    :left_atrium => along(left_atrium, progress) + elbow_room(number) * progress.sqrt()
    :left_ventricle => along(left_ventricle, progress) + elbow_room(number)
    :barrel => along(barrel, progress) + elbow_room(number) * (1.0 - progress).powi(4)
  }
}

// In a chamber the cells spread out like the seeds of a sunflower.
fn elbow_room(number: Int) -> Point {
  Point.polar(2.6 * F64(number % 24).sqrt(), F64(number) * 2.4)
}

// Each cell has its own seat in one of two rows, and the aisle goes from there to the gate.
fn in_aisle(number: Int, progress: F64) -> Point {
  side = if number % 2 == 0 { 1.0 } else { -1.0 }
  row = if number / 2 % 2 == 0 { 148.0 } else { 160.0 }
  turn = 0.06 + (pi - 0.06) * F64(number / 2) / F64(troupe_size / 2)
  radius = row + (paper.ring_radius - row) * progress.powi(8)
  Point.polar(radius, tau / 4.0 + side * turn * (1.0 - progress))
}
