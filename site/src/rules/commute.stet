// The way round that every cell takes. It has four stages, which the roll call divides into stops.
// Inside the ring, a cell goes through rooms, and a stop there may take in two of them.

pub type Stage = right_heart | lungs | left_heart | drawing

// The order of a round trip. A cell stays in its stage, or goes on to the very next one.
pub spec fn is_in_order(before: Stage, after: Stage) -> Bool {
  before == after or match before {
    :right_heart => after == :lungs
    :lungs => after == :left_heart
    :left_heart => after == :drawing
    :drawing => after == :right_heart
  }
}

// The aisle leads from the seats to the heart, and the barrel is the left ventricle's way out. The
// lungs are the whole way from one side of the heart to the other, with a tent in the middle.
pub table Room    | stage: Stage | seconds: F64 {
  aisle           | :right_heart | 0.9
  right_atrium    | :right_heart | 0.9
  right_ventricle | :right_heart | 0.5
  lungs           | :lungs       | 1.4
  left_atrium     | :left_heart  | 0.3
  left_ventricle  | :left_heart  | 0.25
  barrel          | :left_heart  | 0.2
}

pub table Stop    | stage: Stage | label: Str {
  seat            | :right_heart | "seat"
  right_atrium    | :right_heart | "atrium"
  right_ventricle | :right_heart | "ventricle"
  lungs           | :lungs       | "tent"
  left_atrium     | :left_heart  | "atrium"
  left_ventricle  | :left_heart  | "ventricle"
  flight          | :drawing     | "flight"
  vessel          | :drawing     | "vessel"
  vein            | :drawing     | "vein"
  parachute       | :drawing     | "chute"
}

// The way round, stop by stop. The only way on from a flight is into a vessel that someone drew.
pub spec fn is_next_stop(before: Stop, after: Stop) -> Bool {
  before == after or match before {
    :seat => after == :right_atrium
    :right_atrium => after == :right_ventricle
    :right_ventricle => after == :lungs
    :lungs => after == :left_atrium
    :left_atrium => after == :left_ventricle
    :left_ventricle => after == :flight
    :flight => after == :vessel
    :vessel => after == :vein
    :vein => after is :vessel | :right_atrium
    :parachute => after == :seat
  }
}
