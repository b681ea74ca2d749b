// Vessels that have been taken away, as they're wound onto their spools.
import browser
import math { tau }
import ../rules/point { Point }
import ./pen { Pen, at, circle, cream, fill, gold, navy, outline, star }
import ./vessels { Vessel, paint_vessels }

// `progress` goes from 0 to 1.
pub fn paint_reeling(pen: Pen, vessels: [Vessel], progress: F64) {
  remains = vessels.map(vessel => shortened(vessel, 1.0 - progress * progress))
  paint_vessels(pen, remains)
  for vessel in remains {
    tip = vessel.points.size - 1
    at(pen, vessel.points[tip], () => {
      pen.rotate(-3.0 * tau * progress * progress)
      paint_spool(pen, 7.0 + vessel.widths[tip] / 2.0 + 6.0 * progress)
    })
  }
}

fn shortened(vessel: Vessel, fraction: F64) -> Vessel {
  segments = (F64(vessel.tones.size) * fraction).to_int_clamped(0, vessel.tones.size)
  Vessel {
    pigment: vessel.pigment,
    points: vessel.points[..segments + 1],
    widths: vessel.widths[..segments + 1],
    tones: vessel.tones[..segments].map(tone => (F64(tone) * fraction.powi(3)).to_int_clamped()),
  }
}

fn paint_spool(pen: Pen, radius: F64) {
  circle(pen, Point {}, radius)
  fill(pen, navy)
  outline(pen, gold, 3)
  star(pen, Point {}, radius * 0.8)
  fill(pen, cream)
}
