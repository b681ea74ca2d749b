// The outline round the picked vessel. It's hollow, so that the vessel's color and cells show.
import browser
import ./pen { Pen, line, navy, outline }
import ./vessels { Vessel, runs_of }

const limelight = "#3df5ff"

// This rubs out the middle of what it paints, so it needs a canvas to itself.
pub fn paint_highlight(pen: Pen, vessel: Vessel) {
  paint_band(pen, vessel, navy, 8.5)
  paint_band(pen, vessel, limelight, 6.5)
  paint_band(pen, vessel, navy, 3)
  pen.global_composite_operation = :destination_out
  paint_band(pen, vessel, navy, 2)
  pen.global_composite_operation = :source_over
}

fn paint_band(pen: Pen, vessel: Vessel, color: Str, past_wall: F64) {
  for run in runs_of(vessel) {
    line(pen, run.points)
    outline(pen, color, run.width + 2.0 * past_wall)
  }
}
