// What's saved of a poster, and which texts count as one.
import json { Json }
import ./stroke { Stroke, are_soundly_pinned, fit_on_a_poster }

pub data Saved { strokes: List<Stroke> = [] }
  where fit_on_a_poster(strokes) and are_soundly_pinned(strokes)

pub Saved is Json

// Every version has saved its list of strokes, even an empty one, so a text without it is damaged.
pub fn read_poster(text: Str) -> Saved? {
  if text.contains(`"strokes"`) { json.try_decode<Saved>(text) } else { none }
}
