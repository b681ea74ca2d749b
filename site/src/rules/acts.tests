import ./circuit { Circuit }
import ./ink { Ink }

// The lion's average tone, on a poster that also has these strokes.
fn lion_tone(rivals: [Stroke]) -> Int {
  channels = Circuit(lion_strokes).channels.size
  tones = Ink.settled(Circuit(lion_strokes + rivals)).tones[..channels].flat_map(it => it)
  tones.sum() / tones.size
}

test "one fat shortcut drains a whole lion, where a whole seal only dims it" {
  expect lion_tone(shortcut_strokes) < lion_tone([]) / 3
  expect lion_tone([]) * 3 / 4 < lion_tone(seal_strokes) < lion_tone([])
}
