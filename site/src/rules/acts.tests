import json
import ./circuit { Circuit }
import ./ink { Ink }
import ./poster { Poster }
import ./samples { Doodle, strokes_of }

// The lion's average tone, on a poster that also has these strokes.
fn lion_tone(rivals: [Stroke]) -> Int {
  channels = Circuit(lion_strokes).channels.size
  tones = Ink.settled(Circuit(lion_strokes + rivals)).tones[..channels].flat_map(it => it)
  tones.sum() / tones.size
}

test "one fat shortcut drains a whole lion, where a whole seal only dims it" {
  expect lion_tone(shortcut_strokes) < lion_tone([]) / 3
  expect lion_tone([]) * 3 / 4 < lion_tone(seal_strokes) < lion_tone([])
}

test "no two of the acts' strokes are alike, and each is still itself once it's been saved" {
  strokes = lion_strokes + seal_strokes + shortcut_strokes
  expect strokes.all(stroke => strokes.count(other => other == stroke) == 1)
  expect json.decode<List<Stroke>>(json.encode(strokes)) == strokes
}

test "an act's missing strokes come in its own order" (act: Act, picks: [u8], doodles: [Doodle]) {
  whole = act.strokes()
  present = picks.map(pick => Int(pick) % whole.size)
  var absent = List<Stroke>()
  for i, stroke in whole {
    if not present.has(i) { absent.push(stroke) }
  }

  expect act.missing_from(present.map(i => whole[i]) + strokes_of(doodles, :grid)) == absent
}

test "an act's vessel is present however it's retouched, until it's removed" {
  var poster = Poster(seal_strokes)
  poster.apply(:retouch(0, :squeeze))
  poster.apply(:retouch(1, :widen))
  poster.apply(:retouch(2, :reink(:gold)))
  expect Act.seal.is_among(poster.strokes)
  poster.apply(:retouch(0, :remove))
  expect Act.seal.missing_from(poster.strokes) == seal_strokes[..1]
}
