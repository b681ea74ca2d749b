import ./circus { Circus }
import ./samples { line, pass_time }

const lane = line(100, 200, 400, 200, width: 6.0)
const shortcut = line(800, 300, 900, 300, width: 28.0)

// The two great veins come first, and then the lane's flight and vein.
const lane_channel = 4

test "there's no color until a cell brings it" {
  circuit = Circuit([lane])
  var ink = Ink(circuit)
  expect not ink.advance(circuit, [], 60_000)
  expect ink.advance(circuit, [Footprint { stretch: circuit.stretches.size - 1, segment: 7 }], 16)
  expect ink.tones[lane_channel][7] == 200 and ink.tones.sum(it => it.sum()) == 200
}

test "the troupe inks a lone vessel fully, from end to end" {
  var circus = Circus([])
  circus.apply(:draw([lane]))
  pass_time(edit circus, 15s)
  expect circus.poster.ink.tones[lane_channel] == List.filled(lane.dabs.size - 1, full_tone)
}

test "a fat shortcut drains a vessel that it doesn't even touch" {
  var circus = Circus([lane])
  circus.apply(:draw([shortcut]))
  expect circus.poster.ink.tones[lane_channel].all(tone => tone == full_tone)
  pass_time(edit circus, 15s)
  expect circus.poster.ink.tones[lane_channel].all(tone => tone < 100)
  expect circus.poster.ink == Ink.settled(Circuit([lane, shortcut]))
}

test "a vessel is inked fully under the ring, up to its edge or the gate, and along the border" {
  stroke = each(
    line(380, 500, 820, 500),
    line(308, 500, 428, 500),
    line(600, 792, 600, 672),
    line(600, 328, 600, 208),
    line(44, 44, 44, 400),
  )
  var circus = Circus([])
  circus.apply(:draw([stroke]))
  pass_time(edit circus, 15s)
  expect circus.poster.ink.tones[lane_channel] == List.filled(stroke.dabs.size - 1, full_tone)
}
