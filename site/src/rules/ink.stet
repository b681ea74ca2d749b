// The color on the paper. Cells lay it down, and it fades to whatever their traffic can keep up.
import ./circuit { Circuit }
import ./plumbing { Channel }
import ./traffic { whole_flow }
import ./troupe { Footprint }

pub const full_tone = 1000

// How much one passing cell adds.
const load = 200

// A tone that's too deep for its traffic loses one for each this many milliseconds.
const fading_time = 4

pub type Ink {
  // The tone of each segment of each channel. Flights and veins have none.
  pub readonly tones: List<List<Int>>,
  // The deepest tone that each stretch's traffic keeps up.
  limits: List<Int>,
}
  claim every tones in @tones {
    every tone in tones { 0 <= tone <= full_tone }
  }
  claim every limit in @limits { 0 <= limit <= full_tone }

// Whether there's a tone for each segment of each vessel, and for nothing else.
pub spec fn Ink.fits(self, circuit: Circuit) -> Bool {
  @limits.size == circuit.stretches.size and has_tones_for(circuit.channels, @tones)
}

spec fn has_tones_for(channels: [Channel], tones: [List<Int>]) -> Bool {
  tones.size == channels.size and every i, channel in channels {
    tones[i].size == if channel.kind is :vessel(_) { channel.points.size - 1 } else { 0 }
  }
}

// Whether this has just the color of `earlier`, and any further channels are bare.
pub spec fn Ink.adds_nothing_to(self, earlier: Ink) -> Bool {
  earlier.tones.is_prefix_of(@tones) and every i in earlier.tones.size..@tones.size {
    every tone in @tones[i] { tone == 0 }
  }
}

// Whether each vessel that has kept its line and its ink has kept its color, and any other is bare.
pub spec fn Ink.keeps_just(self, earlier: Ink, was: Circuit, now: Circuit) -> Bool {
  every j, channel in now.channels {
    @tones.get(j) is some(tones)
      and if was.channels.any(it => are_inked_alike(it, channel)) {
        any i, source in was.channels {
          are_inked_alike(source, channel) and earlier.tones.get(i) == tones
        }
      } else {
        every tone in tones { tone == 0 }
      }
  }
}

spec fn are_inked_alike(a: Channel, b: Channel) -> Bool {
  a.owner == b.owner and a.kind == b.kind and a.points == b.points
}

// Bare paper.
pub fn Ink.new(circuit: Circuit) -> Ink {
  claim result.fits(circuit)
  claim every tones in result.tones { tones.all(tone => tone == 0) }

  Ink {
    tones: circuit.channels.map(channel => List.filled(max(channel.widths.size - 1, 0), 0)),
    limits: List.filled_by(circuit.stretches.size, stretch => limit_of(circuit, stretch)),
  }
}

// The color that a poster comes to, if it's left alone.
pub fn Ink.settled(circuit: Circuit) -> Ink {
  claim result.fits(circuit)

  var ink = Ink(circuit)
  for i, stretch in circuit.stretches {
    if ink.limits[i] > 0 {
      ink.tones[stretch.channel][stretch.low()..stretch.high()].fill(ink.limits[i])
    }
  }

  ink
}

// The same color, on a poster that has gained some strokes. Those only add channels at the end, so
// each channel has kept its number, and there's no need to search as `carried_by_id` does.
pub fn Ink.carried_by_number(self, circuit: Circuit) -> Ink {
  claim result.adds_nothing_to(self)
  claim if has_tones_for(circuit.channels[..@tones.size], @tones) { result.fits(circuit) }

  var ink = Ink(circuit)
  for channel, tones in @tones { ink.tones[channel] = tones }
  ink
}

// The same color, on a poster that has been retouched. A removal renumbers the channels, so each is
// searched for by its vessel's id and its line. A vessel with a new ink isn't found, and is bare.
pub fn Ink.carried_by_id(self, before: Circuit, after: Circuit) -> Ink {
  claim result.keeps_just(self, before, after)
  claim if @fits(before) { result.fits(after) }

  var ink = Ink(after)
  for number, channel in after.channels {
    source = before.channels.find_where(it => it.is_same_road(channel) and it.kind == channel.kind)
    if source is some(earlier) { ink.tones[number] = @tones[earlier] }
  }

  ink
}

// Tone grows with the logarithm of the flow, as the eye expects. A fine vessel needs less to blush.
fn limit_of(circuit: Circuit, number: Int) -> Int {
  stretch = circuit.stretches[number]
  widths = circuit.channels[stretch.channel].widths
  if widths.is_empty() { return 0 }

  trickle = 25.0 * widths[stretch.low()..stretch.high()].sum() / F64(stretch.high() - stretch.low())
  depth = (F64(circuit.flow(number)) / trickle).powi(2).log1p()
  deepest = (F64(whole_flow) / trickle).powi(2).log1p()
  (F64(full_tone) * depth / deepest).round().to_int_clamped(0, full_tone)
}

// Lets some time pass, in which cells left these footprints. It returns whether anything changed.
pub fn Ink.advance(
  edit self,
  circuit: Circuit,
  footprints: [Footprint],
  milliseconds: Size,
) -> Bool {
  claim deepens_only_under(footprints, circuit, old @tones, @tones)
  claim result or identical(self, old self)

  has_faded = @fade(circuit, milliseconds.ceil_div(fading_time))
  @deepen(circuit, footprints) or has_faded
}

spec fn deepens_only_under(
  footprints: [Footprint],
  circuit: Circuit,
  before: [List<Int>],
  after: [List<Int>],
) -> Bool {
  after.size == before.size and every channel, tones in after {
    tones.size == before[channel].size and every segment, tone in tones {
      tone <= before[channel][segment] or any footprint in footprints {
        footprint.segment == segment
          and circuit.stretches.get(footprint.stretch)?.channel == channel
      }
    }
  }
}

fn Ink.deepen(edit self, circuit: Circuit, footprints: [Footprint]) -> Bool {
  var has_changed = false
  for footprint in footprints {
    limit = @limits[footprint.stretch]
    channel = circuit.stretches[footprint.stretch].channel
    if limit == 0 or @tones[channel][footprint.segment] >= limit { continue }
    @tones[channel][footprint.segment] = min(@tones[channel][footprint.segment] + load, limit)
    has_changed = true
  }

  has_changed
}

fn Ink.fade(edit self, circuit: Circuit, amount: Size) -> Bool {
  var has_changed = false
  for i, stretch in circuit.stretches {
    if @tones[stretch.channel].is_empty() { continue }
    for segment in stretch.low()..stretch.high() {
      tone = @tones[stretch.channel][segment]
      if tone <= @limits[i] { continue }
      @tones[stretch.channel][segment] = max(tone - amount, @limits[i])
      has_changed = true
    }
  }

  has_changed
}
