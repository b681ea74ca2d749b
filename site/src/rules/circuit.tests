import ./point { Point }
import ./retouch { Retouch }
import ./samples { Board, Doodle, dashes, line, percents, strokes_of }
import ./stroke { Dab }
import ./traffic { whole_flow }

test "a vessel's place, id and channel lead to each other, before and after a removal" (
  doodles: [Doodle; 5],
  pick: u8,
) {
  drawn = [line(100, 300, 280, 300)] + strokes_of(doodles, each(Board.all))
  left = Retouch.remove.applied(drawn, Circuit(drawn).layouts, Int(pick) % drawn.size)
  for strokes in [drawn, left] {
    circuit = Circuit(strokes)
    expect circuit.vessel_channels().size == strokes.size
    for place, number in circuit.vessel_channels() {
      (channel, layout) = (circuit.channels[number], circuit.layouts[place])
      expect channel.is_vessel(layout.id) and channel.points == strokes[place].line(layout)
      expect circuit.place_of(layout.id) == place
    }
  }
}

test "a lone vessel carries everything, however fine it is" {
  expect Circuit([line(100, 200, 400, 200, width: each(2.2, 28.0))]).vessel_flows() == [whole_flow]
}

test "vessels of one length share by the fourth power of their widths" {
  // They conduct 5^4 + 600 = 1,225 and 10^4 + 600 = 10,600.
  circuit = Circuit([line(100, 200, 400, 200, width: 5.0), line(100, 300, 400, 300, width: 10.0)])
  expect percents(circuit) == [10, 90]
}

test "the shorter of two vessels gets more" {
  // With the entrance, they're 64 and 32 segments long.
  expect percents(Circuit([line(100, 200, 401, 200), line(100, 300, 209, 300)])) == [33, 67]
}

test "a fat branch starves the trunk below it, and floods the trunk above" {
  circuit = Circuit([line(100, 200, 400, 200), line(190, 200, 190, 400, width: 28.0)])
  trunk = circuit.channels.find_where(it => it.kind is :vessel(_)) else panic("there's a vessel")
  above = circuit.stretches.find_where(it => it.channel == trunk) else panic("it has a stretch")
  expect circuit.flow(above) == whole_flow and circuit.flow(above + 1) < whole_flow / 100
}

test "on any poster, each stretch carries what its pressures drive through it" (
  doodles: List<Doodle>,
) {
  circuit = Circuit(strokes_of(doodles, each(Board.all)))
  currents = circuit.stretches.map(it => {
    (it.pressures.0 - it.pressures.1) * pipe_of(it, circuit.channels[it.channel]).conductance
  })

  var total = 0.0
  for i, stretch in circuit.stretches {
    if circuit.channels[stretch.channel].kind is :flight { total += currents[i] }
  }

  for i, current in currents {
    expect (F64(circuit.flow(i)) / F64(whole_flow)).is_near(current / total, 0.001)
  }
}

test "there's no way from the cannon to a vein but through a drawn vessel" (doodles: List<Doodle>) {
  circuit = Circuit(strokes_of(doodles, each(Board.all)))
  kinds = circuit.stretches.map(it => circuit.channels[it.channel].kind)
  for i, link in circuit.traffic.links {
    expect (link.from == circuit.traffic.cannon) == (kinds[i] is :flight)
    if kinds[i] is not :flight { continue }

    expect link.to != home
    for j, next in circuit.traffic.links {
      if next.from == link.to { expect kinds[j] is :vessel(_) }
    }
  }
}

test "fifty equal highways get a fiftieth each" {
  for flow in Circuit(dashes(50, 93.0, 28.0)).vessel_flows() { expect 1990 <= flow <= 2010 }
}

test "only the vessels compete, so equal ones share equally and cells spend all their load in them" (
  count: u8,
  length: u8,
  width: u8,
) {
  strokes = dashes(1 + Int(count) % 75, F64(15 + length % 14 * 6), F64(width))
  circuit = Circuit(strokes)
  share = F64(whole_flow) / F64(strokes.size)
  for flow in circuit.vessel_flows() { expect F64(flow).is_near(share, share / 200.0) }
  for stretch in circuit.stretches {
    match circuit.channels[stretch.channel].kind {
      :flight => expect stretch.pressures.1 > 0.995
      :vein => expect stretch.pressures.0 < 0.005
      :vessel(_) => {}
    }
  }
}

// A flight's flow comes from a tiny fall in pressure, which rounding could swamp.
test "the two longest hairlines that fit on a poster still share by their lengths" {
  strokes = [3987, 7987].map(size => {
    dabs =
      List.filled_by(size, i => Dab { at: Point(F64(100 + i % 2 * 6), F64(size / 10)), width: 2.2 })
    Stroke { pigment: :teal, dabs }
  })

  // With the entrance, they're 4,000 and 8,000 segments long.
  expect (Circuit(strokes).vessel_flows()[0] - 66_667).abs() < 20
}
