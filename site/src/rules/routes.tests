import ./circus { Circus }
import ./samples { line }

test "no cell ever jumps, through drawing, Undo and the whole commute" {
  var circus = Circus([line(100, 200, 400, 200)])
  for frame in 0..1200 {
    before = copy circus
    match frame {
      600 => circus.apply(:draw([line(190, 200, 190, 400, width: 20.0), line(400, 200, 400, 300)]))
      900 => circus.apply(:undo)
      else => circus.advance(10)
    }

    for number in 0..troupe_size by 7 {
      from = location(number, before.troupe.cells[number].place, before.poster.circuit)
      to = location(number, circus.troupe.cells[number].place, circus.poster.circuit)
      expect from.distance(to) < 30.0
    }
  }
}
