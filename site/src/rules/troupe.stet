// The whole company of cells. Nobody joins it and nobody leaves.
import ./cell { Cell, is_between, is_carried_over, keeps_to_the_roads, stop_at }
import ./circuit { Circuit }
import ./commute { Stage, is_in_order, is_next_stop }
import ./usher { Usher }

pub const troupe_size = 200

// While the poster is blank, this many go ahead and wait by the cannon for the first stroke.
const opening_act = 24

pub type Troupe { pub readonly cells: List<Cell>, usher: Usher }
  claim @cells.size == troupe_size

// A cell has passed the middle of this segment of a stretch's channel.
pub data Footprint { stretch: Int, segment: Int }

pub spec fn Footprint.is_left_by(self, before: Cell, after: Cell) -> Bool {
  before.place is :road(a)
    and after.place is :road(b)
    and a.stretch == @stretch
    and b.stretch == @stretch
    and is_between(@segment, a.position, b.position)
}

pub fn Troupe.new() -> Troupe {
  Troupe { cells: List.filled_by(troupe_size, number => Cell(number)), usher: Usher() }
}

// How long the show has been running, in milliseconds.
pub fn Troupe.clock(self) -> Int { @usher.clock }

pub fn Troupe.count_in(self, stage: Stage) -> Int {
  @cells.count(cell => cell.place.stage() == stage)
}

pub fn Troupe.parachutes(self) -> Int { @cells.count(cell => cell.place is :parachute(_, _)) }

pub proof fn everyone_is_counted(troupe: Troupe) {
  claim troupe.count_in(:right_heart)
      + troupe.count_in(:lungs)
      + troupe.count_in(:left_heart)
      + troupe.count_in(:drawing)
    == troupe_size
}

pub fn Troupe.advance(edit self, circuit: Circuit, milliseconds: Size) -> List<Footprint> {
  claim every i, cell in old @cells { is_in_order(cell.place.stage(), @cells[i].place.stage()) }
  claim every i, cell in old @cells { keeps_to_the_roads(cell.place, @cells[i].place, circuit) }
  claim every i, cell in old @cells {
    if cell.place.is_in(circuit) {
      @cells[i].place.is_in(circuit)
        and is_next_stop(stop_at(cell.place, circuit), stop_at(@cells[i].place, circuit))
    }
  }

  claim every footprint in result {
    any i in 0..troupe_size { footprint.is_left_by((old @cells)[i], @cells[i]) }
  }

  standing = @cells.count(cell => cell.place is not :seat)
  @usher.tick(milliseconds, circuit.is_blank() and standing >= opening_act)

  var footprints = List<Footprint>()
  for i in 0..troupe_size {
    invariant every footprint in footprints {
      any j in 0..i { footprint.is_left_by((old @cells)[j], @cells[j]) }
    }

    before = copy @cells[i].place
    @cells[i].advance(circuit, edit @usher, F64(milliseconds) / 1000.0)
    if before is :road(from) and @cells[i].place is :road(to) and from.stretch == to.stretch {
      track(edit footprints, to.stretch, from.position, to.position)
    }
  }

  footprints
}

fn track(edit footprints: List<Footprint>, stretch: Int, from: F64, to: F64) {
  (a, b) = (from.round().to_int_clamped(), to.round().to_int_clamped())
  for segment in min(a, b)..max(a, b) { footprints.push(Footprint { stretch, segment }) }
}

pub fn Troupe.reroute(edit self, before: Circuit, after: Circuit) {
  claim every i, cell in old @cells { @cells[i].place.stage() == cell.place.stage() }
  claim every i, cell in old @cells { is_carried_over(cell.place, @cells[i].place, before, after) }

  @usher.renumber(
    before.channels.map(channel => after.channels.find_where(it => it.is_same_road(channel)))
  )
  for edit cell in @cells { cell.reroute(before, after) }
}
