// The poster and the troupe together. The page can change them only through these methods.
import ./cell { has_passed, is_carried_over, keeps_to_the_roads, stop_at }
import ./commute { is_in_order, is_next_stop }
import ./plumbing { are_kept }
import ./poster {
  Change, Poster, are_nested, differ_only_in_ink, is_changed_by, nested_posters_share_channels,
}
import ./stroke { Stroke }
import ./troupe { Troupe, troupe_size }

pub type Circus {
  pub readonly poster: Poster,
  pub readonly troupe: Troupe,
  // This goes up whenever the vessels or their color change, so the page knows when to repaint.
  pub readonly edition: Int = 0,
}
  claim every cell in @troupe.cells { cell.place.is_in(@poster.circuit) }

pub fn Circus.new(strokes: [Stroke]) -> Circus {
  Circus { poster: Poster(strokes), troupe: Troupe() }
}

pub fn Circus.apply(edit self, change: Change) {
  claim is_changed_by(change, old @poster, @poster)
  claim @edition > old @edition
  claim every i, cell in old @troupe.cells { @troupe.cells[i].place.stage() == cell.place.stage() }
  claim every i, cell in old @troupe.cells {
    is_carried_over(cell.place, @troupe.cells[i].place, old @poster.circuit, @poster.circuit)
  }

  // Adding or taking off the last strokes relays no road.
  claim if are_nested(old @poster.strokes, @poster.strokes) {
    are_kept(old @poster.circuit.channels, @poster.circuit.channels)
      or are_kept(@poster.circuit.channels, old @poster.circuit.channels)
  }

  // No road is swapped under a cell, so a change can't carry one from a flight to a vein.
  claim every i, cell in old @troupe.cells {
    stop = stop_at(@troupe.cells[i].place, @poster.circuit)
    stop == :parachute or stop == stop_at(cell.place, old @poster.circuit)
  }

  before = copy @poster.circuit
  @poster.apply(change)
  proof nested_posters_share_channels(old @poster, @poster)
  @troupe.reroute(before, @poster.circuit)
  @edition += 1
}

// Puts up a different poster. Whoever is out on the old one goes home.
pub fn Circus.reopen(edit self, strokes: [Stroke]) {
  claim @poster.is_reopened_with(strokes)
  claim @edition > old @edition
  claim every i, cell in old @troupe.cells { @troupe.cells[i].place.stage() == cell.place.stage() }
  claim every i, cell in old @troupe.cells {
    place = @troupe.cells[i].place
    if cell.place is :road(_) { place is :parachute(_, _) } else { identical(place, cell.place) }
  }

  @apply(:clear)
  @poster = Poster(strokes)
}

pub fn Circus.advance(edit self, milliseconds: Size) {
  claim differ_only_in_ink(old @poster, @poster)
  claim every i, cell in old @troupe.cells {
    is_in_order(cell.place.stage(), @troupe.cells[i].place.stage())
  }

  claim every i, cell in old @troupe.cells {
    keeps_to_the_roads(cell.place, @troupe.cells[i].place, @poster.circuit)
  }

  claim every i, cell in old @troupe.cells {
    is_next_stop(
      stop_at(cell.place, @poster.circuit),
      stop_at(@troupe.cells[i].place, @poster.circuit),
    )
  }

  // The cells carry all the color. A tone deepens only where one has just passed.
  claim every channel, tones in @poster.ink.tones {
    every segment, tone in tones {
      tone <= (old @poster.ink.tones)[channel][segment] or any i in 0..troupe_size {
        has_passed((old @troupe.cells)[i].place, @troupe.cells[i].place, channel, segment)
      }
    }
  }

  // The page hears of every change of color.
  claim @edition > old @edition or identical(@poster, old @poster)

  footprints = @troupe.advance(@poster.circuit, milliseconds)
  if @poster.advance(footprints, milliseconds) { @edition += 1 }
}
