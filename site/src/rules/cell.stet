// One red cell: where it is, how it moves on, and what it carries.
import ./circuit { Circuit, Stretch }
import ./commute { Room, Stage, Stop, is_in_order, is_next_stop }
import ./point { Point, along }
import ./traffic { home, whole_flow }
import ./usher { Usher }

const parachute_seconds = 1.6

// `position` counts a channel's points, so it means the same when new junctions cut the channel up.
// `radius` is the channel's when the cell last moved, so a squeeze doesn't jolt the cell sideways.
pub data Road { stretch: Int, channel: Int, position: F64, radius: F64 }

// A progress goes from 0 to 1.
pub type Place =
  | seat
  | inside(room: Room, progress: F64)
  | road(Road)
  | parachute(from: Point, progress: F64)

pub fn Place.stage(self) -> Stage {
  match self {
    :seat => :right_heart
    :inside(room, _) => room.stage
    :road(_) | :parachute(_, _) => :drawing
  }
}

pub fn stop_at(place: Place, circuit: Circuit) -> Stop {
  claim result.stage == place.stage()

  match place {
    :seat => :seat
    :inside(:aisle | :right_atrium, _) => :right_atrium
    :inside(:right_ventricle, _) => :right_ventricle
    :inside(:lungs, _) => :lungs
    :inside(:left_atrium, _) => :left_atrium
    :inside(:left_ventricle | :barrel, _) => :left_ventricle
    :parachute(_, _) => :parachute
    :road(road) => match circuit.channels[road.channel].kind {
      :flight => :flight
      :vessel(_) => :vessel
      :vein => :vein
    }
  }
}

pub type Cell { pub readonly place: Place = :seat, pub readonly trips: Int = 0, pace: F64 }

// Some cells are quicker on the road than others, so a volley spreads out along a vessel.
pub fn Cell.new(number: Int) -> Cell { Cell { pace: 0.75 + F64(number * 7 % 11) * 0.05 } }

pub fn Cell.advance(edit self, circuit: Circuit, edit usher: Usher, seconds: F64) {
  claim is_in_order((old @place).stage(), @place.stage())
  claim keeps_to_the_roads(old @place, @place, circuit)
  claim if (old @place).is_in(circuit) {
    @place.is_in(circuit) and is_next_stop(stop_at(old @place, circuit), stop_at(@place, circuit))
  }

  match copy @place {
    :seat => if usher.admits() { @place = :inside(:aisle, 0.0) }
    :inside(room, progress) if progress < 1.0 =>
      @place = :inside(room, min(progress + seconds / room.seconds, 1.0))
    :inside(room, _) => if place_after(room, circuit, edit usher) is some(next) { @place = next }
    :parachute(from, progress) if progress < 1.0 =>
      @place = :parachute(from, min(progress + seconds / parachute_seconds, 1.0))
    :parachute(_, _) => @place = :seat
    :road(road) if not road.is_at_end(circuit) =>
      @place = :road(road.further(circuit, seconds * @pace))
    :road(road) => {
      junction = circuit.traffic.links[road.stretch].to
      if junction == home {
        @place = :inside(:right_atrium, 0.0)
        @trips += 1
      } else {
        @place = :road(road_from(junction, circuit, edit usher))
      }
    }
  }
}

// A cell gets on at the cannon and off at home, and leaves each junction that it enters. It
// enters a stretch only at its start, and leaves only at its end.
pub spec fn keeps_to_the_roads(before: Place, after: Place, circuit: Circuit) -> Bool {
  links = circuit.traffic.links
  match (before, after) {
    (:road(a), :road(b)) => a.stretch == b.stretch
      or (links.get(a.stretch) is some(entered)
        and links.get(b.stretch)?.from == entered.to
        and a.has_finished(circuit)
        and b.is_starting(circuit))
    (:road(a), _) => links.get(a.stretch)?.to == home and a.has_finished(circuit)
    (_, :road(b)) => links.get(b.stretch)?.from == circuit.traffic.cannon and b.is_starting(circuit)
    else => true
  }
}

spec fn Road.is_starting(self, circuit: Circuit) -> Bool {
  circuit.stretches.get(@stretch) is some(stretch) and identical(@position, F64(stretch.start))
}

spec fn Road.has_finished(self, circuit: Circuit) -> Bool {
  circuit.stretches.get(@stretch) is some(stretch) and @position == F64(stretch.end)
}

// A cell that's on a road is in a stretch of this circuit, and is shown on that stretch's channel.
pub spec fn Place.is_in(self, circuit: Circuit) -> Bool {
  if self is :road(road) { circuit.stretches.get(road.stretch)?.channel == road.channel }
}

// Whether a cell that made this move went over the middle of a channel's segment.
pub spec fn has_passed(before: Place, after: Place, channel: Int, segment: Int) -> Bool {
  before is :road(a)
    and after is :road(b)
    and a.channel == channel
    and b.channel == channel
    and is_between(segment, a.position, b.position)
}

// A position rounds up from the middle of a segment, so this puts that middle between the two.
pub spec fn is_between(segment: Int, a: F64, b: F64) -> Bool {
  (a.round().to_int_clamped() <= segment) != (b.round().to_int_clamped() <= segment)
}

// This is none if the cell has to wait.
fn place_after(room: Room, circuit: Circuit, edit usher: Usher) -> Place? {
  next: Room = match room {
    :aisle => :right_atrium
    :right_atrium => :right_ventricle
    :right_ventricle => :lungs
    :lungs => :left_atrium
    :left_atrium => :left_ventricle
    :left_ventricle | :barrel if circuit.is_blank() => return none
    :left_ventricle => if usher.fires() { :barrel } else { return none }
    :barrel => return :road(road_from(circuit.traffic.cannon, circuit, edit usher))
  }

  :inside(next, 0.0)
}

fn road_from(junction: Int, circuit: Circuit, edit usher: Usher) -> Road {
  stretch = usher.direct(circuit.traffic.links, circuit.stretches, junction)
  chosen = circuit.stretches[stretch]
  radius = circuit.channels[chosen.channel].radius_at(chosen.start)
  Road { stretch, channel: chosen.channel, position: F64(chosen.start), radius }
}

// After the poster changes, a cell carries on from where it was, or bails out if its road has gone.
pub fn Cell.reroute(edit self, before: Circuit, after: Circuit) {
  claim @place.stage() == (old @place).stage()
  claim is_carried_over(old @place, @place, before, after)

  :road(road) = copy @place else return
  channel = before.channels[road.channel]
  @place = match after.stretches.find_where(
    it => it.covers(road.position) and after.channels[it.channel].is_same_road(channel)
  ) {
    some(stretch) => :road(Road { ..road, stretch, channel: after.stretches[stretch].channel })
    none => :parachute(road.point(before), 0.0)
  }
}

// Nobody is left on a road that has gone or been relaid, and nobody else is moved.
pub spec fn is_carried_over(before: Place, after: Place, was: Circuit, now: Circuit) -> Bool {
  match (before, after) {
    (:road(a), :road(b)) => identical(b.position, a.position)
      and now.stretches.get(b.stretch) is some(stretch)
      and b.channel == stretch.channel
      and a.lies_on(stretch, was, now)
    (:road(a), :parachute(_, _)) => not now.stretches.any(it => a.lies_on(it, was, now))
    else => identical(before, after)
  }
}

// This calls neither `covers` nor `is_same_road`, so that a slip there can't change the claim too.
spec fn Road.lies_on(self, stretch: Stretch, was: Circuit, now: Circuit) -> Bool {
  was.channels.get(@channel) is some(earlier)
    and now.channels.get(stretch.channel) is some(later)
    and later.owner == earlier.owner
    and later.points == earlier.points
    and (later.kind is :flight) == (earlier.kind is :flight)
    and (later.kind is :vein) == (earlier.kind is :vein)
    and if stretch.start < stretch.end {
      F64(stretch.start) <= @position <= F64(stretch.end)
    } else {
      F64(stretch.end) <= @position <= F64(stretch.start)
    }
}

pub fn Road.point(self, circuit: Circuit) -> Point {
  points = circuit.channels[@channel].points
  along(points, @position / F64(points.size - 1))
}

fn Road.is_at_end(self, circuit: Circuit) -> Bool {
  @position == F64(circuit.stretches[@stretch].end)
}

fn Road.further(self, circuit: Circuit, seconds: F64) -> Road {
  segments_a_second = match circuit.channels[@channel].kind {
    :flight => 38.0
    :vessel(_) => 13.0 + 17.0 * (F64(circuit.flow(@stretch)) / F64(whole_flow)).cbrt()
    :vein => 55.0
  }

  step = segments_a_second * seconds
  end = F64(circuit.stretches[@stretch].end)
  position = end.clamp(@position - step, @position + step)
  Road { ..self, position, radius: circuit.channels[@channel].radius_at(position.to_int_clamped()) }
}

// From 0 to 1. A cell loads up in a tent, and spends its load as the pressure falls along a vessel.
pub fn Cell.oxygen(self, circuit: Circuit) -> F64 {
  match @place {
    :inside(:lungs, progress) => oxygen_in_lungs(progress)
    :inside(room, _) if room.stage == :left_heart => 1.0
    :road(road) => {
      stretch = circuit.stretches[road.stretch]
      (high, low) = stretch.pressures
      high + (low - high) * (road.position - F64(stretch.start)) / F64(stretch.end - stretch.start)
    }
    else => 0.0
  }
}

// A cell fills up over a fifth of its way through the lungs, from 0.4 to 0.6. On either lung's
// route it's in the tent by then, and is full just outside the door.
pub fn oxygen_in_lungs(progress: F64) -> F64 { ((progress - 0.4) * 5.0).clamp(0.0, 1.0) }
