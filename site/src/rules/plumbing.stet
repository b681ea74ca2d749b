// Joins strokes to the circulation. An end that touches an earlier vessel makes a junction there.
// A loose end gets a flight from the cannon, or a vein that leads home.
import math { pi }
import ./layout { Joint, Layout }
import ./paper
import ./point { Point, arc }
import ./stroke { Pigment, Stroke, spacing }

// The first two junctions. The gate is at the foot of the ring, where all the veins come home.
pub const gate = 0
pub const cannon = 1

// An end joins a vessel if it's this close to its wall.
const reach = 9.0

// A level is a guess at the pressure, from the cannon's down to the veins'.
const cannon_level = 1.0
const vein_level = 0.0

// Nothing flows between equal pressures, so a new vessel's ends differ in level by at least this.
const least_fall_between_joints = 0.15
const least_fall_with_loose_end = 0.3

pub type Kind = flight | vessel(Pigment) | vein

pub data Channel {
  kind: Kind,
  // The id of the vessel that this is, or was laid for. The two great veins have none.
  owner: Size? = none,
  points: List<Point>,
  // A vessel's width at each point.
  widths: List<F64> = [],
  // The junction at each point that has one. Both ends do.
  junctions: Map<Int, Int> = Map(),
  // The level at each of a vessel's two ends.
  levels: (F64, F64) = (0.0, 0.0),
}

pub fn Channel.is_vessel(self, id: Size) -> Bool { @kind is :vessel(_) and @owner == id }

// Whether two posters' channels are one road, whatever its number, ink or width in each.
pub fn Channel.is_same_road(self, other: Channel) -> Bool {
  @owner == other.owner
    and (@kind == other.kind or (@kind is :vessel(_) and other.kind is :vessel(_)))
    and @points == other.points
}

pub fn Channel.radius_at(self, index: Int) -> F64 {
  if @kind is :vessel(_) { @widths[index] / 2.0 } else { 0.0 }
}

pub spec fn Channel.has_its_widths(self) -> Bool {
  if @kind is :vessel(_) {
    @widths.size == @points.size and @points.size >= 2
  } else {
    @widths.is_empty()
  }
}

// Only veins reach the gate, and only flights the cannon. Nothing joins a flight in midair.
pub spec fn Channel.may_have(self, junction: Int, index: Int) -> Bool {
  (junction != gate or @kind is :vein)
    and (junction == cannon) == (@kind is :flight and index == 0)
    and if @kind is :flight { index == 0 or index == @points.size - 1 }
}

pub spec fn is_clear_of(kind: Kind, junction: Int, channels: [Channel]) -> Bool {
  every channel in channels {
    every _, other in channel.junctions { channel.kind != kind or other != junction }
  }
}

// Whether each earlier channel still has its number, kind, owner, line and widths.
pub spec fn are_kept(earlier: [Channel], later: [Channel]) -> Bool {
  earlier.size <= later.size and every i, channel in earlier {
    later[i].kind == channel.kind
      and later[i].owner == channel.owner
      and identical(later[i].points, channel.points)
      and identical(later[i].widths, channel.widths)
  }
}

// A vessel follows from its own stroke and layout, whatever else is on the poster.
pub spec fn Channel.is_made_from(self, stroke: Stroke, layout: Layout) -> Bool {
  @kind == :vessel(stroke.pigment)
    and @owner == layout.id
    and identical(@points, stroke.line(layout))
    and identical(@widths, stroke.widths())
}

// Whether each stroke has a vessel, and is laid as it was pinned, if it was.
pub spec fn are_laid(strokes: [Stroke], layouts: [Layout], channels: [Channel]) -> Bool {
  layouts.size == strokes.size and every i, stroke in strokes {
    (if stroke.pinned_to is some(pinned) { identical(layouts[i], pinned) })
      and any channel in channels { channel.is_made_from(stroke, layouts[i]) }
  }
}

pub type Plumbing {
  pub readonly channels: List<Channel> = [],
  pub readonly junction_count: Size = 2,
  // How each stroke was laid.
  pub readonly layouts: List<Layout> = [],
}
  claim every channel in @channels { channel.has_its_widths() }
  claim @junction_count >= 2
  claim every channel in @channels {
    every index, junction in channel.junctions {
      0 <= junction < @junction_count and channel.may_have(junction, index)
    }
  }
  // No flight meets a vein.
  claim every channel in @channels {
    every _, junction in channel.junctions {
      if channel.kind is :flight { is_clear_of(:vein, junction, @channels) }
    }
  }

data Spot { channel: Int, index: Int }
type Hookup = from_cannon | to_vein | onto(Spot)

// What each of a stroke's ends is to be hooked up to, and the record of that.
data Plan { start: Hookup, end: Hookup, layout: Layout }

// A stroke only ever adds channels at the end of the list, so earlier ones keep their numbers.
pub fn Plumbing.new(strokes: [Stroke]) -> Plumbing {
  claim if strokes.is_empty() { result.channels.is_empty() }
  claim are_laid(strokes, result.layouts, result.channels)

  var plumbing = Plumbing {}
  if strokes.is_empty() { return plumbing }

  for side in [-1.0, 1.0] {
    plumbing.lay(Channel { kind: :vein, points: half_ring(side) }, gate, plumbing.new_junction())
  }

  for stroke in strokes { plumbing.add_vessel(stroke) }
  plumbing
}

pub proof fn later_strokes_keep_channels(strokes: [Stroke], count: Size) {
  require count <= strokes.size
  claim if Plumbing(strokes[..count]) returns earlier and Plumbing(strokes) returns later {
    are_kept(earlier.channels, later.channels)
  }

  if count > 0 and Plumbing(strokes[..count]) returns earlier and Plumbing(strokes) returns _ {
    // The two runs are alike until the shorter one ends, and the longer one then only adds.
    prove every n in 0..=count {
      identical(
        Plumbing.new.given(strokes[..count]).loop(2).after(n).plumbing,
        Plumbing.new.given(strokes).loop(2).after(n).plumbing,
      )
    }

    prove every n in count..=strokes.size {
      are_kept(earlier.channels, Plumbing.new.given(strokes).loop(2).after(n).plumbing.channels)
    }
  }
}

// The two great veins hug the ring, and all the others branch from them.
fn half_ring(side: F64) -> List<Point> {
  List.filled_by(61, i => {
    paper.ring_center + Point.polar(paper.ring_radius, pi / 2.0 + side * pi * F64(i) / 60.0)
  })
}

fn Plumbing.add_vessel(edit self, stroke: Stroke) {
  claim are_kept(old @channels, @channels)
  claim @layouts.last() is some(newest)
    and identical(@layouts[..@layouts.size - 1], old @layouts)
    and (if stroke.pinned_to is some(pinned) { identical(newest, pinned) })
    and @channels.last() is some(vessel)
    and vessel.is_made_from(stroke, newest)

  Plan { start, end, layout } = match stroke.pinned_to {
    some(pinned) => @plan_as_pinned(pinned)
    none => @plan_afresh(stroke)
  }

  points = stroke.line(layout)
  from = @connect(start, points[0], layout.id)
  to = @connect(end, points[points.size - 1], layout.id)
  widths = stroke.widths()
  levels = (@level(start), @level(end))
  kind = Kind.vessel(stroke.pigment)
  @lay(Channel { kind, owner: layout.id, points, widths, levels }, from, to)
  @layouts.push(layout)
}

fn Plumbing.plan_as_pinned(self, layout: Layout) -> Plan {
  start = @hookup_of(layout.start, layout.starts_upstream)
  end = @hookup_of(layout.end, not layout.starts_upstream)
  Plan { start, end, layout }
}

fn Plumbing.plan_afresh(self, stroke: Stroke) -> Plan {
  (first, last) = (stroke.dabs[0], stroke.dabs[stroke.dabs.size - 1])
  (start, end) = @hookups(@touched_by(first.at), @touched_by(last.at))
  Plan { start, end, layout: @layout_of(start, end) }
}

fn Plumbing.layout_of(self, start: Hookup, end: Hookup) -> Layout {
  Layout {
    id: if @layouts.last() is some(newest) { newest.id + 1 } else { 0 },
    start: @joint_of(start),
    end: @joint_of(end),
    starts_upstream: @level(start) > @level(end),
  }
}

// Where several vessels meet, the host is the oldest, since the others only end there.
fn Plumbing.joint_of(self, hookup: Hookup) -> Joint? {
  :onto(touched) = hookup else return none
  spot = @oldest_at(touched)
  host = @channels[spot.channel].owner else panic("every vessel has an id")
  Joint { host, index: spot.index, at: @point_at(touched) }
}

fn Plumbing.oldest_at(self, spot: Spot) -> Spot {
  junction = @channels[spot.channel].junctions.get(spot.index) else return spot
  for number, channel in @channels[..spot.channel] {
    if channel.kind is not :vessel(_) { continue }
    for index, other in channel.junctions {
      if other == junction { return Spot { channel: number, index } }
    }
  }

  spot
}

fn Plumbing.hookup_of(self, end: Joint?, is_upstream: Bool) -> Hookup {
  if end is some(joint) and @channels.find_where(it => it.is_vessel(joint.host)) is some(channel) {
    return :onto(Spot { channel, index: joint.index })
  }

  if is_upstream { :from_cannon } else { :to_vein }
}

// Takes what each end touches. If both touch at about the same level, only the start joins. A loose
// end has the blood run the way that the stroke was drawn, unless there's too little fall that way.
fn Plumbing.hookups(self, start: Hookup?, end: Hookup?) -> (Hookup, Hookup) {
  match (start, end) {
    (some(a), some(b)) if (@level(a) - @level(b)).abs() >= least_fall_between_joints => (a, b)
    (some(a), _) if @level(a) >= vein_level + least_fall_with_loose_end => (a, :to_vein)
    (some(a), _) => (a, :from_cannon)
    (none, some(b)) if @level(b) <= cannon_level - least_fall_with_loose_end => (:from_cannon, b)
    (none, some(b)) => (:to_vein, b)
    (none, none) => (:from_cannon, :to_vein)
  }
}

fn Plumbing.level(self, hookup: Hookup) -> F64 {
  match hookup {
    :from_cannon => cannon_level
    :to_vein => vein_level
    :onto(spot) => {
      channel = @channels[spot.channel]
      (start, end) = channel.levels
      start + (end - start) * F64(spot.index) / F64(channel.points.size - 1)
    }
  }
}

// Lays whatever a vessel's end needs, and returns the junction there.
fn Plumbing.connect(edit self, hookup: Hookup, end: Point, owner: Size) -> Int {
  proved require if hookup is :onto(spot) { @kind_at(spot) is some(:vessel(_)) }
  claim cannon < result < @junction_count and @junction_count >= old @junction_count
  claim are_kept(old @channels, @channels)

  if hookup is :onto(spot) { return @junction_at(spot) }

  junction = @new_junction()
  if hookup is :from_cannon {
    @lay(Channel { kind: :flight, owner, points: flight_to(end) }, cannon, junction)
  } else {
    mouth = @nearest(end, F64.infinity(), kind => kind is :vein)
      else panic("the great veins are laid first")
    points = vein_between(end, @point_at(mouth))
    @lay(Channel { kind: :vein, owner, points }, junction, @junction_at(mouth))
  }

  junction
}

fn Plumbing.lay(edit self, take channel: Channel, from: Int, to: Int) {
  proved require channel.has_its_widths() and channel.junctions.is_empty()
  proved require 0 <= from < @junction_count and channel.may_have(from, 0)
  proved require 0 <= to < @junction_count and channel.may_have(to, channel.points.size - 1)
  proved require if channel.kind is :flight { is_clear_of(:vein, to, @channels) }
  proved require if channel.kind is :vein {
    is_clear_of(:flight, from, @channels) and is_clear_of(:flight, to, @channels)
  }

  channel.junctions[0] = from
  channel.junctions[channel.points.size - 1] = to
  @channels.push(channel)
}

fn Plumbing.new_junction(edit self) -> Int {
  @junction_count += 1
  @junction_count - 1
}

fn Plumbing.junction_at(edit self, spot: Spot) -> Int {
  proved require @kind_at(spot) != :flight

  junction = @channels[spot.channel].junctions.get(spot.index) else @new_junction()
  @channels[spot.channel].junctions[spot.index] = junction
  junction
}

spec fn Plumbing.kind_at(self, spot: Spot) -> Kind? { @channels.get(spot.channel)?.kind }

fn Plumbing.point_at(self, spot: Spot) -> Point { @channels[spot.channel].points[spot.index] }

// The spot that a stroke's end would join. Unlike a click, which may pick anywhere on a vessel's
// line, it goes to one of the vessel's points, and the oldest vessel wins a tie.
fn Plumbing.touched_by(self, end: Point) -> Hookup? {
  :onto(try @nearest(end, reach, kind => kind is :vessel(_)))
}

// The nearest spot whose wall is no further than `max_gap` from the target.
fn Plumbing.nearest(self, target: Point, max_gap: F64, is_wanted: fn(Kind) -> Bool) -> Spot? {
  claim if result is some(spot) { @kind_at(spot) is some(kind) and is_wanted(kind) }

  var best: Spot? = none, least = F64.infinity()
  for number, channel in @channels {
    if not is_wanted(channel.kind) { continue }
    for index, point in channel.points {
      distance = point.distance(target)
      if distance < least and distance - channel.radius_at(index) <= max_gap {
        (best, least) = (Spot { channel: number, index }, distance)
      }
    }
  }

  best
}

fn flight_to(net: Point) -> List<Point> {
  aim = Point(paper.muzzle.toward(net, 0.3).x, max(min(paper.muzzle.y, net.y) - 230.0, -40.0))
  arc(paper.muzzle, aim, net, 40)
}

// A vein meanders, so that it doesn't look ruled.
fn vein_between(from: Point, to: Point) -> List<Point> {
  segments = (from.distance(to) / spacing).to_int_clamped(1, 1000)
  sideways = Point(from.y - to.y, to.x - from.x) * 0.06
  List.filled_by(segments + 1, i => {
    fraction = F64(i) / F64(segments)
    paper.kept_inside_border(from.toward(to, fraction) + sideways * (2.0 * pi * fraction).sin())
  })
}
