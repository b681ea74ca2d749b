// The circulation of a whole poster: which way the blood runs in each stretch, and how much of it.
//
// A vessel is known in three ways:
// - Its place in drawing order, counted from 0, is its index in the poster's strokes and in
//   `layouts`. The panel and a retouch go by that. It changes when an earlier vessel is removed.
// - Its id is its layout's, and the `owner` of its channel, its flight and its vein. That stays the
//   same for as long as the vessel is on the poster, so joints, the pick and the reel go by it.
// - Its channel's number is its index in `channels`, among the flights and veins. Stretches, cells
//   and color go by that. Drawing leaves the numbers alone, but removing a vessel can change them.
//
// `layouts` leads from a place to an id, `place_of` leads back, and `vessel_channels` leads from a
// place to a channel's number.
import ./layout { Layout }
import ./plumbing { Channel, Plumbing, are_laid }
import ./pressure { Pipe, is_ranking, pressures, ranks }
import ./stroke { Stroke }
import ./traffic { Link, Traffic, home }

// Flights and veins hardly resist, so it's only the artist's vessels that compete. That has to hold
// for a chain of 200 veins, each fed by a fat dash. Much more, and rounding would blur a hairline's
// flow.
const open_road = 1e11

// Every vessel resists as if it were this many segments longer, or a dot would outdo any road.
const entrance = 14.0

// The part of a channel between two junctions. Blood runs from the point `start` to `end`, which
// may be the earlier of the two.
pub data Stretch { channel: Int, start: Int, end: Int, pressures: (F64, F64) = (0.0, 0.0) }

pub fn Stretch.low(self) -> Int { min(@start, @end) }
pub fn Stretch.high(self) -> Int { max(@start, @end) }

pub fn Stretch.covers(self, position: F64) -> Bool { F64(@low()) <= position <= F64(@high()) }

// A stretch has the same number as its link in `traffic`.
pub type Circuit {
  pub readonly channels: List<Channel>,
  pub readonly stretches: List<Stretch>,
  pub readonly traffic: Traffic,
  // How each stroke was laid.
  pub readonly layouts: List<Layout>,
}
  claim @stretches.size == @traffic.links.size
  claim every channel in @channels { channel.has_its_widths() }
  claim every stretch in @stretches { 0 <= stretch.channel < @channels.size }
  claim leads_through_vessels(@channels, @stretches, @traffic.links, @traffic.cannon)

// Only flights leave the cannon, only vessels leave the end of a flight, and only veins lead home.
spec fn leads_through_vessels(
  channels: [Channel],
  stretches: [Stretch],
  links: [Link],
  cannon: Int,
) -> Bool {
  require links.size == stretches.size
  require every stretch in stretches { 0 <= stretch.channel < channels.size }

  every i, link in links {
    kind = channels[stretches[i].channel].kind
    (link.from == cannon) == (kind is :flight)
      and (link.to != home or kind is :vein)
      and every j, next in links {
        if kind is :flight and next.from == link.to {
          channels[stretches[j].channel].kind is :vessel(_)
        }
      }
  }
}

pub fn Circuit.new(strokes: [Stroke]) -> Circuit {
  claim if strokes.is_empty() { result.is_blank() }
  claim Plumbing(strokes) returns _ and identical(result.channels, Plumbing(strokes).channels)
  claim are_laid(strokes, result.layouts, result.channels)

  laid = Plumbing(strokes)
  if strokes.is_empty() {
    return Circuit { channels: [], stretches: [], traffic: Traffic([], home), layouts: [] }
  }

  var stretches = cut_at_junctions(laid.channels)
  pipes = stretches.map(stretch => pipe_of(stretch, laid.channels[stretch.channel]))
  levels = pressures(pipes, laid.junction_count)
  rank = ranks(pipes, levels)
  spec cuts = stretches
  for i, pipe in pipes {
    invariant every j, cut in cuts { stretches[j].channel == cut.channel }

    stretches[i].pressures = (levels[pipe.a], levels[pipe.b])
    if rank[pipe.a] < rank[pipe.b] { stretches[i] = stretches[i].reversed() }
  }

  links = pipes.map(pipe => link_of(pipe, levels, rank))
  traffic = Traffic(links, rank[plumbing.cannon])
  prove every i, link in traffic.links {
    runs_along(link, laid.channels[stretches[i].channel], rank)
  }

  proof plumbing_leads_through_vessels(laid, stretches, traffic.links, rank)
  Circuit { channels: laid.channels, stretches, traffic, layouts: laid.layouts }
}

// Whether both of a link's ends are junctions of the channel.
spec fn runs_along(link: Link, channel: Channel, rank: [Int]) -> Bool {
  (any _, junction in channel.junctions { rank.get(junction) == link.from })
    and any _, junction in channel.junctions { rank.get(junction) == link.to }
}

// This holds whatever the pressures are, since ranking only renumbers the junctions.
proof fn plumbing_leads_through_vessels(
  laid: Plumbing,
  stretches: [Stretch],
  links: [Link],
  rank: [Int],
) {
  require is_ranking(rank) and links.size == stretches.size
  require every stretch in stretches { 0 <= stretch.channel < laid.channels.size }
  require every i, link in links { runs_along(link, laid.channels[stretches[i].channel], rank) }
  claim leads_through_vessels(laid.channels, stretches, links, rank[plumbing.cannon])
}

pub fn Circuit.is_blank(self) -> Bool { @stretches.is_empty() }

pub fn Circuit.flow(self, stretch: Int) -> Int { @traffic.links[stretch].flow }

// The place in drawing order of the vessel with this id, if it's on the poster.
pub fn Circuit.place_of(self, id: Size?) -> Int? { @layouts.find_where(layout => layout.id == id) }

// The number of each vessel's channel, in drawing order.
pub fn Circuit.vessel_channels(self) -> List<Int> {
  List.filled_by(@channels.size, i => i).filter(i => @channels[i].kind is :vessel(_))
}

// The flow in the busiest stretch of each vessel, in drawing order.
pub fn Circuit.vessel_flows(self) -> List<Int> {
  var busiest = List.filled(@channels.size, 0)
  for i, stretch in @stretches {
    busiest[stretch.channel] = max(busiest[stretch.channel], @flow(i))
  }

  @vessel_channels().map(channel => busiest[channel])
}

fn Stretch.reversed(self) -> Stretch {
  Stretch { channel: @channel, start: @end, end: @start, pressures: (@pressures.1, @pressures.0) }
}

fn cut_at_junctions(channels: [Channel]) -> List<Stretch> {
  claim every stretch in result { 0 <= stretch.channel < channels.size }

  var stretches = List<Stretch>()
  for number, channel in channels {
    cuts = channel.junctions.keys().sorted()
    for i in 1..cuts.size {
      stretches.push(Stretch { channel: number, start: cuts[i - 1], end: cuts[i] })
    }
  }

  stretches
}

fn pipe_of(stretch: Stretch, channel: Channel) -> Pipe {
  (a, b) = (channel.junctions[stretch.start], channel.junctions[stretch.end])
  if channel.kind is not :vessel(_) { return Pipe { a, b, conductance: open_road } }

  resistance = channel.widths[stretch.low()..stretch.high()].sum(resistance_of)
  segments = F64(channel.points.size - 1)
  Pipe { a, b, conductance: segments / (segments + entrance) / resistance }
}

// By Poiseuille's law, twice the width carries sixteen times as much. The constant is a kindness to
// hairlines, which would otherwise never see a cell.
fn resistance_of(width: F64) -> F64 { 1.0 / (width.powi(4) + 600.0) }

// The solver's floats only set the proportions. Traffic turns them into flows that add up exactly.
fn link_of(pipe: Pipe, levels: [F64], rank: [Int]) -> Link {
  current = (levels[pipe.a] - levels[pipe.b]).abs() * pipe.conductance
  Link {
    from: max(rank[pipe.a], rank[pipe.b]),
    to: min(rank[pipe.a], rank[pipe.b]),
    pull: (current * 1e6).to_int_clamped(1, 10_000_000_000_000),
  }
}
