// Decides who goes when, and which way: out of the seats, into the cannon and through each
// junction.
import ./circuit { Stretch }
import ./traffic { Link }

// These are all in milliseconds. The heart squeezes at the start of each beat.
pub const beat_length = 840
pub const squeeze_length = 440
const between_shots = 14
const between_admissions = 40

// An exit from a junction. Unlike a link's number, this stays the same when junctions are added.
data Way { channel: Int, start: Int, is_forward: Bool }

fn way_into(stretch: Stretch) -> Way {
  Way { channel: stretch.channel, start: stretch.start, is_forward: stretch.start < stretch.end }
}

pub type Usher {
  pub readonly clock: Int = 0,
  next_admission: Int = 0,
  next_shot: Int = 0,
  is_holding_seats: Bool = false,
  // How many cells each exit is short of its share. One that has never had a cell isn't here.
  owed: Map<Way, F64> = Map(),
}

pub fn Usher.new() -> Usher { Usher {} }

pub fn Usher.tick(edit self, milliseconds: Int, is_holding_seats: Bool) {
  // Turns that nobody took aren't saved up.
  @next_admission = max(@next_admission, @clock)
  @next_shot = max(@next_shot, @clock)
  @clock += milliseconds
  @is_holding_seats = is_holding_seats
}

pub fn Usher.admits(edit self) -> Bool {
  if @is_holding_seats or @next_admission >= @clock { return false }
  @next_admission += between_admissions
  true
}

pub fn Usher.fires(edit self) -> Bool {
  if @clock % beat_length >= squeeze_length or @next_shot >= @clock { return false }
  @next_shot += between_shots
  true
}

// A new exit gets the very next cell, so that its color starts to arrive. Otherwise this picks the
// one that's owed the most.
pub fn Usher.direct(edit self, links: [Link], stretches: [Stretch], junction: Int) -> Int {
  claim links[result].from == junction

  exits = List.filled_by(links.size, i => i).filter(i => links[i].from == junction)
  open = exits.filter(i => links[i].flow > 0)
  if open.is_empty() {
    return exits.last() else panic("every junction but home has a way out")
  }

  if open.last_where(i => not @owed.has(way_into(stretches[i]))) is some(newest) {
    @owed[way_into(stretches[newest])] = 0.0
    return newest
  }

  // Exits that have gone may have left the others all ahead, or all behind.
  drift = open.sum(i => @owed[way_into(stretches[i])]) / F64(open.size)
  total = F64(open.sum(i => links[i].flow))
  for i in open {
    @owed[way_into(stretches[i])] += F64(links[i].flow) / total - drift
  }

  exit = open.max_by(i => @owed[way_into(stretches[i])]) else panic("some exit is open")
  @owed[way_into(stretches[exit])] -= 1.0
  exit
}

// Takes each channel's new number, and forgets those that have none.
pub fn Usher.renumber(edit self, numbers: [Int?]) {
  for way, debt in replace(edit @owed, Map()) {
    if numbers[way.channel] is some(channel) { @owed[Way { ..way, channel }] = debt }
  }
}
