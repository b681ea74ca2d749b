// Decides who goes when, and which way: out of the seats, into the cannon and through each
// junction.
import ./circuit { Stretch }
import ./traffic { Link }

// These are all in milliseconds. The heart squeezes at the start of each beat.
pub const beat_length = 840
pub const squeeze_length = 440
const between_shots = 14
const between_admissions = 40

pub type Usher {
  pub readonly clock: Int = 0,
  next_admission: Int = 0,
  next_shot: Int = 0,
  is_holding_seats: Bool = false,
  // How many cells each link is short of its share. One that has never had a cell isn't here.
  owed: Map<Int, F64> = Map(),
}

pub fn Usher.new() -> Usher { Usher {} }

pub fn Usher.tick(edit self, milliseconds: Int, is_holding_seats: Bool) {
  // Turns that nobody took aren't saved up.
  @next_admission = max(@next_admission, @clock)
  @next_shot = max(@next_shot, @clock)
  @clock += milliseconds
  @is_holding_seats = is_holding_seats
}

pub fn Usher.admits(edit self) -> Bool {
  if @is_holding_seats or @next_admission >= @clock { return false }
  @next_admission += between_admissions
  true
}

pub fn Usher.fires(edit self) -> Bool {
  if @clock % beat_length >= squeeze_length or @next_shot >= @clock { return false }
  @next_shot += between_shots
  true
}

// A new exit gets the very next cell, so that its color starts to arrive. Otherwise this picks the
// one that's owed the most.
pub fn Usher.direct(edit self, links: [Link], junction: Int) -> Int {
  claim links[result].from == junction

  exits = List.filled_by(links.size, i => i).filter(i => links[i].from == junction)
  open = exits.filter(i => links[i].flow > 0)
  if open.is_empty() {
    return exits.last() else panic("every junction but home has a way out")
  }

  if open.last_where(i => not @owed.has(i)) is some(newest) {
    @owed[newest] = 0.0
    return newest
  }

  // Exits that have gone may have left the others all ahead, or all behind.
  drift = open.sum(i => @owed[i]) / F64(open.size)
  total = F64(open.sum(i => links[i].flow))
  for i in open { @owed[i] += F64(links[i].flow) / total - drift }
  exit = open.max_by(i => @owed[i]) else panic("some exit is open")
  @owed[exit] -= 1.0
  exit
}

// A change renumbers the links. Each exit that's still there keeps its place in the queue.
pub fn Usher.carry_over(edit self, before: [Stretch], after: [Stretch]) {
  kept = Map.of(@owed.keys(), i => (before[i].way_in(), @owed[i]))
  @owed.clear()
  for i, stretch in after {
    if kept.get(stretch.way_in()) is some(cells) { @owed[i] = cells }
  }
}
