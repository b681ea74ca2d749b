// Decides who goes when, and which way: out of the seats, into the cannon and through each
// junction.
import ./traffic { Link }

// These are all in milliseconds. The heart squeezes at the start of each beat.
pub const beat_length = 840
pub const squeeze_length = 440
const between_shots = 14
const between_admissions = 40

pub type Usher {
  pub readonly clock: Int = 0,
  next_admission: Int = 0,
  next_shot: Int = 0,
  is_holding_seats: Bool = false,
  // How many cells have gone down each link since the poster last changed.
  sent: Map<Int, Int> = Map(),
}

pub fn Usher.new() -> Usher { Usher {} }

pub fn Usher.tick(edit self, milliseconds: Int, is_holding_seats: Bool) {
  // Turns that nobody took aren't saved up.
  @next_admission = max(@next_admission, @clock)
  @next_shot = max(@next_shot, @clock)
  @clock += milliseconds
  @is_holding_seats = is_holding_seats
}

pub fn Usher.admits(edit self) -> Bool {
  if @is_holding_seats or @next_admission >= @clock { return false }
  @next_admission += between_admissions
  true
}

pub fn Usher.fires(edit self) -> Bool {
  if @clock % beat_length >= squeeze_length or @next_shot >= @clock { return false }
  @next_shot += between_shots
  true
}

// Picks the exit that's furthest behind its share. The newest wins a tie, so a new vessel gets the
// very next cell.
pub fn Usher.direct(edit self, links: [Link], junction: Int) -> Int {
  claim links[result].from == junction

  var best: Int? = none, least = F64.infinity()
  for i, link in links {
    if link.from != junction { continue }
    served = if link.flow == 0 { F64.infinity() } else { F64(@sent.get(i) else 0) / F64(link.flow) }
    if served <= least { (best, least) = (i, served) }
  }

  exit = best else panic("every junction but home has a way out")
  @sent.get_or_insert(exit, 0) += 1
  exit
}

pub fn Usher.forget_links(edit self) { @sent.clear() }
