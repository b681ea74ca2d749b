// Shares the heart's output among one-way links, in whole numbers, so that none is lost to
// rounding.
//
// Junctions are numbered uphill. Home is 0, the cannon has the highest number, and every link runs
// down to a lower one, so nothing can go round in circles.

// All that the heart pumps. A link's flow is some of these parts.
pub const whole_flow = 100_000
pub const home = 0

// `pull` is how strongly a link draws traffic, compared with the others that leave its junction.
pub data Link { from: Int, to: Int, pull: Int, flow: Int = 0 }
  where 0 <= to < from and pull >= 1 and flow >= 0

pub type Traffic { pub readonly links: List<Link>, pub readonly cannon: Size }
  claim every link in @links { link.from <= @cannon }
  // Whatever enters a junction leaves it.
  claim every junction in 1..@cannon { inflow(@links, junction) == outflow(@links, junction) }
  // However much is drawn, the same amount leaves the cannon, and all of it comes home.
  claim if @cannon != home { outflow(@links, @cannon) == whole_flow }
  claim if @cannon != home { inflow(@links, home) == whole_flow }

pub spec fn inflow(links: [Link], junction: Int) -> Int {
  links.sum(link => if link.to == junction { link.flow } else { 0 })
}

pub spec fn outflow(links: [Link], junction: Int) -> Int {
  links.sum(link => if link.from == junction { link.flow } else { 0 })
}

spec fn total_pull(links: [Link], junction: Int) -> Int {
  links.sum(link => if link.from == junction { link.pull } else { 0 })
}

// All that runs from the junctions above this one to the rest.
spec fn descending(links: [Link], junction: Int) -> Int {
  links.sum(link => if link.to <= junction < link.from { link.flow } else { 0 })
}

// Whether the lists are the same, but for the flows that leave `junction`.
spec fn differ_only_at(before: [Link], after: [Link], junction: Int) -> Bool {
  after.size == before.size and every i in 0..before.size {
    after[i].from == before[i].from
      and after[i].to == before[i].to
      and after[i].pull == before[i].pull
      and (before[i].from == junction or after[i].flow == before[i].flow)
  }
}

// Sets the flow in each link. Every junction but home has to have a way out.
pub fn Traffic.new(empty: [Link], cannon: Size) -> Traffic {
  require empty.all(link => link.from <= cannon)
  require every junction in 1..=cannon { empty.any(link => link.from == junction) }
  claim result.cannon == cannon and result.links.size == empty.size
  claim every i in 0..empty.size {
    result.links[i].from == empty[i].from and result.links[i].to == empty[i].to
  }

  var links: List<Link> = empty
  var junction = cannon
  while junction > home {
    // Working downhill, each junction that's done stays balanced, since nothing later leads into
    // it.
    invariant every done in junction + 1..cannon { inflow(links, done) == outflow(links, done) }
    invariant junction == cannon or outflow(links, cannon) == whole_flow

    arriving = if junction == cannon {
      whole_flow
    } else {
      links.sum(link => if link.to == junction { link.flow } else { 0 })
    }

    spec before = links
    links = shared_out(links, junction, arriving)
    prove every other in junction..=cannon {
      inflow(links, other) == inflow(before, other)
        and (other == junction or outflow(links, other) == outflow(before, other))
    } by {
      uphill_is_untouched(before, links, junction, other)
    }

    junction -= 1
  }

  prove if cannon != home { inflow(links, home) == whole_flow } by {
    all_descends(links, cannon, home)
  }

  Traffic { links, cannon }
}

// Divides `amount` among a junction's exits. What one share loses to rounding goes on to the next.
fn shared_out(links: [Link], junction: Int, amount: Int) -> List<Link> {
  proved require amount >= 0 and links.any(link => link.from == junction)
  claim outflow(result, junction) == amount
  claim differ_only_at(links, result, junction)

  pull = links.sum(link => if link.from == junction { link.pull } else { 0 })
  var shared = List<Link>(), carry = 0
  for at, link in links {
    invariant 0 <= carry < pull
    invariant outflow(shared, junction) * pull + carry == amount * total_pull(links[..at], junction)

    if link.from == junction {
      due = amount * link.pull + carry
      shared.push(Link { ..link, flow: due / pull })
      carry = due % pull
    } else {
      shared.push(link)
    }
  }

  shared
}

proof fn uphill_is_untouched(before: [Link], after: [Link], junction: Int, other: Int) {
  require differ_only_at(before, after, junction) and other >= junction
  claim inflow(after, other) == inflow(before, other)
  claim other == junction or outflow(after, other) == outflow(before, other)
}

// If every junction balances, the whole flow passes each level on its way down.
proof fn all_descends(links: [Link], cannon: Int, junction: Int) {
  require 0 <= junction < cannon and links.all(link => link.from <= cannon)
  require outflow(links, cannon) == whole_flow
  require every other in 1..cannon { inflow(links, other) == outflow(links, other) }
  decreases cannon - junction
  claim descending(links, junction) == whole_flow

  if junction + 1 < cannon {
    all_descends(links, cannon, junction + 1)
    one_step_down(links, junction + 1)
  }
}

proof fn one_step_down(links: [Link], junction: Int) {
  claim descending(links, junction - 1)
    == descending(links, junction) - inflow(links, junction) + outflow(links, junction)
}
