// What the browser keeps from one visit to the next: the poster, and its banner's words.
import json { Json }
import storage
import ./rules/save { Saved, read_poster }
import ./rules/stroke { Stroke }

// This version saves in the area :unsent, which outlasts a crash. What earlier versions saved
// stands in until there's a later save, even a damaged one. It isn't copied as the page opens,
// since a save that a crash took may still be on its way back.
helper later_or_older<T: Json + Copy + Owned>(later: storage.slot<T>, older: storage.slot<T>) {
  pub live is_older = later.found is none and not later.is_unreadable
  pub live value = if @is_older { older.value } else { later.value }
  pub live is_unreadable = if @is_older { older.is_unreadable } else { later.is_unreadable }
}

// `on.arrival` hears of each poster that this tab didn't save itself.
pub helper poster(on.arrival) {
  live later = storage.slot(
    "poster",
    Saved {},
    from_text: read_poster,
    area: :unsent,
    on.outside_change: arrive(),
  )

  live older = storage.slot(
    "poster",
    Saved {},
    from_text: read_poster,
    on.outside_change: if @current.is_older { arrive() },
  )

  live current = later_or_older<Saved>(@later, @older)
  var has_arrived = false

  pub live strokes = @current.value.strokes
  pub live is_unreadable = @current.is_unreadable

  pub fn set(take strokes: List<Stroke>) { @later.set(Saved { strokes }) }

  // A frozen tab misses what the others save. This looks again, and says if a poster arrived.
  pub fn catch_up() -> Bool {
    @has_arrived = false
    @later.read_again()
    @older.read_again()
    @has_arrived
  }

  fn arrive() {
    @has_arrived = true
    on.arrival()
  }
}

const house_billing = "200 red cells ★ one heart ★ no intermission"

live later_billing = storage.slot<Text>("billing", house_billing, area: :unsent)
live older_billing = storage.slot<Text>("billing", house_billing)
live current_billing = later_or_older(@later_billing, @older_billing)

// The words on the poster's banner.
pub live billing = @current_billing.value

// Whether the house's words stand in for some that can't be read.
pub live is_billing_lost = @billing == house_billing and @current_billing.is_unreadable

pub fn set_billing(words: Str) { @later_billing.set(words) }
