// The steps that Undo and Redo can take. extra/undo hides its steps, so no claim could read them.

pub const max_steps = 1000

// In each list, the last is the next to come back.
pub type History<T> { pub readonly past: List<T> = [], pub readonly future: List<T> = [] }
  claim @past.size + @future.size <= max_steps

pub fn History.new<T>() -> History<T> { History {} }

// Adds a step, and forgets the oldest if there's no room.
pub fn History.record(edit self, take before: T) {
  if @past.size == max_steps { _ = @past.remove(0) }
  @past.push(before)
  @future.clear()
}

// Trades the present for the step before it. With no such step, it does nothing.
pub fn History.undo(edit self, take present: T) -> T? {
  earlier = try @past.pop()
  @future.push(present)
  earlier
}

pub fn History.redo(edit self, take present: T) -> T? {
  later = try @future.pop()
  @past.push(present)
  later
}
