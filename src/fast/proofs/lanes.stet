// How the count of boats that are due changes, and why it stays small.
part of lanes

spec fn Lanes.is_spaced(self, lock: Int, from: Int, to: Int) -> Bool {
  every first in from..to {
    every second in first + 1..to {
      if @is_due(lock, first) and @is_due(lock, second) { second >= first + passage_ticks }
    }
  }
}

proof fn none_are_due(lanes: Lanes, lock: Int, from: Int, middle: Int, to: Int) {
  require middle <= to, every tick in max(from, middle)..to { not lanes.is_due(lock, tick) }
  decreases to - middle
  claim lanes.due_count(lock, from, to) == lanes.due_count(lock, from, middle)

  if middle < to { none_are_due(lanes, lock, from, middle, to - 1) }
}

proof fn few_are_due(lanes: Lanes, lock: Int, from: Int, to: Int) {
  require lanes.is_spaced(lock, from, to)
  decreases max(to - from, 0)
  claim passage_ticks * lanes.due_count(lock, from, to) < max(to - from + passage_ticks, 1)

  if to <= from { return }
  if lanes.is_due(lock, to - 1) {
    none_are_due(lanes, lock, from, to - passage_ticks, to - 1)
    few_are_due(lanes, lock, from, to - passage_ticks)
  } else {
    few_are_due(lanes, lock, from, to - 1)
  }
}

// If the same boats are due from the next tick on, only this tick's has left the count.
pub proof fn one_tick_later(before: Lanes, after: Lanes, lock: Int, now: Int, to: Int) {
  require now < to,
    every tick in now + 1..to { after.is_due(lock, tick) == before.is_due(lock, tick) }
  decreases to - now
  claim after.due_count(lock, now + 1, to)
    == before.due_count(lock, now, to) - Int(before.is_due(lock, now))

  if now + 1 < to { one_tick_later(before, after, lock, now, to - 1) }
}

pub proof fn same_are_due(a: Lanes, b: Lanes, lock: Int, from: Int, to: Int) {
  require every tick in from..to { a.is_due(lock, tick) == b.is_due(lock, tick) }
  decreases max(to - from, 0)
  claim a.due_count(lock, from, to) == b.due_count(lock, from, to)

  if from < to { same_are_due(a, b, lock, from, to - 1) }
}

pub proof fn more_are_due_later(lanes: Lanes, lock: Int, from: Int, middle: Int, to: Int) {
  require middle <= to
  decreases to - middle
  claim lanes.due_count(lock, from, middle) <= lanes.due_count(lock, from, to)

  if middle < to { more_are_due_later(lanes, lock, from, middle, to - 1) }
}
