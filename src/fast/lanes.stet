// All the boats that are going one way between locks. Each is counted at the lock that it's making
// for.
part proofs/lanes

import ../figures { passage_ticks, usual_crossing }
import ./lock_set { Counts, LockSet, Position }

// This is the least power of two that's above `usual_crossing`.
const history = 32

const short_digits = 3

pub type Lanes {
  // Item t % 32 has the locks where a boat will moor in tick t.
  due: [LockSet; history] = [LockSet.empty(); history],
  // Boats leave a lock a passage apart, so there are at most five in a lane.
  cruising: Counts<3> = Counts.new(),
  // Queues are nearly always short, so only the low digits of their lengths are worked each tick.
  moored: Counts<short_digits> = Counts.new(),
  long_queues: LongQueues = LongQueues {},
}

// The rest of the digits, which only take room while there's a long queue.
type LongQueues { locks: LockSet = LockSet.empty(), counts: Box<Counts<32>>? = none }
  claim every n: Int { @locks.contains(n) == (value_in(@counts, n) > 0) }

spec fn value_in(counts: Box<Counts<32>>?, lock: Int) -> Int {
  if counts is some(digits) { digits.value(lock) } else { 0 }
}

fn LongQueues.step(edit self, up: LockSet, down: LockSet) {
  claim every n: Int {
    value_in(@counts, n) == value_in(old @counts, n) + Int(up.contains(n)) - Int(down.contains(n))
  }

  var counts = @counts.take() else Box.of(Counts<32>.new())
  if not counts.step(up, down).is_empty() { panic("a queue's length is out of range") }
  @locks = counts.above_zero()
  if not @locks.is_empty() { @counts = counts }
}

fn LongQueues.at(self, lock: Position) -> Int { @counts?.at(lock) else 0 }

pub spec fn Lanes.moored_count(self, lock: Int) -> Int {
  (value_in(@long_queues.counts, lock) << short_digits) + @moored.value(lock)
}

pub spec fn Lanes.is_due(self, lock: Int, tick: Int) -> Bool {
  tick >= 0 and @due[tick % history].contains(lock)
}

// The boats that will moor from one tick up to, but not in, another.
pub spec fn Lanes.due_count(self, lock: Int, from: Int, to: Int) -> Int {
  decreases max(to - from, 0)
  claim result >= 0
  claim if result > 0 {
    any tick in from..to { @is_due(lock, tick) }
  }

  claim every tick in from..to {
    if @is_due(lock, tick) { result > 0 }
  }

  if to <= from { 0 } else { @due_count(lock, from, to - 1) + Int(@is_due(lock, to - 1)) }
}

pub spec fn Lanes.cruising_count(self, lock: Int) -> Int { @cruising.value(lock) }

// The count of cruising boats is right, and they're a passage apart, so that it can't go round.
pub spec fn Lanes.is_in_order(self, lock: Int, now: Int) -> Bool {
  opaque

  @cruising_count(lock) == @due_count(lock, now, now + usual_crossing)
    and @is_spaced(lock, now, now + usual_crossing)
}

// Says that a boat which sets off now would be a passage behind the one ahead.
pub spec fn Lanes.has_room(self, lock: Int, now: Int) -> Bool {
  every tick in now..now + usual_crossing {
    if @is_due(lock, tick) { tick + passage_ticks <= now + usual_crossing }
  }
}

// Says that this is what `before` becomes in a tick, at one lock.
pub spec fn Lanes.follows(
  self,
  before: Lanes,
  lock: Int,
  now: Int,
  has_set_off: Bool,
  has_boarded: Bool,
) -> Bool {
  mooring = Int(before.is_due(lock, now))
  @moored_count(lock) == before.moored_count(lock) + mooring - Int(has_boarded)
    and @cruising_count(lock) == before.cruising_count(lock) + Int(has_set_off) - mooring
    and @is_due(lock, now + usual_crossing) == has_set_off
    and (every tick in now + 1..now + usual_crossing {
      @is_due(lock, tick) == before.is_due(lock, tick)
    })
    and @is_in_order(lock, now + 1)
}

pub fn Lanes.new() -> Lanes {
  claim every n: Int {
    result.moored_count(n) == 0 and result.cruising_count(n) == 0
  }

  claim every n: Int {
    every tick: Int { not result.is_due(n, tick) }
  }

  claim every n: Int {
    every now: Size { result.is_in_order(n, now) }
  }

  Lanes {}
}

pub inline fn Lanes.with_moored(self) -> LockSet {
  claim every n: Int { result.contains(n) == (@moored_count(n) > 0) }

  @moored.above_zero().plus(@long_queues.locks)
}

pub inline fn Lanes.with_cruising(self) -> LockSet {
  claim every n: Int { result.contains(n) == (@cruising_count(n) > 0) }

  @cruising.above_zero()
}

pub inline fn Lanes.with_boats(self) -> LockSet {
  claim every n: Int {
    result.contains(n) == (@moored_count(n) + @cruising_count(n) > 0)
  }

  @with_moored().plus(@with_cruising())
}

// The locks where a boat moors in this tick, which has to be one of the next `usual_crossing`.
pub inline fn Lanes.mooring_in(self, tick: Size) -> LockSet { @due[tick % history] }

pub inline fn Lanes.moored_at(self, lock: Position) -> Int {
  claim result == @moored_count(lock)

  eights = if @long_queues.locks.has(lock) { @long_queues.at(lock) } else { 0 }
  (eights << short_digits) + @moored.at(lock)
}

pub inline fn Lanes.boats_at(self, lock: Position) -> Int {
  claim result == @moored_count(lock) + @cruising_count(lock)

  @moored_at(lock) + @cruising.at(lock)
}

// Moors a boat that hasn't come from another lock.
pub inline fn Lanes.moor(edit self, lock: Position) {
  claim every n: Int {
    @moored_count(n) == (old self).moored_count(n) + Int(n == lock)
      and @cruising_count(n) == (old self).cruising_count(n)
  }

  claim every n: Int {
    every tick: Int { @is_due(n, tick) == (old self).is_due(n, tick) }
  }

  claim every n: Int {
    every now: Size { @is_in_order(n, now) == (old self).is_in_order(n, now) }
  }

  @change_queues(LockSet.only(lock), LockSet.empty())
}

// Moves the boats on. One sets off for each lock in `bound_for`, and one goes into each lock in
// `boarded`.
pub inline fn Lanes.tick(edit self, now: Size, bound_for: LockSet, boarded: LockSet) {
  claim every n: Int {
    if (old self).is_in_order(n, now)
        and (not bound_for.contains(n) or (old self).has_room(n, now)) {
      @follows(old self, n, now, bound_for.contains(n), boarded.contains(n))
    }
  } by {
    one_tick_later(old self, self, n, now, now + usual_crossing)
    few_are_due(old self, n, now, now + usual_crossing)
  }

  mooring = copy @due[now % history]
  @due[(now + usual_crossing) % history] = bound_for
  _ = @cruising.step(bound_for, mooring)
  @change_queues(mooring, boarded)
}

inline fn Lanes.change_queues(edit self, up: LockSet, down: LockSet) {
  claim (@due, @cruising) == (old @due, old @cruising)
  claim every n: Int {
    @moored_count(n) == (old self).moored_count(n) + Int(up.contains(n)) - Int(down.contains(n))
  }

  carry = @moored.step(up, down)
  if not carry.is_empty() { @long_queues.step(carry.among(up), carry.among(down)) }
}

test "a boat moors five minutes after it sets off" {
  var lanes = Lanes.new()
  for now in 100..130 {
    lanes.tick(now, if now == 100 { LockSet.only(40) } else { LockSet {} }, LockSet {})
    expect lanes.with_cruising() == LockSet.only(40) and lanes.with_moored().is_empty()
  }

  lanes.tick(130, LockSet {}, LockSet {})
  expect lanes.with_cruising().is_empty() and lanes.with_moored() == LockSet.only(40)
}

test "a long queue is counted up and down again" {
  var lanes = Lanes.new()
  for _ in 0..300 { lanes.moor(7) }
  for left in reverse 0..300 {
    lanes.tick(0, LockSet {}, LockSet.only(7))
    expect lanes.boats_at(7) == left and lanes.with_moored().has(7) == (left > 0)
  }
}
