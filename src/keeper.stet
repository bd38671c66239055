// The keeper, who saves water by holding a lock for a boat that's on its way: either to share the
// chamber with those already there, or to ride a turn that would have carried nobody.
//
// Before a lock is started, the keeper plays the rest of the known traffic out on copies of the
// canal, once for starting now and once for each boat that could be waited for, and takes the
// cheapest future.
import parallel
import ./canal { Canal }
import ./clock
import ./figures { capacity }
import ./routine
import ./timetable { Arrival }

// Boats ring ahead by this long. The keeper knows nothing of later ones.
pub const notice = clock.hour

// A trial ends this long after the longest possible hold, if its boats aren't all through sooner.
pub const horizon = 3 * clock.hour

// How long one boat may be delayed to save one filling or emptying.
pub const turn_price = 20 * clock.minute

// What a trial is charged for each lock that a boat still has ahead at its end: a quarter of an
// hour and a turn each way. Without it, putting work off until past the horizon would look like a
// saving.
pub const passage_price = 15 * clock.minute + 2 * turn_price

// A lock that routine would have started at `since`, and that's being kept as it is.
pub data Hold { since: Int, until: Int, turns_saved: Int }

// `patience` is the longest hold, in ticks. With none, the keeper just follows routine.
pub type Keeper { pub readonly patience: Size, pub readonly holds: List<Hold?> }
  // No hold is for longer than the patience that was set.
  claim every hold in @holds {
    if hold is some(kept) { kept.until <= kept.since + @patience }
  }

pub fn Keeper.new(lock_count: Size, patience: Size) -> Keeper {
  Keeper { patience, holds: List.filled_by(lock_count, _ => none) }
}

// Gives this tick's orders. `expected` has the boats that have rung ahead and aren't here yet.
// A hold stands until it runs out or another boat rings, and is then thought through again.
pub fn Keeper.direct(edit self, edit canal: Canal, now: Int, expected: [Arrival]) {
  require @holds.size == canal.locks.size
  claim @patience == old @patience and canal.locks.size == old canal.locks.size

  // A boat at a gate that's level is only kept waiting by a hold that hasn't run out.
  claim every n in 0..canal.locks.size {
    if is_keeping_a_boat(canal, n) { @holds.get(n) is some(some(hold)) and now < hold.until }
  }

  // A lock's patience never starts afresh until the lock has been started.
  claim every n in 0..canal.locks.size { keeps_count(old @holds, @holds, canal, n, now) }

  has_news = expected.last() is some(latest) and latest.due == now + notice
  for lock in 0..canal.locks.size {
    // A lock that's no longer wanted keeps its hold, since a neighbor's stall can come and go.
    if not routine.is_wanted(canal, lock) { continue }
    if @holds[lock] is some(hold) and now < hold.until and not has_news { continue }
    @holds[lock] = @best_hold(canal, lock, now, expected)
    if @holds[lock] is none { canal.start(lock) }
  }
}

spec fn is_keeping_a_boat(canal: Canal, lock: Int) -> Bool {
  require 0 <= lock < canal.locks.size

  works = canal.works(lock)
  works.stage is :resting and canal.lane(lock, if works.is_upper { :down } else { :up }).moored > 0
}

// A hold counts from when it began, and is only forgotten once its lock has started.
spec fn keeps_count(before: [Hold?], after: [Hold?], canal: Canal, lock: Int, now: Int) -> Bool {
  require 0 <= lock < canal.locks.size

  if lock >= min(before.size, after.size) { return false }
  match after[lock] {
    some(hold) => hold.since == (before[lock]?.since else now)
    none => before[lock] is none or canal.locks[lock].stage is not :resting
  }
}

// A hold is remembered after it has run out, until its lock starts. This leaves those out.
pub fn Keeper.hold_at(self, lock: Size, now: Int) -> Hold? {
  hold = try @holds[lock]
  if now <= hold.until { hold } else { none }
}

// Returns none if it's best to start the lock now.
fn Keeper.best_hold(self, canal: Canal, lock: Size, now: Int, expected: [Arrival]) -> Hold? {
  claim if result is some(hold) {
    lock < @holds.size
      and hold.since == (@holds[lock]?.since else now)
      and now < hold.until <= hold.since + @patience
  }

  since = @holds[lock]?.since else now
  deadline = since + @patience
  if now >= deadline or ready_boats(canal, lock) >= capacity { return none }

  releases = @holds.map(hold => hold?.until else now)
  present = Trial { canal, now, expected, releases }
  end = deadline + horizon
  var load = present.load_if_released(lock, end)

  // One copy keeps the lock waiting, and another branches off it whenever that has gained a boat.
  var waiting = copy present, choices: List<Trial> = [present]
  waiting.releases[lock] = deadline
  while waiting.now < deadline and load < capacity {
    invariant waiting.now >= now and choices.size >= 1
    invariant every n in 1..choices.size { now < choices[n].now <= deadline }

    waiting.tick()
    if ready_boats(waiting.canal, lock) <= load { continue }
    load = ready_boats(waiting.canal, lock)
    choices.push(waiting)
  }

  // Most often nobody comes, and then there's nothing to compare starting now with.
  if choices.size == 1 { return none }

  // Playing these out is most of the work. Of two that cost the same, the sooner is taken.
  outcomes = parallel.map(choices, choice => choice.outcome_of_release(lock, end))
  var best = 0
  for n in 1..choices.size {
    if outcomes[n].cost() < outcomes[best].cost() { best = n }
  }

  if best == 0 { return none }
  Hold { since, until: choices[best].now, turns_saved: outcomes[0].turns - outcomes[best].turns }
}

// The boats that would go in if the lock were started.
inline fn ready_boats(canal: Canal, lock: Size) -> u32 {
  canal.locks[lock].lane(canal.side(lock)).moored
}

// One possible future. Each lock is held until its time in `releases`, and then worked by routine.
data Trial { canal: Canal, now: Int, expected: [Arrival], releases: List<Int>, boat_ticks: Int = 0 }

// `boat_ticks` is the time that boats spent in the canal, added up.
data Outcome { turns: Int, boat_ticks: Int, passages_left: Int }

fn Outcome.cost(self) -> Int {
  turn_price * @turns + @boat_ticks + passage_price * @passages_left
}

fn Trial.tick(edit self) {
  claim @now == old @now + 1

  for lock in 0..@canal.locks.size {
    if routine.is_wanted(@canal, lock) and @now >= @releases[lock] { @canal.start(lock) }
  }

  @canal.tick()
  @boat_ticks += @canal.boats_inside
  @now += 1
  while @expected.first() is some(arrival) and arrival.due <= @now {
    @canal.arrive(arrival.heading)
    @expected = @expected[1..]
  }
}

// The boats that the lock would carry if it were started now. That counts those close enough behind
// to catch the gate, which spares a group on the move from a full trial at every lock.
fn Trial.load_if_released(self, lock: Size, end: Int) -> u32 {
  var branch = copy self
  branch.canal.start(lock)
  while branch.now < end and branch.canal.locks[lock].stage is :loading { branch.tick() }
  branch.canal.locks[lock].aboard
}

// Plays a copy of this trial out, with the lock no longer held.
fn Trial.outcome_of_release(self, lock: Size, end: Int) -> Outcome {
  var branch = copy self
  branch.releases[lock] = @now
  while branch.now < end and (branch.canal.boats_inside > 0 or not branch.expected.is_empty()) {
    branch.tick()
  }

  Outcome {
    turns: branch.canal.turns,
    boat_ticks: branch.boat_ticks,
    passages_left: branch.canal.passages_left(),
  }
}
