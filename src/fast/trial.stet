// The same trials as in keeper.stet, on copies of the packed canal.
import ../figures { capacity, usual_crossing }
import ../keeper { passage_price, turn_price }
import ../timetable { Arrival }
import ./lock_set { LockSet, Position }
import ./packed_canal { PackedCanal }
import ./reach

// A lock that routine would have started at `since`, and that's being kept as it is.
pub data Hold { lock: Position, since: Int, until: Int }

// One possible future. Each lock is held until its hold runs out, and then worked by routine. The
// boats that are expected are those of the timetable from `boats_arrived` up to `boats_known`.
pub data Trial {
  canal: Box<PackedCanal>,
  holds: List<Hold>,
  boats_arrived: Size,
  boats_known: Size,
}

inline fn Trial.expected(self, arrivals: [Arrival]) -> [Arrival] {
  arrivals[@boats_arrived..@boats_known]
}

fn Trial.release(edit self, lock: Position) { @holds.retain(hold => hold.lock != lock) }

// Runs on to `end`, or until a hold runs out or a boat arrives.
fn Trial.run_toward(edit self, end: Int, arrivals: [Arrival], stops_when_empty: Bool = false) {
  var stop = min(end, @expected(arrivals).first()?.due else end), held = LockSet {}
  for hold in @holds {
    if hold.until <= @canal.now { continue }
    held = held.plus(LockSet.only(hold.lock))
    stop = min(stop, hold.until)
  }

  @canal.run_until(stop, held, stops_when_empty)
  while @expected(arrivals).first() is some(arrival) and arrival.due <= @canal.now {
    @canal.arrive(arrival.heading)
    @boats_arrived += 1
  }
}

// Plays the trial out, and returns its cost. That counts from the morning, so it's only the
// differences between costs that are the same as in keeper.stet. A trial can be played on to a
// later end.
pub fn Trial.cost_at(edit self, end: Int, arrivals: [Arrival]) -> Int {
  require @canal.now <= end

  while @canal.now < end and (@canal.boats_inside > 0 or @boats_arrived < @boats_known) {
    @run_toward(end, arrivals, stops_when_empty: @boats_arrived == @boats_known)
  }

  turn_price * @canal.turns + @canal.boat_ticks + passage_price * @canal.passages_left()
}

// Keeps the lock waiting, and branches a copy off whenever that has gained it a boat. The lock is
// released in each of those.
pub fn Trial.branches(
  take self,
  lock: Position,
  deadline: Int,
  end: Int,
  arrivals: [Arrival],
) -> List<Trial> {
  var load = @load_if_released(lock, end, arrivals), waiting = self, branches = List<Trial>()
  waiting.holds.push(Hold { lock, since: waiting.canal.now, until: deadline })
  while waiting.canal.now < deadline
      and load < capacity
      and reach.may_exceed(waiting.canal, lock, load, deadline, waiting.expected(arrivals)) {
    waiting.run_toward(min(waiting.next_chance(lock), deadline), arrivals)
    ready = reach.near_lanes(waiting.canal, lock).moored_at(lock)
    if ready <= load { continue }

    load = ready
    var branch = copy waiting
    branch.release(lock)
    branches.push(branch)
  }

  branches
}

// The soonest that another boat from the next pond could be moored at the level gate.
fn Trial.next_chance(self, lock: Position) -> Int {
  lanes = reach.near_lanes(@canal, lock)
  for tick in @canal.now..@canal.now + usual_crossing {
    if lanes.mooring_in(tick).has(lock) { return tick + 1 }
  }

  @canal.now + usual_crossing + 1
}

// The boats that the lock would carry if it were started now.
fn Trial.load_if_released(self, lock: Position, end: Int, arrivals: [Arrival]) -> Int {
  var branch = copy self
  branch.canal.start(lock)
  while branch.canal.now < end and branch.canal.loading.has(lock) {
    branch.run_toward(branch.canal.now + 1, arrivals)
  }

  branch.canal.aboard.at(lock)
}

test "a trial stops as soon as its last boat is through" {
  arrivals = [Arrival { due: 5, heading: :up }]
  var trial = Trial {
    canal: Box.of(PackedCanal.new(1, 0)),
    holds: [],
    boats_arrived: 0,
    boats_known: 1,
  }

  cost = trial.cost_at(1000, arrivals)
  expect trial.canal.boats_inside == 0 and trial.canal.now < 100

  // The boat's last tick isn't counted, as it's out by the end of that.
  expect cost == turn_price + (trial.canal.now - 5 - 1) and trial.cost_at(2000, arrivals) == cost
}
