// The same waits as in logbook.stet. That charges every queue in every tick, and this only notes
// when a boat goes into a lock or comes out of one.
import ../canal { Heading }
import ../figures { LockCount, usual_crossing }
import ../logbook { Waits }
import ../timetable { Arrival }
import ./lock_set { Position }
import ./packed_canal { Moves, PackedCanal }

pub type PackedLogbook {
  processions: [Procession; 2],
  // These are for the boats that are through.
  pub readonly waits: Waits = Waits {},
  pub readonly boats_through: Int = 0,
  pub readonly last_departure: Int? = none,
  pub readonly idle_turns: Int = 0,
}

// The boats that are going one way. They never overtake, so they're numbered in order of arrival.
type Procession {
  first_lock: Position,
  last_lock: Position,
  tallies: List<Tally>,
  // The wait of each boat that's between its first lock and its last. From when a boat leaves a
  // lock until it goes into the next, the time at which it moors has been taken off in advance.
  waits: Deque<Int> = Deque(),
  boats_through: Int = 0,
  // Where to look in the timetable for the next boat to go into the first lock.
  next_arrival: Size = 0,
}

// How many boats have gone into a lock and come out of it, which are the numbers of the next to.
data Tally { boarded: u32 = 0, left: u32 = 0 }

pub fn PackedLogbook.new(lock_count: LockCount) -> PackedLogbook {
  tallies = List.filled(lock_count, Tally {})
  PackedLogbook {
    processions: [
      Procession { first_lock: 0, last_lock: lock_count - 1, tallies },
      Procession { first_lock: lock_count - 1, last_lock: 0, tallies },
    ],
  }
}

// Notes the tick that the canal has just made.
pub inline fn PackedLogbook.record(
  edit self,
  canal: PackedCanal,
  moves: Moves,
  arrivals: [Arrival],
) {
  tick = canal.now - 1
  moves.boarded.for_each(lock => {
    heading: Heading = if canal.upper.has(lock) { :down } else { :up }
    @processions[Int(heading)].board(lock, tick, heading, arrivals)
  })

  moves.left.for_each(lock => {
    heading: Heading = if canal.upper.has(lock) { :up } else { :down }
    if @processions[Int(heading)].leave(lock, tick) is some(wait) { @see_off(wait, canal.now) }
  })

  canal.stalled().for_each(lock => {
    heading: Heading = if canal.upper.has(lock) { :down } else { :up }
    @processions[Int(heading)].delay_boats_in(lock)
  })

  @idle_turns += moves.turned.minus(canal.aboard.above_zero()).count()
}

inline fn PackedLogbook.see_off(edit self, wait: Int, now: Int) {
  @waits = Waits { total: @waits.total + wait, longest: max(@waits.longest, wait) }
  @boats_through += 1
  @last_departure = now
}

inline fn Procession.board(
  edit self,
  lock: Position,
  tick: Int,
  heading: Heading,
  arrivals: [Arrival],
) {
  if lock == @first_lock {
    while arrivals[@next_arrival].heading != heading { @next_arrival += 1 }
    @waits.push_back(-max(arrivals[@next_arrival].due, 0))
    @next_arrival += 1
  }

  @waits[Int(@tallies[lock].boarded) - @boats_through] += tick
  @tallies[lock].boarded += 1
}

// Returns the boat's whole wait, if that was its last lock.
inline fn Procession.leave(edit self, lock: Position, tick: Int) -> Int? {
  place = Int(@tallies[lock].left) - @boats_through
  @tallies[lock].left += 1
  if lock != @last_lock {
    @waits[place] -= tick + usual_crossing
    return none
  }

  @boats_through += 1
  @waits.pop_front()
}

inline fn Procession.delay_boats_in(edit self, lock: Position) {
  for boat in Int(@tallies[lock].left)..Int(@tallies[lock].boarded) {
    @waits[boat - @boats_through] += 1
  }
}
