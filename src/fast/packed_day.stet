// The same day as in day.stet, on the packed canal.
import ../day { Summary }
import ../figures { LockCount, usual_crossing }
import ../timetable { Arrival, Timetable }
import ./lock_set { LockSet, Position }
import ./packed_canal { PackedCanal }
import ./packed_logbook { PackedLogbook }

// It's copied, so it doesn't hold the timetable. Each call has to be given the same `arrivals`.
pub type PackedDay {
  pub readonly canal: Box<PackedCanal>,
  logbook: PackedLogbook,
  pub readonly boats_arrived: Size = 0,
}

// Nothing moves before the first boat comes, so that's when the day starts.
pub fn PackedDay.new(lock_count: LockCount, arrivals: [Arrival]) -> PackedDay {
  var day = PackedDay {
    canal: Box.of(PackedCanal.new(lock_count, max(arrivals.first()?.due else 0, 0))),
    logbook: PackedLogbook.new(lock_count),
  }

  day.let_boats_arrive(arrivals)
  day
}

pub inline fn PackedDay.start(edit self, lock: Position) { @canal.start(lock) }

pub inline fn PackedDay.tick(edit self, arrivals: [Arrival]) {
  moves = @canal.tick()
  @logbook.record(@canal, moves, arrivals)
  @let_boats_arrive(arrivals)
}

inline fn PackedDay.let_boats_arrive(edit self, arrivals: [Arrival]) {
  while arrivals.get(@boats_arrived) is some(arrival) and arrival.due <= @canal.now {
    @canal.arrive(arrival.heading)
    @boats_arrived += 1
  }
}

// The day lasts until every boat has sailed away and the pump has stopped.
pub inline fn PackedDay.is_over(self, arrivals: [Arrival]) -> Bool {
  if @logbook.boats_through < arrivals.size { return false }
  if @logbook.last_departure is some(tick) and @canal.now < tick + usual_crossing { return false }
  @canal.is_at_rest() and not @canal.water.is_pumping
}

// This is only right once the day is over.
pub fn PackedDay.summary(self) -> Summary {
  Summary {
    boats_arrived: @boats_arrived,
    boats_through: @logbook.boats_through,
    turns: @canal.turns,
    idle_turns: @logbook.idle_turns,
    pumped: @canal.water.pumped,
    waits: @logbook.waits,
    last_departure: @logbook.last_departure,
  }
}

// The whole day, with a keeper who never holds a lock.
pub simd fn by_routine(lock_count: LockCount, timetable: Timetable) -> Summary {
  var day = PackedDay.new(lock_count, timetable.arrivals)
  while not day.is_over(timetable.arrivals) {
    day.canal.start_wanted(LockSet {})
    day.tick(timetable.arrivals)
  }

  day.summary()
}
