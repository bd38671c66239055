// A day on the canal: boats arrive, the keeper works the locks, and the waits are logged.
import ./canal { Canal }
import ./keeper { Keeper }
import ./layout { Layout }
import ./logbook { Logbook, Waits }
import ./timetable { Timetable }

pub type Day {
  pub readonly timetable: Timetable,
  pub readonly canal: Canal,
  pub readonly keeper: Keeper,
  pub readonly logbook: Logbook,
  pub readonly now: Int = 0,
  pub readonly boats_arrived: Size = 0,
  // When the latest boat left its last lock.
  pub readonly last_departure: Int? = none,
}

pub fn Day.new(take layout: Layout, patience: Size, take timetable: Timetable) -> Day {
  lock_count = layout.lifts.size
  Day {
    canal: Canal.new(layout),
    keeper: Keeper.new(lock_count, patience),
    logbook: Logbook.new(lock_count, timetable.arrivals.size),
    timetable,
  }
}

pub fn Day.tick(edit self) {
  while @timetable.arrivals.get(@boats_arrived) is some(arrival) and arrival.due <= @now {
    @canal.arrive(arrival.heading)
    @boats_arrived += 1
  }

  @keeper.direct(edit @canal, @now, @timetable.between(@now + 1, @now + keeper.notice + 1))

  boats_before = @canal.boats_inside
  @canal.tick()
  @logbook.record(@canal)
  @now += 1
  if @canal.boats_inside < boats_before { @last_departure = @now }
}

pub fn Day.boats_through(self) -> Int { @boats_arrived - @canal.boats_inside }

// The day lasts until every boat has sailed away and the pump has stopped.
pub fn Day.is_over(self) -> Bool {
  @boats_through() == @timetable.arrivals.size
    and not (@canal.out_at_top.is_cruising() or @canal.out_at_bottom.is_cruising())
    and @canal.locks.all(lock => lock.stage is :resting)
    and not @canal.waterway.is_pumping()
}

// What the report and the picture say about a day so far.
pub data Summary {
  boats_arrived: Int,
  boats_through: Int,
  turns: Int,
  idle_turns: Int,
  pumped: Int,
  waits: Waits,
  last_departure: Int?,
}

pub fn Day.summary(self) -> Summary {
  Summary {
    boats_arrived: @boats_arrived,
    boats_through: @boats_through(),
    turns: @canal.turns,
    idle_turns: @canal.idle_turns,
    pumped: @canal.waterway.pumped,
    waits: @logbook.waits(),
    last_departure: @last_departure,
  }
}

pub fn Day.run_until(edit self, tick: Int) {
  while @now < tick { @tick() }
}

// The canal ran dry at this tick, and so this many of the day's boats can't get through.
pub data Stranding { at: Int, boats: Int }

// Fails with a Stranding if the day would never be over, for want of water.
pub fn Day.finish(edit self) {
  while not @is_over() {
    if @canal.has_run_dry() {
      fail Stranding { at: @now, boats: @timetable.arrivals.size - @boats_through() }
    }

    @tick()
  }
}
