// Why working the locks one after another is the same as working them all at once.
part of canal

// What a lock finds when the water has already flowed, and the boats have moved.
spec fn Canal.present_sight(self, lock: Int) -> Sight {
  require 0 <= lock < @locks.size

  is_upper = @works(lock).is_upper
  sight_of(@waterway, lock, is_upper, @lane(lock, if is_upper { :down } else { :up }).moored > 0)
}

// Says that this is `ready`, with the locks in a range worked.
spec fn Canal.has_worked(self, ready: Canal, from: Int, to: Int) -> Bool {
  last = @locks.size - 1
  @locks.size == ready.locks.size
    and @waterway.layout == ready.waterway.layout
    and @waterway.pumped == ready.waterway.pumped
    and @boats_inside
      == ready.boats_inside
        - Int(from <= last < to and ready.lets_out(last, :down))
        - Int(from <= 0 < to and ready.lets_out(0, :up))
    and (every n in 0..=@locks.size { @waterway.pond(n) == ready.waterway.pond(n) })
    and every n in 0..@locks.size {
      @works(n)
          == (if from <= n < to {
            ready.works(n).next(ready.present_sight(n))
          } else {
            ready.works(n)
          })
        and @has_worked_lane(ready, from, to, n, :down)
        and @has_worked_lane(ready, from, to, n, :up)
    }
}

spec fn Canal.has_worked_lane(
  self,
  ready: Canal,
  from: Int,
  to: Int,
  lock: Int,
  heading: Heading,
) -> Bool {
  require 0 <= lock < @locks.size and @locks.size == ready.locks.size

  (lane, was, works) = (@lane(lock, heading), ready.lane(lock, heading), ready.works(lock))
  source = lock_before(lock, heading)
  has_boarded = from <= lock < to
    and works.takes_boat(ready.present_sight(lock))
    and works.is_upper == (heading is :down)
  has_set_off = from <= source < to and ready.lets_out(source, heading)
  lane.moored == was.moored - Int(has_boarded) and every wait in 0..128 {
    lane.is_due(wait)
      == (was.is_due(wait) or (has_set_off and wait == @crossing_to(lock, heading) - 1))
  }
}

proof fn one_more_lock(ready: Canal, before: Canal, now: Canal, lock: Int) {
  require 0 <= lock < ready.locks.size,
    before.has_worked(ready, 0, lock),
    now.has_worked(before, lock, lock + 1)
  claim now.has_worked(ready, 0, lock + 1)

  prove before.works(lock) == ready.works(lock)
    and before.present_sight(lock) == ready.present_sight(lock)
}

proof fn all_locks(before: Canal, ready: Canal, now: Canal) {
  require ready.locks.size == before.locks.size,
    ready.boats_inside == before.boats_inside,
    ready.waterway.follows(before.waterway)
  require every n in 0..ready.locks.size {
    ready.works(n) == before.works(n) and ready.locks[n].follows(before.locks[n])
  }

  require now.has_worked(ready, 0, ready.locks.size)
  claim now.follows(before)

  prove every n in 0..now.locks.size { now.sight(before, n) == ready.present_sight(n) }
  prove every n in 0..now.locks.size { now.lane_follows(before, n, :down) }
  prove every n in 0..now.locks.size { now.lane_follows(before, n, :up) }
}

proof fn moves_within(before: Lane, now: Lane, ticks: Int) {
  require before.is_within(ticks), now.follows(before)
  claim now.is_within(ticks - 1) and now.is_within(ticks)
}

// Every lock is waiting for water, though its gate may open to let a boat in.
spec fn Canal.is_spent(self) -> Bool {
  @waterway.is_spent() and every n in 0..@locks.size { @locks[n].stage is :loading }
}

pub proof fn dry_canal_is_spent(canal: Canal) {
  require canal.has_run_dry()
  claim canal.is_spent()

  // That takes less than an ample depth.
  claim canal.waterway.layout.depth < water.ample_depth(canal.waterway.layout.value)

  if canal.waterway.layout.depth >= water.ample_depth(canal.waterway.layout.value) {
    water.locks_are_never_all_dry(canal.waterway)
  }
}
