// Why the bounds are never wrong. The pub functions here aren't part of the program. Each plays any
// future at all, so that a claim can say how it ends.
part of reach

// Anything that can happen to a canal. An arrival is that of one of the expected boats.
pub type Event = start(Position) | arrival(Size) | tick

// Holds the lock until the deadline, and returns how many boats are then moored at its level gate.
pub fn moored_if_held(
  canal: PackedCanal,
  lock: Position,
  load: Int,
  deadline: Int,
  expected: [Arrival],
  events: [Event],
) -> Int {
  proved require lock < canal.lock_count and canal.works(lock).stage is :resting
  proved require canal.now <= deadline and is_in_time_order(expected)

  // A hold that's ruled out would have gained no boat.
  claim if not may_exceed(canal, lock, load, deadline, expected) { result <= load }

  is_ruled_out = not may_exceed(canal, lock, load, deadline, expected)
  var future = copy canal
  for event in events {
    invariant future.works(lock).stage is :resting
      and future.upper.contains(lock) == canal.upper.contains(lock)
    invariant if is_ruled_out { is_out_of_reach(future, lock, load, deadline) }

    spec before = future
    match event {
      :start(other) => if other != lock and future.resting().has(other) {
        future.start(other)
        proof if is_ruled_out {
          start_brings_nobody(before, future, other, lock, load, deadline)
        }
      }
      :arrival(index) => if expected.get(index) is some(arrival) and arrival.due <= future.now {
        future.arrive(arrival.heading)
        proof if is_ruled_out {
          late_boat_is_no_gain(before, future, arrival, lock, load, deadline)
        }
      }
      :tick => if future.now < deadline {
        _ = future.tick()
        proof if is_ruled_out { tick_brings_nobody(before, future, lock, load, deadline) }
      }
    }
  }

  near_lanes(future, lock).moored_at(lock)
}

// Starts the lock, and returns how many boats it has aboard as it turns, if it gets that far.
pub fn load_if_started(
  canal: PackedCanal,
  lock: Position,
  expected: [Arrival],
  events: [Event],
) -> Int? {
  proved require lock < canal.lock_count and canal.works(lock).stage is :resting

  // A lock never turns with less than its sure load.
  claim if result is some(load) { load >= sure_load(canal, lock) }

  sure = sure_load(canal, lock)
  var future = copy canal
  future.start(lock)
  for event in events {
    invariant is_loading_since(canal, future, lock)

    spec before = future
    match event {
      :start(other) => if future.resting().has(other) { future.start(other) }
      :arrival(index) => if expected.get(index) is some(arrival) { future.arrive(arrival.heading) }
      :tick => {
        _ = future.tick()
        proof loading_goes_on(canal, before, future, lock, sure)
        if not future.loading.has(lock) { return future.aboard.at(lock) }
      }
    }
  }

  none
}

spec fn heading_into(canal: PackedCanal, lock: Int) -> Heading {
  if canal.upper.contains(lock) { :down } else { :up }
}

spec fn locks_between(from: Int, to: Int, heading: Heading) -> Int {
  if heading is :down { to - from } else { from - to }
}

// No boat that's aboard can come out of the lock in fewer ticks than this.
spec fn ticks_to_leave(canal: PackedCanal, lock: Int) -> Int {
  works = canal.works(lock)
  way_out = wide_open + passage_ticks - 1
  match works.stage {
    :resting | :loading => works.passing + works.gate + 1 + quickest_turn + way_out
    :turning => max(ticks_to_level(canal.water.head(lock, works.is_upper)), 1) + way_out
    :unloading => if works.passing > 0 { works.passing - 1 } else { way_out - works.gate }
  }
}

// No boat at this lock could moor at one that's `distance` further on by the deadline.
spec fn is_too_far(
  canal: PackedCanal,
  lock: Int,
  heading: Heading,
  distance: Int,
  deadline: Int,
) -> Bool {
  opaque

  (lanes, works) = (canal.lanes(heading), canal.works(lock))
  last_chance = deadline - distance * quickest_transit
  (lanes.moored_count(lock) == 0 or canal.now > last_chance)
    and (every tick in canal.now..canal.now + usual_crossing {
      if lanes.is_due(lock, tick) { tick > last_chance }
    })
    and (works.aboard == 0
      or works.is_bound_up() != (heading is :up)
      or canal.now + ticks_to_leave(canal, lock) + usual_crossing > last_chance + quickest_transit)
}

spec fn is_out_of_reach(canal: PackedCanal, lock: Int, load: Int, deadline: Int) -> Bool {
  heading = heading_into(canal, lock)
  lanes = canal.lanes(heading)
  lanes.moored_count(lock)
        + lanes.due_count(lock, canal.now, min(canal.now + usual_crossing, deadline))
      <= load
    and every n in 0..canal.lock_count {
      distance = locks_between(n, lock, heading)
      distance <= 0 or is_too_far(canal, n, heading, distance, deadline)
    }
}

spec fn is_too_late(canal: PackedCanal, lock: Int, deadline: Int, arrival: Arrival) -> Bool {
  heading = heading_into(canal, lock)
  distance = locks_between(canal.first_lock(heading), lock, heading)
  arrival.heading != heading or arrival.due + distance * quickest_transit > deadline
}

// No lock turns in under `quickest_turn` ticks, and no gate or boat hurries either.
proof fn boat_leaves_no_sooner(before: PackedCanal, now: PackedCanal, lock: Int) {
  require now.follows(before), 0 <= lock < before.lock_count
  claim ticks_to_leave(now, lock) >= ticks_to_leave(before, lock) - 1

  if before.works(lock).stage is :turning { lock_levels_slowly(before.water, now.water, lock) }
}

proof fn stays_too_far(
  before: PackedCanal,
  now: PackedCanal,
  lock: Int,
  heading: Heading,
  distance: Int,
  deadline: Int,
) {
  source = lock_before(lock, heading)

  require now.follows(before), 0 <= lock < before.lock_count
  require is_too_far(before, lock, heading, distance, deadline)
  require if 0 <= source < before.lock_count {
    is_too_far(before, source, heading, distance + 1, deadline)
  }

  claim is_too_far(now, lock, heading, distance, deadline)

  boat_leaves_no_sooner(before, now, lock)
  prove now.lane_follows(before, lock, heading)
  unfold is_too_far(before, lock, heading, distance, deadline)
  unfold is_too_far(before, source, heading, distance + 1, deadline)
}

proof fn tick_brings_nobody(
  before: PackedCanal,
  now: PackedCanal,
  lock: Int,
  load: Int,
  deadline: Int,
) {
  require now.follows(before), 0 <= lock < before.lock_count, before.now < deadline
  require before.works(lock).stage is :resting, is_out_of_reach(before, lock, load, deadline)
  claim is_out_of_reach(now, lock, load, deadline)

  heading = heading_into(before, lock)
  prove now.lane_follows(before, lock, heading) and heading_into(now, lock) == heading
  prove every n in 0..now.lock_count {
    distance = locks_between(n, lock, heading)
    if distance > 0 { is_too_far(now, n, heading, distance, deadline) }
  } by {
    if locks_between(n, lock, heading) > 0 {
      stays_too_far(before, now, n, heading, locks_between(n, lock, heading), deadline)
    }
  }

  unfold is_too_far(before, lock_before(lock, heading), heading, 1, deadline)
  prove if before.lets_out(lock_before(lock, heading), heading) {
    before.now + usual_crossing > deadline
  }

  one_tick_later(
    before.lanes(heading),
    now.lanes(heading),
    lock,
    before.now,
    min(before.now + usual_crossing, deadline),
  )
}

proof fn start_brings_nobody(
  before: PackedCanal,
  now: PackedCanal,
  other: Int,
  lock: Int,
  load: Int,
  deadline: Int,
) {
  require now.is_started_from(before, other),
    0 <= lock < before.lock_count,
    is_out_of_reach(before, lock, load, deadline)
  claim is_out_of_reach(now, lock, load, deadline)
}

proof fn late_boat_is_no_gain(
  before: PackedCanal,
  now: PackedCanal,
  arrival: Arrival,
  lock: Int,
  load: Int,
  deadline: Int,
) {
  require now.is_joined_from(before, arrival.heading),
    0 <= lock < before.lock_count,
    arrival.due <= before.now <= deadline
  require is_too_late(before, lock, deadline, arrival),
    is_out_of_reach(before, lock, load, deadline)
  claim is_out_of_reach(now, lock, load, deadline)

  heading = heading_into(before, lock)
  same_are_due(
    before.lanes(heading),
    now.lanes(heading),
    lock,
    now.now,
    min(now.now + usual_crossing, deadline),
  )
}

// The boats that are at the level gate, or that will be after this many ticks.
spec fn moored_after(canal: PackedCanal, lock: Int, wait: Int) -> Int {
  lanes = canal.lanes(heading_into(canal, lock))
  lanes.moored_count(lock) + lanes.due_count(lock, canal.now, canal.now + wait)
}

spec fn is_still_loading(boats: Int, wait: Int) -> Bool {
  boats > 0 and wait <= boats * passage_ticks + wide_open
}

// Until this many boats have come, those that have come keep the gate from shutting.
spec fn is_sure(canal: PackedCanal, lock: Int, load: Int) -> Bool {
  load <= capacity and every wait in 0..=usual_crossing {
    moored_after(canal, lock, wait) >= load
      or is_still_loading(moored_after(canal, lock, wait), wait)
  }
}

// The lock has every boat that was due since `start`, and those aboard each took a passage to go
// in.
spec fn is_loading_since(start: PackedCanal, canal: PackedCanal, lock: Int) -> Bool {
  (heading, works, wait) = (heading_into(start, lock), canal.works(lock), canal.now - start.now)
  canal.lock_count == start.lock_count
    and wait >= 0
    and works.stage is :loading
    and heading_into(canal, lock) == heading
    and works.aboard + canal.lanes(heading).moored_count(lock)
      >= moored_after(start, lock, min(wait, usual_crossing))
    and wait + works.passing >= works.aboard * passage_ticks
    and (works.aboard == 0
      or wait + works.passing + works.gate >= works.aboard * passage_ticks + wide_open)
    and every tick in canal.now..start.now + usual_crossing {
      canal.lanes(heading).is_due(lock, tick) == start.lanes(heading).is_due(lock, tick)
    }
}

proof fn loading_goes_on(
  start: PackedCanal,
  before: PackedCanal,
  now: PackedCanal,
  lock: Int,
  sure: Int,
) {
  require 0 <= lock < start.lock_count, is_sure(start, lock, sure)
  require is_loading_since(start, before, lock), now.follows(before)
  claim if now.works(lock).stage is :loading {
    is_loading_since(start, now, lock)
  } else {
    now.works(lock).aboard >= sure
  }

  heading = heading_into(start, lock)
  prove now.lane_follows(before, lock, heading)
  prove now.works(lock).aboard + now.lanes(heading).moored_count(lock)
    >= moored_after(start, lock, min(now.now - start.now, usual_crossing))
}
