// The plain model is a slow and obvious one, which only the tests use, to check the real model that
// `watch` plays. This is its canal, in which every boat is a record with its own place and its own
// wait, and water moves a millilitre at a time. It only takes its layout from the real one, and
// uses none of that one's code or constants.
import ./layout { Layout }

pub type Place =
  | moored(Int)         // at that lock
  | aboard(Int)         // in that lock
  | cruising(Int, Int)  // to that lock, which may be past the end, with that many ticks to go
  | gone

pub data Boat { is_going_down: Bool, place: Place, wait: Int = 0 }

pub type Job = idle | take_in | change_level | let_out

pub data PlainLock {
  water: Int,
  is_high: Bool = false,
  gate: Int = 0,
  job: Job = :idle,
  ticks_passing: Int = 0,
  turns: Int = 0,
  waits: Int = 0,
}

// The boats are in order of arrival. Lifts are in hundredths of a millimetre.
pub data PlainCanal {
  lifts: List<Int>,
  lengths: List<Int>,
  ponds: List<Int>,
  locks: List<PlainLock>,
  boats: List<Boat>,
  pumped: Int,
}

pub fn PlainCanal.new(layout: Layout) -> PlainCanal {
  PlainCanal {
    lifts: layout.lifts.map(lift => Int(lift)),
    lengths: layout.lengths.map(length => Int(length)),
    ponds: layout.lengths.map(length => layout.depth * length),
    locks: List.filled(layout.lifts.size, PlainLock { water: layout.depth }),
    boats: [],
    pumped: 0,
  }
}

pub fn PlainCanal.arrive(edit self, is_going_down: Bool) {
  @boats.push(Boat {
    is_going_down,
    place: :moored(if is_going_down { 0 } else { @locks.size - 1 }),
  })
}

pub fn PlainCanal.is_pumping(self) -> Bool { @ponds[@locks.size] - 80 >= @ponds[0] + 80 }

pub fn PlainCanal.tick(edit self) {
  if @is_pumping() {
    @ponds[@locks.size] -= 80
    @ponds[0] += 80
    @pumped += 80
  }

  for n in 0..@locks.size {
    if @locks[n].gate == 0 {
      @drip(n, 2 * (600 * @drop(n) / (100 * @pond_length(n))).isqrt())
    }
  }

  for n in 0..@locks.size {
    if @locks[n].gate > 0 { @drip(n, Int.max_value()) }
  }

  for edit boat in @boats {
    :cruising(n, left) = boat.place else continue
    boat.place = if left > 1 {
      :cruising(n, left - 1)
    } else if 0 <= n < @locks.size {
      :moored(n)
    } else {
      :gone
    }
  }

  for n in 0..@locks.size { @work(n) }
  for number in 0..@boats.size {
    n = @waiting_at(@boats[number]) else continue
    @boats[number].wait += 1
    @locks[n].waits += 1
  }
}

// The length of the pond that the lock's sluice is open to.
fn PlainCanal.pond_length(self, n: Int) -> Int {
  @lengths[if @locks[n].is_high { n } else { n + 1 }]
}

// In hundredths of a millimetre, times that length. Surfaces are measured from the chamber's floor.
fn PlainCanal.drop(self, n: Int) -> Int {
  lock_surface = @pond_length(n) * @locks[n].water
  if @locks[n].is_high {
    @pond_length(n) * @lifts[n] + @ponds[n] - lock_surface
  } else {
    lock_surface - @ponds[n + 1]
  }
}

fn PlainCanal.is_level(self, n: Int) -> Bool { @drop(n) <= @pond_length(n) }

// Stops when one more millilitre would leave the lower side above the higher one.
fn PlainCanal.drip(edit self, n: Int, most: Int) {
  var moved = 0
  while moved < most and not @is_level(n) {
    @locks[n].water += if @locks[n].is_high { 1 } else { -1 }
    if @locks[n].is_high { @ponds[n] -= 1 } else { @ponds[n + 1] += 1 }
    moved += 1
  }
}

// Pools the chamber with the pond that it would be joined to, and measures the depth of that.
fn PlainCanal.is_safe_to_turn(self, n: Int) -> Bool {
  if @locks[n].is_high {
    F64(@ponds[n + 1] + @locks[n].water) / F64(@lengths[n + 1] + 1) <= 6000.0
  } else {
    F64(@ponds[n] + @locks[n].water - @lifts[n]) / F64(@lengths[n] + 1) >= 2000.0
  }
}

fn PlainCanal.work(edit self, n: Int) {
  lock = copy @locks[n]
  is_level = @is_level(n)
  aboard = @boats.count(boat => boat.place == :aboard(n))
  next_in =
    @boats.find_where(boat => boat.place == :moored(n) and boat.is_going_down == lock.is_high)
  match lock.job {
    :idle => {}
    :take_in => if lock.ticks_passing > 0 {
      @locks[n].ticks_passing -= 1
    } else if aboard < 3 and next_in is some(number) {
      if lock.gate == 6 {
        @boats[number].place = :aboard(n)
        @locks[n].ticks_passing = 5
      } else if is_level {
        @locks[n].gate += 1
      }
    } else if lock.gate > 0 {
      @locks[n].gate -= 1
    } else if is_level and @is_safe_to_turn(n) {
      @locks[n] = PlainLock {
        ..lock,
        is_high: not lock.is_high,
        job: :change_level,
        turns: lock.turns + 1,
      }
    }
    :change_level => if is_level {
      @locks[n].job = if aboard > 0 { :let_out } else { :idle }
    }
    :let_out => if lock.gate < 6 {
      if is_level { @locks[n].gate += 1 }
    } else if lock.ticks_passing < 5 {
      @locks[n].ticks_passing += 1
    } else {
      edit boat = @boats.first_where(each_boat => each_boat.place == :aboard(n)) else panic("empty")
      seconds = 50 * @lengths[if boat.is_going_down { n + 1 } else { n }]
      boat.place = :cruising(if boat.is_going_down { n + 1 } else { n - 1 }, seconds / 10)
      @locks[n].ticks_passing = 0
      if aboard == 1 { @locks[n].job = :idle }
    }
  }
}

pub fn PlainCanal.is_stalled(self, n: Int) -> Bool {
  @locks[n].job is :take_in and @locks[n].gate == 0 and @is_level(n) and not @is_safe_to_turn(n)
}

fn PlainCanal.waiting_at(self, boat: Boat) -> Int? {
  match boat.place {
    :moored(n) => n
    :aboard(n) => if @is_stalled(n) { n } else { none }
    :cruising(_, _) | :gone => none
  }
}
