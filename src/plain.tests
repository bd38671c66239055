// A slow and obvious canal, in which every boat is a record with its own place and its own wait,
// and water moves a millilitre at a time. It uses none of the real one's code or constants.

pub type Place =
  | moored(Int)         // at that lock
  | aboard(Int)         // in that lock
  | cruising(Int, Int)  // to that lock, which may be past the end, with that many ticks to go
  | gone

pub data Boat { is_going_down: Bool, place: Place, wait: Int = 0 }

pub type Job = idle | take_in | change_level | let_out

pub data PlainLock {
  water: Int = 4000,
  is_high: Bool = false,
  gate: Int = 0,
  job: Job = :idle,
  ticks_passing: Int = 0,
}

// The boats are in order of arrival.
pub data PlainCanal { ponds: List<Int>, locks: List<PlainLock>, boats: List<Boat>, pumped: Int }

pub fn PlainCanal.new(lock_count: Size) -> PlainCanal {
  PlainCanal {
    ponds: List.filled(lock_count + 1, 24_000),
    locks: List.filled(lock_count, PlainLock {}),
    boats: [],
    pumped: 0,
  }
}

pub fn PlainCanal.arrive(edit self, is_going_down: Bool) {
  @boats.push(Boat {
    is_going_down,
    place: :moored(if is_going_down { 0 } else { @locks.size - 1 }),
  })
}

pub fn PlainCanal.is_pumping(self) -> Bool { @ponds[@locks.size] - 80 >= @ponds[0] + 80 }

pub fn PlainCanal.tick(edit self) {
  if @is_pumping() {
    @ponds[@locks.size] -= 80
    @ponds[0] += 80
    @pumped += 80
  }

  for n in 0..@locks.size {
    if @locks[n].gate == 0 { @drip(n, 2 * @drop(n).isqrt()) }
  }

  for n in 0..@locks.size {
    if @locks[n].gate > 0 { @drip(n, Int.max_value()) }
  }

  for edit boat in @boats {
    :cruising(n, left) = boat.place else continue
    boat.place = if left > 1 {
      :cruising(n, left - 1)
    } else if 0 <= n < @locks.size {
      :moored(n)
    } else {
      :gone
    }
  }

  for n in 0..@locks.size { @work(n) }
  for number in 0..@boats.size {
    if @is_waiting(@boats[number]) { @boats[number].wait += 1 }
  }
}

// The heights of the surfaces above the last pond's bed, in sixths of a hundredth of a millimetre.
fn PlainCanal.pond_surface(self, n: Int) -> Int { 6 * 6000 * (@locks.size - n) + @ponds[n] }

fn PlainCanal.lock_surface(self, n: Int) -> Int {
  6 * (6000 * (@locks.size - n - 1) + @locks[n].water)
}

fn PlainCanal.drop(self, n: Int) -> Int {
  if @locks[n].is_high {
    @pond_surface(n) - @lock_surface(n)
  } else {
    @lock_surface(n) - @pond_surface(n + 1)
  }
}

// Stops when one more millilitre would leave the lower side above the higher one.
fn PlainCanal.drip(edit self, n: Int, most: Int) {
  var moved = 0
  while moved < most and @drop(n) >= 7 {
    @locks[n].water += if @locks[n].is_high { 1 } else { -1 }
    if @locks[n].is_high { @ponds[n] -= 1 } else { @ponds[n + 1] += 1 }
    moved += 1
  }
}

// Pools the chamber with the pond that it would be joined to, and measures the depth of that.
fn PlainCanal.is_safe_to_turn(self, n: Int) -> Bool {
  if @locks[n].is_high {
    F64(@ponds[n + 1] + @locks[n].water) / 7.0 <= 6000.0
  } else {
    F64(@ponds[n] + @locks[n].water - 6000) / 7.0 >= 2000.0
  }
}

fn PlainCanal.work(edit self, n: Int) {
  lock = copy @locks[n]
  is_level = @drop(n) < 7
  aboard = @boats.count(boat => boat.place == :aboard(n))
  next_in =
    @boats.find_where(boat => boat.place == :moored(n) and boat.is_going_down == lock.is_high)
  match lock.job {
    :idle => {}
    :take_in => if lock.ticks_passing > 0 {
      @locks[n].ticks_passing -= 1
    } else if aboard < 3 and next_in is some(number) {
      if lock.gate == 6 {
        @boats[number].place = :aboard(n)
        @locks[n].ticks_passing = 5
      } else if is_level {
        @locks[n].gate += 1
      }
    } else if lock.gate > 0 {
      @locks[n].gate -= 1
    } else if is_level and @is_safe_to_turn(n) {
      @locks[n] = PlainLock { ..lock, is_high: not lock.is_high, job: :change_level }
    }
    :change_level => if is_level {
      @locks[n].job = if aboard > 0 { :let_out } else { :idle }
    }
    :let_out => if lock.gate < 6 {
      if is_level { @locks[n].gate += 1 }
    } else if lock.ticks_passing < 5 {
      @locks[n].ticks_passing += 1
    } else {
      edit boat = @boats.first_where(each_boat => each_boat.place == :aboard(n)) else panic("empty")
      boat.place = :cruising(if boat.is_going_down { n + 1 } else { n - 1 }, 30)
      @locks[n].ticks_passing = 0
      if aboard == 1 { @locks[n].job = :idle }
    }
  }
}

pub fn PlainCanal.is_stalled(self, n: Int) -> Bool {
  @locks[n].job is :take_in and @locks[n].gate == 0 and @drop(n) < 7 and not @is_safe_to_turn(n)
}

fn PlainCanal.is_waiting(self, boat: Boat) -> Bool {
  match boat.place {
    :moored(_) => true
    :aboard(n) => @is_stalled(n)
    :cruising(_, _) | :gone => false
  }
}
