// The plain model's keeper, who decides everything for itself. It uses none of the code or
// constants of the real model or the fast copy, so it catches a slip that's made in both of them.
import ./layout { Layout }
import ./plain { Boat, PlainCanal }

pub data Booking { due: Int, is_going_down: Bool }
pub data PlainHold { since: Int, until: Int, turns_saved: Int = 0 }

// A day, or one of the keeper's imagined futures. `to_come` is in order of time.
pub data PlainDay {
  canal: PlainCanal,
  holds: List<PlainHold?>,
  to_come: List<Booking>,
  now: Int = 0,
  turns: Int = 0,
  idle_turns: Int = 0,
  boat_ticks: Int = 0,
  last_departure: Int? = none,
}

pub fn PlainDay.new(layout: Layout, take to_come: List<Booking>) -> PlainDay {
  var day = PlainDay {
    canal: PlainCanal.new(layout),
    holds: List.filled_by(layout.lifts.size, _ => none),
    to_come,
  }

  day.let_boats_arrive()
  day
}

// The keeper goes down the canal, and starts or holds each lock that's wanted. A hold stands until
// it runs out or another boat rings, an hour ahead.
pub fn PlainDay.tick(edit self, patience: Int) {
  has_boat_rung = @to_come.any(boat => boat.due == @now + 360)
  for n in 0..@holds.size {
    if @is_wanted(n) and (has_boat_rung or not @is_held(n)) {
      @holds[n] = @best_hold(n, patience)
      if @holds[n] is none { @canal.locks[n].job = :take_in }
    }
  }

  @pass_time()
}

// A lock may be released at any moment that it has gained a boat for its chamber. Each choice is
// played until three hours past the limit of patience. The cheapest wins, or the soonest of those.
fn PlainDay.best_hold(self, n: Int, patience: Int) -> PlainHold? {
  since = @holds[n]?.since else @now
  (deadline, end) = (since + patience, since + patience + 3 * 360)
  known = PlainDay { ..self, to_come: @to_come.filter(boat => boat.due <= @now + 360) }

  var choices: List<PlainDay> = [known]
  var held = copy known, load = known.load_if_started(n, end)
  held.holds[n] = PlainHold { since, until: deadline }
  while held.now < deadline {
    held.tick_by_routine()
    if load < 3 and held.boats_at_gate(n) > load {
      load = held.boats_at_gate(n)
      choices.push(held)
    }
  }

  if choices.size == 1 { return none }
  futures = choices.map(choice => choice.played_out(n, end))
  best = futures.find_min_by(future => future.cost()) else panic("there's always a choice")
  if best == 0 { return none }
  PlainHold { since, until: choices[best].now, turns_saved: futures[0].turns - futures[best].turns }
}

// In ticks of one boat's time. A turn is worth 20 minutes, and each lock that a boat still has to
// pass is taken to need a quarter of an hour and two turns.
fn PlainDay.cost(self) -> Int {
  locks_ahead = @canal.boats.sum(boat => @locks_ahead_of(boat))
  @boat_ticks + 120 * @turns + (90 + 2 * 120) * locks_ahead
}

fn PlainDay.locks_ahead_of(self, boat: Boat) -> Int {
  match boat.place {
    :moored(n) | :aboard(n) | :cruising(n, _) => if boat.is_going_down {
      @holds.size - n
    } else {
      n + 1
    }
    :gone => 0
  }
}

fn PlainDay.boats_inside(self) -> Int { @canal.boats.count(boat => @locks_ahead_of(boat) > 0) }

fn PlainDay.played_out(self, n: Int, end: Int) -> PlainDay {
  var future = copy self
  future.holds[n] = none
  while future.now < end and future.boats_inside() + future.to_come.size > 0 {
    future.tick_by_routine()
  }

  future
}

fn PlainDay.load_if_started(self, n: Int, end: Int) -> Int {
  var future = copy self
  future.canal.locks[n].job = :take_in
  while future.canal.locks[n].job is :take_in and future.now < end { future.tick_by_routine() }

  future.boats_aboard(n)
}

fn PlainDay.tick_by_routine(edit self) {
  for n in 0..@holds.size {
    if @is_wanted(n) and not @is_held(n) { @canal.locks[n].job = :take_in }
  }

  @pass_time()
}

fn PlainDay.is_held(self, n: Int) -> Bool { @holds[n] is some(hold) and @now < hold.until }

// An idle lock is wanted by a boat at its level gate. Unless one is crossing the pond to that gate,
// it's also wanted by a boat on its other side, or by a neighbor that needs water moved.
fn PlainDay.is_wanted(self, n: Int) -> Bool {
  if @canal.locks[n].job is not :idle { return false }
  if @boats_at_gate(n) > 0 { return true }

  callers = @canal.boats.filter(boat => is_making_for(boat, n))
  if callers.any(boat => boat.is_going_down == @canal.locks[n].is_high) { return false }
  not callers.is_empty() or @is_stuck(n + 1, is_high: false) or @is_stuck(n - 1, is_high: true)
}

// The end locks are neighbors too, once the pump has done what it can.
fn PlainDay.is_stuck(self, neighbor: Int, is_high: Bool) -> Bool {
  n = neighbor.floor_mod(@holds.size)
  if n != neighbor and @canal.is_pumping() { return false }
  @canal.is_stalled(n) and @canal.locks[n].is_high == is_high
}

// A boat isn't heeded until five minutes before it moors.
fn is_making_for(boat: Boat, n: Int) -> Bool {
  boat.place == :moored(n) or (boat.place is :cruising(lock, ticks) and lock == n and ticks <= 30)
}

fn PlainDay.boats_at_gate(self, n: Int) -> Int {
  @canal.boats.count(
    boat => boat.place == :moored(n) and boat.is_going_down == @canal.locks[n].is_high
  )
}

fn PlainDay.boats_aboard(self, n: Int) -> Int {
  @canal.boats.count(boat => boat.place == :aboard(n))
}

fn PlainDay.pass_time(edit self) {
  (locks_before, boats_before) = (copy @canal.locks, @boats_inside())
  @canal.tick()
  @now += 1
  for n, lock in @canal.locks {
    if lock.is_high == locks_before[n].is_high { continue }
    @turns += 1
    if @boats_aboard(n) == 0 { @idle_turns += 1 }
  }

  if @boats_inside() < boats_before { @last_departure = @now }
  @boat_ticks += @boats_inside()
  @let_boats_arrive()
}

fn PlainDay.let_boats_arrive(edit self) {
  while @to_come.first() is some(boat) and boat.due <= @now {
    @canal.arrive(boat.is_going_down)
    @to_come.remove(0)
  }
}

pub fn PlainDay.is_over(self) -> Bool {
  @to_come.is_empty()
    and @canal.boats.all(boat => boat.place is :gone)
    and @canal.locks.all(lock => lock.job is :idle)
    and not @canal.is_pumping()
}
