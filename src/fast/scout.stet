// A day with the same keeper as in keeper.stet. It makes the obvious decisions itself, and stops at
// each one that needs trials, to be told the answer.
import ../day { Summary }
import ../figures { LockCount, capacity }
import ../keeper { horizon, notice }
import ../timetable { Arrival }
import ./lock_set { LockSet, Position }
import ./packed_day { PackedDay }
import ./reach
import ./trial { Hold, Trial }

pub type Scout {
  day: PackedDay,
  patience: Size,
  // A hold is remembered after it has run out, until its lock starts.
  holds: List<Hold> = [],
  with_holds: LockSet = LockSet {},
  // How many boats have rung ahead, and whether one has just done so.
  boats_known: Size = 0,
  has_news: Bool = false,
  // The keeper goes down the canal in each tick, and has yet to deal with this lock.
  next_lock: Position = 0,
  // This goes up whenever a trial of starting a lock now might no longer foretell the same day.
  pub readonly outlook: Int = 0,
  // The latest tick in which a lock stalled as it was started.
  stalled_at: Int? = none,
}

// Should this lock be held, and until when? It can't be past `deadline`, and trials stop at `end`.
pub data Question {
  lock: Position,
  deadline: Int,
  end: Int,
  // The answer that would change nothing, which is nearly always the right one.
  likely_answer: Int?,
  // For all the questions with the same outlook, starting the lock now leads to the same future.
  outlook: Int,
}

pub fn Scout.new(lock_count: LockCount, patience: Size, arrivals: [Arrival]) -> Scout {
  var scout = Scout { day: PackedDay.new(lock_count, arrivals), patience }
  scout.hear_news(arrivals)
  scout
}

// Returns none once the day is over.
pub simd fn Scout.next_question(edit self, arrivals: [Arrival]) -> Question? {
  while not @day.is_over(arrivals) {
    if @direct(arrivals) is some(question) { return question }
    @tick(arrivals)
  }

  none
}

// Gives the rest of this tick's orders, unless it comes to a question.
inline fn Scout.direct(edit self, arrivals: [Arrival]) -> Question? {
  var wanted = @day.canal.wanted()
  while wanted.from(@next_lock).first() is some(lock) {
    if @has_news or @held_until(lock) is none {
      if @question_at(lock, arrivals) is some(question) { return question }
      @start(lock)
      if @has_just_stalled() { wanted = @day.canal.wanted() }
    }

    @next_lock = lock + 1
  }

  none
}

inline fn Scout.tick(edit self, arrivals: [Arrival]) {
  @day.tick(arrivals)
  @hear_news(arrivals)
  @next_lock = 0
}

// Holds the lock that was asked about, or with none, starts it.
pub fn Scout.answer(edit self, question: Question, until: Int?) {
  require (until else question.deadline) <= question.deadline

  lock = question.lock
  match until {
    some(tick) => @set_hold(lock, Hold { lock, since: question.deadline - @patience, until: tick })
    none => @start(lock)
  }

  @next_lock = lock + 1
}

// The canal as it is now, and all that the keeper knows of its future.
pub fn Scout.present(self) -> Trial {
  Trial {
    canal: @day.canal,
    holds: @holds,
    boats_arrived: @day.boats_arrived,
    boats_known: @boats_known,
  }
}

// A trial goes down the canal again in its first tick. If a lock has just stalled, the trial may
// then start a neighbor a tick sooner than the real day will, and so it's no forecast for later.
pub inline fn Scout.has_just_stalled(self) -> Bool { @stalled_at == @day.canal.now }

pub fn Scout.summary(self) -> Summary { @day.summary() }

inline fn Scout.hear_news(edit self, arrivals: [Arrival]) {
  @has_news = false
  while arrivals.get(@boats_known) is some(arrival) and arrival.due <= @day.canal.now + notice {
    @boats_known += 1
    @has_news = true
    @outlook += 1
  }
}

inline fn Scout.hold_at(self, lock: Position) -> Hold? {
  if @with_holds.has(lock) { @holds.first_where(hold => hold.lock == lock) } else { none }
}

inline fn Scout.held_until(self, lock: Position) -> Int? {
  hold = try @hold_at(lock)
  if @day.canal.now < hold.until { hold.until } else { none }
}

// Returns none if a hold couldn't gain the lock a boat. A hold stands until it runs out or another
// boat rings, so if there's one here, it's ended to be thought through again.
inline fn Scout.question_at(edit self, lock: Position, arrivals: [Arrival]) -> Question? {
  (since, likely_answer) = (@hold_at(lock)?.since else @day.canal.now, @held_until(lock))
  if likely_answer is not none { @set_hold(lock, Hold { lock, since, until: @day.canal.now }) }

  canal = @day.canal
  deadline = since + @patience
  load = reach.sure_load(canal, lock)
  if canal.now >= deadline or load >= capacity { return none }

  expected = arrivals[@day.boats_arrived..@boats_known]
  if not reach.may_exceed(canal, lock, load, deadline, expected) { return none }
  Question { lock, deadline, end: deadline + horizon, likely_answer, outlook: @outlook }
}

inline fn Scout.start(edit self, lock: Position) {
  if @with_holds.has(lock) { @set_hold(lock, none) }
  @day.start(lock)
  if @day.canal.stalled().has(lock) { @stalled_at = @day.canal.now }
  if @has_just_stalled() { @outlook += 1 }
}

fn Scout.set_hold(edit self, lock: Position, hold: Hold?) {
  if hold is not none or @held_until(lock) is not none { @outlook += 1 }
  @holds.retain(other => other.lock != lock)
  @with_holds = @with_holds.minus(LockSet.only(lock))
  if hold is some(new) {
    @holds.push(new)
    @with_holds = @with_holds.plus(LockSet.only(lock))
  }
}
