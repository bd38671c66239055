import ./packed_water { expect_same_water }

fn expect_same(packed: PackedCanal, real: Canal) {
  expect_same_water(packed.water, real.waterway)
  expect (packed.boats_inside, packed.turns) == (real.boats_inside, real.turns)
  expect packed.passages_left() == real.passages_left()
  (wanted, stalled, resting) = (packed.wanted(), packed.stalled(), packed.resting())
  for n, lock in real.locks {
    expect packed.upper.has(n) == (real.side(n) is :upper)
    expect packed.gates.at(n) == real.waterway.chambers[n].gate
    expect packed.aboard.at(n) == lock.aboard
    expect packed.going_down.moored_at(n) == lock.above.moored
    expect packed.going_up.moored_at(n) == lock.below.moored
    expect packed.loading.has(n) == (lock.stage is :loading)
    expect resting.has(n) == (lock.stage is :resting)
    expect wanted.has(n) == routine.is_wanted(real, n)
    expect stalled.has(n) == (real.stall(n) is not none)
  }
}

fn tick_both(edit packed: PackedCanal, edit real: Canal, held: LockSet) {
  for lock in 0..real.locks.size {
    if routine.is_wanted(real, lock) and not held.has(lock) { real.start(lock) }
  }

  real.tick()
  packed.run_until(packed.now + 1, held, false)
  expect_same(packed, real)
}

// Gives the order, whether or not the lock is wanted.
fn start_both(edit packed: PackedCanal, edit real: Canal, lock: Position) {
  if real.locks[lock].stage is not :resting { return }
  real.start(lock)
  packed.start(lock)
}

type FewLocks = Int where 1 <= it <= 6

// `churn` turns a lock again and again, which leaves others short of water or of room for it.
type Event = arrive(Heading) | churn(u8, u8) | hold(u8) | wait(u8)

test "the canal moves as the real one does" (lock_count: FewLocks, events: List<Event>) {
  var packed = PackedCanal.new(lock_count, 0)
  var real = Canal.new(Layout.usual(lock_count))
  var held = LockSet {}
  for event in events.first_items(24) {
    match event {
      :arrive(heading) => {
        packed.arrive(heading)
        real.arrive(heading)
      }
      :churn(lock, ticks) => for _ in 0..ticks {
        start_both(edit packed, edit real, lock % lock_count)
        tick_both(edit packed, edit real, held)
      }
      :hold(lock) => held = held.toggled(LockSet.only(lock % lock_count))
      :wait(ticks) => for _ in 0..ticks { tick_both(edit packed, edit real, held) }
    }
  }
}

test "a stall is passed on from lock to lock, and round by the pump, as on the real canal" {
  (lock_count, churned, held_lock) = each((5, 0, 3), (5, 4, 1), (5, 2, 0), (5, 1, 4), (3, 2, 0))
  var packed = PackedCanal.new(lock_count, 0)
  var real = Canal.new(Layout.usual(lock_count))
  var stalls = 0
  for now in 0..2000 {
    start_both(edit packed, edit real, churned)
    tick_both(edit packed, edit real, if now < 1500 { LockSet.only(held_lock) } else { LockSet {} })
    stalls += packed.stalled().count()
  }

  expect stalls > 0
}

test "boats cross from one word of locks to the next as on the real canal" {
  var packed = PackedCanal.new(34, 0), real = Canal.new(Layout.usual(34))
  for heading in Heading.all {
    for _ in 0..10 {
      packed.arrive(heading)
      real.arrive(heading)
    }
  }

  while real.boats_inside > 0 { tick_both(edit packed, edit real, LockSet {}) }
}

// Its claims would hold too if it played nothing.
test "the orders that the proof is about are really played" {
  (packed, real) = play_both(1, 0, [Order.arrive(:up), :start(0)] + List.filled(100, Order.tick))
  expect_same(packed, real)
  expect real.turns == 1 and real.out_at_top.moored == 1
}
