import ./packed_water { expect_same_water }

fn expect_same(packed: PackedCanal, plain: Canal) {
  expect_same_water(packed.water, plain.waterway)
  expect (packed.boats_inside, packed.turns) == (plain.boats_inside, plain.turns)
  expect packed.passages_left() == plain.passages_left()
  (wanted, stalled, resting) = (packed.wanted(), packed.stalled(), packed.resting())
  for n, lock in plain.locks {
    expect packed.upper.has(n) == (plain.side(n) is :upper)
    expect packed.gates.at(n) == plain.waterway.chambers[n].gate
    expect packed.aboard.at(n) == lock.aboard
    expect packed.going_down.moored_at(n) == lock.above.moored
    expect packed.going_up.moored_at(n) == lock.below.moored
    expect packed.loading.has(n) == (lock.stage is :loading)
    expect resting.has(n) == (lock.stage is :resting)
    expect wanted.has(n) == routine.is_wanted(plain, n)
    expect stalled.has(n) == (plain.stall(n) is not none)
  }
}

fn tick_both(edit packed: PackedCanal, edit plain: Canal, held: LockSet) {
  for lock in 0..plain.locks.size {
    if routine.is_wanted(plain, lock) and not held.has(lock) { plain.start(lock) }
  }

  plain.tick()
  packed.run_until(packed.now + 1, held, false)
  expect_same(packed, plain)
}

// Gives the order, whether or not the lock is wanted.
fn start_both(edit packed: PackedCanal, edit plain: Canal, lock: Position) {
  if plain.locks[lock].stage is not :resting { return }
  plain.start(lock)
  packed.start(lock)
}

type FewLocks = Int where 1 <= it <= 6

// `churn` turns a lock again and again, which leaves others short of water or of room for it.
type Event = arrive(Heading) | churn(u8, u8) | hold(u8) | wait(u8)

test "the canal moves as the plain one does" (lock_count: FewLocks, events: List<Event>) {
  var packed = PackedCanal.new(lock_count, 0)
  var plain = Canal.new(Layout.usual(lock_count))
  var held = LockSet {}
  for event in events.first_items(24) {
    match event {
      :arrive(heading) => {
        packed.arrive(heading)
        plain.arrive(heading)
      }
      :churn(lock, ticks) => for _ in 0..ticks {
        start_both(edit packed, edit plain, lock % lock_count)
        tick_both(edit packed, edit plain, held)
      }
      :hold(lock) => held = held.toggled(LockSet.only(lock % lock_count))
      :wait(ticks) => for _ in 0..ticks { tick_both(edit packed, edit plain, held) }
    }
  }
}

test "a stall is passed on from lock to lock, and round by the pump, as on the plain canal" {
  (lock_count, churned, held_lock) = each((5, 0, 3), (5, 4, 1), (5, 2, 0), (5, 1, 4), (3, 2, 0))
  var packed = PackedCanal.new(lock_count, 0)
  var plain = Canal.new(Layout.usual(lock_count))
  var stalls = 0
  for now in 0..2000 {
    start_both(edit packed, edit plain, churned)
    tick_both(
      edit packed,
      edit plain,
      if now < 1500 { LockSet.only(held_lock) } else { LockSet {} },
    )
    stalls += packed.stalled().count()
  }

  expect stalls > 0
}

test "boats cross from one word of locks to the next as on the plain canal" {
  var packed = PackedCanal.new(34, 0), plain = Canal.new(Layout.usual(34))
  for heading in Heading.all {
    for _ in 0..10 {
      packed.arrive(heading)
      plain.arrive(heading)
    }
  }

  while plain.boats_inside > 0 { tick_both(edit packed, edit plain, LockSet {}) }
}

// Its claims would hold too if it played nothing.
test "the orders that the proof is about are really played" {
  (packed, plain) = play_both(1, 0, [Order.arrive(:up), :start(0)] + List.filled(100, Order.tick))
  expect_same(packed, plain)
  expect plain.turns == 1 and plain.out_at_top.moored == 1
}
