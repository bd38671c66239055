import ../layout { Layout }
import ../water { Waterway }

pub fn expect_same_water(packed: PackedWater, real: Waterway) {
  expect packed.pumped == real.pumped and packed.is_pumping == real.is_pumping()
  for n, pond in real.ponds {
    (row, k) = (packed.rows[n / 32 + 1], n % 32)
    pumped_in = if real.is_pumping() {
      80 * (Int(n == 0) - Int(n == real.chambers.size))
    } else {
      0
    }

    expect row.water[k] == Int(pond) + pumped_in
    if n > 0 { expect row.chamber_above[k] == real.chambers[n - 1].water }
    if n < real.chambers.size { expect row.chamber_below[k] == real.chambers[n].water }
  }
}

fn flow_both(edit packed: PackedWater, edit real: Waterway) {
  var upper = LockSet {}, open = LockSet {}, running = LockSet {}
  for lock, chamber in real.chambers {
    if chamber.side is :upper { upper = upper.plus(LockSet.only(lock)) }
    if not real.is_level(lock) { running = running.plus(LockSet.only(lock)) }
    if chamber.gate > 0 { open = open.plus(LockSet.only(lock)) }
  }

  // The guess is that nothing changes, so it's wrong after each move.
  packed.set(Settings { upper, open }, running)
  gauges = packed.flow(Settings { upper, open })
  real.flow()
  expect_same_water(packed, real)
  for lock in 0..real.chambers.size {
    expect gauges.is_level.has(lock) == real.is_level(lock)
    if real.refusal(lock) != :not_ready {
      expect gauges.is_unsafe_to_turn.has(lock) == (real.refusal(lock) is not none)
    }
  }
}

// The moves are made at the ends of the canal, and where its first two rows meet.
type Place = Int where -4 <= it < 4
type Move = turn(Place) | open(Place) | close(Place)

test "the water moves as the real waterway's does" (moves: List<(Move, Bool, u8)>, choice: u8) {
  lock_count = [1, 2, 31, 32, 33, 37, 64][choice % 7]
  var packed = PackedWater.new(lock_count), real = Waterway.new(Layout.usual(lock_count))
  for (move, is_at_ends, ticks) in moves {
    (:turn(place) | :open(place) | :close(place)) = move
    lock = (place + if is_at_ends { 0 } else { 32 }).floor_mod(lock_count)
    match move {
      :turn(_) => _ = real.turn(lock)
      :open(_) => real.open_gate(lock)
      :close(_) => real.close_gate(lock)
    }

    for _ in 0..ticks % 32 { flow_both(edit packed, edit real) }
  }
}

test "locks that are turned again and again are refused as the real waterway's are" {
  var packed = PackedWater.new(255), real = Waterway.new(Layout.usual(255))
  for _ in 0..300 {
    for lock in [0, 31, 96, 128, 129, 254] { _ = real.turn(lock) }
    flow_both(edit packed, edit real)
  }

  expect real.refusal(0) == :would_flood and real.refusal(254) == :would_ground
}
