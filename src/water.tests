// Runs the water until nothing moves, and returns how many ticks that took.
fn Waterway.settle(edit self) -> Int {
  var ticks = 0
  loop {
    before = copy self
    @flow()
    if self == before { return ticks }
    ticks += 1
  }
}

fn Waterway.turn_and_settle(edit self, lock: Size) {
  expect @turn(lock)
  _ = @settle()
}

fn Waterway.volume(self) -> Int {
  @ponds.sum(pond => Int(pond)) + @chambers.sum(chamber => Int(chamber.water))
}

test "a filling shares the pond's water until the two are level" {
  var waterway = Waterway.new(Layout.usual(3))
  expect waterway.turn(1)
  expect waterway.settle() == 27

  // The empty lock above falls with the pond, so the 60 mm drop is shared 7 to 1.
  expect waterway.chambers.map(chamber => chamber.water) == [3251, 9249, 4000]
  expect waterway.ponds == [24_000, 19_500, 24_000, 24_000]
}

test "a gate stays shut until the filling is over, and an open gate stops a turn" {
  var waterway = Waterway.new(Layout.usual(3))
  expect waterway.turn(1)
  while Int(waterway.ponds[1]) + 6 * (lift - Int(waterway.chambers[1].water)) > 6 {
    waterway.open_gate(1)
    expect waterway.chambers[1].gate == 0 and waterway.refusal(1) == :not_ready
    waterway.flow()
  }

  waterway.open_gate(1)
  expect waterway.chambers[1].gate == 1 and not waterway.turn(1)
  waterway.close_gate(1)
  expect waterway.turn(1)
}

test "a chamber with an open gate falls with its pond" {
  var waterway = Waterway.new(Layout.usual(3))
  waterway.open_gate(0)
  expect waterway.turn(1)
  waterway.flow()
  expect waterway.chambers[0].water < 4000 and waterway.is_level(0)
}

test "a filling that would ground a boat is refused until the lock above sends water down" {
  var waterway = Waterway.new(Layout.usual(3))
  for lock in [1, 1, 1, 1, 1, 1] { waterway.turn_and_settle(lock) }
  expect waterway.refusal(1) == :would_ground and not waterway.turn(1)
  for lock in [0, 0] { waterway.turn_and_settle(lock) }
  expect waterway.turn(1)
}

test "an emptying that would flood the pond below is refused" {
  var waterway = Waterway.new(Layout.usual(4))
  for lock in [0, 0, 0, 0, 0, 0, 0] { waterway.turn_and_settle(lock) }
  expect waterway.refusal(0) == :would_flood and not waterway.turn(0)
}

test "the pump returns a lockful to the top" {
  var waterway = Waterway.new(Layout.usual(1))
  for _ in 0..2 { waterway.turn_and_settle(0) }
  expect (Int(waterway.ponds[1]) - Int(waterway.ponds[0])).abs() < 2 * pump_rate
}

type Lock = Int where 0 <= it < 3
type Move = turn(Lock) | open(Lock) | close(Lock) | wait(u8)

test "the rules hold whatever is tried" (moves: List<Move>) {
  var waterway = Waterway.new(Layout.usual(3))
  volume = waterway.volume()
  for move in moves {
    match move {
      :turn(lock) => _ = waterway.turn(lock)
      :open(lock) => waterway.open_gate(lock)
      :close(lock) => waterway.close_gate(lock)
      :wait(ticks) => for _ in 0..ticks { waterway.flow() }
    }

    expect waterway.volume() == volume
    expect waterway.ponds.all(pond => 6 * draught <= pond <= 6 * bank)
    for lock, chamber in waterway.chambers {
      above = 6 * lift + Int(waterway.ponds[lock])
      inside = 6 * Int(chamber.water)
      below = Int(waterway.ponds[lock + 1])
      expect above >= inside >= below
      step = if chamber.side is :upper { above - inside } else { inside - below }
      expect chamber.gate == 0 or step <= 6
    }
  }
}
