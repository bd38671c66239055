import ./figures { Depth, usual_lift }
import ./layout { drawn_layout, laid_out }

// Runs the water until nothing moves, and returns how many ticks that took.
fn Waterway.settle(edit self) -> Int {
  var ticks = 0
  loop {
    before = copy self
    @flow()
    if self == before { return ticks }
    ticks += 1
  }
}

fn Waterway.turn_and_settle(edit self, lock: Size) {
  expect @turn(lock)
  _ = @settle()
}

fn Waterway.volume(self) -> Int {
  @ponds.sum(pond => Int(pond)) + @chambers.sum(chamber => Int(chamber.water))
}

test "a filling shares the pond's water until the two are level" {
  var waterway = Waterway.new(Layout.usual(3))
  expect waterway.turn(1)
  expect waterway.settle() == 27

  // The empty lock above falls with the pond, so the 60 mm drop is shared 7 to 1.
  expect waterway.chambers.map(chamber => chamber.water) == [3251, 9249, 4000]
  expect waterway.ponds == [24_000, 19_500, 24_000, 24_000]
}

test "a gate stays shut until the filling is over, and an open gate stops a turn" {
  var waterway = Waterway.new(Layout.usual(3))
  expect waterway.turn(1)
  while Int(waterway.ponds[1]) + 6 * (usual_lift - Int(waterway.chambers[1].water)) > 6 {
    waterway.open_gate(1)
    expect waterway.chambers[1].gate == 0 and waterway.refusal(1) == :not_ready
    waterway.flow()
  }

  waterway.open_gate(1)
  expect waterway.chambers[1].gate == 1 and not waterway.turn(1)
  waterway.close_gate(1)
  expect waterway.turn(1)
}

test "a chamber with an open gate falls with its pond" {
  var waterway = Waterway.new(Layout.usual(3))
  waterway.open_gate(0)
  expect waterway.turn(1)
  waterway.flow()
  expect waterway.chambers[0].water < 4000 and waterway.is_level(0)
}

test "a filling that would ground a boat is refused until the lock above sends water down" {
  var waterway = Waterway.new(Layout.usual(3))
  for lock in [1, 1, 1, 1, 1, 1] { waterway.turn_and_settle(lock) }
  expect waterway.refusal(1) == :would_ground and not waterway.turn(1)
  for lock in [0, 0] { waterway.turn_and_settle(lock) }
  expect waterway.turn(1)
}

test "an emptying that would flood the pond below is refused" {
  var waterway = Waterway.new(Layout.usual(4))
  for lock in [0, 0, 0, 0, 0, 0, 0] { waterway.turn_and_settle(lock) }
  expect waterway.refusal(0) == :would_flood and not waterway.turn(0)
}

test "the pump returns a lockful to the top" {
  var waterway = Waterway.new(Layout.usual(1))
  for _ in 0..2 { waterway.turn_and_settle(0) }
  expect (Int(waterway.ponds[1]) - Int(waterway.ponds[0])).abs() < 2 * pump_rate
}

test "a sluice's flow goes by the drop alone, whatever the pond's length" {
  var waterway = Waterway.new(laid_out(40, [(each(5, 7, 24), 100)]))
  expect waterway.turn(1)
  waterway.flow()

  // The square root of 600 times 100 mm is 244.9.
  expect waterway.chambers[1].water == 4000 + 2 * 244
}

test "a deep lock draws a short pond down further than a long one" {
  (length, depth) = each((5, 2571), (24, 3615))
  var waterway = Waterway.new(laid_out(40, [(length, 100)]))
  waterway.turn_and_settle(1)
  expect Int(waterway.ponds[1]) / length == depth
  expect (Int(waterway.chambers[1].water) - (10_000 + depth)).abs() <= 1
}

test "a dry day starts with every pond at its depth, and each lock shut and level with the one below" {
  waterway = Waterway.new(laid_out(40, [(5, 100)]).at_depth(2600))
  expect waterway.ponds == [6 * 2600, 5 * 2600, 6 * 2600]
  expect waterway.chambers == [Chamber { water: 2600, side: :lower, gate: 0 }; 2]
}

test ample_depth {
  Layout.usual(4)          => 2900
  Layout.usual(255)        => 2900
  laid_out(40, [(24, 40)]) => 2400
  laid_out(100, [])        => 3600
}

type Lock = Int where 0 <= it < 3
type Move = turn(Lock) | open(Lock) | close(Lock) | wait(u8)

test "the rules hold whatever is tried" (moves: List<Move>, seed: u64, depth: Depth) {
  layout = each(Layout.usual(3), drawn_layout(3, seed)).at_depth(each(usual_depth, depth))
  var waterway = Waterway.new(layout)
  volume = waterway.volume()
  for move in moves {
    match move {
      :turn(lock) => _ = waterway.turn(lock)
      :open(lock) => waterway.open_gate(lock)
      :close(lock) => waterway.close_gate(lock)
      :wait(ticks) => for _ in 0..ticks { waterway.flow() }
    }

    expect waterway.volume() == volume
    for n, length in layout.lengths {
      expect length * draught <= waterway.ponds[n] <= length * bank
    }

    for lock, chamber in waterway.chambers {
      // The surfaces are multiplied by both ponds' lengths, to make them whole.
      (upper, lower) = (layout.lengths[lock], layout.lengths[lock + 1])
      above = lower * (upper * layout.lifts[lock] + Int(waterway.ponds[lock]))
      inside = upper * lower * Int(chamber.water)
      below = upper * Int(waterway.ponds[lock + 1])
      expect above >= inside >= below
      step = if chamber.side is :upper { above - inside } else { inside - below }
      expect chamber.gate == 0 or step <= upper * lower
    }
  }
}
