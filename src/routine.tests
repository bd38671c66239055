import ./canal { Heading }
import ./layout { Layout, drawn_layout, laid_out }

fn follow_routine(edit canal: Canal, ticks: Int) {
  for _ in 0..ticks {
    for lock in 0..canal.locks.size {
      if is_wanted(canal, lock) { canal.start(lock) }
    }

    canal.tick()
  }
}

// Gives the order, and leaves the lock to finish or to stall.
fn force_turn(edit canal: Canal, lock: Size) {
  if canal.locks[lock].stage is :resting { canal.start(lock) }
  for _ in 0..150 { canal.tick() }
}

test "nothing is turned on an empty canal" {
  var canal = Canal.new(Layout.usual(3))
  follow_routine(edit canal, 100)
  expect canal == Canal.new(Layout.usual(3))
}

test "a boat going up finds each lock ready, and one going down needs each filled first" {
  for (heading, turns) in [(Heading.up, 3), (Heading.down, 6)] {
    var canal = Canal.new(Layout.usual(3))
    canal.arrive(heading)
    follow_routine(edit canal, 400)
    expect canal.boats_inside == 0 and canal.turns == turns
  }
}

test "a lock is only turned for a boat from five minutes before it moors" {
  (length, notice) = each((2, 10), (6, 30), (7, 30), (24, 30))
  var canal = Canal.new(laid_out(40, [(length, 40)]))
  canal.arrive(:down)
  while not is_wanted(canal, 1) { follow_routine(edit canal, 1) }
  expect canal.locks[1].above.is_due(notice - 1)
}

test "a lock doesn't wait for a boat until five minutes before it moors" {
  var canal = Canal.new(laid_out(60, [(24, 60)]))
  for _ in 0..3 { force_turn(edit canal, 1) }
  canal.arrive(:down)
  while not canal.locks[1].above.is_due(30) { follow_routine(edit canal, 1) }
  canal.arrive(:up)
  expect canal.side(1) is :upper and is_wanted(canal, 1)
  canal.tick()
  expect not is_wanted(canal, 1)
}

test "water is sent down to a lock that's short of it" {
  var canal = Canal.new(Layout.usual(3))
  for _ in 0..7 { force_turn(edit canal, 1) }
  expect canal.stall(1) == :would_ground
  expect is_wanted(canal, 0) and not is_wanted(canal, 2)
}

type Index = Int where 0 <= it < 6

// Turning a lock again and again heaps the water up in some ponds and drains others.
test "boats get through however badly the water was left" (
  bad_turns: List<(Index, Index)>,
  seed: u64,
) {
  var canal = Canal.new(each(Layout.usual(6), drawn_layout(6, seed)))
  for (lock, times) in bad_turns.first_items(12) {
    for _ in 0..=2 * times { force_turn(edit canal, lock) }
  }

  for heading in Heading.all { canal.arrive(heading) }
  follow_routine(edit canal, 3000)
  expect canal.boats_inside == 0 and canal.locks.all(lock => lock.stage is :resting)
}
