import ../figures { bank, draught, usual_length, usual_lift }

test "no turn is quicker than is assumed" {
  // A filling has least to do from a chamber that's level with a brimming pond, and with only just
  // enough water above. An emptying is the mirror of that.
  shallowest_pond = (usual_length + 1) * draught + usual_lift - (bank + 1)
  least_head = shallowest_pond + usual_length * (usual_lift - (bank + 1))
  expect least_head == 13_993

  // A neighbor can add to a head, and one that's just past a square falls further, so this follows
  // the lowest that any greater head could get to.
  var lowest = least_head
  for _ in 1..quickest_turn {
    var next = lowest
    for head in lowest..=60_000 { next = min(next, head - 7 * min(2 * head.isqrt(), head / 7)) }
    lowest = next
  }

  expect lowest > usual_length
}

type Boats = List<(u8, Heading)> where it.size <= 16
type Index = Int where 0 <= it < 5

// Lets the boats come at the given gaps, and then runs on until the lock is resting.
fn canal_after(boats: Boats, lock: Index) -> PackedCanal {
  var canal = PackedCanal.new(5, 0)
  for (gap, heading) in boats {
    canal.run_until(canal.now + gap % 64, LockSet {}, false)
    canal.arrive(heading)
  }

  while not canal.resting().has(lock) { canal.run_until(canal.now + 1, LockSet {}, false) }
  canal
}

test "a lock that's started takes its sure load" (boats: Boats, lock: Index, ticks: u8) {
  var canal = canal_after(boats, lock)
  canal.run_until(canal.now + ticks, LockSet.only(lock), false)
  load = sure_load(canal, lock)
  canal.start(lock)
  while canal.loading.has(lock) { canal.run_until(canal.now + 1, LockSet {}, false) }
  expect canal.aboard.at(lock) >= load
}

test "no boat comes to a held lock sooner than it was thought to be able to" (
  boats: Boats,
  lock: Index,
) {
  before = canal_after(boats, lock)
  load = near_lanes(before, lock).moored_at(lock)
  var canal = copy before
  for _ in 0..400 {
    canal.run_until(canal.now + 1, LockSet.only(lock), false)
    if near_lanes(canal, lock).moored_at(lock) > load {
      expect may_exceed(before, lock, load, canal.now, [])
    }
  }
}

test "a boat that's too far off, or is going the other way, is ruled out" {
  var canal = PackedCanal.new(5, 0)
  canal.arrive(:up)
  expect may_exceed(canal, 2, 0, 2 * quickest_transit, [])
  expect not may_exceed(canal, 2, 0, 2 * quickest_transit - 1, [])
  expect may_exceed(canal, 4, 1, 10, [Arrival { due: 10, heading: :up }])
  expect not may_exceed(canal, 4, 1, 10, [
    Arrival { due: 9, heading: :down },
    Arrival { due: 11, heading: :up },
  ])
}

// A proof would hold of these too if they played nothing.
test "the futures that the proofs are about are really played" {
  var canal = PackedCanal.new(2, 0)
  canal.arrive(:up)
  ticks = List.filled(200, Event.tick)
  expect load_if_started(canal, 1, [Arrival { due: 0, heading: :up }], [Event.arrival(0)] + ticks)
    == 2
  expect moored_if_held(canal, 0, 0, 200, [], ticks) == 0
  expect moored_if_held(canal, 0, 0, 200, [], [Event.start(1)] + ticks) == 1
}
