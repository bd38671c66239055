import ./layout { drawn_layout, laid_out }
import ./plain { PlainCanal }

// Works a lock through one turn, and returns how many ticks that took.
fn Canal.work(edit self, lock: Size) -> Int {
  @start(lock)
  var ticks = 0
  while @locks[lock].stage is not :resting {
    @tick()
    ticks += 1
  }

  ticks
}

fn Canal.wait(edit self, ticks: Int) {
  for _ in 0..ticks { @tick() }
}

test "a boat climbs a lock and takes five minutes to cross the pond above" {
  var canal = Canal.new(Layout.usual(2))
  canal.arrive(:up)
  expect canal.work(1) == 6 + 6 + 6 + 1 + 26 + 6 + 6
  canal.wait(29)
  expect canal.locks[0].below.moored == 0
  canal.wait(1)
  expect canal.locks[0].below == Lane { moored: 1 }
}

test "a boat takes 50 seconds for each chamber's length of a pond, either way" {
  (length, heading) = (each(2..=24), each(Heading.all))
  var canal = Canal.new(laid_out(40, [(length, 40)]))
  canal.arrive(heading)
  while canal.passages_left() == 2 {
    _ = canal.work(if heading is :down { 0 } else { 1 })
  }

  canal.wait(5 * length - 1)
  expect canal.locks[0].below.moored + canal.locks[1].above.moored == 0
  expect canal.passages_left() == 1
  canal.wait(1)
  expect canal.locks[0].below.moored + canal.locks[1].above.moored == 1
}

test "a lock takes three boats, and the fourth waits" {
  var canal = Canal.new(Layout.usual(1))
  for _ in 0..4 { canal.arrive(:up) }
  _ = canal.work(0)
  expect canal.out_at_top.boat_count() == 3 and canal.locks[0].below.moored == 1
  expect canal.boats_inside == 1 and canal.turns == 1
}

test "a boat at the wrong gate has to wait for the lock to turn" {
  var canal = Canal.new(Layout.usual(1))
  canal.arrive(:down)
  _ = canal.work(0)
  expect canal.locks[0].above.moored == 1
  _ = canal.work(0)
  expect canal.out_at_bottom.boat_count() == 1 and canal.turns == 2
}

test "a closing gate swings back for a latecomer" {
  var canal = Canal.new(Layout.usual(1))
  canal.arrive(:up)
  canal.start(0)
  canal.wait(15)
  expect canal.waterway.chambers[0].gate == 3
  canal.arrive(:up)
  canal.wait(4)
  expect canal.locks[0].aboard == 2
}

test "a lock stalls sooner than ground a boat, and goes on once there's water" {
  var canal = Canal.new(Layout.usual(3))
  for _ in 0..6 { _ = canal.work(1) }
  canal.start(1)
  canal.wait(500)
  expect canal.stall(1) == :would_ground
  for _ in 0..2 { _ = canal.work(0) }
  expect canal.stall(1) is none and canal.side(1) is :upper
}

type Index = Int where 0 <= it < 3
type Event = arrive(Heading) | start(Index) | wait(u8)

test "whatever the orders, no boat is lost or is in a gateway that isn't wide open" (
  events: List<Event>,
  seed: u64,
) {
  var canal = Canal.new(each(Layout.usual(3), drawn_layout(3, seed))), arrived = 0
  for event in events {
    match event {
      :arrive(heading) => {
        canal.arrive(heading)
        arrived += 1
      }
      :start(lock) => if canal.locks[lock].stage is :resting { canal.start(lock) }
      :wait(ticks) => for _ in 0..ticks {
        before = copy canal.locks
        canal.tick()
        for index, lock in canal.locks {
          is_in_gateway = lock.passing > 0 or lock.aboard != before[index].aboard
          expect not is_in_gateway or canal.waterway.chambers[index].gate == wide_open
        }
      }
    }

    inside = canal.locks.sum(lock => {
      lock.above.boat_count() + Int(lock.aboard) + lock.below.boat_count()
    })

    expect inside == canal.boats_inside
    expect inside + canal.out_at_top.boat_count() + canal.out_at_bottom.boat_count() == arrived
  }
}

// A keeper's ordinary days don't come near flooding a pond, so this one works a lock for nothing.
test "a lock that's turned again and again stalls just when the plain canal's does" {
  (lock, refusal) = each((0, water.Refusal.would_flood), (3, water.Refusal.would_ground))
  var canal = Canal.new(Layout.usual(4)), plain = PlainCanal.new(Layout.usual(4))
  for _ in 0..600 {
    if canal.locks[lock].stage is :resting {
      canal.start(lock)
      plain.locks[lock].job = :take_in
    }

    canal.tick()
    plain.tick()
    expect plain.ponds == canal.waterway.ponds.map(pond => Int(pond))
  }

  expect canal.stall(lock) == refusal
}

test "the passages that are left count down as boats come out of locks" {
  var canal = Canal.new(Layout.usual(3))
  for heading in [Heading.up, :up, :down] { canal.arrive(heading) }
  canal.start(2)
  canal.wait(40)
  expect canal.locks[2].aboard == 2 and canal.passages_left() == 9
  canal.wait(40)
  expect canal.passages_left() == 7
}

// Lengthens the queue at one of a lock's gates, for the picture's tests.
pub fn moor(edit canal: Canal, lock: Size, heading: Heading, boats: u16) {
  canal.locks[lock].lane(if heading is :down { :upper } else { :lower }).moored += u32(boats)
  canal.boats_inside += Int(boats)
}
