// When the day's boats reach their first lock.
import random
import ./canal { Heading }
import ./clock

const opening = 7 * clock.hour
const closing = 19 * clock.hour

pub data Arrival { due: Int, heading: Heading }

pub type Timetable { pub readonly arrivals: List<Arrival> }
  claim is_in_time_order(@arrivals)

pub spec fn is_in_time_order(arrivals: [Arrival]) -> Bool {
  every later in 0..arrivals.size {
    every earlier in 0..later { arrivals[earlier].due <= arrivals[later].due }
  }
}

pub fn Timetable.new(arrivals: [Arrival]) -> Timetable {
  Timetable { arrivals: arrivals.sorted_by(arrival => arrival.due) }
}

// Each boat is as likely to come from either end, at any time in the opening hours.
pub fn Timetable.at_random(boat_count: Size, seed: u64) -> Timetable {
  var rng = random.new(seed), arrivals = List<Arrival>()
  for _ in 0..boat_count {
    due = opening + rng.below(closing - opening)
    arrivals.push(Arrival { due, heading: if rng.below(2) == 0 { :down } else { :up } })
  }

  Timetable.new(arrivals)
}

// The boats that are due from one tick up to, but not at, another.
pub fn Timetable.between(self, from: Int, to: Int) -> [Arrival] {
  rest = @arrivals[@arrivals.partition_point(arrival => arrival.due < from)..]
  rest[..rest.partition_point(arrival => arrival.due < to)]
}

test "random boats come in order, from both ends, in the opening hours" (seed: u64) {
  timetable = Timetable.at_random(100, seed)
  expect timetable.between(7 * 360, 19 * 360).size == 100
  expect timetable.arrivals.map(arrival => arrival.due).is_sorted()
  expect Heading.all.all(way => timetable.arrivals.any(arrival => arrival.heading == way))
  expect timetable == Timetable.at_random(100, seed)
}

test "given boats are put in order" {
  timetable = Timetable.new([30, 10, 20].map(due => Arrival { due, heading: :up }))
  expect timetable.arrivals[0].due == 10
  expect timetable.between(20, 30) == [Arrival { due: 20, heading: :up }]
}
