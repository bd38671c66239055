// What a canal is like before any water moves: each lock's name and lift, each pond's length, and
// how deep the ponds are.
import ./figures { Depth, Length, Lift, millimetre, usual_depth, usual_length, usual_lift }

// The lists start at the top. Lock i is between pond i and pond i + 1.
pub type Layout {
  pub readonly names: List<Text?>,
  pub readonly lifts: List<Lift>,
  pub readonly lengths: List<Length>,
  pub readonly depth: Depth = usual_depth,
} where lifts.size >= 1 and names.size == lifts.size and lengths.size == lifts.size + 1
  claim @lengths[0] == usual_length and @lengths[@lifts.size] == usual_length
  claim every i in 0..@lifts.size {
    is_long_enough(@lengths[i], @lifts[i]) and is_long_enough(@lengths[i + 1], @lifts[i])
  }

// Twenty times a pond's length has to be at least the millimetres of lift at each of its ends.
pub fn is_long_enough(length: Length, lock_lift: Lift) -> Bool {
  20 * length * millimetre >= lock_lift
}

// A canal of one lock.
pub fn Layout.new(lock_lift: Lift, take name: Text? = none) -> Layout {
  Layout { names: [name], lifts: [lock_lift], lengths: [usual_length, usual_length] }
}

// Adds a pond and then a lock, at the bottom.
pub fn Layout.extend(edit self, length: Length, lock_lift: Lift, take name: Text? = none) {
  require is_long_enough(length, @lifts[@lifts.size - 1]) and is_long_enough(length, lock_lift)

  @lengths[@lifts.size] = length
  @lengths.push(usual_length)
  @lifts.push(lock_lift)
  @names.push(name)
}

// The canal that hasn't been described, whose locks and ponds are all alike.
pub fn Layout.usual(lock_count: Size) -> Layout {
  require lock_count >= 1
  claim result.lifts.size == lock_count and result.is_usual() and result.depth == usual_depth

  Layout {
    names: List.filled_by(lock_count, _ => none),
    lifts: List.filled(lock_count, Lift(usual_lift)),
    lengths: List.filled(lock_count + 1, Length(usual_length)),
  }
}

pub fn Layout.at_depth(take self, depth: Depth) -> Layout { Layout { ..self, depth } }

pub fn Layout.name(self, lock: Size) -> Text { @names[lock] else "Lock {lock + 1}" }

pub spec fn Layout.is_usual(self) -> Bool {
  (every i in 0..@lifts.size { @lifts[i] == usual_lift })
    and every i in 0..@lengths.size { @lengths[i] == usual_length }
}
