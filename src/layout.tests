// Ways to lay canals out, for the other modules' tests.
import random

// Takes the top lock's lift in millimetres, and then the length of each pond and the next lift.
pub fn laid_out(top_lift: Int, rest: [(Int, Int)]) -> Layout {
  var layout = Layout.new(100 * top_lift)
  for (length, millimetres) in rest { layout.extend(length, 100 * millimetres) }
  layout
}

// Draws any canal that's accepted. About half of its lifts and lengths are at their limits.
pub fn drawn_layout(lock_count: Size, seed: u64) -> Layout {
  var rng = random.new(seed)
  var layout = Layout.new(100 * drawn_between(edit rng, 40, 100))
  for above in 0..lock_count - 1 {
    next_lift = 100 * drawn_between(edit rng, 40, 100)
    shortest = max(layout.lifts[above], next_lift).ceil_div(2000)
    layout.extend(drawn_between(edit rng, shortest, 24), next_lift)
  }

  layout
}

// The canal's file that describes a layout, with a name for each lock by its number.
pub fn file_of(layout: Layout, name_of: fn(Size) -> Text) -> Text {
  var lines = List<Text>()
  for n, lock_lift in layout.lifts {
    if n > 0 { lines.push("pond {layout.lengths[n]}") }
    lines.push("lock {lock_lift / 100} {name_of(n)}")
  }

  lines.join("\n")
}

fn drawn_between(edit rng: random.Rng, low: Int, high: Int) -> Int {
  match rng.below(6) {
    0 | 1 => low
    2 => high
    else => low + rng.below(high - low + 1)
  }
}

expect laid_out(60, [(6, 60), (6, 60)]) == Layout.usual(3)
