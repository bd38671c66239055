// Why the boats' waits and the locks' waits come to the same total.
part of logbook

// Each boat has waited the sum of the steps up to its own.
spec fn total_wait(steps: [Int]) -> Int {
  if steps.is_empty() { 0 } else { total_wait(steps[..steps.size - 1]) + steps.sum() }
}

// A change to one step is a change to that boat's wait, and to those of all the boats behind it.
proof fn charges_those_behind(steps: [Int], boat: Int, ticks: Int) {
  require 0 <= boat < steps.size
  claim total_wait(steps.with_item_at(boat, steps[boat] + ticks))
    == total_wait(steps) + ticks * (steps.size - boat)

  if boat < steps.size - 1 { charges_those_behind(steps[..steps.size - 1], boat, ticks) }
}
