// Which days are refused for want of water, and what's advised instead.
//
// A command is refused just when a keeper whose day it shows would strand a boat. The refusal
// suggests the other keeper just when that one would strand none.
import io
import ./clock
import ./day { Day, Stranding }
import ./figures { millimetre }
import ./layout { Layout }
import ./plan { Method, Plan }
import ./water { ample_depth }

// For `report`, which needs both keepers to get every boat through. Returns their finished days,
// with routine's first, or fails with TooDry.
pub fn finish_both(plan: Plan) -> (Day, Day) {
  var routine = plan.day(:routine), looking_ahead = plan.day(:looking_ahead)
  (by_routine, by_looking_ahead) = (play_out(edit routine), play_out(edit looking_ahead))
  refuse_if_stranded(plan.layout, :routine, by_routine, () => by_looking_ahead)
  refuse_if_stranded(plan.layout, :looking_ahead, by_looking_ahead, () => by_routine)
  (routine, looking_ahead)
}

// For `watch` and `show`, which only need one keeper to. If the day could run dry, this says so and
// plays it through, so that it fails with TooDry before any of it is shown.
pub fn rehearse(plan: Plan, method: Method) {
  if plan.layout.depth >= ample_depth(plan.layout) { return }
  io.print_error(
    "canal: checking that --depth {plan.layout.depth / millimetre} is enough."
      + " On a long canal, that can take minutes."
  )

  var day = plan.day(method)
  refuse_if_stranded(plan.layout, method, play_out(edit day), () => {
    var other_day = plan.day(other(method))
    play_out(edit other_day)
  })
}

// Returns none if every boat gets through.
fn play_out(edit day: Day) -> Stranding? {
  day.finish() catch stranding { return stranding }
  none
}

// The other keeper's day can take minutes to play, so it's only asked about for a refusal.
fn refuse_if_stranded(
  layout: Layout,
  method: Method,
  outcome: Stranding?,
  other_outcome: fn() -> Stranding?,
) {
  stranding = outcome else return
  fail TooDry {
    depth: layout.depth,
    ample_depth: ample_depth(layout),
    stranded_by: method,
    stranding,
    other_would_manage: other_outcome() is none,
  }
}

pub type TooDry {
  depth: Int,
  ample_depth: Int,
  stranded_by: Method,
  stranding: Stranding,
  other_would_manage: Bool,
}

pub fn TooDry.message(self) -> Text {
  reason = "canal: --depth {@depth / millimetre} is too shallow for this day, but"
    + " {@ample_depth / millimetre} is always enough on this canal.\n"
    + "{title(@stranded_by)}, every lock would be short of water by {clock.time_text(@stranding.at)},"
    + " and {@stranding.boats.with_noun("boat", "boats")} would never get through."
  if not @other_would_manage { return reason }

  advised = other(@stranded_by)
  "{reason}\n{title(advised)}, every boat would get through: try {how_to_see(advised)}."
}

table other(method: Method) -> Method {
  :routine       => :looking_ahead
  :looking_ahead => :routine
}

table title(method: Method) -> Str {
  :routine       => "By routine"
  :looking_ahead => "Looking ahead"
}

table how_to_see(method: Method) -> Str {
  :routine       => "--patience 0"
  :looking_ahead => "watch"
}
