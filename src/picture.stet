// The whole picture of one moment: the scene and its boats, with captions, the pump and the totals.
import colors { ColorSupport }
import unicode
import extra/tui { Frame, Style }
import ./boats
import ./canal { Canal }
import ./clock
import ./day { Day }
import ./figures { millimetre, wide_open }
import ./report { Total }
import ./scene { Scene, lock_width }

// Under the scene are two rows of captions and the pump's pipe.
const rows_below = 3

// A pond's depth always has two digits.
const depth_width = "40 mm".size

// The room for a scene on a screen of 80 by 24, which also has the totals, a remark and the keys.
const usual_columns = 80
const usual_rows = 24 - 3 - rows_below

// Draws as much of the canal as fits in the frame, starting at a lock, and says what that was.
pub fn draw(edit frame: Frame, day: Day, first_lock: Size) -> Scene {
  view =
    Scene.fit(day.canal.waterway.layout.value, first_lock, frame.columns, frame.rows - rows_below)
  draw_view(edit frame, view, day)
  view
}

fn draw_view(edit frame: Frame, view: Scene, day: Day) {
  view.draw(edit frame, day.canal.waterway)
  boats.draw(edit frame, view, day)
  draw_captions(edit frame, view, day)
  draw_pump(edit frame, view, day)
}

// The picture as text to print, 80 columns wide. A long canal is cut into several stretches.
pub fn still(day: Day, palette: ColorSupport) -> Text {
  var lines: List<Text> = [totals(day)], first_lock: Size = 0
  while first_lock < day.canal.locks.size {
    view = Scene.starting_at(day.canal.waterway.layout.value, first_lock, usual_columns, usual_rows)
    var frame = Frame.new((usual_columns, view.bottom() + rows_below))
    draw_view(edit frame, view, day)
    for runs in frame.runs() { lines.push(tui.format_runs(runs, palette).trim_end()) }

    first_lock = view.last_pond()
  }

  lines.push(remark(day))
  lines.join("\n")
}

pub fn totals(day: Day) -> Text {
  summary = day.summary()
  "{clock.time_text(day.now)}   Through: {Total.boats.text(summary)}"
    + "   Pumped: {Total.pumped.text(summary)}"
    + "   Wait: {Total.average_wait.text(summary)}, at most {Total.longest_wait.text(summary)}"
}

// The keeper explains whatever might look like a mistake to an onlooker.
pub fn remark(day: Day) -> Text {
  layout = day.canal.waterway.layout
  for lock in 0..day.canal.locks.size {
    match day.canal.stall(lock) {
      some(:would_ground) =>
        return "{layout.name(lock)} can't fill yet: that would ground boats in the pond above."
      some(:would_flood) =>
        return "{layout.name(lock)} can't empty yet: that would flood the pond below."
      else => {}
    }
  }

  for lock in 0..day.canal.locks.size {
    hold = day.keeper.hold_at(lock, day.now) else continue
    gain = if hold.turns_saved > 0 {
      "{hold.turns_saved.with_noun("turn", "turns")}"
    } else {
      "time overall"
    }

    name = layout.names[lock] else "lock {lock + 1}"
    return "Holding {name} for a boat due at {clock.time_text(hold.until)} should save {gain}."
  }

  if day.is_over() { "The day's work is done." } else { "" }
}

fn draw_captions(edit frame: Frame, view: Scene, day: Day) {
  row = view.bottom()
  for pond in view.first..=view.last_pond() {
    depth = day.canal.waterway.depth(pond) / millimetre
    frame.put(depth_column(view, pond), row, "{depth} mm", Style { dim: true })
  }

  for lock in view.first..view.last_pond() {
    column = view.lock_column(lock)
    draw_name(edit frame, view, lock, day.canal.waterway.layout.name(lock))
    if day.keeper.hold_at(lock, day.now) is not none {
      put_centered(edit frame, column, lock_width, row + 1, "held", Style { color: :green })
    } else {
      style = Style { color: if day.canal.stall(lock) is none { :usual } else { :red } }
      put_centered(edit frame, column, lock_width, row + 1, activity(day.canal, lock), style)
    }
  }
}

// A name is centered under its lock as far as it can be, and keeps a space from the depths on each
// side.
fn draw_name(edit frame: Frame, view: Scene, lock: Size, name: Str) {
  (from, to) = (depth_column(view, lock) + depth_width + 1, depth_column(view, lock + 1) - 1)
  text = unicode.truncate(name, to - from)
  width = unicode.display_width(text)
  column = (view.lock_column(lock) + (lock_width - width) / 2).clamp(from, to - width)
  frame.put(column, view.bottom(), text, Style { bold: true })
}

fn depth_column(view: Scene, pond: Size) -> Int {
  view.pond_column(pond) + (view.pond_width(pond) - depth_width) / 2
}

fn activity(canal: Canal, index: Size) -> Str {
  if canal.stall(index) is some(refusal) {
    return if refusal is :would_ground { "low water" } else { "high water" }
  }

  lock = canal.locks[index]
  side = canal.side(index)
  is_open = canal.waterway.chambers[index].gate == wide_open
  match lock.stage {
    :resting => ""
    :turning => if side is :upper { "filling" } else { "emptying" }
    // A neighbor is moving the pond, and the chamber has to catch up before anything else is done.
    _ if not canal.waterway.is_level(index) => "leveling"
    :loading if lock.passing > 0 => "boats in"
    :loading if lock.can_admit(side) => if is_open { "boats in" } else { "opening" }
    :loading => "closing"
    :unloading => if is_open { "boats out" } else { "opening" }
  }
}

// The pipe runs under the canal from the bottom pond to the top one, and its water can be seen
// moving.
fn draw_pump(edit frame: Frame, view: Scene, day: Day) {
  is_on = day.canal.waterway.is_pumping()
  style = if is_on { Style { color: :cyan } } else { Style { dim: true } }
  row = view.bottom() + 2
  for column in 0..=view.right() {
    frame.put(column, row, if is_on and (column + day.now) % 6 == 0 { "<" } else { "─" }, style)
  }

  put_centered(
    edit frame,
    0,
    view.right(),
    row,
    if is_on { " pump on " } else { " pump off " },
    style,
  )
  if view.first == 0 {
    spout = view.bed_row(0) - 3
    frame.put(0, spout, if is_on { "┌»" } else { "┌─" }, style)
    for riser in spout + 1..row { frame.put(0, riser, "│", style) }
    frame.put(0, row, "└", style)
  }

  if view.last_pond() == day.canal.locks.size {
    intake = view.bed_row(view.last_pond()) - 1
    frame.put(view.right(), intake, "┐", style)
    for riser in intake + 1..row { frame.put(view.right(), riser, "│", style) }
    frame.put(view.right(), row, "┘", style)
  }
}

fn put_centered(edit frame: Frame, column: Int, width: Int, row: Int, text: Str, style: Style) {
  frame.put(column + (width - text.size) / 2, row, text, style)
}
