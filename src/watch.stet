// The animation: what's on the screen, and what each key does.
import extra/term_ui as ui
import extra/tui { Style }
import ./clock
import ./day { Day }
import ./picture

// How fast the day goes. The slower paces draw every tick, and the faster ones draw 20 times a
// second.
table Pace | title: Str        | frame_time: Duration | ticks_per_frame: Int {
  slow     | "20 s a second"   | 500ms                | 1
  gentle   | "1 min a second"  | 167ms                | 1
  usual    | "3 min a second"  | 56ms                 | 1
  fast     | "10 min a second" | 50ms                 | 3
  fastest  | "1 h a second"    | 50ms                 | 18
}

pub type Viewing { day: Day, pace: Pace = :usual, is_paused: Bool = false, first_lock: Size = 0 }

// Skips the night, but leaves time to see the first boat sail in.
pub fn Viewing.new(take day: Day) -> Viewing {
  if day.timetable.arrivals.first() is some(first) { day.run_until(first.due - 6 * clock.minute) }
  Viewing { day }
}

pub fn Viewing.show(edit self) {
  ui.label(picture.totals(@day), style: Style { bold: true })

  // The picture has the last word on scrolling, since only it knows how many locks fit.
  ui.canvas((edit frame) => @first_lock = picture.draw(edit frame, @day, @first_lock).first)
  ui.label(picture.remark(@day), style: Style { color: :green })
  ui.row(gap: 2, () => {
    ui.label((if @is_paused { "Paused" } else { @pace.title }).pad_end(15))
    ui.key_help()
  })

  if ui.is_pressed(:char(' '), help: "pause") { @is_paused = not @is_paused }
  if ui.is_pressed(:char('+'), help: "faster") or ui.is_pressed(:char('=')) { @change_pace(1) }
  if ui.is_pressed(:char('-'), help: "slower") { @change_pace(-1) }
  if ui.is_pressed(:left, help: "up") and @first_lock > 0 { @first_lock -= 1 }
  if ui.is_pressed(:right, help: "down") { @first_lock += 1 }
  if ui.is_pressed(:char('q'), help: "quit") { ui.quit() }

  is_running = not @is_paused and not @day.is_over()
  if is_running and ui.every("frame", @pace.frame_time) {
    @day.run_until(@day.now + @pace.ticks_per_frame)
  }
}

fn Viewing.change_pace(edit self, step: Int) {
  if Pace.all.get(Int(@pace) + step) is some(pace) { @pace = pace }
}
