// A day's totals, as text.
import unicode
import ./clock
import ./day { Day, Summary }

pub table Total | label: Str {
  boats         | "Boats through"
  turns         | "Fillings and emptyings"
  idle_turns    | "  with no boat aboard"
  pumped        | "Water pumped"
  average_wait  | "Average wait"
  longest_wait  | "Longest wait"
  last_boat     | "Last boat through"
}

pub fn Total.text(self, day: Summary) -> Text {
  match self {
    :boats => day.boats_through.with_commas()
    :turns => day.turns.with_commas()
    :idle_turns => day.idle_turns.with_commas()
    :pumped => litres_text(day.pumped)
    :average_wait if day.boats_arrived == 0 => "-"
    :average_wait => clock.span_text(day.waits.total / day.boats_arrived)
    :longest_wait if day.boats_arrived == 0 => "-"
    :longest_wait => clock.span_text(day.waits.longest)
    :last_boat => if day.last_departure is some(tick) { clock.time_text(tick) } else { "-" }
  }
}

// Sets the same day side by side, as worked by routine and by a keeper who looks ahead.
pub fn comparison(routine: Summary, looking_ahead: Summary) -> Text {
  var lines: List<Text> = [heading("")]
  for total in Total.all {
    lines.push(row(total.label, total.text(routine), total.text(looking_ahead)))
  }

  lines.push("")
  lines.push(verdict(routine, looking_ahead))
  lines.join("\n")
}

// Follows the comparison with the turns and the waiting at each lock.
pub fn comparison_by_lock(routine: Day, looking_ahead: Day) -> Text {
  turns = lock_table(
    "Turns at",
    routine,
    looking_ahead,
    (day, lock) => Int(day.canal.locks[lock].turns).with_commas(),
  )
  waits = lock_table(
    "Waiting at",
    routine,
    looking_ahead,
    (day, lock) => clock.span_text(day.logbook.waits_at[lock]),
  )
  [comparison(routine.summary(), looking_ahead.summary()), turns, waits].join("\n\n")
}

fn lock_table(title: Str, routine: Day, looking_ahead: Day, cell: fn(Day, Size) -> Text) -> Text {
  var lines: List<Text> = [heading(title)]
  for lock in 0..routine.canal.locks.size {
    name = routine.canal.waterway.layout.name(lock)
    lines.push(row(name, cell(routine, lock), cell(looking_ahead, lock)))
  }

  lines.join("\n")
}

fn heading(title: Str) -> Text { row(title, "By routine", "Looking ahead") }

// A name in wide characters can take some of the first figure's room.
fn row(label: Str, left: Str, right: Str) -> Text {
  "{unicode.pad_end(label, 37 - left.size)} {left}{right.pad_start(16)}"
}

test "a row's figures line up, whatever the name is made of" {
  name = each("Laval", "Écluse du Pré Fleuri", "Oce\u{301}an", "閘".repeat(16))
  expect unicode.display_width(row(name, "1", "2").cut('1').0) == 37
}

// The keeper sees only an hour ahead, so it can lose on an unlucky day.
fn verdict(routine: Summary, looking_ahead: Summary) -> Text {
  turns_saved = routine.turns - looking_ahead.turns

  // This is the difference of the figures as they're printed, so that it adds up for the reader.
  tenths_saved = tenths_of_a_litre(routine.pumped) - tenths_of_a_litre(looking_ahead.pumped)
  if tenths_saved == 0 { return "Looking ahead made no difference to the pumping." }
  litres = tenths_text(tenths_saved.abs())

  // The keeper counts turns, so the litres alone would mislead when the turns don't go with them.
  if turns_saved.sign() != tenths_saved.sign() {
    more_or_less = if tenths_saved < 0 { "more" } else { "less" }
    return "Looking ahead made {turns_text(turns_saved)}, but pumped {litres} {more_or_less}.\n"
      + "Pumping also depends on which locks turn, and where the day leaves the water."
  }

  if tenths_saved < 0 { return "Looking ahead cost {litres} more." }
  share = percent(routine.pumped - looking_ahead.pumped, routine.pumped)
  "Looking ahead saved {litres}, or {share}% of the pumping."
}

// To the nearest whole number.
fn percent(portion: Int, whole: Int) -> Int { (100 * portion + whole / 2) / whole }

fn turns_text(saved: Int) -> Text {
  if saved == 0 { return "as many turns" }
  saved.abs().with_noun(if saved > 0 { "fewer turn" } else { "more turn" })
}

test turns_text {
  1234 => "1,234 fewer turns"
  1    => "1 fewer turn"
  0    => "as many turns"
  -1   => "1 more turn"
  -2   => "2 more turns"
}

fn tenths_of_a_litre(millilitres: Int) -> Int { (millilitres + 50) / 100 }

fn tenths_text(tenths: Int) -> Text { "{(tenths / 10).with_commas()}.{tenths % 10} L" }

fn litres_text(millilitres: Int) -> Text { tenths_text(tenths_of_a_litre(millilitres)) }

test litres_text {
  0         => "0.0 L"
  950       => "1.0 L"
  1_234_549 => "1,234.5 L"
}
