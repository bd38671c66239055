// A day's totals, as text.
import ./clock
import ./day { Day }

pub table Total | label: Str {
  boats         | "Boats through"
  turns         | "Fillings and emptyings"
  idle_turns    | "  with no boat aboard"
  pumped        | "Water pumped"
  average_wait  | "Average wait"
  longest_wait  | "Longest wait"
  last_boat     | "Last boat through"
}

pub fn Total.text(self, day: Day) -> Text {
  match self {
    :boats => day.boats_through().with_commas()
    :turns => day.canal.turns.with_commas()
    :idle_turns => day.canal.idle_turns.with_commas()
    :pumped => litres_text(day.canal.waterway.pumped)
    :average_wait if day.boats_arrived == 0 => "-"
    :average_wait => clock.span_text(day.logbook.waits().total / day.boats_arrived)
    :longest_wait if day.boats_arrived == 0 => "-"
    :longest_wait => clock.span_text(day.logbook.waits().longest)
    :last_boat => if day.last_departure is some(tick) { clock.time_text(tick) } else { "-" }
  }
}

pub fn summary(day: Day) -> Text {
  Total.all.map(total => "{total.label.pad_end(22)}{total.text(day).pad_start(16)}\n").join("")
}

fn litres_text(millilitres: Int) -> Text {
  tenths = (millilitres + 50) / 100
  "{(tenths / 10).with_commas()}.{tenths % 10} L"
}

test litres_text {
  0         => "0.0 L"
  950       => "1.0 L"
  1_234_549 => "1,234.5 L"
}
