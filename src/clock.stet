// The model's time, which passes in ticks of ten seconds and is counted from midnight.
import time { TimeOfDay }

pub const minute = 6
pub const hour = 60 * minute
const day = 24 * hour

// Rounds down to a whole tick.
pub fn tick_at(moment: TimeOfDay) -> Int { moment.ms_since_midnight() / 10_000 }

// A busy day can run past midnight, and then the days are numbered.
pub fn time_text(tick: Int) -> Text {
  text = "{(tick % day / hour).zero_pad(2)}:{(tick % hour / minute).zero_pad(2)}"
  if tick < day { text } else { "{text} day {tick / day + 1}" }
}

test time_text {
  0                    => "00:00"
  7 * hour + 5 * 6 + 5 => "07:05"
  24 * hour            => "00:00 day 2"
}

expect tick_at(TimeOfDay { hour: 1, minute: 2, second: 39, ms: 0 }) == 360 + 12 + 3

// A length of time, to the nearest minute.
pub fn span_text(ticks: Int) -> Text {
  minutes = (ticks + minute / 2) / minute
  if minutes < 60 { "{minutes} min" } else { "{minutes / 60} h {(minutes % 60).zero_pad(2)}" }
}

test span_text {
  2              => "0 min"
  3              => "1 min"
  357            => "1 h 00"
  30 * hour + 30 => "30 h 05"
}
