import ./logbook { Waits }

fn summary_of(turns: Int, pumped: Int) -> Summary {
  Summary {
    boats_arrived: 1,
    boats_through: 1,
    turns,
    idle_turns: 0,
    pumped,
    waits: Waits {},
    last_departure: none,
  }
}

test verdict {
  summary_of(0, 0), summary_of(0, 0)       => "Looking ahead made no difference to the pumping."
  summary_of(2, 1000), summary_of(0, 1040) => "Looking ahead made no difference to the pumping."
  summary_of(1, 3000), summary_of(0, 1000) => "Looking ahead saved 2.0 L, or 67% of the pumping."
  summary_of(0, 0), summary_of(1, 80)      => "Looking ahead cost 0.1 L more."
}

// Looking ahead's figure less routine's, as they're printed in a row. Litres come out in tenths.
fn change_in(line: Str) -> Int {
  figures = line.replace(",", "").replace(".", "").words().filter_map(word => word.to_int())
  figures[1] - figures[0]
}

// The changes are small half the time, so that figures are often equal or one apart.
test "the closing words agree with the table's turns and litres" (
  routine: (u16, u32),
  changes: (i16, i32),
) {
  (turns, pumped) = (Int(routine.0), Int(routine.1))
  (more_turns, more_pumped) =
    each((Int(changes.0), Int(changes.1)), (changes.0 % 3, changes.1 % 200))
  looking_ahead = summary_of((turns + more_turns).abs(), (pumped + more_pumped).abs())
  text = comparison(summary_of(turns, pumped), looking_ahead)
  lines = text.lines()
  (turn_change, tenths) = (change_in(lines[2]), change_in(lines[4]))
  litres = "{(tenths.abs() / 10).with_commas()}.{tenths.abs() % 10} L"

  closing = lines[9..]
  if tenths == 0 {
    expect closing == ["Looking ahead made no difference to the pumping."]
  } else if tenths < 0 and turn_change < 0 {
    expect closing.size == 1 and closing[0].starts_with("Looking ahead saved {litres}, or ")
  } else if tenths > 0 and turn_change > 0 {
    expect closing == ["Looking ahead cost {litres} more."]
  } else {
    made = match turn_change {
      -1 => "1 fewer turn"
      0 => "as many turns"
      1 => "1 more turn"
      _ if turn_change < 0 => "{(-turn_change).with_commas()} fewer turns"
      else => "{turn_change.with_commas()} more turns"
    }

    expect closing == [
      "Looking ahead made {made}, but pumped {litres} {if tenths > 0 { "more" } else { "less" }}.",
      "Pumping also depends on which locks turn, and where the day leaves the water.",
    ]
  }
}
