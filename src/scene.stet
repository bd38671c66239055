// The side view of a stretch of the canal: its banks, water and gates. Downhill is to the right.
import extra/tui { Color, Frame, Style }
import ./layout { lift, pond_area }
import ./water { Waterway, bank, wide_open }

pub const sky = Color.numbered(234)
const blue = Color.numbered(25)
const timber = Color.numbered(180)
const earth = Style { color: :numbered(94), background: :numbered(58) }

// A row of the picture is 20 mm high, and a water surface is drawn to an eighth of that.
const row_height = 2000
const lift_rows = lift / row_height
const bank_rows = bank / row_height
const eighths: [Str; 9] = [" ", "▁", "▂", "▃", "▄", "▅", "▆", "▇", "█"]

// A gate is seen more and more edge-on as it swings open.
const gate_glyphs: [Str; 6] = ["╫", "▊", "▋", "▌", "▎", "▏"]

// A lock is its chamber and a column for each gate.
pub const chamber_width = 6
pub const lock_width = chamber_width + 2
const narrowest_pond = 9

// The pump's pipe runs in the margins. Above the top pond's bank there's room for pennants and a
// count of boats, and under the lowest bed there's a row of earth.
const left_margin = 2
const right_margin = 1
const sky_rows = 2

// Which locks are in view, and where. Locks and ponds keep their numbers in the whole canal.
pub data Scene { first: Size, count: Size, pond_width: Int }

// Takes in as many locks as fit, from `first` on, but always at least one.
pub fn Scene.fit(lock_count: Size, first: Size, columns: Int, rows: Int) -> Scene {
  require lock_count >= 1

  room = columns - left_margin - right_margin
  by_width = (room - narrowest_pond) / (lock_width + narrowest_pond)
  by_height = (rows - rows_for(0)) / lift_rows
  count = min(by_width, by_height).clamp(1, lock_count)
  pond_width = max((room - count * lock_width) / (count + 1), narrowest_pond)
  Scene { first: min(first, lock_count - count), count, pond_width }
}

// The rows that it takes to show this many locks.
pub fn rows_for(lock_count: Int) -> Int { sky_rows + bank_rows + lock_count * lift_rows + 1 }

// The lowest pond in view, which is also one past the last lock.
pub fn Scene.last_pond(self) -> Size { @first + @count }

pub fn Scene.pond_column(self, pond: Int) -> Int {
  left_margin + (pond - @first) * (@pond_width + lock_width)
}

// The column of the lock's upper gate.
pub fn Scene.lock_column(self, lock: Int) -> Int { @pond_column(lock) + @pond_width }

// One past the scene's last column.
pub fn Scene.right(self) -> Int { @lock_column(@last_pond()) }

// The first row of earth under a pond.
pub fn Scene.bed_row(self, pond: Int) -> Int { sky_rows + bank_rows + (pond - @first) * lift_rows }

// One past the scene's last row.
pub fn Scene.bottom(self) -> Int { @bed_row(@last_pond()) + 1 }

// A body of water, as its depth over the row of earth that it rests on.
pub data Pool { bed_row: Int, depth: Int }

pub fn Scene.pond(self, waterway: Waterway, pond: Int) -> Pool {
  Pool { bed_row: @bed_row(pond), depth: Int(waterway.ponds[pond]) / pond_area }
}

// A chamber that's level with a pond is given that pond's surface. Its own can be a hundredth of a
// millimetre away, which is enough to be rounded to a different glyph.
pub fn Scene.chamber(self, waterway: Waterway, lock: Size) -> Pool {
  chamber = waterway.chambers[lock]
  depth = match chamber.side {
    _ if not waterway.is_level(lock) => Int(chamber.water)
    :upper => lift + @pond(waterway, lock).depth
    :lower => @pond(waterway, lock + 1).depth
  }

  Pool { bed_row: @bed_row(lock + 1), depth }
}

// The highest row that's at least half full.
pub fn Pool.surface_row(self) -> Int { @bed_row - (@depth + row_height / 2) / row_height }

// What's behind anything that's drawn in this row.
pub fn Pool.backdrop(self, row: Int) -> Color {
  if row >= @surface_row() { blue } else { sky }
}

pub fn Scene.draw(self, edit frame: Frame, waterway: Waterway) {
  for pond in @first..=@last_pond() {
    // A gate stands in the water of the pond that it faces.
    from = @pond_column(pond) - Int(pond > @first)
    to = @lock_column(pond) + Int(pond < @last_pond())
    @draw_pool(edit frame, @pond(waterway, pond), from, to - from)
  }

  for lock in @first..@last_pond() {
    @draw_pool(edit frame, @chamber(waterway, lock), @lock_column(lock) + 1, chamber_width)
    @draw_gates(edit frame, waterway, lock)
  }
}

fn Scene.draw_pool(self, edit frame: Frame, pool: Pool, column: Int, width: Int) {
  for row in 0..pool.bed_row {
    in_row = (pool.depth - (pool.bed_row - 1 - row) * row_height).clamp(0, row_height)
    glyph = eighths[(8 * in_row + row_height / 2) / row_height]
    background = if glyph == "█" { blue } else { sky }
    frame.put(column, row, glyph.repeat(width), Style { color: blue, background })
  }

  for row in pool.bed_row..@bottom() { frame.put(column, row, "▒".repeat(width), earth) }
}

fn Scene.draw_gates(self, edit frame: Frame, waterway: Waterway, lock: Int) {
  chamber = waterway.chambers[lock]
  for side in water.Side.all {
    (column, pool) = match side {
      :upper => (@lock_column(lock), @pond(waterway, lock))
      :lower => (@lock_column(lock) + lock_width - 1, @pond(waterway, lock + 1))
    }

    opening = if chamber.side == side { chamber.gate } else { 0 }
    top = @bed_row(lock) - bank_rows
    if opening == wide_open {
      // Its post still shows where the lock is.
      frame.put(column, top, "╥", Style { color: timber, background: pool.backdrop(top) })
      continue
    }

    for row in top..pool.bed_row {
      style = if opening == 0 {
        Style { color: :numbered(52), background: timber }
      } else {
        Style { color: timber, background: pool.backdrop(row) }
      }

      frame.put(column, row, gate_glyphs[opening], style)
    }

    // The sluice is at the foot of the gate.
    if chamber.side == side and not waterway.is_level(lock) {
      frame.put(column, pool.bed_row - 1, "»", Style { color: :numbered(231), background: blue })
    }
  }
}
