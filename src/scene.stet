// The side view of a stretch of the canal: its banks, water and gates. Downhill is to the right.
import extra/tui { Color, Frame, Style }
import ./figures { Length, Lift, bank, millimetre, wide_open }
import ./layout { Layout }
import ./water { Waterway }

pub const sky = Color.numbered(234)
const blue = Color.numbered(25)
const timber = Color.numbered(180)
const earth = Style { color: :numbered(94), background: :numbered(58) }

// A row of the picture is 20 mm high, and a water surface is drawn to an eighth of that.
const row_height = 20 * millimetre
const bank_rows = bank / row_height
const eighths: [Str; 9] = [" ", "▁", "▂", "▃", "▄", "▅", "▆", "▇", "█"]

// A gate is seen more and more edge-on as it swings open.
const gate_glyphs: [Str; 6] = ["╫", "▊", "▋", "▌", "▎", "▏"]

// A lock is its chamber and a column for each gate.
pub const chamber_width = 6
pub const lock_width = chamber_width + 2

// The pump's pipe runs in the margins. Above the top pond's bank there's room for pennants and a
// count of boats, and under the lowest bed there's a row of earth.
const left_margin = 2
const right_margin = 1
const sky_rows = 2

// A lift is drawn to the nearest row.
fn rows_of(lift: Lift) -> Int { (lift + row_height / 2) / row_height }

// Even the shortest pond has room for its caption, and for a boat at each end.
fn narrowest(length: Length) -> Int { length + 3 }

// Which locks are in view, and where. Locks and ponds keep their numbers in the whole canal, but
// the lists start with the first that's in view.
pub data Scene { first: Size, lift_rows: List<Int>, pond_widths: List<Int> }

// The locks from `first` up to `end`. The ponds are stretched in proportion to fill the columns,
// unless that could make one look longer than a longer one in another view.
fn Scene.of(layout: Layout, first: Size, end: Size, columns: Int) -> Scene {
  widths = layout.lengths[first..end + 1].map(length => narrowest(length))
  needed = widths.sum()
  spare = columns - left_margin - right_margin - (end - first) * lock_width - needed
  may_stretch = end - first == layout.lifts.size or layout.lengths.min() == layout.lengths.max()
  room = if may_stretch and spare > 0 { needed + spare } else { needed }
  Scene {
    first,
    lift_rows: layout.lifts[first..end].map(lift => rows_of(lift)),
    pond_widths: widths.map(width => width * room / needed),
  }
}

fn Scene.fits(self, columns: Int, rows: Int) -> Bool {
  @right() + right_margin <= columns and @bottom() <= rows
}

// Takes in as many locks as fit, from `first` on, but always at least one.
pub fn Scene.starting_at(layout: Layout, first: Size, columns: Int, rows: Int) -> Scene {
  require first < layout.lifts.size

  var end = first + 1
  while end < layout.lifts.size and Scene.of(layout, first, end + 1, columns).fits(columns, rows) {
    end += 1
  }

  Scene.of(layout, first, end, columns)
}

// The same, but it starts further up the canal if there's room to spare at the end.
pub fn Scene.fit(layout: Layout, first: Size, columns: Int, rows: Int) -> Scene {
  end = layout.lifts.size
  var start = min(first, end - 1)
  while start > 0 and Scene.of(layout, start - 1, end, columns).fits(columns, rows) { start -= 1 }
  Scene.starting_at(layout, start, columns, rows)
}

// The lowest pond in view, which is also one past the last lock.
pub fn Scene.last_pond(self) -> Size { @first + @lift_rows.size }

pub fn Scene.pond_width(self, pond: Int) -> Int { @pond_widths[pond - @first] }

pub fn Scene.pond_column(self, pond: Int) -> Int {
  left_margin + @pond_widths[..pond - @first].sum() + (pond - @first) * lock_width
}

// The column of the lock's upper gate.
pub fn Scene.lock_column(self, lock: Int) -> Int { @pond_column(lock) + @pond_width(lock) }

// One past the scene's last column.
pub fn Scene.right(self) -> Int { @lock_column(@last_pond()) }

// The first row of earth under a pond.
pub fn Scene.bed_row(self, pond: Int) -> Int {
  sky_rows + bank_rows + @lift_rows[..pond - @first].sum()
}

// One past the scene's last row.
pub fn Scene.bottom(self) -> Int { @bed_row(@last_pond()) + 1 }

// A body of water, as its depth over the row of earth that it rests on.
pub data Pool { bed_row: Int, depth: Int }

pub fn Scene.pond(self, waterway: Waterway, pond: Int) -> Pool {
  Pool { bed_row: @bed_row(pond), depth: waterway.depth(pond) }
}

// A chamber that's level with a pond is given that pond's surface. Its own can be a hundredth of a
// millimetre away, which is enough to be rounded to a different glyph. On its way from one pond's
// surface to the other's, it's scaled to the lift as that's drawn.
pub fn Scene.chamber(self, waterway: Waterway, lock: Size) -> Pool {
  chamber = waterway.chambers[lock]
  (above, below) = (waterway.depth(lock), waterway.depth(lock + 1))
  drawn_drop = @lift_rows[lock - @first] * row_height + above - below
  rise = match chamber.side {
    _ if not waterway.is_level(lock) =>
      (Int(chamber.water) - below) * drawn_drop / (waterway.layout.lifts[lock] + above - below)
    :upper => drawn_drop
    :lower => 0
  }

  Pool { bed_row: @bed_row(lock + 1), depth: below + rise }
}

// The highest row that's at least half full.
pub fn Pool.surface_row(self) -> Int { @bed_row - (@depth + row_height / 2) / row_height }

// What's behind anything that's drawn in this row.
pub fn Pool.backdrop(self, row: Int) -> Color {
  if row >= @surface_row() { blue } else { sky }
}

pub fn Scene.draw(self, edit frame: Frame, waterway: Waterway) {
  for pond in @first..=@last_pond() {
    // A gate stands in the water of the pond that it faces.
    from = @pond_column(pond) - Int(pond > @first)
    to = @lock_column(pond) + Int(pond < @last_pond())
    @draw_pool(edit frame, @pond(waterway, pond), from, to - from)
  }

  for lock in @first..@last_pond() {
    @draw_pool(edit frame, @chamber(waterway, lock), @lock_column(lock) + 1, chamber_width)
    @draw_gates(edit frame, waterway, lock)
  }
}

fn Scene.draw_pool(self, edit frame: Frame, pool: Pool, column: Int, width: Int) {
  for row in 0..pool.bed_row {
    in_row = (pool.depth - (pool.bed_row - 1 - row) * row_height).clamp(0, row_height)
    glyph = eighths[(8 * in_row + row_height / 2) / row_height]
    background = if glyph == "█" { blue } else { sky }
    frame.put(column, row, glyph.repeat(width), Style { color: blue, background })
  }

  for row in pool.bed_row..@bottom() { frame.put(column, row, "▒".repeat(width), earth) }
}

fn Scene.draw_gates(self, edit frame: Frame, waterway: Waterway, lock: Int) {
  chamber = waterway.chambers[lock]
  for side in water.Side.all {
    (column, pool) = match side {
      :upper => (@lock_column(lock), @pond(waterway, lock))
      :lower => (@lock_column(lock) + lock_width - 1, @pond(waterway, lock + 1))
    }

    opening = if chamber.side == side { chamber.gate } else { 0 }
    top = @bed_row(lock) - bank_rows
    if opening == wide_open {
      // Its post still shows where the lock is.
      frame.put(column, top, "╥", Style { color: timber, background: pool.backdrop(top) })
      continue
    }

    for row in top..pool.bed_row {
      style = if opening == 0 {
        Style { color: :numbered(52), background: timber }
      } else {
        Style { color: timber, background: pool.backdrop(row) }
      }

      frame.put(column, row, gate_glyphs[opening], style)
    }

    // The sluice is at the foot of the gate.
    if chamber.side == side and not waterway.is_level(lock) {
      frame.put(column, pool.bed_row - 1, "»", Style { color: :numbered(231), background: blue })
    }
  }
}
