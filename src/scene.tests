import ./layout { drawn_layout, laid_out }

fn drawing(waterway: Waterway, columns: Int = 29, rows: Int = 9) -> Text {
  var frame = Frame.new((columns, rows))
  Scene.fit(waterway.layout.value, 0, columns, rows).draw(edit frame, waterway)
  frame.text()
}

test "a lock that's filling" {
  var waterway = Waterway.new(Layout.usual(1))
  expect waterway.turn(0)
  for _ in 0..10 { waterway.flow() }
  expect drawing(waterway).lines()[2..] == [
    "           ╫      ╫",
    "  ▆▆▆▆▆▆▆▆▆╫      ╫",
    "  █████████»▅▅▅▅▅▅╫",
    "  ▒▒▒▒▒▒▒▒▒▒██████╫",
    "  ▒▒▒▒▒▒▒▒▒▒██████╫█████████",
    "  ▒▒▒▒▒▒▒▒▒▒██████╫█████████",
    "  ▒▒▒▒▒▒▒▒▒▒▒▒▒▒▒▒▒▒▒▒▒▒▒▒▒▒",
  ]
}

test "an open gate leaves one sheet of water" {
  var waterway = Waterway.new(Layout.usual(1))
  for _ in 0..wide_open { waterway.open_gate(0) }
  expect drawing(waterway).lines()[6] == "  ▒▒▒▒▒▒▒▒▒▒████████████████"
  expect drawing(waterway).lines()[2] == "           ╫      ╥"
}

test "the view takes in what fits, and stops at the canal's end" {
  expect Scene.fit(Layout.usual(4), 0, 80, 18)
    == Scene { first: 0, lift_rows: [3, 3, 3, 3], pond_widths: [9, 9, 9, 9, 9] }
  expect Scene.fit(Layout.usual(9), 8, 80, 15)
    == Scene { first: 6, lift_rows: [3, 3, 3], pond_widths: [13, 13, 13, 13] }
  expect Scene.fit(Layout.usual(9), 2, 1, 1).last_pond() == 3
}

test "a shallow lock above a long pond and a deep lock" {
  expect drawing(Waterway.new(laid_out(40, [(12, 95)])), 52, 13).lines()[2..] == [
    "           ╫      ╫",
    "  █████████╫      ╫",
    "  █████████╫      ╫               ╫      ╫",
    "  ▒▒▒▒▒▒▒▒▒▒██████╫███████████████╫      ╫",
    "  ▒▒▒▒▒▒▒▒▒▒██████╫███████████████╫      ╫",
    "  ▒▒▒▒▒▒▒▒▒▒▒▒▒▒▒▒▒▒▒▒▒▒▒▒▒▒▒▒▒▒▒▒▒      ╫",
    "  ▒▒▒▒▒▒▒▒▒▒▒▒▒▒▒▒▒▒▒▒▒▒▒▒▒▒▒▒▒▒▒▒▒      ╫",
    "  ▒▒▒▒▒▒▒▒▒▒▒▒▒▒▒▒▒▒▒▒▒▒▒▒▒▒▒▒▒▒▒▒▒      ╫",
    "  ▒▒▒▒▒▒▒▒▒▒▒▒▒▒▒▒▒▒▒▒▒▒▒▒▒▒▒▒▒▒▒▒▒██████╫█████████",
    "  ▒▒▒▒▒▒▒▒▒▒▒▒▒▒▒▒▒▒▒▒▒▒▒▒▒▒▒▒▒▒▒▒▒██████╫█████████",
    "  ▒▒▒▒▒▒▒▒▒▒▒▒▒▒▒▒▒▒▒▒▒▒▒▒▒▒▒▒▒▒▒▒▒▒▒▒▒▒▒▒▒▒▒▒▒▒▒▒▒",
  ]
}

test "any lock can be brought into a view that fits, and all views have one scale" (seed: u64) {
  layout = each(drawn_layout(9, seed), laid_out(100, List.filled(8, (24, 100))))
  var ponds = List<(Int, Int)>()
  for lock in 0..9 {
    view = Scene.fit(layout, lock, 80, 18)
    expect view.first <= lock < view.last_pond() and view.right() < 80 and view.bottom() <= 18
    for n in view.first..=view.last_pond() { ponds.push((layout.lengths[n], view.pond_width(n))) }
  }

  for a in ponds { expect ponds.all(b => (a.0 < b.0) == (a.1 < b.1)) }
}

test "a lift that isn't whole rows is drawn filling steadily, up to the pond above" {
  var waterway = Waterway.new(laid_out(each(49, 50, 89, 90), []))
  view = Scene.fit(waterway.layout.value, 0, 80, 18)
  expect waterway.turn(0)
  while not waterway.is_level(0) {
    before = view.chamber(waterway, 0).depth
    waterway.flow()
    after = view.chamber(waterway, 0).depth
    expect before - 20 <= after <= before + 600
    expect after <= view.lift_rows[0] * row_height + view.pond(waterway, 0).depth
  }
}

type Lock = Int where 0 <= it < 2

fn expect_level_at_open_gates(waterway: Waterway) {
  var frame = Frame.new((80, 18))
  view = Scene.fit(waterway.layout.value, 0, 80, 18)
  view.draw(edit frame, waterway)
  rows = frame.text().lines().map(line => line.char_list())
  for lock, chamber in waterway.chambers {
    if chamber.gate == 0 { continue }
    (gate, pond) = match chamber.side {
      :upper => (view.lock_column(lock), lock)
      :lower => (view.lock_column(lock) + lock_width - 1, lock + 1)
    }

    for row in rows[..view.bed_row(pond)] {
      expect (row.get(gate - 1) else ' ') == (row.get(gate + 1) else ' ')
    }
  }
}

// One lock is turned while the other stands open, so that its pond goes up and down.
test "however the ponds move, the water is drawn level through an open gate" (
  turns: List<Lock>,
  seed: u64,
) {
  var waterway = Waterway.new(each(Layout.usual(2), drawn_layout(2, seed)))
  for lock in turns.first_items(8) {
    waterway.open_gate(1 - lock)
    _ = waterway.turn(lock)
    for _ in 0..30 {
      waterway.flow()
      expect_level_at_open_gates(waterway)
    }

    waterway.close_gate(1 - lock)
  }
}
