import ./layout { Layout }

fn drawing(waterway: Waterway) -> Text {
  var frame = Frame.new((29, 9))
  Scene.fit(1, 0, 29, 9).draw(edit frame, waterway)
  frame.text()
}

test "a lock that's filling" {
  var waterway = Waterway.new(Layout.usual(1))
  expect waterway.turn(0)
  for _ in 0..10 { waterway.flow() }
  expect drawing(waterway).lines()[2..] == [
    "           ╫      ╫",
    "  ▆▆▆▆▆▆▆▆▆╫      ╫",
    "  █████████»▅▅▅▅▅▅╫",
    "  ▒▒▒▒▒▒▒▒▒▒██████╫",
    "  ▒▒▒▒▒▒▒▒▒▒██████╫█████████",
    "  ▒▒▒▒▒▒▒▒▒▒██████╫█████████",
    "  ▒▒▒▒▒▒▒▒▒▒▒▒▒▒▒▒▒▒▒▒▒▒▒▒▒▒",
  ]
}

test "an open gate leaves one sheet of water" {
  var waterway = Waterway.new(Layout.usual(1))
  for _ in 0..wide_open { waterway.open_gate(0) }
  expect drawing(waterway).lines()[6] == "  ▒▒▒▒▒▒▒▒▒▒████████████████"
  expect drawing(waterway).lines()[2] == "           ╫      ╥"
}

test "the view takes in what fits, and stops at the canal's end" {
  expect Scene.fit(4, 0, 80, 18) == Scene { first: 0, count: 4, pond_width: 9 }
  expect Scene.fit(9, 8, 80, 15) == Scene { first: 6, count: 3, pond_width: 13 }
  expect Scene.fit(9, 2, 1, 1).count == 1
}

type Lock = Int where 0 <= it < 2

fn expect_level_at_open_gates(waterway: Waterway) {
  var frame = Frame.new((46, 12))
  view = Scene.fit(2, 0, 46, 12)
  view.draw(edit frame, waterway)
  rows = frame.text().lines().map(line => line.char_list())
  for lock, chamber in waterway.chambers {
    if chamber.gate == 0 { continue }
    (gate, pond) = match chamber.side {
      :upper => (view.lock_column(lock), lock)
      :lower => (view.lock_column(lock) + lock_width - 1, lock + 1)
    }

    for row in rows[..view.bed_row(pond)] {
      expect (row.get(gate - 1) else ' ') == (row.get(gate + 1) else ' ')
    }
  }
}

// One lock is turned while the other stands open, so that its pond goes up and down.
test "however the ponds move, the water is drawn level through an open gate" (turns: List<Lock>) {
  var waterway = Waterway.new(Layout.usual(2))
  for lock in turns.first_items(8) {
    waterway.open_gate(1 - lock)
    _ = waterway.turn(lock)
    for _ in 0..30 {
      waterway.flow()
      expect_level_at_open_gates(waterway)
    }

    waterway.close_gate(1 - lock)
  }
}
