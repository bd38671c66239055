fn drawing(waterway: Waterway) -> Text {
  var frame = Frame.new((29, 9))
  Scene.fit(1, 0, 29, 9).draw(edit frame, waterway)
  frame.text()
}

test "a lock that's filling" {
  var waterway = Waterway.new(1)
  expect waterway.turn(0)
  for _ in 0..10 { waterway.flow() }
  expect drawing(waterway).lines()[2..] == [
    "           ╫      ╫",
    "  ▆▆▆▆▆▆▆▆▆╫      ╫",
    "  █████████»▅▅▅▅▅▅╫",
    "  ▒▒▒▒▒▒▒▒▒▒██████╫",
    "  ▒▒▒▒▒▒▒▒▒▒██████╫█████████",
    "  ▒▒▒▒▒▒▒▒▒▒██████╫█████████",
    "  ▒▒▒▒▒▒▒▒▒▒▒▒▒▒▒▒▒▒▒▒▒▒▒▒▒▒",
  ]
}

test "an open gate leaves one sheet of water" {
  var waterway = Waterway.new(1)
  for _ in 0..wide_open { waterway.open_gate(0) }
  expect drawing(waterway).lines()[6] == "  ▒▒▒▒▒▒▒▒▒▒████████████████"
  expect drawing(waterway).lines()[2] == "           ╫      ╥"
}

test "the view takes in what fits, and stops at the canal's end" {
  expect Scene.fit(4, 0, 80, 18) == Scene { first: 0, count: 4, pond_width: 9 }
  expect Scene.fit(9, 8, 80, 15) == Scene { first: 6, count: 3, pond_width: 13 }
  expect Scene.fit(9, 2, 1, 1).count == 1
}
