import ./layout { drawn_layout, file_of }

// Returns none if the file is accepted.
fn fault_in(file: [u8]) -> (Int, Problem)? {
  _ = parse(file) catch e {
    :faulty(line, problem) = e else panic("the file has no locks")
    return (line, problem)
  }

  none
}

test "comments, blank lines, extra spaces and Windows line ends are ignored" {
  layout = parse(
    each(
      "# From the summit down\nlock 50 Océan\npond 18\nlock 95 Écluse du Pré Fleuri\n",
      "\u{feff}lock 50 Océan\r\n \r\n  # x\r\n pond\t18 \r\n\r\n  lock  95  Écluse du Pré Fleuri ",
    )
  )

  expect layout.names.map(name => name else "") == ["Océan", "Écluse du Pré Fleuri"]
  expect layout.lifts == [5000, 9500] and layout.lengths == [6, 18, 6]
}

test "a name is the rest of the line, and an accent isn't a character of its own" {
  name = each("X", "pond 6", "# 2  bis", "é".repeat(20), "e\u{301}".repeat(20))
  expect parse("lock 60 {name}").names[0] == Text(name)
}

test "a file with no locks is refused" {
  expect parse(each("", "\n \n", "# lock 60 A")) fails :no_locks
}

test fault_in {
  "Lock 60 A"                            => (1, :unknown_line)
  "lock60 A"                             => (1, :unknown_line)
  "\n# x\r\n\nlock 60 A\nweir"           => (5, :unknown_line)
  "lock"                                 => (1, :bad_lift)
  "lock 39 A"                            => (1, :bad_lift)
  "lock 101 A"                           => (1, :bad_lift)
  "lock 60.0 A"                          => (1, :bad_lift)
  "lock +60 A"                           => (1, :bad_lift)
  "lock 9223372036854775807 A"           => (1, :bad_lift)
  "lock 60 "                             => (1, :bad_name_length)
  "lock 60 Écluse du Pré Fleurie"        => (1, :bad_name_length)
  "lock 60 A\x1b[2J"                     => (1, :unprintable)
  "lock 60 A\nlock 60 B"                 => (2, :missing_pond)
  "lock 60 A\npond\nlock 60 B"           => (2, :bad_length)
  "lock 60 A\npond 25\nlock 60 B"        => (2, :bad_length)
  "lock 60 A\npond -6\nlock 60 B"        => (2, :bad_length)
  "lock 60 A\npond 6 # x\nlock 60 B"     => (2, :bad_length)
  "lock 40 A\npond 0\nlock 40 B"         => (2, :short_for_above)
  "lock 81 A\npond 4\nweir"              => (2, :short_for_above)
  "lock 40 A\npond 4\n\nlock 81 B"       => (2, :short_for_below)
  "lock 40 A\npond 4\nlock 81"           => (2, :short_for_below)
  "lock 40 A\npond 4\nlock 101 B"        => (3, :bad_lift)
  "pond 6\nlock 60 A"                    => (1, :first_pond)
  "lock 60 A\npond 6\npond 6\nlock 60 B" => (3, :second_pond)
  "lock 60 A\npond 6\n\n# The end\n"     => (2, :last_pond)
}

test "a name in another encoding is a faulty line, and a comment in one isn't" {
  latin_e: [u8] = [0xe9]
  expect fault_in(concat(["# Pr", latin_e, "\nlock 60 Pr", latin_e])) == (2, :not_utf8)
}

test "a pond is accepted just when 20 times its length is at least both lifts" {
  for (above, below) in List.filled_by(61 * 61, n => (40 + n / 61, 40 + n % 61)) {
    for length in 0..=6 {
      fault = fault_in("lock {above} A\npond {length}\nlock {below} B")
      expect fault?.0 == if 20 * length >= max(above, below) { none } else { 2 }
    }
  }
}

test "there can be 255 locks, and no more" {
  longest = "lock 60 A" + "\npond 6\nlock 60 A".repeat(254)
  expect parse(longest).lifts.size == 255
  expect fault_in(longest + "\npond 6\nlock 60 A") == (511, :too_many_locks)
}

test "any canal can be written down and read back" (more_locks: u8, seed: u64) {
  drawn = drawn_layout(1 + more_locks % 255, seed)
  layout = parse(file_of(drawn, n => "Écluse {n}"))
  expect (layout.lifts, layout.lengths) == (drawn.lifts, drawn.lengths)
  for n, name in layout.names { expect name == "Écluse {n}" }
}

test "whatever follows a keyword, the file is read or refused" (lift: List<u8>, rest: List<u8>) {
  file = concat([each("lock ", "lock 60 ", "lock 60 A\npond "), lift, " ", rest])
  if fault_in(file) is some((line, _)) { expect 1 <= line <= file.split('\n').count() }
}
