test "the flows are exact for every head" {
  for head in 0..=greatest_head + 1000 {
    to_level = amount_to_level(u16(head))
    expect min(sluice_rate(u16(head)), to_level) == min(2 * head.isqrt(), head / 7)
    expect head > 13_000 or to_level == head / 7
  }
}
