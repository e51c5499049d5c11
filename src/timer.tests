test "a timer allows exactly its limit, and cuts anything longer short to that" {
  clock = Timer.of_ms(100)
  expect clock.limit_ms() == 100
  expect clock.allows(10) and not clock.allows(11)
  expect [0, 9, 10, 11, 500].map(ticks => clock.cut_short(ticks)) == [0, 9, 10, 10, 10]
}

test "with a limit of 0, a timer allows any time" (ticks: Size) {
  clock = Timer.of_ms(0)
  expect clock.limit_ms() is none and clock.allows(ticks) and clock.cut_short(ticks) == ticks
}
