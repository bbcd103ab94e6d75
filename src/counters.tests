test "a camera rolls over at a row of nines, unless the lead knows better" {
  expect last_counter(each(0, 998, 1_000, 9_999), none) == 9_999
  expect last_counter(999, none) == 999
  expect last_counter(10_000, none) == 99_999
  expect last_counter(9_000, 9_900) == 9_900
  expect last_counter(9_901, 9_900) == 9_999
}

test "a fall near the end of the range is a rollover, however quick" {
  pause = each(-1h, 0s, 9h)
  expect turn(9_999, each(0, 1, 700), 9_999, pause) == :rollover
  expect turn(9_799, 1, 9_999, pause) == :rollover
}

test "a fall from further back is a rollover only if there was time to get there" {
  expect turn(9_000, 300, 9_999, 799s) == :rollover
  expect turn(9_000, 300, 9_999, 798s) == :reset
}

test "a fall from the lower half of the range is a reset" {
  expect turn(4_999, 1, 9_999, 9h) == :reset
  expect turn(1, 1, 9_999, 1m) == :reset
}

test "the skipped counters are counted on both sides of a rollover" {
  expect skipped(9_999, each(0, 1), 9_999, :rollover) == []
  expect skipped(9_997, 3, 9_999, :rollover)
    == [Span { first: 9_998, last: 9_999 }, Span { first: 1, last: 2 }]
  expect count(skipped(9_997, 3, 9_999, :rollover)) == 4
  expect count(skipped(4_312, 3, 9_999, :reset)) == 2
  expect count(skipped(10, 12, 9_999, :onward)) == 1
}
