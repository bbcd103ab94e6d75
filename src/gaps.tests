import ./counters { Counter }

// The gap between a frame on card "a" and a later one on `card`.
fn gap(from: Counter, to: Counter, card: Str, pause: Duration) -> Gap? {
  before = Frame { counter: from, captured_at: Moment.epoch(), cards: ["a"] }
  after = Frame { counter: to, captured_at: Moment.epoch() + pause, cards: [card] }
  find([before, after], 9_999).first()
}

test "an ordinary rollover isn't a gap, on any card and after any pause" {
  expect gap(9_999, each(0, 1), each("a", "b"), each(0s, 1s, 9h)) is none
}

test "frames deleted around a rollover are deletions" {
  found = gap(9_997, 2, "a", 5s)
  expect found?.kind == :deletions
  expect found?.missing == [Span { first: 9_998, last: 9_999 }, Span { first: 1, last: 1 }]
}

test "a card that held the rollover is missing" {
  found = gap(9_500, 300, "b", 1h) else panic("no gap")
  expect found.kind == :missing_card and counters.count(found.missing) == 798
}

test "ten frames suggest a card if the cards on either side differ" {
  expect gap(100, 110, "b", 1m)?.kind == :deletions
  expect gap(100, 111, "b", 1m)?.kind == :missing_card
}

test "within one card it takes a hundred frames, or ten and a long pause" {
  expect gap(100, 200, "a", 899s)?.kind == :deletions
  expect gap(100, 201, "a", 1s)?.kind == :missing_card
  expect gap(100, 110, "a", 15m)?.kind == :deletions
  expect gap(100, 111, "a", 15m)?.kind == :missing_card
}

test "a reset is a gap only if frames or time are missing" {
  expect gap(4_312, 1, "b", 899s) is none
  expect gap(4_312, 1, "b", 15m)?.kind == :reset_after_pause
  expect gap(4_312, 3, "b", 1m)?.kind == :deletions
  expect gap(4_312, 801, "b", 1h)?.missing == [Span { first: 1, last: 800 }]
}

test "frames are 15 minutes apart even if the clock was set back between them" {
  expect gap(100, 111, "a", -899s)?.kind == :deletions
  expect gap(100, 111, "a", -15m)?.kind == :missing_card

  // By the clock there was no time to roll over, but 999 frames may be missing.
  expect gap(9_000, 1, "a", -1h)?.kind == :reset_after_pause
}

test "a mirrored card that has both sides shows that no card was swapped in" {
  before = Frame { counter: 100, captured_at: Moment.epoch(), cards: ["a", "mirror"] }
  after = Frame { counter: 120, captured_at: Moment.epoch() + 1m, cards: ["b", "mirror"] }
  expect find([before, after], 9_999).map(found => found.kind) == [:deletions]
}

expect find([], 9_999) == []
