// A file whose checksum is unlike that of any file from another second.
fn shot(card: Str, counter: Counter, second: Int) -> Sighting {
  Sighting { card, counter, captured_at: Moment.epoch() + second * 1s, sha256: "{second}" }
}

fn counters_of(sightings: List<Sighting>) -> List<Int> {
  reconstruct(sightings, 9_999).map(frame => Int(frame.counter))
}

test "a burst within one second keeps its order through a rollover" {
  burst = [shot("a", 1, 5), shot("a", 2, 5), shot("a", 9_998, 5), shot("a", 9_999, 5)]
  expect counters_of(burst) == [9_998, 9_999, 1, 2]
  expect counters_of([shot("a", 9_997, 4)] + burst) == [9_997, 9_998, 9_999, 1, 2]
}

test "mirrored cards give each frame once, though their times differ a little" {
  frames = reconstruct([shot("a", 5, 0), shot("a", 6, 0), shot("b", 5, 2), shot("b", 6, 2)], 9_999)
  expect frames.map(frame => Int(frame.counter)) == [5, 6]
  expect frames.all(frame => frame.cards == ["a", "b"])
}

test "a mirror that rounds its times down, and lacks the first frame, gives each frame once" {
  expect counters_of([shot("raw", 31, 7), shot("raw", 32, 7), shot("jpeg", 32, 6)]) == [31, 32]
}

test "mirrored cards that were read in different time zones give each frame once" {
  originals: List<Sighting> = [shot("a", 5, 0), shot("a", 6, 60)]
  copies = originals.map(file => Sighting { ..file, card: "b", captured_at: file.captured_at + 1h })
  expect counters_of(originals + copies) == [5, 6]
}

test "a counter that's used again after a reset is another frame" {
  first = [shot("a", 1, 0), shot("a", 2, 10), shot("a", 3, 20)]
  card = each("a", "b")
  expect counters_of(first + [shot(card, 1, 60), shot(card, 2, 70)]) == [1, 2, 3, 1, 2]
}

test "a fresh card after a reset doesn't fill an earlier hole" {
  expect counters_of([shot("a", 1, 0), shot("a", 3, 10), shot("b", 2, 60)]) == [1, 3, 2]
}

test "the counter keeps the order after the clock is set back" {
  before = [shot("a", 9_997, 0), shot("a", 9_998, 100), shot("a", 9_999, 200), shot("a", 1, 300)]
  after = [shot("a", 2, 50), shot("a", 3, 150), shot("a", 4, 250), shot("a", 5, 350)]
  expect counters_of(before[..] + after) == [9_997, 9_998, 9_999, 1, 2, 3, 4, 5]
}

test "no file is left out, whatever its counter and time" (files: List<(Bool, Counter, i8)>) {
  sightings = files.map(((is_a, counter, second)) => {
    shot(if is_a { "a" } else { "b" }, counter % 10_000, second)
  })

  frames = reconstruct(sightings, 9_999)
  expect frames.size <= sightings.size
  for file in sightings {
    expect frames.any(frame => {
      frame.counter == file.counter
        and frame.cards.has(file.card)
        and (frame.captured_at - file.captured_at).abs() <= 2s
    })
  }
}
