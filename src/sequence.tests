// A file whose checksum is unlike that of any file from another second.
fn shot(card: Str, counter: Counter, second: Int) -> Sighting {
  Sighting {
    card,
    counter,
    captured_at: Moment.epoch() + second * 1s,
    length: 1,
    sha256: "{second}",
  }
}

fn counters_of(sightings: List<Sighting>) -> List<Int> {
  reconstruct(sightings, 9_999).map(frame => Int(frame.counter))
}

test "a burst within one second keeps its order through a rollover" {
  burst = [shot("a", 1, 5), shot("a", 2, 5), shot("a", 9_998, 5), shot("a", 9_999, 5)]
  expect counters_of(burst) == [9_998, 9_999, 1, 2]
  expect counters_of([shot("a", 9_997, 4)] + burst) == [9_997, 9_998, 9_999, 1, 2]
}

test "mirrored cards give each frame once, though their times differ a little" {
  frames = reconstruct([shot("a", 5, 0), shot("a", 6, 0), shot("b", 5, 2), shot("b", 6, 2)], 9_999)
  expect frames.map(frame => Int(frame.counter)) == [5, 6]
  expect frames.all(frame => frame.cards == ["a", "b"])
}

test "a mirror that rounds its times down, and lacks the first frame, gives each frame once" {
  expect counters_of([shot("raw", 31, 7), shot("raw", 32, 7), shot("jpeg", 32, 6)]) == [31, 32]
  expect counters_of([shot("jpeg", 30, 0), shot("raw", 31, 7), shot("jpeg", 32, 6)]) == [30, 31, 32]
}

test "mirrored cards that were read in different time zones give each frame once" {
  originals: List<Sighting> = [shot("a", 5, 0), shot("a", 6, 60)]
  copies = originals.map(file => Sighting { ..file, card: "b", captured_at: file.captured_at + 1h })
  expect counters_of(originals + copies) == [5, 6]
}

test "a RAW file stays with its JPEG, though a mirror has an earlier time for the JPEG" {
  jpegs: List<Sighting> = [shot("a", 5, 0), shot("a", 6, 60)]
  (raw_delay, mirror_lag) = each((0s, 1h), (2s, 1s))
  raws =
    jpegs.map(file => Sighting { ..file, sha256: "raw", captured_at: file.captured_at + raw_delay })
  copies =
    jpegs.map(file => Sighting { ..file, card: "b", captured_at: file.captured_at - mirror_lag })
  expect counters_of(jpegs + raws + copies) == [5, 6]
}

test "files within two seconds are one frame, with or without a rounded mirror of one" {
  files: List<Sighting> = [shot("a", 1, 5), shot("b", 1, 7)]
  expect counters_of(files) == [1]
  expect counters_of(files + [shot("mirror", 1, 4)]) == [1]
}

test "a counter that's used again after a reset is another frame" {
  first = [shot("a", 1, 0), shot("a", 2, 10), shot("a", 3, 20)]
  card = each("a", "b")
  expect counters_of(first + [shot(card, 1, 60), shot(card, 2, 70)]) == [1, 2, 3, 1, 2]
}

test "a fresh card after a reset doesn't fill an earlier hole" {
  expect counters_of([shot("a", 1, 0), shot("a", 3, 10), shot("b", 2, 60)]) == [1, 3, 2]
}

test "the counter keeps the order after the clock is set back" {
  before = [shot("a", 9_997, 0), shot("a", 9_998, 100), shot("a", 9_999, 200), shot("a", 1, 300)]
  after = [shot("a", 2, 50), shot("a", 3, 150), shot("a", 4, 250), shot("a", 5, 350)]
  expect counters_of(before[..] + after) == [9_997, 9_998, 9_999, 1, 2, 3, 4, 5]
}

test "the clock may be set back to before the first frame, even at a rollover" {
  start = each(1, 5_000, 9_996, 9_997, 9_998, 9_999)
  counters = List.filled_by(5, i => (start + i - 1) % 9_999 + 1)
  seconds = [3_600, 3_610, 0, 10, each(20, 3_605, 7_200)]
  expect counters_of(List.filled_by(5, i => shot("a", counters[i], seconds[i]))) == counters
}

test "the clock may be set back to before the card went in" {
  earlier = [shot("a", 1, 0), shot("a", 2, 100), shot("b", 3, 200), shot("b", 4, 300)]
  last_card = [shot("c", 5, 400), shot("c", 6, 50), shot("c", 7, 250)]
  expect counters_of(earlier[..] + last_card) == [1, 2, 3, 4, 5, 6, 7]
}

test "the clock may be set back to long before a rollover" {
  before = List.filled_by(1_000, i => shot("a", 9_000 + i, 3 * i))
  after = List.filled_by(500, i => shot("a", 1 + i, 100 + 7 * i))
  expect counters_of(before + after) == (before + after).map(file => Int(file.counter))
}

test "the clock may be set back past the first frame more than once" {
  // Each group of frames is too far below the one that the clock puts before it.
  starts = [24, 13, 2, 1, 14, 3]
  ends = [24, 13, 2, 1, 23, 12]
  var files = List<Sighting>()
  for i, start in starts {
    for counter in start..=ends[i] { files.push(shot("a", counter, 10 * files.size)) }
  }

  expect counters_of(files) == List.filled_by(24, i => i + 1)
}

test "counter 0 is a place in the order only on a camera that uses it" {
  expect counters_of([shot("a", 9_999, 60), shot("a", 0, 0), shot("a", 1, 10)]) == [9_999, 0, 1]

  // Nine frames are missing.
  expect counters_of([shot("a", 9_999, 60), shot("a", 10, 0)]) == [9_999, 10]
}

test "a counter that comes again is a reset, however soon" {
  expect counters_of([shot("a", 1, 0), shot("a", 2, 10), shot("b", 1, 11)]) == [1, 2, 1]

  set_back = [shot("c", 4, 200), shot("c", 5, 160)]
  expect counters_of([shot("a", 50, 0), shot("b", 5, 100)] + set_back) == [50, 5, 4, 5]
}

test "a fresh card whose counter goes on from a rounded time isn't a reset" {
  first = [shot("a", 146, 155), shot("a", 147, 205), shot("a", 148, 204)]
  second = [shot("b", 150, 235), shot("b", 158, 235), shot("b", 159, 152)]
  expect counters_of(first[..] + second) == [146, 147, 148, 150, 158, 159]
}

test "a fall on one card is a reset, unless it comes within ten frames of the earlier ones" {
  expect counters_of([shot("a", 12, 0), shot("a", 13, 10), shot("a", 1, 60)]) == [12, 13, 1]
  expect counters_of([shot("a", 11, 0), shot("a", 12, 10), shot("a", 1, 60)]) == [1, 11, 12]
}

// Frames that are three seconds apart.
fn shots(card: Str, first: Int, last: Int, from_second: Int) -> List<Sighting> {
  List.filled_by(last - first + 1, i => shot(card, first + i, from_second + 3 * i))
}

fn keeps_order(files: List<Sighting>) -> Bool {
  counters_of(files) == files.map(file => Int(file.counter))
}

test "a later card doesn't make a reset's frames reach the earlier ones" {
  first = shots("a", 61, 200, 0) + shots("a", 1, 20, 480)
  expect keeps_order(first + shots("b", each(21, 55), 60, 600) + shots("c", 206, 305, 3_600))
}

test "a reset doesn't fill a gap that begins at the rollover" {
  card = each("a", "b")
  expect keeps_order(
    shots(card, 9_901, 9_999, 0) + shots("b", 201, 300, 3_600) + shots("b", 1, 40, 4_000)
  )
}

test "the clock may be set back after a reset that left the card in" {
  before = shots("a", 61, 200, 0) + shots("a", 1, 20, 480) + shots("b", 206, 305, 3_600)
  expect keeps_order(before + shots("b", 306, 320, each(500, 3_660)))
}

test "the clock may be set back between two cards whose times overlap, even past a lost one" {
  (next, from_second) = each((201, -300), (201, 300), (401, 300), (401, 301))
  expect keeps_order(shots("a", 1, 200, 0) + shots("b", next, next + 199, from_second))
}

test "the clock may be set back to before frames were deleted" {
  before = shots("a", 1, 50, 0) + shots("a", 81, 100, 240) + shots("a", 131, 150, 390)
  expect keeps_order(before + shots("a", 151, 400, each(-60, 60)))
}

test "a card is left in the order of its times, however many resets could fill its gaps" {
  high = List.filled_by(21, i => shot("a", 100 * (i + 1), 10 * i))
  low = List.filled_by(20, i => shot("a", 100 * (20 - i) + 50, 1_000 + 10 * i))
  expect keeps_order(high + low)
}

test "a fall on one card is a reset if it goes on to repeat a counter" {
  first = [shot("a", 2, 0), shot("a", 3, 10)]
  expect counters_of(first + [shot("a", 1, 60), shot("a", 2, 70)]) == [2, 3, 1, 2]
}

test "a reset just after a burst, or after frames that were late, is still a reset" {
  burst = [shot("a", 9_999, 0), shot("a", 1, 0)]
  expect counters_of(burst + [shot(each("a", "b"), 1, 60)]) == [9_999, 1, 1]

  set_back = [shot("a", 9_999, 30), shot("a", 1, 0)]
  expect counters_of(set_back + [shot("b", 1, 60)]) == [9_999, 1, 1]
}

test "a burst through a rollover stays together, though nearly a full turn before it was lost" {
  burst = [shot("c", 9_998, 9_000), shot("c", 9_999, 9_000), shot("c", 1, 9_000)]
  expect counters_of([shot("a", 9_999, 0)] + burst) == [9_999, 9_998, 9_999, 1]
}

test "a camera whose clock has stopped is ordered by its counter" {
  counters = List.filled_by(6_000, i => i + 1)
  expect counters_of(counters.map(counter => shot("a", counter, 0))) == counters
}

test "a mirror of part of a card gives each frame once, though it was read in another time zone" {
  originals = List.filled_by(4, i => shot("a", 5 + i, 60 * i))
  shift = each(-1h, 1h)
  copies = originals[2..].map(file => Sighting {
    ..file,
    card: "b",
    captured_at: file.captured_at + shift,
  })

  expect counters_of(originals + copies) == [5, 6, 7, 8]
}

test "no file is left out, whatever its counter and time" (files: List<(Bool, Counter, i8)>) {
  sightings = files.map(((is_a, counter, second)) => {
    shot(if is_a { "a" } else { "b" }, counter % 10_000, second)
  })

  frames = reconstruct(sightings, 9_999)
  expect frames.size <= sightings.size
  for file in sightings {
    // Each other file with its counter can link it to a time that's two seconds earlier.
    others = sightings.count(other => other.counter == file.counter) - 1
    expect frames.any(frame => {
      frame.counter == file.counter
        and frame.cards.has(file.card)
        and 0s <= file.captured_at - frame.captured_at <= 2s * others
    })
  }
}

// Files are drawn from few values, so that they often share some. One with contents 0 is empty.
type Few = Int where 0 <= it <= 3
type Second = Int where 0 <= it <= 12
data Drawn { card: Few, counter: Few, second: Second, contents: Few }

// The rule in NOTES.md.
fn are_one_frame(a: Drawn, b: Drawn) -> Bool {
  are_copies = a.contents == b.contents and a.contents != 0
  a.counter == b.counter and (are_copies or (a.second - b.second).abs() <= 2)
}

fn plain_frames(files: [Drawn]) -> List<(Int, Int, List<Text>)> {
  var groups = List<List<Drawn>>()
  for file in files {
    linked = groups.filter(group => group.any(other => are_one_frame(file, other)))
    groups.retain(group => not linked.has(group))
    groups.push(linked.flat_map(group => copy group) + [file])
  }

  groups.map(group => {
    earliest = group.min_by(file => file.second) else panic("a group has a file")
    cards = Set.of(group.map(file => "{file.card}")).keys().sorted()
    (Int(earliest.counter), Int(earliest.second), cards)
  })
}

test "files are one frame just when a checksum or a time links them" (files: List<Drawn>) {
  sightings = files.map(file => Sighting {
    ..shot("{file.card}", file.counter, file.second),
    length: file.contents,
    sha256: "{file.contents}",
  })

  frames = reconstruct(sightings, 9_999).map(frame => {
    (Int(frame.counter), (frame.captured_at - Moment.epoch()).seconds(), frame.cards.sorted())
  })

  expect frames.sorted() == plain_frames(files).sorted()
}
