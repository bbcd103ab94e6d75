// These tests merge a camera's files into frames, and order its bursts. Resets and late clocks are
// in runs.tests.
import ./sightings { counters_of, shot }

test "a burst within one second keeps its order through a rollover" {
  burst = [shot("a", 1, 5), shot("a", 2, 5), shot("a", 9_998, 5), shot("a", 9_999, 5)]
  expect counters_of(burst) == [9_998, 9_999, 1, 2]
  expect counters_of([shot("a", 9_997, 4)] + burst) == [9_997, 9_998, 9_999, 1, 2]
}

test "mirrored cards give each frame once, though their times differ a little" {
  frames = reconstruct([shot("a", 5, 0), shot("a", 6, 0), shot("b", 5, 2), shot("b", 6, 2)], 9_999)
  expect frames.map(frame => Int(frame.counter)) == [5, 6]
  expect frames.all(frame => frame.cards == ["a", "b"])
}

test "a mirror that rounds its times down, and lacks the first frame, gives each frame once" {
  expect counters_of([shot("raw", 31, 7), shot("raw", 32, 7), shot("jpeg", 32, 6)]) == [31, 32]
  expect counters_of([shot("jpeg", 30, 0), shot("raw", 31, 7), shot("jpeg", 32, 6)]) == [30, 31, 32]
}

test "mirrored cards that were read in different time zones give each frame once" {
  originals: List<Sighting> = [shot("a", 5, 0), shot("a", 6, 60)]
  copies = originals.map(file => Sighting { ..file, card: "b", captured_at: file.captured_at + 1h })
  expect counters_of(originals + copies) == [5, 6]
}

test "a RAW file stays with its JPEG, though a mirror has an earlier time for the JPEG" {
  jpegs: List<Sighting> = [shot("a", 5, 0), shot("a", 6, 60)]
  (raw_delay, mirror_lag) = each((0s, 1h), (2s, 1s))
  raws =
    jpegs.map(file => Sighting { ..file, sha256: "raw", captured_at: file.captured_at + raw_delay })
  copies =
    jpegs.map(file => Sighting { ..file, card: "b", captured_at: file.captured_at - mirror_lag })
  expect counters_of(jpegs + raws + copies) == [5, 6]
}

test "files within two seconds are one frame, with or without a rounded mirror of one" {
  files: List<Sighting> = [shot("a", 1, 5), shot("b", 1, 7)]
  expect counters_of(files) == [1]
  expect counters_of(files + [shot("mirror", 1, 4)]) == [1]
}

test "a burst through a rollover stays together, though nearly a full turn before it was lost" {
  burst = [shot("c", 9_998, 9_000), shot("c", 9_999, 9_000), shot("c", 1, 9_000)]
  expect counters_of([shot("a", 9_999, 0)] + burst) == [9_999, 9_998, 9_999, 1]
}

test "a camera whose clock has stopped is ordered by its counter" {
  counters = List.filled_by(6_000, i => i + 1)
  expect counters_of(counters.map(counter => shot("a", counter, 0))) == counters
}

test "a mirror of part of a card gives each frame once, though it was read in another time zone" {
  originals = List.filled_by(4, i => shot("a", 5 + i, 60 * i))
  shift = each(-1h, 1h)
  copies = originals[2..].map(file => Sighting {
    ..file,
    card: "b",
    captured_at: file.captured_at + shift,
  })

  expect counters_of(originals + copies) == [5, 6, 7, 8]
}

test "no file is left out, whatever its counter and time" (files: List<(Bool, Counter, i8)>) {
  sightings = files.map(((is_a, counter, second)) => {
    shot(if is_a { "a" } else { "b" }, counter % 10_000, second)
  })

  frames = reconstruct(sightings, 9_999)
  expect frames.size <= sightings.size
  for file in sightings {
    // Each other file with its counter can link it to a time that's two seconds earlier.
    others = sightings.count(other => other.counter == file.counter) - 1
    expect frames.any(frame => {
      frame.counter == file.counter
        and frame.cards.has(file.card)
        and 0s <= file.captured_at - frame.captured_at <= 2s * others
    })
  }
}

// Files are drawn from few values, so that they often share some. One with contents 0 is empty.
type Few = Int where 0 <= it <= 3
type Second = Int where 0 <= it <= 12
data Drawn { card: Few, counter: Few, second: Second, contents: Few }

// The rule in NOTES.md.
fn are_one_frame(a: Drawn, b: Drawn) -> Bool {
  are_copies = a.contents == b.contents and a.contents != 0
  a.counter == b.counter and (are_copies or (a.second - b.second).abs() <= 2)
}

fn plain_frames(files: [Drawn]) -> List<(Int, Int, List<Text>)> {
  var groups = List<List<Drawn>>()
  for file in files {
    linked = groups.filter(group => group.any(other => are_one_frame(file, other)))
    groups.retain(group => not linked.has(group))
    groups.push(linked.flat_map(group => copy group) + [file])
  }

  groups.map(group => {
    earliest = group.min_by(file => file.second) else panic("a group has a file")
    cards = Set.of(group.map(file => "{file.card}")).keys().sorted()
    (Int(earliest.counter), Int(earliest.second), cards)
  })
}

test "files are one frame just when a checksum or a time links them" (files: List<Drawn>) {
  sightings = files.map(file => Sighting {
    ..shot("{file.card}", file.counter, file.second),
    length: file.contents,
    sha256: "{file.contents}",
  })

  frames = reconstruct(sightings, 9_999).map(frame => {
    (Int(frame.counter), (frame.captured_at - Moment.epoch()).seconds(), frame.cards.sorted())
  })

  expect frames.sorted() == plain_frames(files).sorted()
}
