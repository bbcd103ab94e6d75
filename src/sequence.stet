// Puts one camera's files back in the order that they were shot.
//
// Capture times give the order, except where they can't: within a burst that shares one second, and
// after the camera's clock has been set back. There the counter decides.
import graph { UnionFind }
import ./counters { Counter, LastCounter }
import ./runs

// One file on one card. `card` is the card's label.
pub data Sighting { card: Text, counter: Counter, captured_at: Moment, length: Int, sha256: Text }

// One press of the shutter. It may have several files, as RAW and JPEG or on mirrored cards.
pub data Frame { counter: Counter, captured_at: Moment, cards: List<Text> }

// If one card has both frames, it probably stayed in the camera in between.
pub fn Frame.shares_card(self, other: Frame) -> Bool {
  claim result == any card in @cards { other.cards.has(card) }

  @cards.any(card => other.cards.has(card))
}

// How far the times of one frame's files may differ. A FAT card keeps them to two seconds.
pub const time_tolerance = 2s

// `last` has to be at least as high as every counter.
pub fn reconstruct(take sightings: List<Sighting>, last: LastCounter) -> List<Frame> {
  // No file is left out, and no frame is made up or counted twice.
  claim every file in old sightings {
    any frame in result { has_file(frame, file) }
  }

  claim every frame in result { is_on_its_cards(frame, old sightings) }
  claim has_no_repeats(result)

  // A mirror's copy of a file is in the same frame as the original, and a RAW file as its JPEG.
  claim every file in old sightings {
    every other in old sightings {
      if are_one_frame(file, other) {
        any frame in result { has_file(frame, file) and has_file(frame, other) }
      }
    }
  }

  // Different pictures stay different frames, even if they share a counter.
  claim keeps_apart(result, old sightings)

  sightings.sort_by(sighting => (sighting.counter, sighting.captured_at))
  var frames = merge_files(sightings)
  prove every frame in frames { is_on_its_cards(frame, old sightings) }
  spec merged = frames
  frames.sort_by(frame => (frame.captured_at, frame.counter))
  order_bursts(edit frames, last)
  ordered = in_shooting_order(frames, last)
  proof order_is_ignored(merged, sightings, ordered, old sightings)
  ordered
}

proof fn order_is_ignored(
  frames: [Frame],
  files: [Sighting],
  moved_frames: [Frame],
  moved_files: [Sighting],
) {
  require is_permutation(frames, moved_frames), is_permutation(files, moved_files)
  require keeps_apart(frames, files)
  claim keeps_apart(moved_frames, moved_files)

  prove every group: Set<Sighting> {
    every frame in frames {
      if is_made_from(frame, group, files) { is_made_from(frame, group, moved_files) }
    }
  }
}

// Copies may have any times, since their cards may have been read in different time zones. Empty
// files all have one checksum, which says nothing of what was shot.
spec fn are_one_frame(a: Sighting, b: Sighting) -> Bool {
  are_copies = a.sha256 == b.sha256 and a.length > 0 and b.length > 0
  a.counter == b.counter and (are_copies or (a.captured_at - b.captured_at).abs() <= 2s)
}

// Whether every file that's one frame with a file of the group is in the group too.
spec fn stands_apart(group: Set<Sighting>, files: [Sighting]) -> Bool {
  every file in files {
    every other in files {
      if are_one_frame(file, other) { group.has(file) == group.has(other) }
    }
  }
}

// Whether each such group has frames of its own, which owe nothing to the other files.
spec fn keeps_apart(frames: [Frame], files: [Sighting]) -> Bool {
  every group: Set<Sighting> {
    if stands_apart(group, files) {
      every file in files {
        if group.has(file) {
          any frame in frames { has_file(frame, file) and is_made_from(frame, group, files) }
        }
      }
    }
  }
}

spec fn is_made_from(frame: Frame, group: Set<Sighting>, files: [Sighting]) -> Bool {
  has_its_time = any file in files {
    group.has(file) and file.counter == frame.counter and file.captured_at == frame.captured_at
  }

  has_its_time and every card in frame.cards {
    any file in files {
      group.has(file) and file.counter == frame.counter and file.card == card
    }
  }
}

spec fn has_file(frame: Frame, file: Sighting) -> Bool {
  frame.counter == file.counter and frame.cards.has(file.card)
}

spec fn is_on_its_cards(frame: Frame, files: [Sighting]) -> Bool {
  frame.cards.size > 0 and every card in frame.cards {
    any file in files { file.counter == frame.counter and file.card == card }
  }
}

spec fn has_no_repeats(frames: [Frame]) -> Bool {
  every j in 0..frames.size {
    every i in 0..j {
      frames[i].counter != frames[j].counter
        or (frames[i].captured_at - frames[j].captured_at).abs() > 2s
    }
  }
}

spec fn is_by_counter_and_time(files: [Sighting]) -> Bool {
  every j in 0..files.size {
    every i in 0..j {
      files[i].counter < files[j].counter
        or (files[i].counter == files[j].counter and files[i].captured_at <= files[j].captured_at)
    }
  }
}

// Returns, for each file, the position of the earliest file of its frame. A file that's linked to
// two others joins them, as a JPEG does its RAW file and its own copy.
fn first_files(files: [Sighting]) -> List<Size> {
  proved require is_by_counter_and_time(files)

  claim result.size == files.size
  claim every i in 0..files.size {
    result[i] <= i
      and result[result[i]] == result[i]
      and files[result[i]].counter == files[i].counter
  }

  claim every j in 0..files.size {
    every i in 0..j {
      if are_one_frame(files[i], files[j]) { result[i] == result[j] }
    }
  }

  claim every group: Set<Sighting> {
    if stands_apart(group, files) {
      every i in 0..files.size { group.has(files[result[i]]) == group.has(files[i]) }
    }
  }

  var groups = UnionFind(), originals = Map<(Counter, Text), Size>()
  for at, file in files {
    invariant every k in 0..files.size {
      first = groups.smallest_in_set(k)
      0 <= first <= k
        and groups.smallest_in_set(first) == first
        and files[first].counter == files[k].counter
    }

    invariant every group: Set<Sighting> {
      if stands_apart(group, files) {
        every k in 0..files.size {
          group.has(files[groups.smallest_in_set(k)]) == group.has(files[k])
        }
      }
    }

    invariant every (counter, sha256), k in originals {
      k < at and files[k].counter == counter and files[k].sha256 == sha256 and files[k].length > 0
    }

    invariant every k in 0..at {
      if files[k].length > 0 {
        originals.get((files[k].counter, files[k].sha256)) is some(original)
          and groups.smallest_in_set(k) == groups.smallest_in_set(original)
      }
    }

    invariant every j in 0..at {
      every i in 0..j {
        if are_one_frame(files[i], files[j]) {
          groups.smallest_in_set(i) == groups.smallest_in_set(j)
        }
      }
    }

    if file.length > 0 {
      _ = groups.union(originals.get_or_insert((file.counter, file.sha256), at), at)
    }

    if at > 0
        and files[at - 1].counter == file.counter
        and file.captured_at - files[at - 1].captured_at <= time_tolerance {
      _ = groups.union(at - 1, at)
    }
  }

  groups.labels(files.size)
}

// Each frame gets the time of its earliest file.
fn merge_files(files: [Sighting]) -> List<Frame> {
  proved require is_by_counter_and_time(files)

  claim every file in files {
    every other in files {
      if are_one_frame(file, other) {
        any frame in result { has_file(frame, file) and has_file(frame, other) }
      }
    }
  }

  claim every frame in result { is_on_its_cards(frame, files) }
  claim has_no_repeats(result)
  claim keeps_apart(result, files)

  firsts = first_files(files)
  var frames = List<Frame>(), frame_of = List<Size>()
  for at, file in files {
    invariant frame_of.size == at
    invariant every k in 0..at {
      frame_of[k] < frames.size
        and frame_of[k] == frame_of[firsts[k]]
        and has_file(frames[frame_of[k]], files[k])
    }

    invariant every frame in frames { is_on_its_cards(frame, files) }
    invariant every frame in frames {
      any k in 0..at {
        files[k].counter == frame.counter and files[k].captured_at == frame.captured_at
      }
    }

    invariant has_no_repeats(frames)
    invariant every k in 0..at {
      frames[frame_of[k]].captured_at == files[firsts[k]].captured_at
    }

    invariant every j in 0..at {
      every i in 0..at {
        if frame_of[i] == frame_of[j] { firsts[i] == firsts[j] }
      }
    }

    invariant every k in 0..at {
      every card in frames[frame_of[k]].cards {
        any i in 0..at { firsts[i] == firsts[k] and files[i].card == card }
      }
    }

    if firsts[at] == at {
      frame_of.push(frames.size)
      frames.push(Frame {
        counter: file.counter,
        captured_at: file.captured_at,
        cards: [file.card],
      })
    } else {
      frame_of.push(frame_of[firsts[at]])
      frames[frame_of[at]].cards.push_unique(file.card)
    }
  }

  frames
}

// Groups the items by the frame that each one's file is from, with a frame's earliest file first.
pub fn group_by_frame<T: Copy + Owned>(
  take items: List<T>,
  file_of: pure fn(T) -> read Sighting,
) -> List<List<T>> {
  items.sort_by(item => (file_of(item).counter, file_of(item).captured_at))
  firsts = first_files(items.map(item => copy file_of(item)))
  var groups = Map<Size, List<T>>()
  for at, item in take items { groups.get_or_insert(firsts[at], []).push(item) }
  groups.values()
}

// Returns the frames for which there are only empty files, such as a failing card leaves.
pub fn empty_frames(sightings: [Sighting]) -> List<Frame> {
  suspects = Set.of(sightings.filter(file => file.length == 0).map(file => file.counter))
  var groups = group_by_frame(sightings.filter(file => suspects.has(file.counter)), file => file)
  groups.retain(files => files.all(file => file.length == 0))
  groups.map(files => Frame {
    counter: files[0].counter,
    captured_at: files[0].captured_at,
    cards: Set.of(files.map(file => copy file.card)).keys(),
  })
}

// Within one instant, puts the frames from before a rollover ahead of those that follow it.
fn order_bursts(edit frames: List<Frame>, last: LastCounter) {
  claim is_permutation(frames, old frames)

  var first_counters = Map<Moment, Counter>()
  for i in 1..frames.size {
    (before, after) = (frames[i - 1], frames[i])
    if before.captured_at == after.captured_at and after.counter - before.counter > last / 2 {
      first_counters[after.captured_at] = after.counter
    }
  }

  frames.sort_by(frame => {
    (frame.captured_at, frame.counter < (first_counters.get(frame.captured_at) else 0))
  })
}

fn in_shooting_order(take frames: List<Frame>, last: LastCounter) -> List<Frame> {
  claim is_permutation(result, old frames)

  places = runs.places(frames, last)
  var placed = List<(Int, Frame)>()
  for at, frame in take frames {
    invariant placed.map(one => one.1) == (old frames)[..at]

    placed.push((places[at], frame))
  }

  placed.sort_by(one => one.0)
  spec sorted = placed.map(one => one.1)

  var ordered = List<Frame>()
  for at, (_, frame) in take placed {
    invariant ordered == sorted[..at]

    ordered.push(frame)
  }

  ordered
}
