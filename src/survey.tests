// These tests follow a simulated camera's cards from their listings to the gaps and the held cards.
import random
import server/private_rows { Private }
import server/saved_state
import ./erasing
import ./simulated_camera { Event, Model, Press }

// A gap, with each counter that it names.
data Listed { before: Frame, after: Frame, counters: List<Int>, kind: gaps.Kind }

// What the crew are told.
data Outcome { frames: List<Frame>, gaps: List<Listed>, held: Set<Text> }

fn shoot_day(model: Model, events: [Event]) -> simulated_camera.Camera {
  var day = simulated_camera.Camera(model)
  for event in events { day.apply(event) }
  day
}

// `seed` shuffles the cards, and the files on each.
fn list_cards(day: simulated_camera.Camera, seed: u64) -> State {
  var files = List<(Text, ListedFile)>(), rng = random.new(seed)
  for at, press in day.presses {
    for file in press.files {
      captured_at = Moment.epoch() + file.second * 1s
      files.push(
        (
          file.card,
          ListedFile {
            name: "IMG_{press.counter}.{file.kind}",
            length: 1,
            sha256: (2 * at + if file.kind == "JPG" { 0 } else { 1 }).zero_pad(64),
            shot: Shot { camera: "R5", captured_at, counter: press.counter },
          },
        )
      )
    }
  }

  rng.shuffle(edit files)
  var by_card = Map<Text, List<ListedFile>>(), state = State {}
  for (label, file) in take files { by_card.get_or_insert(label, []).push(file) }
  for label, listed in by_card {
    card = Card { label, listed_by: "ann", listed_at: Moment.epoch(), files: Frozen.of(listed) }
    state.cards.insert(("w", "{state.cards.size()}"), Private("w", card))
  }

  state.crew.insert(("w", "ann"), :lead)
  if day.last == 999 { state.last_counters.insert(("w", "R5"), Private("w", 999)) }
  state
}

fn tidied(frame: Frame) -> Frame { Frame { ..frame, cards: frame.cards.sorted() } }

fn outcome_of(day: simulated_camera.Camera, seed: u64) -> Outcome {
  state = list_cards(day, seed)
  viewer = access.writer_for(state, saved_state.fake_tx("ann", Moment.epoch()), "w", :manage)
  found = findings(state, viewer)
  Outcome {
    frames: cameras(state, viewer).flat_map(one => one.frames.map(frame => tidied(frame))),
    gaps: found.map(finding => Listed {
      before: tidied(finding.gap.before),
      after: tidied(finding.gap.after),
      counters: finding.gap.missing.flat_map(span => numbers(span.first, span.last)),
      kind: finding.gap.kind,
    }),
    held: erasing.held_keys(found),
  }
}

fn numbers(first: Int, last: Int) -> List<Int> {
  List.filled_by(max(last - first + 1, 0), i => first + i)
}

// A camera whose highest counter is exactly 999 is taken to roll over there.
fn assumed_last(day: simulated_camera.Camera) -> Int {
  highest = day.presses.filter_map(press => press.frame()?.counter).max()
  if highest == 999 { 999 } else { day.last }
}

// The gap that README.md and NOTES.md describe. This shares no code with the program.
fn plain_gap(before: Frame, after: Frame, last: Int) -> Listed? {
  (from, to) = (Int(before.counter), Int(after.counter))
  seconds = (after.captured_at - before.captured_at).seconds()
  could_roll_over = 2 * from > last and last - from <= 200 + max(seconds, 0)
  is_reset = to <= from and not could_roll_over
  named = if from < to {
    numbers(from + 1, to - 1)
  } else if is_reset {
    numbers(1, to - 1)
  } else {
    numbers(from + 1, last) + numbers(1, to - 1)
  }

  is_swap = not Set.of(before.cards).has_any(Set.of(after.cards))
  is_long = seconds.abs() >= 900
  kind: gaps.Kind = if named.size >= 100 or (named.size >= 10 and (is_swap or is_long)) {
    :missing_card
  } else if is_reset and is_long {
    :reset_after_pause
  } else if named.size > 0 {
    :deletions
  } else {
    return none
  }

  Listed { before, after, counters: named, kind }
}

fn plain_outcome(frames: [Frame], last: Int) -> Outcome {
  found = numbers(1, frames.size - 1).filter_map(i => plain_gap(frames[i - 1], frames[i], last))
  suspects = found.filter(gap => gap.kind != :deletions)
  held = Set.of(suspects.flat_map(gap => gap.before.cards + gap.after.cards))
  Outcome { frames, gaps: found, held }
}

// Marks the outcome against what the camera really did, and not against the rules for gaps.
fn expect_no_harm(day: simulated_camera.Camera, outcome: Outcome) {
  half_turn = assumed_last(day) / 2
  var previous: Press? = none, lost = List<Int>()
  for press in day.presses {
    after = press.frame() else {
      if press.counter != 0 { lost.push(press.counter) }
      continue
    }

    // Counters can't say what was lost before a reset, or in more than half a turn.
    if previous is some(earlier)
        and earlier.frame() is some(before)
        and earlier.resets_before == press.resets_before
        and lost.size < half_turn {
      gap = outcome.gaps.first_where(one => one.before == before)
      if lost.is_empty() { expect gap is none }
      if lost.size <= 200 + max((after.captured_at - before.captured_at).seconds(), 0) {
        expect (gap?.counters else []) == lost
        if lost.size >= 10 and not before.cards.any(card => after.cards.has(card)) {
          expect (before.cards + after.cards).all(card => outcome.held.has(card))
        }
      }
    }

    previous = press
    lost.clear()
  }
}

// Whether a card has files on both sides of half a turn of missing frames. The counter then seems
// to go back, and the same listings could come from a clock that was set back.
fn skips_half_a_turn(day: simulated_camera.Camera) -> Bool {
  half_turn = assumed_last(day) / 2
  var seen = Set<Text>(), before_skip = Set<Text>(), missing = 0
  for press in day.presses {
    missing = if press.files.is_empty() { missing + 1 } else { 0 }
    if missing == half_turn { before_skip.add_all(seen) }
    if press.files.any(file => before_skip.has(file.card)) { return true }
    for file in press.files { seen.add(file.card) }
  }

  false
}

// Whether the listings show each time that the clock was set back, as README.md says they must.
fn shows_setbacks(day: simulated_camera.Camera) -> Bool {
  half_turn = assumed_last(day) / 2
  var found = List<(Int, Press, Frame)>()
  for at, press in day.presses { found.push((at, press, press.frame() else continue)) }
  for i in 1..found.size {
    ((before_at, before, before_frame), (after_at, after, after_frame)) = (found[i - 1], found[i])
    if before.setbacks_before == after.setbacks_before { continue }

    // The clock went back to just after `from`, and has caught up after `to`.
    latest = found[..i].map(one => one.2.captured_at).max() else panic("it has a frame")
    earliest = found[i..].map(one => one.2.captured_at).min() else panic("it has a frame")
    overlap = found[..i].find_where(one => one.2.captured_at >= earliest - 2s) else continue
    from = found[max(overlap - 1, 0)]
    to = found[i..].last_where(one => one.2.captured_at <= latest + 2s) else continue

    if from.1.resets_before != to.1.resets_before or to.0 - from.0 >= half_turn { return false }
    if after_at - before_at > 10 { return false }
    if not before_frame.cards.any(card => after_frame.cards.has(card)) { return false }
  }

  true
}

fn by_counter(frames: [Frame]) -> List<Frame> {
  frames.sorted_by(frame => (frame.counter, frame.captured_at))
}

// Whether the files of two presses share a counter and a time, which by NOTES.md makes them one.
fn has_twins(day: simulated_camera.Camera) -> Bool {
  var files = List<(Int, Int, Int)>()
  for at, press in day.presses {
    for file in press.files { files.push((press.counter, file.second, at)) }
  }

  files.sort()
  numbers(1, files.size - 1).any(i => {
    ((counter, second, press), (next_counter, next_second, next_press)) = (files[i - 1], files[i])
    counter == next_counter and next_second - second <= 2 and press != next_press
  })
}

fn expect_surveyed(day: simulated_camera.Camera, seed: u64) {
  (outcome, as_shot) = (outcome_of(day, seed), day.presses.filter_map(press => press.frame()))
  expect outcome == plain_outcome(outcome.frames, assumed_last(day))
  if has_twins(day) { return }
  expect by_counter(outcome.frames) == by_counter(as_shot)

  // Listings that fit two different days can't have one right order.
  if skips_half_a_turn(day) or not shows_setbacks(day) { return }
  expect outcome.frames == as_shot
  expect_no_harm(day, outcome)
}

test "a day's shooting is put back as it was shot, with its gaps and its held cards" (
  model: Model,
  events: List<Event>,
  seed: u64,
) {
  expect_surveyed(shoot_day(model, events), seed)

  // Most setbacks would cross a reset, which hides them, so try the day without each.
  expect_surveyed(shoot_day(model, events.filter(event => event is not :set_clock_back(_))), seed)
  expect_surveyed(shoot_day(model, events.filter(event => event is not :swap_card_and_reset)), seed)
}
