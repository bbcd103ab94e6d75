// Where a camera's counter seems to go back, tells a reset from frames that are only late by its
// clock. A run is the frames between two resets.
import ./counters { LastCounter }
import ./sequence { Frame, time_tolerance }

// `position` is like the frame's counter, but keeps rising through a rollover. `in_use_until` is
// the time of the last frame on any of its cards.
data Placed {
  run: Int,
  position: Int,
  in_use_until: Moment,
  is_known_reset: Bool,
  frame: read Frame,
}

// This bounds the work on any listing. Joining takes about one pass for each time that the clock
// was set back past the first frame, and is tried again for each reset that it hid in one run.
const max_passes = 8

// Returns each frame's run and position, which sort them into the order that they were shot.
// `frames` has to be in the order of their times.
pub fn places(frames: [Frame], last: LastCounter) -> List<(Int, Int)> {
  var found = List<(Int, Int)>(), resets = Set<Int>()
  for _ in 0..max_passes {
    var placed = split_at_falls(frames, last, resets)
    join_runs(edit placed)

    found.clear()
    known_count = resets.size
    for run in placed.chunks_by(one => one.run) {
      if hidden_reset(run) is some(at) {
        // The run is left in the order of its times, in case this is the last pass.
        resets.add(found.size + at)
        for one in run { found.push((one.run, found.size)) }
      } else {
        for one in run { found.push((one.run, one.position)) }
      }
    }

    if resets.size == known_count { break }
  }

  found
}

// Takes each step of the counter to be the shorter way round, and each step back to be a reset.
fn split_at_falls(frames: [Frame], last: LastCounter, resets: Set<Int>) -> List<Placed> {
  from frames

  full_turn = if frames.any(frame => frame.counter == 0) { last + 1 } else { Int(last) }
  var last_used = Map<Text, Moment>()
  for frame in frames {
    for card in frame.cards { last_used[card] = frame.captured_at }
  }

  var placed = List<Placed>(), run = 0, position = 0
  for at, frame in frames {
    is_known_reset = resets.has(at)
    if at > 0 {
      ahead = (frame.counter - frames[at - 1].counter).floor_mod(full_turn)
      step = if ahead <= full_turn / 2 { ahead } else { ahead - full_turn }
      position += step
      if step <= 0 or is_known_reset { run += 1 }
    }

    in_use_until = frame.cards.map(card => last_used[card]).max() else panic("a frame is on a card")
    placed.push(Placed { run, position, in_use_until, is_known_reset, frame })
  }

  placed
}

// A run that has grown may now reach the one before it.
fn join_runs(edit placed: List<Placed>) {
  for _ in 0..max_passes {
    numbers = joined_runs(placed)
    if numbers == placed.map(one => one.run) { break }
    for at, number in numbers { placed[at].run = number }
  }
}

// Returns each frame's run, after joining as much of each run as fits to the one before it.
fn joined_runs(placed: [Placed]) -> List<Int> {
  var numbers = List<Int>(), run = Run(0, placed.first() else return [])
  for chunk in placed.chunks_by(one => one.run) {
    var rest = chunk
    while not rest.is_empty() {
      var size = run.count_fitting(rest)
      if size == 0 {
        run = Run(run.number + 1, rest[0])
        size = rest.size
      }

      run.add(rest[..size])
      numbers.grow_by(size, run.number)
      rest = rest[size..]
    }
  }

  numbers
}

type Run {
  number: Int,
  positions: Set<Int> = Set(),
  lowest: Int,
  highest: Int,
  latest: Moment,
  in_use_until: Moment,
}

// The run is empty until `first` is added.
fn Run.new(number: Int, first: Placed) -> Run {
  Placed { position, in_use_until, frame, .. } = first
  Run { number, lowest: position, highest: position, latest: frame.captured_at, in_use_until }
}

fn Run.add(edit self, frames: [Placed]) {
  for one in frames {
    @positions.add(one.position)
    @lowest = min(@lowest, one.position)
    @highest = max(@highest, one.position)
    @latest = one.frame.captured_at
    @in_use_until = max(@in_use_until, one.in_use_until)
  }
}

// How many frames may be missing where the clock was set back. More could be a card.
const max_missing_at_setback = 9

// Whether `to` is above `from`, with few enough frames missing between them.
fn is_near(from: Int, to: Int) -> Bool { 0 <= to - from - 1 <= max_missing_at_setback }

// Returns how many of the next frames may belong to this run.
fn Run.count_fitting(self, next: [Placed]) -> Size {
  (position, time) = (next[0].position, next[0].frame.captured_at)
  if next[0].is_known_reset or @positions.has(position) { return 0 }
  if position > @highest { return 1 }

  // There was no time for a reset. This frame's time may not have been rounded down with the rest.
  if time - @latest <= time_tolerance { return 1 }

  // Once the run's cards are done with, the camera may have started counting again.
  if @in_use_until < time { return 0 }

  // Frames that are late by the clock reach up to the run, and repeat none of its counters. How
  // near they come can only be judged once the run is whole, by `hidden_reset`.
  var has_reached = false
  for at, one in next {
    if has_reached and not one.frame.shares_card(next[at - 1].frame) { return at }
    if @positions.has(one.position) { return 0 }
    if @lowest - one.position - 1 <= max_missing_at_setback { has_reached = true }
  }

  if has_reached { next.size } else { 0 }
}

// Returns the first fall in the run that can't be put down to the clock. When in doubt it's a
// reset, since a false reset only makes a false gap, but a false fit could hide a real one.
fn hidden_reset(run: [Placed]) -> Int? {
  var order = List.filled_by(run.size, at => at), in_use_until = run.map(one => one.in_use_until)
  order.sort_by_int(at => run[at].position)
  for at in 1..run.size {
    in_use_until[at] = max(in_use_until[at], in_use_until[at - 1])
  }

  // Going down by position, `ceilings` ends with the nearest frame that's earlier than this one.
  var ceilings = List<Int>(), first: Int? = none
  for rank, at in reverse order {
    while ceilings.last() is some(top) and order[top] > at { _ = ceilings.pop() }
    if ceilings.last() is some(top) {
      // A card that only goes in after the fall can't make its frames reach.
      reaches = order[rank..top].last_items(max_missing_at_setback + 1).any(late => {
        is_near(run[late].position, run[order[top]].position)
          and run[late].frame.captured_at <= in_use_until[at]
      })

      is_sudden = run[at].frame.captured_at - run[at - 1].frame.captured_at <= time_tolerance
      if not (reaches or is_sudden or (rank > 0 and goes_on(run, order[rank - 1], at))) {
        first = min(first else at, at)
      }
    }

    ceilings.push(rank)
  }

  first
}

// Whether a frame only goes on from the one below it. Either it's the very next, or its card picks
// up where it left off, which after a reset would be a coincidence.
fn goes_on(run: [Placed], below: Int, at: Int) -> Bool {
  (from, to) = (run[below].frame, run[at].frame)
  below == at - 1 or (below < at and from.shares_card(to) and is_near(from.counter, to.counter))
}
