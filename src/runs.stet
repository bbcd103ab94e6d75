// Where a camera's counter seems to go back, tells a reset from frames that are only late by its
// clock. A run is the frames between two resets, and within one the counter gives the order.
//
// The frames arrive in the order of their times, and go through three passes:
// 1. `split_at_falls` begins a new run wherever the counter goes back, as if each fall were a
//    reset.
// 2. `join_runs` gives a run's frames to the one before it, as far as they may be late by the
//    clock.
// 3. `first_hidden_reset` judges each fall that was joined, now that its run is whole. If one can't
//    be put down to the clock, it's marked as a reset, and the passes begin again.
//
// This file keeps the books. What the last two passes ask of a fall is in late_clock.stet.
part late_clock

import ./counters { LastCounter }
import ./sequence { Frame, time_tolerance }

// `index` is the frame's place in the order of the times. `position` is like its counter, but keeps
// rising through a rollover. `in_use_until` is the time of the last frame on any of its cards.
data Placed {
  index: Size,
  run: Int,
  position: Int,
  in_use_until: Moment,
  is_known_reset: Bool,
  frame: read Frame,
}

// These bound the work on any listing. The passes begin again for each reset that joining hid in
// one run. Joining takes about one round for each time that the clock was set back past the first
// frame.
const max_attempts = 8
const max_joining_rounds = 8

// Returns each frame's place in the order that they were shot, from 0. `frames` has to be in the
// order of their times.
pub fn places(frames: [Frame], last: LastCounter) -> List<Int> {
  var found = List.filled(frames.size, 0), resets = Set<Size>()
  for _ in 0..max_attempts {
    var placed = split_at_falls(frames, last, resets)
    join_runs(edit placed)

    known_count = resets.size
    for run in placed.chunks_by(one => one.run) {
      var by_position = copy run
      by_position.sort_by_int(one => one.position)
      hidden = first_hidden_reset(run, by_position)
      if hidden is some(index) { resets.add(index) }

      // A run that hides a reset is left in the order of its times, in case no attempt is left.
      ordered = if hidden is none { by_position[..] } else { run }
      for rank, one in ordered { found[one.index] = run[0].index + rank }
    }

    if resets.size == known_count { break }
  }

  found
}

// Takes each step of the counter to be the shorter way round, and each step back to be a reset.
fn split_at_falls(frames: [Frame], last: LastCounter, resets: Set<Size>) -> List<Placed> {
  from frames

  full_turn = if frames.any(frame => frame.counter == 0) { last + 1 } else { Int(last) }
  var last_used = Map<Text, Moment>()
  for frame in frames {
    for card in frame.cards { last_used[card] = frame.captured_at }
  }

  var placed = List<Placed>(), run = 0, position = 0
  for at, frame in frames {
    is_known_reset = resets.has(at)
    if at > 0 {
      ahead = (frame.counter - frames[at - 1].counter).floor_mod(full_turn)
      step = if ahead <= full_turn / 2 { ahead } else { ahead - full_turn }
      position += step
      if step <= 0 or is_known_reset { run += 1 }
    }

    in_use_until = frame.cards.map(card => last_used[card]).max() else panic("a frame is on a card")
    placed.push(Placed { index: at, run, position, in_use_until, is_known_reset, frame })
  }

  placed
}

// A run that has grown may now reach the one before it.
fn join_runs(edit placed: List<Placed>) {
  for _ in 0..max_joining_rounds {
    numbers = joined_runs(placed)
    if numbers == placed.map(one => one.run) { break }
    for at, number in numbers { placed[at].run = number }
  }
}

// Returns each frame's run, after joining as much of each run as fits to the one before it.
fn joined_runs(placed: [Placed]) -> List<Int> {
  var numbers = List<Int>(), run = Run(0, placed.first() else return [])
  for chunk in placed.chunks_by(one => one.run) {
    var rest = chunk
    while not rest.is_empty() {
      var size = run.count_fitting(rest)
      if size == 0 {
        run = Run(run.number + 1, rest[0])
        size = rest.size
      }

      run.add(rest[..size])
      numbers.grow_by(size, run.number)
      rest = rest[size..]
    }
  }

  numbers
}

// A run as it grows. `lowest` and `highest` are positions, and `latest` is its last frame's time.
type Run {
  number: Int,
  positions: Set<Int> = Set(),
  lowest: Int,
  highest: Int,
  latest: Moment,
  in_use_until: Moment,
}

// The run is empty until `first` is added.
fn Run.new(number: Int, first: Placed) -> Run {
  Placed { position, in_use_until, frame, .. } = first
  Run { number, lowest: position, highest: position, latest: frame.captured_at, in_use_until }
}

fn Run.add(edit self, frames: [Placed]) {
  for one in frames {
    @positions.add(one.position)
    @lowest = min(@lowest, one.position)
    @highest = max(@highest, one.position)
    @latest = one.frame.captured_at
    @in_use_until = max(@in_use_until, one.in_use_until)
  }
}

// A frame that its counter puts before one with an earlier time.
data Fall {
  // The frame itself, and any others that its counter puts between it and `above`.
  late: [Placed],

  // By position, the nearest frame above it that has an earlier time, and the next one below it.
  above: Placed,
  below: Placed?,

  // The frame before it in time.
  previous: Placed,

  // The time of the last frame on any card that the run has used, up to and including this frame.
  in_use_until: Moment,
}

// Returns the index of the run's first fall that can't be put down to the clock. `by_position` has
// the same frames as `run`.
fn first_hidden_reset(run: [Placed], by_position: [Placed]) -> Size? {
  var in_use_until = run.map(one => one.in_use_until)
  for at in 1..run.size {
    in_use_until[at] = max(in_use_until[at], in_use_until[at - 1])
  }

  var first: Size? = none
  for rank, next in next_earlier(by_position) {
    above = next else continue
    index = by_position[rank].index
    at = index - run[0].index
    fall = Fall {
      late: by_position[rank..above],
      above: by_position[above],
      below: by_position.get(rank - 1),
      previous: run[at - 1],
      in_use_until: in_use_until[at],
    }

    if not fall.is_late_clock() { first = min(first else index, index) }
  }

  first
}

// Returns, for each frame, where the list next has one that's earlier by the clock.
fn next_earlier(frames: [Placed]) -> List<Size?> {
  var found = List<Size?>.filled(frames.size, none), waiting = List<Size>()
  for at, one in frames {
    while waiting.last() is some(later) and frames[later].index > one.index {
      found[later] = at
      _ = waiting.pop()
    }

    waiting.push(at)
  }

  found
}
