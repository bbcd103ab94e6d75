// These tests follow a search as cards are listed and withdrawn.
import tasks
import unicode
import server/scenarios { kill, start }
import ./helpers {
  Crew, emptied, from_camera, listing, new_crew, picture, Picture, pictures, r5, raw, with_server,
}

with scenarios

fn Crew.expect_only_outdated(self, id: Str) {
  gaps = @gaps()
  expect gaps.int_at("gaps.size") == 1 and gaps.text_at("gaps.0.id") == id
  expect gaps.json_at("gaps.0.outdated") == "true"
}

test "deletions hold a card back only while the lead is searching for them" {
  with_server(() => {
    crew = new_crew()
    card = crew.store_card("A1", [picture(1, 0), picture(3, 10)])
    expect crew.is_safe(card)
    _ = crew.search()
    expect not crew.is_safe(card)
  })
}

test "a search still holds its card after one of its frames has turned up" {
  with_server(() => {
    crew = new_crew()
    card = crew.store_card("A1", [picture(1, 0), picture(50, 60)])
    _ = crew.search()
    _ = crew.list_card("mirror", [picture(1, 0), picture(2, 1), picture(50, 60)])
    expect not crew.is_safe(card)
  })
}

test "a search outlasts its gap, even if the card arrives meanwhile" {
  with_server(() => {
    crew = new_crew()
    card = crew.store_card("A1", [picture(1, 0), picture(9, 60)])
    path = "{crew.path}/gaps/{crew.gaps().text_at("gaps.0.id")}/review"
    replies = simulate(only: [], () => tasks.map_index(2, i => {
      if i == 0 { return crew.lead.put(path, `{"verdict":"searching"}`) }
      crew.photographer.post("{crew.path}/cards", listing("A2", [picture(2, 5)]))
    }))

    if replies[0].status() == 404 { return }
    kill()
    start([])
    gaps = crew.gaps()
    expect gaps.int_at("gaps.0.missing_frames") == 6 and gaps.json_at("gaps.0.outdated") == "false"
    expect gaps.int_at("gaps.1.missing_frames") == 7 and gaps.json_at("gaps.1.outdated") == "true"
    expect not crew.is_safe(card)
  })
}

test "a gap comes back with its review once the card that filled it is withdrawn" {
  verdict = each("searching", "lost")
  with_server(() => {
    crew = new_crew()
    beside = [crew.store_card("A1", r5(1, 20)), crew.store_card("A3", r5(41, 60))]
    id = crew.gaps().text_at("gaps.0.id")
    crew.review(id, verdict)
    a2 = crew.list_card("A2", r5(21, 40))
    expect crew.gaps().int_at("gaps.size") == 0
    expect beside.all(card => crew.is_safe(card)) and not crew.is_safe(a2)

    crew.withdraw(a2)
    gaps = crew.gaps()
    expect gaps.int_at("gaps.size") == 1 and gaps.text_at("gaps.0.id") == id
    expect gaps.text_at("gaps.0.review.verdict") == verdict
    expect gaps.json_at("gaps.0.outdated") == "false"
    expect beside.all(card => if verdict == "lost" { crew.is_safe(card) } else { crew.waits(card) })
  })
}

test "an outdated search is settled just once, and leaves what's still missing unreviewed" {
  with_server(() => {
    crew = new_crew()
    (a1, a3) = (crew.store_card("A1", r5(1, 20)), crew.store_card("A3", r5(41, 60)))
    id = crew.search()
    a2 = crew.store_card("A2", r5(21, 25))
    gaps = crew.gaps()
    expect gaps.int_at("gaps.size") == 2 and gaps.int_at("gaps.0.missing_frames") == 15
    expect gaps.int_at("gaps.1.missing_frames") == 20 and gaps.json_at("gaps.1.outdated") == "true"
    expect [a1, a2, a3].all(card => crew.waits(card))

    crew.review(id, "lost")
    expect crew.lead.put("{crew.path}/gaps/{id}/review", `{"verdict":"lost"}`).status() == 404
    crew.expect_one_missing_card(before: 25, after: 41)
    expect not crew.gaps().contains("verdict")
    expect crew.waits(a2) and crew.waits(a3) and crew.is_safe(a1)
  })
}

test "a search goes on when a few of its frames make the rollover look like a reset" {
  with_server(() => {
    crew = new_crew()
    a1 = crew.store_card("A1", pictures(9_681, 9_700))
    a3 = crew.store_card("A3", pictures(1, 20, 660))
    id = crew.search()
    a2 = crew.store_card("A2", pictures(9_701, 9_710, 600))
    for _ in 0..2 {
      crew.expect_only_outdated(id)
      expect crew.gaps().int_at("gaps.0.missing_frames") == 299
      expect crew.waits(a1) and crew.waits(a3) and crew.is_safe(a2)
      kill()
      start([])
    }

    crew.review(id, "lost")
    expect [a1, a2, a3].all(card => crew.is_safe(card))
  })
}

test "only the lead ends a search of a reset after a pause" {
  (last, from_second) = each((1, 800), (480, 90))
  with_server(() => {
    crew = new_crew()
    a1 = crew.store_card("A1", pictures(1, 20))
    a3 = crew.store_card("A3", pictures(1, 20, 1_560))
    expect crew.gaps().text_at("gaps.0.kind") == "reset_after_pause"
    id = crew.search()
    a2 = crew.store_card("A2", pictures(1, last, from_second))
    crew.expect_only_outdated(id)
    expect crew.waits(a1) and crew.waits(a3) and crew.is_safe(a2)

    crew.review(id, "false_alarm")
    expect [a1, a2, a3].all(card => crew.is_safe(card))
  })
}

test "a search goes on while one of its frames has only empty files, and holds their card" {
  with_server(() => {
    crew = new_crew()
    (a1, a3) = (crew.store_card("A1", r5(1, 20)), crew.store_card("A3", r5(41, 60)))
    id = crew.search()
    held = [a1, a3, crew.store_card("A2", emptied(r5(21, 40)))]
    crew.expect_only_outdated(id)
    expect held.all(card => crew.waits(card))

    m2 = crew.store_card("M2", r5(21, 39))
    crew.expect_only_outdated(id)
    expect held.all(card => crew.waits(card)) and crew.is_safe(m2)

    m3 = crew.store_card("M3", r5(40, 40))
    expect crew.gaps().int_at("gaps.size") == 0
    expect held.all(card => crew.is_safe(card)) and crew.is_safe(m2) and crew.is_safe(m3)
  })
}

test "empty files hold nothing back once the search is settled, or if there never was one" {
  is_searched = each(true, false)
  with_server(() => {
    crew = new_crew()
    (a1, a3) = (crew.store_card("A1", r5(1, 20)), crew.store_card("A3", r5(41, 60)))
    id = if is_searched { some(crew.search()) } else { none }
    a2 = crew.store_card("A2", emptied(r5(21, 40)))
    if id is some(search) { crew.review(search, "lost") }
    expect crew.gaps().int_at("gaps.size") == 0 and [a1, a2, a3].all(card => crew.is_safe(card))
  })
}

test "a search holds just the cards with its own empty frames, even once an end is withdrawn" {
  with_server(() => {
    crew = new_crew()
    a1 = crew.list_card("A1", r5(1, 20))
    _ = crew.list_card("A3", r5(41, 60))
    _ = crew.search()
    failing = crew.list_card("A2", emptied(r5(21, 40)))
    after_reset = pictures(1, 40, 300).map(file => Picture { ..file, camera: "R5" })
    others = [
      crew.store_card("A4", emptied(r5(61, 62))),
      crew.store_card("A5", emptied(after_reset)),
      crew.store_card("B1", emptied(from_camera("Z9", 21, 40))),
    ]

    expect crew.waits(failing) and others.all(card => crew.is_safe(card))
    crew.withdraw(a1)
    expect crew.waits(failing) and others.all(card => crew.is_safe(card))
  })
}

test "a search holds the label that a failing card was withdrawn under, and not its earlier one" {
  with_server(() => {
    crew = new_crew()
    (a1, a3) = (crew.store_card("A1", r5(1, 20)), crew.store_card("A3", r5(41, 60)))
    _ = crew.search()
    failing = crew.store_card("A2", emptied(r5(21, 40)))
    expect crew.correct(failing, "B2").status() == 204
    crew.withdraw(failing)
    b2 = crew.store_card("b2", from_camera("Z9", 1, 5))
    a2 = crew.store_card("A2", from_camera("Z9", 6, 10))
    kill()
    start([])
    expect [a1, a3, b2].all(card => crew.waits(card)) and crew.is_safe(a2)

    m2 = crew.store_card("M2", r5(21, 40))
    expect crew.gaps().int_at("gaps.size") == 0
    expect [a1, a3, b2, a2, m2].all(card => crew.is_safe(card))
  })
}

// Frames 10 to 12 are missing. The files are the same, whichever camera they're listed under.
fn with_hole(camera: Str) -> List<Picture> {
  (r5(1, 9) + r5(13, 20)).map(file => Picture { ..file, camera })
}

test "a search holds a mirrored card that's listed again" {
  (first_camera, files_again) = each(("R6", 17), ("R5", 8))
  with_server(() => {
    crew = new_crew()
    first = crew.store_card("A1", raw(with_hole(first_camera)))
    m1 = crew.store_card("M1", with_hole(first_camera))
    id = crew.search()
    crew.withdraw(first)
    a1 = crew.store_card("A1", raw(with_hole("R5"))[..files_again])
    for _ in 0..2 {
      expect crew.waits(a1) and crew.waits(m1)
      expect crew.gaps().contains(`"cards":["A1","M1"]`) and not crew.gaps().contains("true")
      kill()
      start([])
    }

    crew.review(id, "deleted")
    expect crew.is_safe(a1) and crew.is_safe(m1)
  })
}

test "a search holds a card that's listed again with its label typed differently" {
  label = each("a1", "A1 ")
  with_server(() => {
    crew = new_crew()
    (first, a3) = (crew.store_card("A1", r5(1, 20)), crew.store_card("A3", r5(26, 40)))
    id = crew.search()
    crew.withdraw(first)
    again = crew.store_card(label, r5(1, 19))
    expect crew.waits(again) and crew.waits(a3)

    expect crew.correct(again, "A9").status() == 204 and crew.waits(again)
    b1 = crew.store_card("B1", from_camera("Z9", 1, 5))
    expect crew.is_safe(b1)

    crew.review(id, "deleted")
    expect [again, a3, b1].all(card => crew.is_safe(card))
  })
}

test "a search holds a card that's listed again under another camera's name" {
  with_server(() => {
    (crew, files) = (new_crew(), [picture(1, 0), picture(9, 60)])
    wrong = crew.store_card("A1", files)
    _ = crew.search()
    crew.withdraw(wrong)
    expect not crew.is_safe(crew.list_card("A1", files.map(file => Picture {
      ..file,
      camera: "Z9",
    })))
  })
}

test "a search holds a card that's listed again in another case, and under another camera" {
  with_server(() => {
    crew = new_crew()
    first = crew.store_card("A1", raw(with_hole("R6")))
    id = crew.search()
    crew.withdraw(first)
    again = crew.store_card("a1", raw(with_hole("R5")))
    expect crew.waits(again)

    crew.review(id, "deleted")
    expect crew.is_safe(again)
  })
}

test "an end gains the cards that have it now, and one that's gone stays as it was" {
  end = Frame { counter: 1, captured_at: Moment.epoch() + 500ms, cards: ["a"] }
  mirrored = Frame { counter: 1, captured_at: Moment.epoch(), cards: ["b"] }
  expect shown_end(end, ["a"], Timeline([mirrored], [], 9_999))
    == Frame { ..mirrored, cards: ["a", "b"] }
  expect shown_end(end, ["a"], Timeline([], [], 9_999)) == end
}

test "a search names a card that's listed again just once, in its present spelling" {
  with_server(() => {
    crew = new_crew()
    first = crew.list_card("A1", raw(with_hole("R5")))
    _ = crew.search()
    crew.withdraw(first)
    _ = crew.list_card("a1", raw(with_hole("R5")))
    expect crew.gaps().json_at("gaps.0.before.cards") == `["a1"]`
  })
}

test "a card that's listed again under a wholly new label is a new card to a search" {
  with_server(() => {
    crew = new_crew()
    first = crew.list_card("A1", raw(with_hole("R5")))
    _ = crew.search()
    crew.withdraw(first)
    expect crew.is_safe(crew.store_card("B7", raw(with_hole("R5"))[..8]))
  })
}

// How another card's times compare with those of the first.
type Times = same | rounded | other_zone

type Change =
  | list(has_frame: [Bool; 6], times: Times)
  | withdraw_newest
  | list_first_again
  | set_last_counter

type Changes = List<Change> where it.size <= 8
data Later { path: Text, counters: List<Int>, times: Times }

fn frame_at(counter: Int, times: Times) -> Picture {
  shift = match times {
    :same => 0
    :rounded => -1
    :other_zone => -3_600
  }

  Picture { ..picture(counter, 10 * counter + 1 + shift), contents: "frame {counter}" }
}

test "a search holds its card until every frame is found or the lead ends it" (changes: Changes) {
  with_server(() => {
    (crew, ends) = (new_crew(), [frame_at(1, :same), frame_at(6, :same)])
    var card = crew.store_card("A1", ends), later = List<Later>()
    id = crew.search()

    for at, change in changes {
      match change {
        :list(has_frame, times) => {
          counters = [1, 2, 3, 4, 5, 6].filter(counter => has_frame[counter - 1])
          if counters.is_empty() { continue }
          path = crew.list_card("{at}", counters.map(counter => frame_at(counter, times)))
          later.push(Later { path, counters, times })
        }
        :withdraw_newest => if later.pop() is some(newest) { crew.withdraw(newest.path) }
        :list_first_again => {
          crew.withdraw(card)
          card = crew.list_card("A1", ends)
        }
        :set_last_counter => {
          expect crew.lead.put("{crew.path}/cameras/R5-001", `{"last_counter":999}`).status() == 204
        }
      }

      // A card from another time zone may leave the lead to end the search.
      is_found = [2, 3, 4, 5].all(counter => later.any(one => one.counters.has(counter)))
      if is_found and later.any(one => one.times is :other_zone) { continue }
      expect crew.is_safe(card) == is_found
      expect crew.gaps("?open=true").contains(id) == not is_found
    }

    // Whatever has become of its gap, the lead can end it.
    if crew.gaps().contains(id) { crew.review(id, "lost") }
    expect not crew.gaps("?open=true").contains(id)
    if not later.any(one => one.times is :other_zone) { expect crew.is_safe(card) }
  })
}

// The counters on either side of a pause of 26 minutes.
table Ends          | before: Int | after: Int {
  rise              | 20          | 24
  short_rollover    | 9_997       | 2
  long_rollover     | 9_700       | 1
  reset             | 20          | 11
  pause             | 20          | 1
  pause_with_frames | 20          | 3
}

// A card from the pause, which goes on from the frame before it, or starts again. Its first `empty`
// files have length 0.
type Few = Int where 0 <= it <= 11
data Find { starts_again: Bool, skips_one: Bool, more_frames: Few, when: Few, empty: Few }
type Finds = List<Find> where it.size <= 5

fn Find.files(self, ends: Ends) -> List<Picture> {
  first = (if @starts_again { 0 } else { ends.before }) + if @skips_one { 1 } else { 0 }
  List.filled_by(@more_frames + 1, i => {
    file = picture((first + i) % 9_999 + 1, 120 * (@when + 1) + 3 * i)
    if i < @empty { Picture { ..file, contents: "" } } else { file }
  })
}

fn Crew.named_counters(self) -> List<Int> {
  gaps = @gaps()
  var named = List<Int>()
  for span in 0..gaps.int_at("gaps.0.missing.size") {
    path = "gaps.0.missing.{span}"
    for counter in gaps.int_at("{path}.first")..=gaps.int_at("{path}.last") { named.push(counter) }
  }

  named
}

test "a search never ends by itself while a frame that it names is missing or empty" (
  finds: Finds,
) {
  with_server(() => {
    for ends in Ends.all {
      crew = new_crew(ends.name)
      beside = [
        crew.list_card("A1", [picture(ends.before, 0)]),
        crew.list_card("A3", [picture(ends.after, 1_560)]),
      ]

      is_pause = crew.gaps().text_at("gaps.0.kind") == "reset_after_pause"
      named = crew.named_counters()
      id = crew.search()
      var listed = List<(Text, Picture)>()
      for at, find in finds {
        files = find.files(ends)
        path = crew.list_card("{at}", files)
        for file in files { listed.push((path, file)) }

        real = listed.map(one => copy one.1).filter(file => file.contents != "")
        failing = listed.filter(((_, file)) => {
          (is_pause or named.has(file.counter))
            and not real.any(other => other.counter == file.counter and other.second == file.second)
        })

        is_missing = named.any(counter => not real.any(file => file.counter == counter))
        if is_pause or is_missing or not failing.is_empty() {
          expect crew.gaps("?open=true").contains(id) and beside.all(card => crew.waits(card))
          expect Set.of(failing.map(one => copy one.0)).all(card => crew.waits(card))
        }
      }
    }
  })
}

// The search begins with the first two. The last is from another camera.
type RealCard = raw | mirror | late_mirror | other_zone | failing | unrelated

// How a card is read. Without its last files, it has no frame that the search is about.
type Reading = whole | without_last_files | under_wrong_camera

fn RealCard.files(self, reading: Reading) -> List<Picture> {
  ends = r5(8, 9) + r5(13, 13)
  files = match self {
    :raw => raw(ends)
    :mirror | :late_mirror => ends
    :other_zone => ends.map(file => Picture { ..file, second: file.second + 3_600 })
    :failing => r5(8, 8) + emptied(r5(10, 10))
    :unrelated => from_camera("Z9", 8, 13)
  }

  match reading {
    :whole => files
    :without_last_files => copy files[..1]
    :under_wrong_camera => files.map(file => Picture { ..file, camera: @name })
  }
}

type Spelling = lower | upper | padded

fn Spelling.of(self, label: Str) -> Text {
  match self {
    :lower => label
    :upper => unicode.upper(label)
    :padded => " {label} "
  }
}

// Listing a card withdraws its last listing first.
type Step =
  | list(RealCard, Reading, Spelling)
  | withdraw(RealCard)
  | correct(RealCard)
  | respell(RealCard, Spelling)
  | search_again

type Steps = List<Step> where it.size <= 14

test "a search holds each card that it has ever held, and no other" (steps: Steps) {
  with_server(() => {
    crew = new_crew()
    var labels = Map.of(RealCard.all, card => (card, "é {card.name}"))
    var paths = Map<RealCard, Text>(), held = Set.of([RealCard.raw, :mirror])
    for card in held {
      paths[card] = crew.list_card(labels[card], card.files(:whole))
    }

    id = crew.search()

    for at, step in steps {
      match step {
        :list(card, reading, spelling) => {
          if paths.get(card) is some(path) { crew.withdraw(path) }
          paths[card] = crew.list_card(spelling.of(labels[card]), card.files(reading))
          if reading is :whole and card is not :unrelated { held.add(card) }
        }
        :withdraw(card) => crew.withdraw(paths.swap_remove(card) else continue)
        :correct(card) => if paths.get(card) is some(path) {
          labels[card] = "label {at}"
          expect crew.correct(path, labels[card]).status() == 204
        }
        :respell(card, spelling) => if paths.get(card) is some(path) {
          expect crew.correct(path, spelling.of(labels[card])).status() == 204
        }
        :search_again => crew.review(id, "searching")
      }

      // With no original to go by, a card from another time zone makes gaps of its own.
      for card, path in paths {
        if held.has(card) {
          expect crew.waits(path)
        } else if not paths.has(:other_zone) {
          expect not crew.waits(path)
        }
      }
    }
  })
}

test "a search isn't taken from a withdrawn card by a mirror that borrows its label" {
  with_server(() => {
    crew = new_crew()
    first = crew.list_card("A1", raw(with_hole("R5")))
    _ = crew.search()
    crew.withdraw(first)
    expect crew.correct(crew.list_card("A1", with_hole("R5")), "M1").status() == 204
    expect crew.waits(crew.list_card("A1", raw(with_hole("R5"))[..8]))
  })
}

test "a search doesn't hold the label of a card that was withdrawn before it began" {
  with_server(() => {
    crew = new_crew()
    crew.withdraw(crew.list_card("A1", raw(with_hole("R5"))))
    again = crew.list_card("A1", raw(with_hole("R5")))
    _ = crew.search()
    expect crew.correct(again, "A2").status() == 204 and crew.waits(again)
    expect crew.is_safe(crew.store_card("A1", from_camera("Z9", 1, 5)))
  })
}

test "a search that races a withdrawal holds the card when it's listed again" {
  with_server(() => {
    crew = new_crew()
    first = crew.list_card("A1", raw(with_hole("R5")))
    _ = crew.list_card("M1", with_hole("R5"))
    id = crew.search()
    _ = simulate(only: [], () => tasks.map_index(2, i => {
      if i == 0 { crew.review(id, "searching") } else { crew.withdraw(first) }
    }))

    expect crew.waits(crew.list_card("A1", raw(with_hole("R5"))[..8]))
  })
}
