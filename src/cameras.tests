import server/scenarios
import ./helpers { emptied, new_crew, picture, Picture, pictures, r5, with_server }

with scenarios

test "a camera's sequence runs through a rollover, a mirrored card and a reset" {
  with_server(() => {
    crew = new_crew()
    through_rollover = pictures(9_998, 9_999) + pictures(1, 2, 10)
    _ = crew.list_card("after reset", pictures(1, 3, 100))
    _ = crew.list_card("mirror", through_rollover.map(file => Picture {
      ..file,
      camera: "r5-001 ",
    }))

    _ = crew.list_card("first", through_rollover)
    _ = crew.list_card("other", pictures(50, 52).map(file => Picture { ..file, camera: "Z9/7" }))

    cameras = crew.photographer.get("{crew.path}/cameras")
    expect cameras.int_at("cameras.size") == 2 and cameras.text_at("cameras.0.camera") == "R5-001"
    counts = ["frames", "mirrored_frames", "missing_frames", "rollovers", "resets"]
    expect counts.map(name => cameras.int_at("cameras.0.{name}")) == [7, 4, 0, 1, 1]

    frames = crew.lead.get("{crew.path}/cameras/r5-001/frames")
    expect List.filled_by(7, i => frames.int_at("frames.{i}.counter"))
      == [9_998, 9_999, 1, 2, 1, 2, 3]
    expect frames.text_at("frames.2.step.turn") == "rollover"
    expect frames.text_at("frames.4.step.turn") == "reset"

    expect crew.lead.get("{crew.path}/cameras/Z9%2F7/frames").int_at("frames.size") == 3
    expect crew.lead.get("{crew.path}/cameras/unknown/frames").status() == 404
    expect crew.assistant.get("{crew.path}/cameras").status() == 403
  })
}

test "a camera's frames come in pages, and a page's first frame has its step" {
  with_server(() => {
    crew = new_crew()
    _ = crew.store_card("A1", [1, 4, 7, 200].flat_map(counter => r5(counter, counter)))
    path = "{crew.path}/cameras/R5/frames"
    expect crew.lead.get("{path}?limit=3").int_at("next") == 3

    last = crew.lead.get("{path}?from=3")
    expect last.int_at("frames.size") == 1 and last.int_at("frames.0.counter") == 200
    expect last.json_at("frames.0.step") == `{"turn":"onward","missing_frames":192}`
  })
}

test "the lead can say where a camera rolls over" {
  with_server(() => {
    crew = new_crew()
    _ = crew.list_card("A1", pictures(9_899, 9_900) + pictures(1, 2, 10))
    expect crew.lead.get("{crew.path}/cameras").int_at("cameras.0.missing_frames") == 99

    camera = "{crew.path}/cameras/R5-001"
    expect crew.photographer.put(camera, `{"last_counter":9900}`).status() == 403
    expect crew.lead.put(camera, `{"last_counter":9899}`).status() == 409
    expect crew.lead.put("{camera}x", `{"last_counter":9900}`).status() == 404
    expect crew.lead.put(camera, `{"last_counter":9900}`).status() == 204
    expect crew.lead.get("{crew.path}/cameras").int_at("cameras.0.missing_frames") == 0
  })
}

test "a camera that gets to exactly 999 rolls over there, until the lead says otherwise" {
  with_server(() => {
    crew = new_crew()
    cards = [
      crew.store_card("A1", pictures(980, 999)),
      crew.store_card("A3", pictures(1, 20, 3_600)),
    ]

    counts = ["last_counter", "rollovers", "resets"]
    expect counts.map(name => crew.count(name)) == [999, 1, 0]
    expect crew.gaps().int_at("gaps.size") == 0 and cards.all(card => crew.is_safe(card))

    expect crew.lead.put("{crew.path}/cameras/R5-001", `{"last_counter":9999}`).status() == 204
    expect counts.map(name => crew.count(name)) == [9_999, 0, 1]
    gaps = crew.gaps()
    expect gaps.int_at("gaps.size") == 1 and gaps.text_at("gaps.0.kind") == "reset_after_pause"
    expect gaps.int_at("gaps.0.missing_frames") == 0 and cards.all(card => crew.waits(card))
  })
}

test "the lead's last counter is ignored while a current listing goes past it" {
  with_server(() => {
    crew = new_crew()
    a1 = crew.store_card("A1", pictures(9_881, 9_900))
    a3 = crew.store_card("A3", pictures(1, 20, 300))
    expect crew.lead.put("{crew.path}/cameras/R5-001", `{"last_counter":9900}`).status() == 204
    expect crew.gaps().int_at("gaps.size") == 0

    a2 = crew.store_card("A2", [picture(9_901, 60)])
    gaps = crew.gaps()
    expect gaps.int_at("gaps.size") == 1 and gaps.text_at("gaps.0.kind") == "missing_card"
    facts = ["before.counter", "after.counter", "missing_frames"]
    expect facts.map(name => gaps.int_at("gaps.0.{name}")) == [9_901, 1, 98]
    expect crew.count("last_counter") == 9_999
    expect crew.waits(a2) and crew.waits(a3) and crew.is_safe(a1)

    crew.withdraw(a2)
    expect crew.count("last_counter") == 9_900 and crew.gaps().int_at("gaps.size") == 0
  })
}

test "a camera's name that's padded with NULs is refused, and doesn't make a second camera" {
  with_server(() => {
    crew = new_crew()
    _ = crew.list_card("A1", pictures(1, 2))
    padded = helpers.listing("A3", pictures(501, 502, 600)).replace("R5-001", `R5-001\u0000`)
    expect crew.lead.post("{crew.path}/cards", padded).status() == 400
  })
}

test "a capture time at either end of the calendar can be listed and shown" {
  with_server(() => {
    crew = new_crew()
    body = helpers.listing("A1", pictures(1, 2))
      .replace("2027-02-27T14:00:00.000Z", "0000-01-01T00:00:00Z")
      .replace("2027-02-27T14:00:03.000Z", "9999-12-31T23:59:59.999Z")

    for beyond in [body.replace("00Z", "00+01:00"), body.replace("999Z", "999-01:00")] {
      expect crew.lead.post("{crew.path}/cards", beyond).status() == 400
    }

    expect crew.lead.post("{crew.path}/cards", body).status() == 201
    expect crew.lead.get("{crew.path}/cameras").contains("9999-12-31T23:59:59.999Z")
  })
}

table Piece | text: Str {
  letter    | "r"
  accent    | "é"
  space     | " "
  dot       | "."
  dots      | ".."
  slash     | "/"
  backslash | "\\"
  percent   | "%2e"
  semicolon | ";"
  nul       | "\u{0}"
  newline   | "\n"
  delete    | "\u{7f}"
  next_line | "\u{85}"
}

type Pieces = List<Piece> where 1 <= it.size <= 4

test "every camera that can be listed can be looked up and set up" (names: [Pieces; 8]) {
  with_server(() => {
    crew = new_crew()
    for at, pieces in names {
      camera = pieces.map(piece => piece.text).join("")
      body = helpers.listing("{at}", [Picture { ..picture(1, 0), camera }])
      status = crew.lead.post("{crew.path}/cards", body).status()
      is_plain = pieces.has(:letter)
        and pieces.all(piece => piece is :letter | :accent | :space | :slash | :percent)
      if status == 400 and not is_plain { continue }

      expect status == 201
      path = "{crew.path}/cameras/{state.camera_name(camera).percent_encode()}"
      expect crew.lead.get("{path}/frames").status() == 200
      expect crew.lead.put(path, `{"last_counter":999}`).status() == 204
    }
  })
}

test "two different pictures with one counter are two frames, and neither is mirrored" {
  with_server(() => {
    crew = new_crew()
    _ = crew.store_card("A", [picture(7, 0)])
    _ = crew.store_card("B", [picture(7, 600)])
    expect crew.count("frames") == 2 and crew.count("mirrored_frames") == 0
  })
}

test "empty files with one counter don't hide a missing card" {
  with_server(() => {
    crew = new_crew()
    cards = [
      crew.store_card("A", emptied(pictures(1, 20), only: 20)),
      crew.store_card("B", emptied(pictures(41, 60, 120) + pictures(1, 30, 300), only: 20)),
    ]

    expect ["frames", "mirrored_frames", "resets"].map(name => crew.count(name)) == [70, 0, 1]
    crew.expect_one_missing_card(before: 20, after: 41)
    expect cards.all(card => crew.waits(card))
  })
}

test "empty files on both sides of a reset are two frames, and make no gap" {
  with_server(() => {
    crew = new_crew()
    first = crew.store_card("A", emptied(pictures(1, 20), only: 5))
    second = crew.store_card("B", emptied(pictures(1, 20, 300), only: 5))
    expect crew.count("frames") == 40 and crew.count("resets") == 1
    expect crew.gaps().int_at("gaps.size") == 0
    expect crew.is_safe(first) and crew.is_safe(second)
  })
}

test "a mirror's empty file joins its frame within two seconds" {
  with_server(() => {
    (crew, files) = (new_crew(), emptied(pictures(1, 20), only: 5))
    _ = crew.store_card("A", files)
    _ = crew.store_card("B", files.map(file => Picture { ..file, second: file.second + 2 }))
    expect crew.count("frames") == 20 and crew.count("mirrored_frames") == 20
    expect crew.gaps().int_at("gaps.size") == 0
  })
}

test "a card that's put back in a camera that starts each card at 1 makes a gap to settle" {
  with_server(() => {
    crew = new_crew()
    cards = [
      crew.store_card("A", pictures(1, 50) + pictures(51, 80, 600)),
      crew.store_card("B", pictures(1, 30, 300)),
    ]

    crew.expect_one_missing_card(before: 30, after: 51)
    expect cards.all(card => crew.waits(card))

    crew.review_first_gap("false_alarm")
    expect cards.all(card => crew.is_safe(card))
  })
}

test "a reset is still seen once a later card goes past the old counters" {
  a3_first = each(206, 301)
  with_server(() => {
    crew = new_crew()
    a1 = crew.store_card("A1", pictures(61, 200) + pictures(1, 20, 480))
    a3 = crew.store_card("A3", pictures(a3_first, a3_first + 99, 3_600))
    expect ["resets", "first_frame.counter", "last_frame.counter"].map(name => crew.count(name))
      == [1, 61, a3_first + 99]
    crew.expect_one_missing_card(before: 20, after: a3_first)
    expect crew.waits(a1) and crew.waits(a3)

    a2 = crew.store_card("A2", pictures(21, a3_first - 1, 600))
    expect crew.gaps().int_at("gaps.size") == 0 and [a1, a2, a3].all(card => crew.is_safe(card))
  })
}

test "the frames after a reset aren't put in an earlier gap" {
  with_server(() => {
    crew = new_crew()
    _ = crew.list_card("A1", pictures(9_801, 9_900))
    _ = crew.list_card("A3", pictures(201, 300, 3_600) + pictures(1, 40, 4_000))
    expect ["rollovers", "resets", "last_frame.counter"].map(name => crew.count(name)) == [1, 1, 40]

    gaps = crew.gaps()
    expect gaps.int_at("gaps.size") == 1 and gaps.text_at("gaps.0.kind") == "missing_card"
    facts = ["before.counter", "after.counter", "missing_frames"]
    expect facts.map(name => gaps.int_at("gaps.0.{name}")) == [9_900, 201, 299]
  })
}

test "a clock that's set back is followed though nine frames are missing at the change" {
  with_server(() => {
    crew = new_crew()
    card = crew.store_card("A1", pictures(100, 130, 3_600) + pictures(140, 160, 200))
    gaps = crew.gaps()
    expect gaps.int_at("gaps.size") == 1 and gaps.text_at("gaps.0.kind") == "deletions"
    expect gaps.int_at("gaps.0.missing_frames") == 9
    expect crew.count("resets") == 0 and crew.is_safe(card)
  })
}
