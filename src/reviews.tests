import tasks
import server/scenarios { kill, start }
import ./helpers { from_camera, new_crew, picture, Picture, pictures, r5, with_server }

with scenarios

test "an ordinary rollover is no gap, wherever the camera rolls over" {
  with_server(() => {
    crew = new_crew()
    for last in [999, 9_999, 99_999] {
      for first in [0, 1] {
        for pause in [0, 7_200] {
          camera = "{last} {first} {pause}"
          before = [picture(last - 1, 0), picture(last, 0)]
          after = [picture(first, pause), picture(first + 1, pause)]
          _ = crew.list_card("{camera} b", after.map(file => Picture { ..file, camera }))
          _ = crew.list_card("{camera} a", before.map(file => Picture { ..file, camera }))
        }
      }
    }

    expect crew.lead.get("{crew.path}/cameras").int_at("cameras.size") == 12
    expect crew.gaps().int_at("gaps.size") == 0
  })
}

test "deletions are told apart from a missing card, whose gap closes when it's found" {
  with_server(() => {
    crew = new_crew()
    _ = crew.list_card("A1", pictures(9_900, 9_902) + pictures(9_905, 9_906, 20))
    _ = crew.list_card("A3", pictures(31, 32, 3_600))

    gaps = crew.gaps()
    expect gaps.int_at("gaps.size") == 2
    expect gaps.text_at("gaps.0.kind") == "deletions" and gaps.int_at("gaps.0.missing_frames") == 2

    card = crew.gaps("?kind=missing_card")
    expect card.int_at("gaps.size") == 1 and card.int_at("gaps.0.missing_frames") == 123
    expect card.json_at("gaps.0.missing") == `[{"first":9907,"last":9999},{"first":1,"last":30}]`
    expect card.text_at("gaps.0.before.cards.0") == "A1"
    expect card.text_at("gaps.0.after.cards.0") == "A3"

    _ = crew.list_card("A2", pictures(9_907, 9_999, 100) + pictures(1, 30, 1_000))
    expect crew.gaps().int_at("gaps.size") == 1
  })
}

test "gaps come in pages, with or without a filter" {
  with_server(() => {
    crew = new_crew()
    _ = crew.store_card("A1", [1, 4, 7, 200].flat_map(counter => r5(counter, counter)))
    first = crew.gaps("?limit=2")
    expect first.int_at("gaps.size") == 2 and first.int_at("next") == 2
    expect [0, 1].all(i => first.int_at("gaps.{i}.missing_frames") == 2)

    for query in ["?limit=2&from=2", "?kind=missing_card&limit=1"] {
      last = crew.gaps(query)
      expect last.int_at("gaps.size") == 1 and last.int_at("gaps.0.missing_frames") == 192
      expect last.json_at("next") == "null"
    }

    for limit in [0, 1_001] { expect crew.gaps("?limit={limit}").status() == 400 }
  })
}

test "only the lead reviews a gap, and the review is kept" {
  with_server(() => {
    crew = new_crew()
    _ = crew.list_card("A1", [picture(1, 0), picture(3, 10)])
    path = "{crew.path}/gaps/{crew.gaps().text_at("gaps.0.id")}/review"
    body = `{"verdict":"deleted","note":"a blink"}`
    expect crew.photographer.put(path, body).status() == 403
    expect crew.lead.put("{crew.path}/gaps/unknown/review", body).status() == 404

    expect crew.lead.put(path, `{"verdict":"searching"}`).status() == 200
    expect crew.gaps("?open=true").int_at("gaps.size") == 1
    expect crew.lead.put(path, body).status() == 200

    kill()
    start([])
    expect crew.gaps("?open=true").int_at("gaps.size") == 0
    expect crew.gaps("?open=false").text_at("gaps.0.review.note") == "a blink"
  })
}

test "a review doesn't carry over to what's left of a gap, even if the card arrives meanwhile" {
  with_server(() => {
    crew = new_crew()
    _ = crew.list_card("A1", pictures(1, 2))
    _ = crew.list_card("A4", pictures(501, 502, 3_600))
    path = "{crew.path}/gaps/{crew.gaps().text_at("gaps.0.id")}/review"
    _ = simulate(only: [], () => tasks.map_index(2, i => {
      if i == 0 { return crew.lead.put(path, `{"verdict":"lost"}`) }
      crew.photographer.post("{crew.path}/cards", helpers.listing("A2", pictures(3, 4, 60)))
    }))

    expect crew.gaps("?open=true").int_at("gaps.0.missing_frames") == 496
  })
}

// Saved reviews are found by these ids. If this test fails, every gap that a lead has settled would
// reopen, so mend `survey.gap_id` and leave the ids as they are.
test "a gap's id is the same in every release" {
  with_server(() => {
    crew = new_crew()
    _ = crew.list_card("A1", [picture(9_900, 0), picture(9_903, 10)])
    _ = crew.list_card("A3", [picture(31, 3_600)])
    _ = crew.list_card("A4", [picture(1, 7_200)])

    gaps = crew.gaps()
    expect List.filled_by(3, i => (gaps.text_at("gaps.{i}.kind"), gaps.text_at("gaps.{i}.id"))) == [
      ("deletions", "9602c766b344ae350351652740b47dff"),
      ("missing_card", "bf1e318624562fdf7a01a641e553be36"),
      ("reset_after_pause", "6770a275762c5d8f0fc504e8bd59ef91"),
    ]
  })
}

test "a review stays with its gap when a mirror arrives, or a card is listed again" {
  with_server(() => {
    crew = new_crew()
    first = crew.list_card("A1", pictures(1, 2))
    _ = crew.list_card("A3", pictures(501, 502, 3_600))
    crew.review_first_gap("lost")

    _ = crew.list_card("mirror", pictures(501, 502, 3_600))
    crew.withdraw(first)
    _ = crew.list_card("A1 again", pictures(1, 2))
    expect crew.gaps().text_at("gaps.0.review.verdict") == "lost"
  })
}

test "a review stays with its gap when a mirror that rounds its times arrives" {
  with_server(() => {
    crew = new_crew()
    _ = crew.list_card("RAW", [picture(1, 1), picture(500, 601)])
    id = crew.gaps().text_at("gaps.0.id")
    crew.review_first_gap("lost")

    _ = crew.list_card("JPEG", [picture(1, 0), picture(500, 600)])
    expect crew.gaps("?open=true").int_at("gaps.size") == 0
    expect crew.gaps().text_at("gaps.0.id") == id
  })
}

// How many seconds a card's time for each of three frames is behind.
type Lag = Int where 0 <= it <= 2
type Edit = list([Lag; 3]) | withdraw_oldest | review(is_first: Bool, verdict: Verdict)
type Edits = List<Edit> where it.size <= 8

test "a gap keeps its id and its latest review while the same frames are missing" (edits: Edits) {
  with_server(() => {
    (crew, counters) = (new_crew(), [1, 5, 500])
    var cards: List<Text> = [crew.list_card("first", counters.map(n => picture(n, 10 * n)))]
    var reviewed = Map<Int, (Text, Verdict)>()
    for at, one in edits {
      match one {
        :list(lags) => {
          files = List.filled_by(3, i => picture(counters[i], 10 * counters[i] - lags[i]))
          cards.push(crew.list_card("{at}", files))
        }
        :withdraw_oldest => if cards.size > 1 { crew.withdraw(cards.remove(0)) }
        :review(is_first, verdict) => {
          number = if is_first { 0 } else { 1 }
          id = crew.gaps().text_at("gaps.{number}.id")
          crew.review(id, verdict.name)
          reviewed[number] = (id, verdict)
        }
      }

      gaps = crew.gaps()
      expect gaps.int_at("gaps.size") == 2
      expect gaps.body.count("verdict") == reviewed.size
      for number, (id, verdict) in reviewed {
        expect gaps.text_at("gaps.{number}.id") == id
        expect gaps.text_at("gaps.{number}.review.verdict") == verdict.name
      }
    }
  })
}

test "a review doesn't settle the same gap on another camera, or in another wedding" {
  with_server(() => {
    (crew, other, files) = (new_crew(), new_crew("bo"), [picture(1, 0), picture(500, 600)])
    _ = crew.list_card("A1", files)
    _ = crew.list_card("B1", files.map(file => Picture { ..file, camera: "Z9" }))
    _ = other.list_card("A1", files)
    crew.review_first_gap("lost")

    open = crew.gaps("?open=true")
    expect open.int_at("gaps.size") == 1 and open.text_at("gaps.0.camera") == "Z9"
    expect other.gaps("?open=true").int_at("gaps.size") == 1
  })
}

test "deletions that were settled are reviewed again if they come to suggest a card" {
  with_server(() => {
    crew = new_crew()
    mirror = crew.list_card("mirror", [picture(1, 0), picture(20, 60)])
    _ = crew.list_card("A1", [picture(1, 0)])
    _ = crew.list_card("A2", [picture(20, 60)])
    crew.review_first_gap("deleted")

    crew.withdraw(mirror)
    expect crew.gaps("?open=true").text_at("gaps.0.kind") == "missing_card"
  })
}

test "a gap keeps its id and its review, and names a corrected card by its new label" {
  with_server(() => {
    crew = new_crew()
    a1 = crew.store_card("A1", r5(1, 20))
    a3 = crew.store_card("A-3", r5(41, 60))
    id = crew.gaps().text_at("gaps.0.id")

    expect crew.correct(a3, "A3").status() == 204
    crew.expect_one_missing_card(20, 41)
    expect crew.gaps().text_at("gaps.0.id") == id
    expect crew.gaps().json_at("gaps.0.after.cards") == `["A3"]`
    frames = crew.lead.get("{crew.path}/cameras/R5/frames")
    expect frames.int_at("frames.39.counter") == 60
      and frames.json_at("frames.39.cards") == `["A3"]`
    expect [a1, a3].all(card => crew.waits(card))

    crew.review_first_gap("lost")
    review = crew.gaps().json_at("gaps.0.review")
    expect crew.correct(a3, "A4").status() == 204
    gaps = crew.gaps()
    expect gaps.text_at("gaps.0.id") == id and gaps.json_at("gaps.0.review") == review
    expect gaps.json_at("gaps.0.after.cards") == `["A4"]` and crew.is_safe(a1) and crew.is_safe(a3)
  })
}
