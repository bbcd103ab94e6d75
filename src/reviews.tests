import tasks
import server/scenarios { kill, start }
import ./helpers { new_crew, picture, Picture, pictures, with_server }

with scenarios

test "an ordinary rollover is no gap, wherever the camera rolls over" {
  with_server(() => {
    crew = new_crew()
    for last in [999, 9_999, 99_999] {
      for first in [0, 1] {
        for pause in [0, 7_200] {
          camera = "{last} {first} {pause}"
          before = [picture(last - 1, 0), picture(last, 0)]
          after = [picture(first, pause), picture(first + 1, pause)]
          _ = crew.list_card("{camera} b", after.map(file => Picture { ..file, camera }))
          _ = crew.list_card("{camera} a", before.map(file => Picture { ..file, camera }))
        }
      }
    }

    expect crew.lead.get("{crew.path}/cameras").int_at("cameras.size") == 12
    expect crew.gaps().int_at("gaps.size") == 0
  })
}

test "deletions are told apart from a missing card, whose gap closes when it's found" {
  with_server(() => {
    crew = new_crew()
    _ = crew.list_card("A1", pictures(9_900, 9_902) + pictures(9_905, 9_906, 20))
    _ = crew.list_card("A3", pictures(31, 32, 3_600))

    gaps = crew.gaps()
    expect gaps.int_at("gaps.size") == 2
    expect gaps.text_at("gaps.0.kind") == "deletions" and gaps.int_at("gaps.0.missing_frames") == 2

    card = crew.gaps("?kind=missing_card")
    expect card.int_at("gaps.size") == 1 and card.int_at("gaps.0.missing_frames") == 123
    expect card.json_at("gaps.0.missing") == `[{"first":9907,"last":9999},{"first":1,"last":30}]`
    expect card.text_at("gaps.0.before.cards.0") == "A1"
    expect card.text_at("gaps.0.after.cards.0") == "A3"

    _ = crew.list_card("A2", pictures(9_907, 9_999, 100) + pictures(1, 30, 1_000))
    expect crew.gaps().int_at("gaps.size") == 1
  })
}

test "only the lead reviews a gap, and the review is kept" {
  with_server(() => {
    crew = new_crew()
    _ = crew.list_card("A1", [picture(1, 0), picture(3, 10)])
    path = "{crew.path}/gaps/{crew.gaps().text_at("gaps.0.id")}/review"
    body = `{"verdict":"deleted","note":"a blink"}`
    expect crew.photographer.put(path, body).status() == 403
    expect crew.lead.put("{crew.path}/gaps/unknown/review", body).status() == 404

    expect crew.lead.put(path, `{"verdict":"searching"}`).status() == 200
    expect crew.gaps("?open=true").int_at("gaps.size") == 1
    expect crew.lead.put(path, body).status() == 200

    kill()
    start([])
    expect crew.gaps("?open=true").int_at("gaps.size") == 0
    expect crew.gaps("?open=false").text_at("gaps.0.review.note") == "a blink"
  })
}

test "a review doesn't carry over to what's left of a gap, even if the card arrives meanwhile" {
  with_server(() => {
    crew = new_crew()
    _ = crew.list_card("A1", pictures(1, 2))
    _ = crew.list_card("A4", pictures(501, 502, 3_600))
    path = "{crew.path}/gaps/{crew.gaps().text_at("gaps.0.id")}/review"
    _ = simulate(only: [], () => tasks.map_index(2, i => {
      if i == 0 { return crew.lead.put(path, `{"verdict":"lost"}`) }
      crew.photographer.post("{crew.path}/cards", helpers.listing("A2", pictures(3, 4, 60)))
    }))

    expect crew.gaps("?open=true").int_at("gaps.0.missing_frames") == 496
  })
}
