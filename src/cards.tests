import tasks
import server/saved_state
import server/scenarios
import ./helpers { listing, new_crew, picture, pictures, with_server }

with scenarios

test "a photographer lists a card, and the crew can read its listing in pages" {
  with_server(() => {
    crew = new_crew()
    card = crew.list_card("A1", pictures(1, 3))
    expect crew.assistant.get("{crew.path}/cards").int_at("cards.0.files") == 3

    first = crew.assistant.get("{card}/files?limit=2")
    expect first.text_at("files.1.name") == "IMG_0002.JPG" and first.int_at("next") == 2
    second = crew.assistant.get("{card}/files?from=2")
    expect second.int_at("files.0.number") == 2 and second.json_at("next") == "null"
  })
}

test "an assistant can't list a card" {
  with_server(() => {
    crew = new_crew()
    expect crew.assistant.post("{crew.path}/cards", listing("A1", pictures(1, 1))).status() == 403
  })
}

test "two cards can't share a label, even if they're listed at once" {
  with_server(() => {
    crew = new_crew()
    labels = ["a1", " A1"]
    statuses = simulate(only: [], () => tasks.map_index(2, i => {
      crew.photographer.post("{crew.path}/cards", listing(labels[i], pictures(1, 1))).status()
    }))

    expect statuses.sorted() == [201, 409]
  })
}

test "a listing that's empty or malformed is refused" {
  with_server(() => {
    crew = new_crew()
    good = listing("A1", [picture(7, 0)])
    for bad in [
      listing("A1", []),
      good.replace(`"counter":7`, `"counter":-7`),
      good.replace(`"length":`, `"length":-`),
      good.replace(`"sha256":"`, `"sha256":"0`),
      good.replace("2027-02-27", "2027-02-30"),
      good.replace("R5-001", " "),
    ] {
      expect crew.photographer.post("{crew.path}/cards", bad).status() == 400
    }

    expect crew.photographer.post("{crew.path}/cards", good).status() == 201
  })
}

test "a withdrawn listing is never safe and makes no gaps, but its files can still be fetched" {
  with_server(() => {
    (crew, files) = (new_crew(), [picture(1, 0), picture(3, 10)])
    wrong = crew.store_card("A1", files)
    expect crew.is_safe(wrong) and crew.gaps().int_at("gaps.size") == 1
    expect crew.photographer.post("{wrong}/withdraw", "").status() == 403
    expect crew.lead.post("{crew.path}/cards/unknown/withdraw", "").status() == 404
    for _ in 0..2 {
      expect crew.lead.post("{wrong}/withdraw", "").status() == 204
    }

    expect not crew.is_safe(wrong) and crew.gaps().int_at("gaps.size") == 0
    expect crew.lead.get("{wrong}/files/1").body == files[1].contents

    again = crew.list_card("A1", [files[0], picture(2, 5), files[1]])
    expect crew.assistant.get(again).int_at("files_to_upload") == 1
  })
}

test "a wedding has a limit on its cards and on its files" {
  var state = State {}, tx = saved_state.fake_tx("ann", Moment.epoch())
  state.crew.insert(("w", "ann"), :lead)
  viewer = access.writer_for(state, tx, "w", :upload)
  (cards, files_each) = each((1_000, 1), (4, 50_000))
  file = ListedFile { name: "a", length: 0, sha256: "0".repeat(64), shot: none }
  card = Card {
    label: "new",
    listed_by: "ann",
    listed_at: tx.now,
    files: Frozen.of(List.filled(files_each, file)),
  }

  for i in 1..cards {
    state.cards.insert(("w", "{i}"), Private("w", Card { ..card, label: "{i}" }))
  }

  check_room_for(state, viewer, card)

  state.cards.insert(("w", "last"), Private("w", Card { ..card, label: "last" }))
  expect check_room_for(state, viewer, card) fails error.Error { status: 409, .. }
}
