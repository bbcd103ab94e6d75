import tasks
import server/saved_state
import server/scenarios
import ./helpers { from_camera, listing, new_crew, picture, pictures, r5, sign_up, with_server }

with scenarios

test "a photographer lists a card, and the crew can read its listing in pages" {
  with_server(() => {
    crew = new_crew()
    card = crew.list_card("A1", pictures(1, 3))
    expect crew.assistant.get("{crew.path}/cards").int_at("cards.0.files") == 3

    first = crew.assistant.get("{card}/files?limit=2")
    expect first.text_at("files.1.name") == "IMG_0002.JPG" and first.int_at("next") == 2
    second = crew.assistant.get("{card}/files?from=2")
    expect second.int_at("files.0.number") == 2 and second.json_at("next") == "null"
  })
}

test "an assistant can't list a card" {
  with_server(() => {
    crew = new_crew()
    expect crew.assistant.post("{crew.path}/cards", listing("A1", pictures(1, 1))).status() == 403
  })
}

test "two cards can't share a label, even if they're listed at once" {
  with_server(() => {
    crew = new_crew()
    labels = ["a1", " A1"]
    statuses = simulate(only: [], () => tasks.map_index(2, i => {
      crew.photographer.post("{crew.path}/cards", listing(labels[i], pictures(1, 1))).status()
    }))

    expect statuses.sorted() == [201, 409]
  })
}

test "a listing that's empty or malformed is refused" {
  with_server(() => {
    crew = new_crew()
    good = listing("A1", [picture(7, 0)])
    for bad in [
      listing("A1", []),
      good.replace(`"counter":7`, `"counter":-7`),
      good.replace(`"length":`, `"length":-`),
      good.replace(`"sha256":"`, `"sha256":"0`),
      good.replace("2027-02-27", "2027-02-30"),
      good.replace("R5-001", " "),
    ] {
      expect crew.photographer.post("{crew.path}/cards", bad).status() == 400
    }

    expect crew.photographer.post("{crew.path}/cards", good).status() == 201
  })
}

test "a withdrawn listing is never safe and makes no gaps, but its files can still be fetched" {
  with_server(() => {
    (crew, files) = (new_crew(), [picture(1, 0), picture(3, 10)])
    wrong = crew.store_card("A1", files)
    expect crew.is_safe(wrong) and crew.gaps().int_at("gaps.size") == 1
    expect crew.photographer.post("{wrong}/withdraw", "").status() == 403
    expect crew.lead.post("{crew.path}/cards/unknown/withdraw", "").status() == 404
    for _ in 0..2 { crew.withdraw(wrong) }

    expect not crew.is_safe(wrong) and crew.gaps().int_at("gaps.size") == 0
    expect crew.lead.get("{wrong}/files/1").body == files[1].contents

    again = crew.list_card("A1", [files[0], picture(2, 5), files[1]])
    expect crew.assistant.get(again).int_at("files_to_upload") == 1
  })
}

test "a wedding has a limit on its cards and on its files" {
  var state = State {}, tx = saved_state.fake_tx("ann", Moment.epoch())
  state.crew.insert(("w", "ann"), :lead)
  viewer = access.writer_for(state, tx, "w", :upload)
  (cards, files_each) = each((1_000, 1), (4, 50_000))
  file = ListedFile { name: "a", length: 0, sha256: "0".repeat(64), shot: none }
  card = Card {
    label: "new",
    listed_by: "ann",
    listed_at: tx.now,
    files: Frozen.of(List.filled(files_each, file)),
  }

  for i in 1..cards {
    state.cards.insert(("w", "{i}"), Private("w", Card { ..card, label: "{i}" }))
  }

  check_room_for(state, viewer, card)

  state.cards.insert(("w", "last"), Private("w", Card { ..card, label: "last" }))
  expect check_room_for(state, viewer, card) fails error.Error { status: 409, .. }
}

test "a label can be corrected to any that no other current card has" {
  with_server(() => {
    crew = new_crew()
    a1 = crew.store_card("A1", r5(1, 20))
    a2 = crew.store_card("A2", r5(21, 40))
    taken = crew.correct(a2, " a1 ")
    expect taken.status() == 409 and taken.contains("label_taken") and crew.label(a2) == "A2"
    expect crew.correct(a2, "a2").status() == 204 and crew.label(a2) == "a2"

    crew.withdraw(a1)
    for label in ["A1", "a2", "A9"] {
      refused = crew.correct(a1, label)
      expect refused.status() == 409 and refused.contains("card_is_withdrawn")
    }

    expect crew.correct(a2, "A1").status() == 204 and crew.label(a1) == "A1"
    files = r5(41, 60)
    expect crew.photographer.post("{crew.path}/cards", listing("A2", files)).status() == 201
    again = crew.photographer.post("{crew.path}/cards", listing("a1", files))
    expect again.status() == 409 and again.contains("label_taken")
  })
}

test "a corrected card keeps its files and its uploads" {
  with_server(() => {
    (crew, files) = (new_crew(), r5(1, 20))
    card = crew.list_card("A-1", files)
    for number in 0..19 {
      expect crew.upload(card, number, files[number].contents).status() == 204
    }

    listed = crew.assistant.get("{card}/files").body

    expect crew.correct(card, "A1").status() == 204
    report = crew.assistant.get(card)
    expect report.int_at("files") == 20 and report.int_at("files_to_upload") == 1
    expect crew.assistant.get("{card}/files").body == listed and not crew.is_safe(card)
    expect crew.lead.get("{card}/files/0").body == files[0].contents
    expect crew.upload(card, 19, files[19].contents).status() == 204 and crew.is_safe(card)
  })
}

test "a correction needs the lead, one of the wedding's cards and a good label" {
  with_server(() => {
    (crew, stranger) = (new_crew(), sign_up("bo"))
    card = crew.list_card("A1", r5(1, 20))
    for (client, status) in [(crew.photographer, 403), (crew.assistant, 403), (stranger, 404)] {
      expect client.put("{card}/label", `{"label":"A2"}`).status() == status
    }

    other = new_crew("cy")
    others_card = other.list_card("B1", pictures(1, 1))
    for path in ["{crew.path}/cards/unknown", others_card.replace(other.path, crew.path)] {
      expect crew.correct(path, "A2").status() == 404
    }

    for bad in ["", " ", "x".repeat(201)] { expect crew.correct(card, bad).status() == 400 }
    expect crew.lead.put("{card}/label", `{}`).status() == 400
    expect crew.label(card) == "A1" and other.label(others_card) == "B1"

    // Another wedding's labels are its own.
    for good in ["B1", "x".repeat(200)] {
      expect crew.correct(card, good).status() == 204 and crew.label(card) == good
    }
  })
}

test "two corrections and a listing can't all get one label, even at once" {
  with_server(() => {
    crew = new_crew()
    cards = ["A1", "A2"].map(label => crew.list_card(label, pictures(1, 1)))
    replies = simulate(only: [], () => tasks.map_index(3, i => {
      if i < 2 { return crew.correct(cards[i], ["b1", " B1"][i]) }
      crew.photographer.post("{crew.path}/cards", listing("B1 ", pictures(1, 1)))
    }))

    expect replies.count(reply => reply.contains("label_taken")) == 2
    all = crew.assistant.get("{crew.path}/cards")
    labels = List.filled_by(all.int_at("cards.size"), i => all.text_at("cards.{i}.label"))
    expect labels.count(label => label.trim().upper_ascii() == "B1") == 1
  })
}
