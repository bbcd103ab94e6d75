import tasks
import server/scenarios { kill, move_clock, power_loss, start }
import ./helpers { entry, from_camera, new_crew, pictures, r5, sign_up, with_server }

with scenarios

test "the roll says which cards are in, in the order that they were first entered" {
  with_server(() => {
    crew = new_crew()
    _ = crew.list_card("A1", r5(1, 2))
    entered = crew.enter([entry("S1", none), entry("a1 ", " r5 "), entry("B1", "Z9")])
    expect entered.status() == 200 and entered.body == crew.roll().body
    expect entered.json_at("cards.0.camera") == "null" and entered.text_at("cards.1.camera") == "R5"
    expect entered.text_at("cards.1.label") == "a1 " and entered.text_at("cards.1.holder") == "Bo"
    expect crew.statuses() == ["out", "in", "out"]

    _ = crew.list_card("S1", from_camera("X100", 1, 2))
    wrong = crew.list_card("B1", r5(3, 4))
    expect crew.statuses() == ["in", "in", "wrong_camera"] and not crew.is_roll_complete()
    crew.withdraw(wrong)
    expect crew.statuses() == ["in", "in", "out"] and not crew.is_roll_complete()

    // One picture from its camera is enough.
    _ = crew.list_card("B1", r5(3, 4) + from_camera("z9", 1, 1))
    power_loss()
    start([])
    expect crew.statuses() == ["in", "in", "in"] and crew.is_roll_complete()
  })
}

test "a label that's entered again keeps its id and place, and gets the rest anew" {
  with_server(() => {
    crew = new_crew()
    id = crew.enter([entry("Zoé", "R5"), entry("A1", "R5")]).text_at("cards.0.id")
    again = crew.enter([entry("B1", "R5"), entry("ZOE\u{301}", none, holder: "Cy")])
    expect again.int_at("cards.size") == 3 and again.text_at("cards.0.id") == id
    expect again.text_at("cards.0.label") == "ZOE\u{301}"
    expect again.text_at("cards.0.holder") == "Cy" and again.json_at("cards.0.camera") == "null"
  })
}

test "the current listings that have no entry are named, in the order that they were listed" {
  with_server(() => {
    crew = new_crew()
    listed = ["Z", "entered", "withdrawn", "A"].map(label => crew.list_card(label, pictures(1, 1)))
    crew.withdraw(listed[2])
    expect crew.enter([entry("ENTERED", none)]).json_at("not_on_roll") == `["Z","A"]`
  })
}

test "a request with a bad entry enters nothing" {
  with_server(() => {
    (crew, long) = (new_crew(), "x".repeat(201))
    for bad in [
      entry(" ", none),
      entry(long, none),
      entry("B1", none, holder: ""),
      entry("B1", none, holder: long),
      entry("B1", ""),
      entry("B1", long),
      entry("B1", "R5\n2"),
      entry("B1", "R5/.."),
    ] {
      expect crew.enter([entry("A1", "R5"), bad]).status() == 400
    }

    for body in [
      `{}`,
      `{"cards":[]}`,
      `{"cards":[{"label":"A1"}]}`,
      `{"cards":[{"holder":"Bo"}]}`,
    ] {
      expect crew.lead.post("{crew.path}/roll", body).status() == 400
    }

    expect crew.statuses().is_empty()
  })
}

test "a wedding has no roll until the lead enters a good one" {
  with_server(() => {
    (crew, stranger) = (new_crew(), sign_up("bo"))
    a1 = crew.store_card("A1", r5(1, 20))
    empty = `{"cards":[],"not_on_roll":["A1"],"complete":false}`
    expect crew.roll().body == empty and crew.is_safe(a1)
    expect crew.enter([entry("B1", "R5"), entry("A1", "R5"), entry(" a1", "R5")]).status() == 400
    expect crew.roll().body == empty

    entered = crew.enter([entry("B1", "R5")])
    expect stranger.get("{crew.path}/roll").status() == 404
    for (client, status) in [(crew.photographer, 403), (crew.assistant, 403), (stranger, 404)] {
      body = `{"cards":[{"label":"C1","holder":"Bo"}]}`
      expect client.post("{crew.path}/roll", body).status() == status
      expect client.put(crew.entry_path(0), `{"verdict":"lost"}`).status() == status
    }

    other = new_crew("cy")
    others_id = other.enter([entry("B1", "R5")]).text_at("cards.0.id")
    for id in ["unknown", others_id] {
      expect crew.lead.put("{crew.path}/roll/{id}", `{"verdict":"lost"}`).status() == 404
    }

    expect crew.roll().body == entered.body
  })
}

test "a roll has at most 1,000 entries" {
  with_server(() => {
    (crew, cards) = (new_crew(), List.filled_by(1_001, i => entry("{i}", "R5")))
    expect crew.enter(cards).status() == 409 and crew.statuses().is_empty()
    expect crew.enter(cards[..1_000]).status() == 200
    full = crew.enter([cards[0]])
    expect full.status() == 200 and full.text_at("cards.999.label") == "999"

    refused = crew.enter([entry("0", "Z9"), cards[1_000]])
    expect refused.status() == 409 and refused.contains("over_quota")
    expect crew.roll().body == full.body
  })
}

test "the lead's verdict settles an entry, until it's entered again" {
  with_server(() => {
    crew = new_crew()
    _ = crew.enter([entry("A1", "R5")])
    unused = crew.lead.put(crew.entry_path(0), `{"verdict":"unused"}`)
    expect unused.text_at("status") == "unused" and unused.text_at("note") == ""
    expect crew.is_roll_complete()

    lost = crew.give_verdict(0, "lost", "x".repeat(2_000))
    expect lost.text_at("status") == "lost" and lost.text_at("note").size == 2_000
    expect crew.give_verdict(0, "lost", "x".repeat(2_001)).status() == 400
    for bad in ["in", "out", "searching"] { expect crew.give_verdict(0, bad).status() == 400 }
    power_loss()
    start([])
    expect crew.roll().json_at("cards.0") == lost.body

    again = crew.enter([entry("A1", "R5")])
    expect again.text_at("cards.0.status") == "out" and again.text_at("cards.0.note") == ""
  })
}

test "a listing ends an earlier verdict for good, even if the clock has been set back" {
  with_server(() => {
    crew = new_crew()
    _ = crew.enter([entry("A1", "R5")])
    expect crew.give_verdict(0, "lost", "in the lake").status() == 200
    kill()
    move_clock(-1h)
    start([])

    card = crew.list_card("a1", from_camera(each("R5", "Z9"), 1, 1))
    refused = crew.give_verdict(0, "unused")
    expect refused.status() == 409 and refused.contains("card_is_listed")
    crew.withdraw(card)
    expect crew.statuses() == ["out"] and crew.roll().text_at("cards.0.note") == ""

    move_clock(-1h)
    expect crew.give_verdict(0, "unused").status() == 200 and crew.statuses() == ["unused"]
  })
}

test "a correction doesn't bring back a verdict that its card's listing had ended" {
  with_server(() => {
    crew = new_crew()
    _ = crew.enter([entry("A1", "R5"), entry("B1", "R5")])
    for place in 0..2 {
      expect crew.give_verdict(place, "lost", "in the lake").status() == 200
    }

    card = crew.store_card("a1", r5(1, 1))
    expect crew.correct(card, "A2").status() == 204
    expect crew.statuses() == ["out", "lost"] and not crew.is_safe(card)
    expect crew.give_verdict(0, "lost").status() == 200 and crew.is_safe(card)
  })
}

test "a correction ends a verdict on its new label for good, even if its card was listed first" {
  is_withdrawn = each(false, true)
  with_server(() => {
    crew = new_crew()
    _ = crew.enter([entry("A1", "R5")])
    card = crew.list_card("A-1", r5(1, 1))
    expect crew.give_verdict(0, "lost", "in the lake").status() == 200
    expect crew.correct(card, " a1").status() == 204 and crew.statuses() == ["in"]

    if is_withdrawn { crew.withdraw(card) } else { expect crew.correct(card, "B").status() == 204 }
    expect crew.statuses() == ["out"] and crew.roll().text_at("cards.0.note") == ""
  })
}

test "a verdict that races its card's listing never outlasts it" {
  with_server(() => {
    crew = new_crew()
    _ = crew.enter([entry("A1", "R5")])
    path = crew.entry_path(0)
    (card, status) = simulate(
      only: [],
      () => tasks.all(
        () => crew.list_card("A1", r5(1, 1)),
        () => crew.lead.put(path, `{"verdict":"lost"}`).status(),
      ),
    )

    expect status is 200 | 409 and crew.statuses() == ["in"]
    crew.withdraw(card)
    expect crew.statuses() == ["out"]
  })
}

test "a label that's entered twice at once has one entry" {
  with_server(() => {
    (crew, labels) = (new_crew(), ["a1", " A1"])
    ids = simulate(only: [], () => tasks.map_index(2, i => {
      crew.enter([entry(labels[i], none)]).text_at("cards.0.id")
    }))

    expect ids[0] == ids[1] and crew.statuses() == ["out"]
  })
}
