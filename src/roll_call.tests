// These tests follow the roll to the cards that it holds back.
import codec
import json
import sha256
import server/scenarios { power_loss, start }
import ./helpers { Crew, entry, from_camera, new_crew, Picture, r5, raw, with_server }

with scenarios

// How many entries hold each card. Both routes that report on a card have to agree.
fn Crew.waiting(self, cards: [Text]) -> List<Int> {
  cards.map(card => {
    report = @assistant.get(card)
    expect @assistant.get("{@path}/cards").body.contains(report.body)
    report.int_at("waiting_for_cards")
  })
}

test "a camera's cards wait for its last one, which no gap reveals" {
  with_server(() => {
    crew = new_crew()
    _ = crew.enter([entry("A1", "R5"), entry("A2", "R5"), entry("B1", "Z9")])
    (a1, b1) = (crew.store_card("A1", r5(1, 20)), crew.store_card("B1", from_camera("Z9", 1, 20)))
    for _ in 0..2 {
      expect crew.gaps().int_at("gaps.size") == 0
      expect crew.statuses() == ["in", "out", "in"] and not crew.is_roll_complete()
      expect crew.waiting([a1, b1]) == [1, 0] and not crew.waits(a1)
      expect not crew.is_safe(a1) and crew.is_safe(b1)
      power_loss()
      start([])
    }

    a2 = crew.list_card("A2", r5(21, 40))
    expect crew.is_roll_complete() and crew.is_safe(a1) and not crew.is_safe(a2)
    for number, file in r5(21, 40) {
      expect crew.upload(a2, number, file.contents).status() == 204
    }

    expect crew.is_safe(a2)
  })
}

test "an entry with no camera, or one that nobody has listed, holds every card" {
  with_server(() => {
    crew = new_crew()
    a1 = crew.store_card("A1", r5(1, 20))
    expect crew.is_safe(a1)
    id = crew.enter([entry("A1", "R5"), entry("B1", "Z9"), entry("S1", none)]).text_at("cards.1.id")
    expect crew.waiting([a1]) == [2]
    expect crew.give_verdict(2, "unused").status() == 200
    expect crew.waiting([a1]) == [1] and not crew.is_safe(a1)
    expect crew.give_verdict(1, "lost", "left in the taxi").text_at("note") == "left in the taxi"
    expect crew.is_safe(a1) and crew.is_roll_complete()

    again = crew.enter([entry("B1", "Z9", holder: "Cy")])
    expect again.text_at("cards.1.id") == id and again.text_at("cards.1.holder") == "Cy"
    expect again.text_at("cards.1.status") == "out" and again.text_at("cards.1.note") == ""
    expect crew.waiting([a1]) == [1]
  })
}

test "a missing RAW card holds its camera's cards, though its JPEG mirror is in" {
  with_server(() => {
    crew = new_crew()
    _ = crew.enter(["R1", "R2", "R3", "J1"].map(label => entry(label, "R5")))
    cards = [
      crew.store_card("R1", raw(r5(1, 20))),
      crew.store_card("R3", raw(r5(41, 60))),
      crew.store_card("J1", r5(1, 60)),
    ]

    expect crew.gaps().int_at("gaps.size") == 0 and crew.statuses() == ["in", "out", "in", "in"]
    expect crew.waiting(cards) == [1, 1, 1] and not cards.any(card => crew.is_safe(card))
  })
}

test "a verdict on the roll settles no gap, and a gap's review settles no entry" {
  is_gap_first = each(false, true)
  with_server(() => {
    crew = new_crew()
    _ = crew.enter(["A1", "A2", "A3"].map(label => entry(label, "R5")))
    cards = [crew.store_card("A1", r5(1, 20)), crew.store_card("A3", r5(41, 60))]
    expect crew.waiting(cards) == [1, 1] and cards.all(card => crew.waits(card))

    if is_gap_first {
      crew.review_first_gap("lost")
      expect crew.statuses() == ["in", "out", "in"] and crew.waiting(cards) == [1, 1]
      expect not cards.any(card => crew.is_safe(card) or crew.waits(card))
      expect crew.give_verdict(1, "lost").status() == 200
    } else {
      expect crew.give_verdict(1, "lost").status() == 200
      expect crew.waiting(cards) == [0, 0]
      expect cards.all(card => crew.waits(card))
      crew.review_first_gap("lost")
    }

    expect cards.all(card => crew.is_safe(card))
  })
}

test "a lost card that turns up, and is then withdrawn, holds the others again" {
  with_server(() => {
    crew = new_crew()
    _ = crew.enter([entry("A1", "R5"), entry("A2", "R5")])
    a1 = crew.store_card("A1", r5(1, 20))
    expect crew.give_verdict(1, "lost", "in the lake").status() == 200 and crew.is_safe(a1)

    a2 = crew.store_card(" a2 ", r5(21, 40))
    expect crew.statuses() == ["in", "in"] and crew.roll().text_at("cards.1.note") == ""
    refused = crew.give_verdict(1, "lost")
    expect refused.status() == 409 and refused.contains("card_is_listed")

    crew.withdraw(a2)
    expect crew.statuses() == ["in", "out"] and crew.waiting([a1, a2]) == [1, 0]
    expect crew.give_verdict(1, "lost").status() == 200 and crew.is_safe(a1)
  })
}

test "a card from the wrong camera waits, with the cards of the camera that was entered" {
  with_server(() => {
    crew = new_crew()
    _ = crew.enter([entry("A1", "R5"), entry("A2", " r5 "), entry("B1", "Z9")])
    cards = [
      crew.store_card("A1", r5(1, 20)),
      crew.store_card("B1", from_camera("Z9", 1, 20)),
      crew.store_card("A2", from_camera("Z9", 21, 40)),
      crew.store_card("X1", from_camera("X100", 1, 5)),
    ]

    expect crew.statuses() == ["in", "wrong_camera", "in"]
    expect crew.roll().text_at("cards.1.camera") == "R5"
    expect crew.roll().json_at("not_on_roll") == `["X1"]`
    expect crew.waiting(cards) == [1, 0, 1, 0]
    expect cards.map(card => crew.is_safe(card)) == [false, true, false, true]

    _ = crew.enter([entry("A2", "Z9")])
    expect crew.is_roll_complete() and cards.all(card => crew.is_safe(card))
  })
}

test "a card with no pictures is only in if its entry names no camera" {
  with_server(() => {
    (crew, catalog) = (new_crew(), "a catalog")
    file = json.object()
      .put("name", "R5.CTG")
      .put("length", catalog.size)
      .put("sha256", codec.hex(sha256.sha256(catalog)))
      .finish()
    id = crew.lead.post("{crew.path}/cards", `{"label":"A1","files":[` + file + "]}").text_at("id")
    a1 = "{crew.path}/cards/{id}"
    expect crew.lead.get("{crew.path}/cameras").int_at("cameras.size") == 0
    expect crew.gaps().int_at("gaps.size") == 0 and not crew.is_safe(a1)
    expect crew.upload(a1, 0, catalog).status() == 204 and crew.is_safe(a1)

    _ = crew.enter([entry("A1", "R5")])
    expect crew.statuses() == ["wrong_camera"] and crew.waiting([a1]) == [1]
    expect not crew.is_safe(a1)
    _ = crew.enter([entry("A1", none)])
    expect crew.statuses() == ["in"] and crew.is_safe(a1)
  })
}

test "correcting a mistyped label brings its entry in, and changes nothing else of the card" {
  with_server(() => {
    crew = new_crew()
    _ = crew.enter([entry("A1", "R5"), entry("A2", "R5")])
    cards = [crew.store_card("A1", r5(1, 20)), crew.store_card("A-2", r5(21, 40))]
    expect crew.waiting(cards) == [1, 1] and crew.roll().json_at("not_on_roll") == `["A-2"]`
    before = crew.assistant.get(cards[1])

    expect crew.correct(cards[1], "A2").status() == 204
    for _ in 0..2 {
      all = crew.assistant.get("{crew.path}/cards")
      expect all.int_at("cards.size") == 2 and all.text_at("cards.1.label") == "A2"
      for field in ["id", "listed_by", "listed_at"] {
        expect all.text_at("cards.1.{field}") == before.text_at(field)
      }

      expect crew.is_roll_complete() and crew.roll().json_at("not_on_roll") == "[]"
      expect cards.all(card => crew.is_safe(card))
      power_loss()
      start([])
    }
  })
}

test "two cards swap their labels by way of a spare one" {
  with_server(() => {
    crew = new_crew()
    _ = crew.enter([entry("A1", "R5"), entry("B1", "Z9")])
    cards = [crew.store_card("B1", r5(1, 20)), crew.store_card("A1", from_camera("Z9", 1, 20))]
    expect crew.statuses() == ["wrong_camera", "wrong_camera"] and crew.waiting(cards) == [2, 2]
    for (at, label) in [(0, "spare"), (1, "B1"), (0, "A1")] {
      expect crew.correct(cards[at], label).status() == 204
    }

    expect crew.statuses() == ["in", "in"] and cards.all(card => crew.is_safe(card))
  })
}

test "an entry is out again once its card is corrected to another label" {
  with_server(() => {
    crew = new_crew()
    _ = crew.enter([entry("A1", "R5"), entry("A2", "R5")])
    cards = [crew.store_card("A1", r5(1, 20)), crew.store_card("A2", r5(21, 40))]
    expect cards.all(card => crew.is_safe(card))

    expect crew.correct(cards[1], "A3").status() == 204
    expect crew.statuses() == ["in", "out"] and crew.roll().json_at("not_on_roll") == `["A3"]`
    expect crew.waiting(cards) == [1, 1] and not cards.any(card => crew.is_safe(card))
  })
}

// A plain model of README.md's rules for the roll, which shares no code with the program.
type Label = a | b | c
type Body = r5 | z9

type Step =
  | enter(Label, Body?)
  | list(Label, Body, second_camera: Body?, is_uploaded: Bool)
  | withdraw(Label)
  | correct(Label, to: Label)
  | give_verdict(Label, is_lost: Bool)
  | restart

type Steps = List<Step> where it.size <= 14
data PlainEntry { camera: Body?, verdict: Text? = none }
data PlainCard { path: Text, cameras: List<Body>, is_uploaded: Bool }
data Plain { roll: Map<Label, PlainEntry> = Map(), current: Map<Label, PlainCard> = Map() }

fn Plain.status(self, label: Label) -> Text {
  PlainEntry { camera, verdict } = @roll[label]
  card = @current.get(label) else return verdict else "out"
  if camera is some(body) and not card.cameras.has(body) { "wrong_camera" } else { "in" }
}

fn Plain.outstanding(self) -> List<Label> {
  @roll.keys().filter(label => @status(label) is "out" | "wrong_camera")
}

fn Plain.waiting(self, label: Label) -> Int {
  @outstanding().count(missing => {
    body = @roll[missing].camera else return true
    is_unseen = not @current.any((_, card) => card.cameras.has(body))
    is_unseen or missing == label or @current[label].cameras.has(body)
  })
}

// Every card has its cameras' first frames, so there's never a gap.
fn Plain.take_step(edit self, crew: Crew, step: Step, number: Int) {
  match step {
    :enter(label, camera) => {
      expect crew.enter([entry(label.name, camera?.name)]).status() == 200
      @roll[label] = PlainEntry { camera }
    }
    :list(label, first, second, is_uploaded) => {
      if @current.has(label) { return }
      cameras: List<Body> = [first, second else first]
      files = cameras.flat_map(body => from_camera(body.name, 1, 1)).map(file => {
        Picture { ..file, contents: "{file.contents} in step {number}" }
      })

      spelling = " {label.name.upper_ascii()}"
      path = if is_uploaded {
        crew.store_card(spelling, files)
      } else {
        crew.list_card(spelling, files)
      }

      @current[label] = PlainCard { path, cameras, is_uploaded }
      if edit @roll.get(label) is some(entered) { entered.verdict = none }
    }
    :withdraw(label) => if @current.swap_remove(label) is some(card) {
      crew.withdraw(card.path)
      expect crew.waiting([card.path]) == [0] and not crew.is_safe(card.path)
    }
    :correct(label, to) => {
      path = copy (@current.get(label) else return).path
      is_taken = to != label and @current.has(to)
      expect crew.correct(path, "{to.name} ").status() == if is_taken { 409 } else { 204 }
      if is_taken { return }
      @current[to] = @current.swap_remove(label) else panic("it was just found")
      if edit @roll.get(to) is some(entered) { entered.verdict = none }
    }
    :give_verdict(label, is_lost) => {
      place = @roll.keys().find(label) else return
      verdict = if is_lost { "lost" } else { "unused" }
      status = crew.give_verdict(place, verdict).status()
      expect status == if @current.has(label) { 409 } else { 200 }
      if status == 200 { @roll[label].verdict = verdict }
    }
    :restart => {
      power_loss()
      start([])
    }
  }
}

test "the roll and the cards that it holds agree with a plain model" (steps: Steps) {
  with_server(() => {
    var model = Plain {}
    crew = new_crew()
    for number, step in steps {
      model.take_step(crew, step, number)
      expect crew.statuses() == model.roll.keys().map(label => model.status(label))
      expect crew.is_roll_complete() == (model.roll.size > 0 and model.outstanding().is_empty())
      unentered = model.current.count((label, _) => not model.roll.has(label))
      expect crew.roll().int_at("not_on_roll.size") == unentered
      for label, card in model.current {
        expect crew.waiting([card.path]) == [model.waiting(label)]
        expect crew.is_safe(card.path) == (card.is_uploaded and model.waiting(label) == 0)
      }
    }
  })
}
