// These tests follow a search through the corrections of its cards' labels.
import json
import tasks
import server/scenarios { power_loss, start }
import ./helpers { Crew, from_camera, new_crew, picture, Picture, with_server }

with scenarios

// Frames 2 to 8 are missing, which only holds a card while the lead is searching for them.
fn ends() -> List<Picture> { [picture(1, 0), picture(9, 60)] }

// One of the missing frames turns up, or a mirror from another time zone moves both ends.
type Upset = frame_found | ends_moved

fn Crew.outdate(self, upset: Upset) {
  _ = @list_card("upset", match upset {
    :frame_found => [picture(2, 5)]
    :ends_moved => ends().map(file => Picture { ..file, second: file.second - 3_600 })
  })
}

// The labels on the frame before the one outdated search.
fn Crew.searched(self) -> Text {
  gaps = @gaps()
  expect gaps.body.count(`"outdated":true`) == 1
  gaps.json_at("gaps.{gaps.int_at("gaps.size") - 1}.before.cards")
}

test "a search follows its card to a new label, and lets go of the old one" {
  (upset, is_outdated_first) = (each(Upset.all), each(false, true))
  with_server(() => {
    crew = new_crew()
    card = crew.store_card("A-1", ends())
    _ = crew.search()
    if is_outdated_first { crew.outdate(upset) }
    for label in ["a1", "A1"] { expect crew.correct(card, label).status() == 204 }
    if not is_outdated_first { crew.outdate(upset) }

    other = crew.store_card("A-1", from_camera("Z9", 1, 1))
    power_loss()
    start([])
    expect crew.searched() == `["A1"]` and not crew.is_safe(card) and crew.is_safe(other)
  })
}

test "a search isn't moved by the corrections from before it, or in another wedding" {
  with_server(() => {
    (crew, elsewhere) = (new_crew(), new_crew("bo"))
    other = crew.store_card("A1", from_camera("Z9", 1, 1))
    expect crew.correct(other, "B1").status() == 204
    card = crew.store_card("A1", ends())
    _ = crew.search()
    crew.outdate(:ends_moved)

    for _ in 0..2 {
      stranger = elsewhere.list_card("A1", ends())
      expect elsewhere.correct(stranger, "B1").status() == 204
      elsewhere.withdraw(stranger)
    }

    expect crew.searched() == `["A1"]` and not crew.is_safe(card) and crew.is_safe(other)
  })
}

test "a search that races a correction holds the card" {
  with_server(() => {
    crew = new_crew()
    card = crew.store_card("A-1", ends())
    path = "{crew.path}/gaps/{crew.gaps().text_at("gaps.0.id")}/review"
    statuses = simulate(
      only: [],
      () => tasks.all(
        () => crew.lead.put(path, `{"verdict":"searching"}`).status(),
        () => crew.correct(card, "A1").status(),
      ),
    )

    crew.outdate(:ends_moved)
    expect statuses == (200, 204) and crew.searched() == `["A1"]` and not crew.is_safe(card)
  })
}

test "a search follows a card that was listed again, and then corrected" {
  camera = each("R5-001", "Z9")
  with_server(() => {
    crew = new_crew()
    first = crew.store_card("A-1", ends())
    _ = crew.search()
    crew.withdraw(first)
    again = crew.list_card("A-1", ends().map(file => Picture { ..file, camera }))
    crew.outdate(:frame_found)

    expect crew.correct(again, "A1").status() == 204 and not crew.is_safe(again)
    expect crew.searched() == if camera == "Z9" { `["A-1","A1"]` } else { `["A1"]` }
  })
}

test "a card that borrows a withdrawn card's label doesn't take its search away" {
  with_server(() => {
    crew = new_crew()
    first = crew.store_card("A1", ends())
    _ = crew.search()
    crew.withdraw(first)
    expect crew.correct(crew.list_card("A1", from_camera("X100", 1, 1)), "B1").status() == 204
    expect not crew.is_safe(crew.list_card("A1", ends()
      .map(file => Picture { ..file, camera: "Z9" })))
  })
}

type Label = a | b | c
type Step = correct(is_searched: Bool, Label) | search_again
type Steps = List<Step> where it.size <= 10

test "however labels are swapped, a search holds its card and no other" (
  upset: Upset,
  steps: Steps,
) {
  with_server(() => {
    crew = new_crew()
    (card, other) = (crew.store_card("a", ends()), crew.store_card("b", from_camera("Z9", 1, 1)))
    id = crew.search()
    crew.outdate(upset)
    for step in steps {
      match step {
        :correct(is_searched, label) => {
          (corrected, left) = if is_searched { (card, other) } else { (other, card) }
          status = crew.correct(corrected, label.name).status()
          expect status == if crew.label(left) == label.name { 409 } else { 204 }
        }
        :search_again => crew.review(id, "searching")
      }

      expect crew.searched() == json.encode([crew.label(card)])
      expect not crew.is_safe(card) and crew.is_safe(other)
    }

    crew.review(id, "deleted")
    expect crew.is_safe(card)
  })
}
