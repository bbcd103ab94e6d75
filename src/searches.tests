// These tests follow a search as cards are listed and withdrawn.
import server/scenarios { kill, start }
import ./helpers { Crew, new_crew, pictures, with_server }

with scenarios

// Returns the id of the first gap, which is now being searched.
fn Crew.search(self) -> Text {
  id = @gaps().text_at("gaps.0.id")
  @review(id, "searching")
  id
}

fn Crew.expect_only_outdated(self, id: Str) {
  gaps = @gaps()
  expect gaps.int_at("gaps.size") == 1 and gaps.text_at("gaps.0.id") == id
  expect gaps.json_at("gaps.0.outdated") == "true"
}

test "a search goes on when a few of its frames make the rollover look like a reset" {
  with_server(() => {
    crew = new_crew()
    a1 = crew.store_card("A1", pictures(9_681, 9_700))
    a3 = crew.store_card("A3", pictures(1, 20, 660))
    id = crew.search()
    a2 = crew.store_card("A2", pictures(9_701, 9_710, 600))
    for _ in 0..2 {
      crew.expect_only_outdated(id)
      expect crew.gaps().int_at("gaps.0.missing_frames") == 299
      expect crew.waits(a1) and crew.waits(a3) and crew.is_safe(a2)
      kill()
      start([])
    }

    crew.review(id, "lost")
    expect [a1, a2, a3].all(card => crew.is_safe(card))
  })
}

test "only the lead ends a search of a reset after a pause" {
  (last, from_second) = each((1, 800), (480, 90))
  with_server(() => {
    crew = new_crew()
    a1 = crew.store_card("A1", pictures(1, 20))
    a3 = crew.store_card("A3", pictures(1, 20, 1_560))
    expect crew.gaps().text_at("gaps.0.kind") == "reset_after_pause"
    id = crew.search()
    a2 = crew.store_card("A2", pictures(1, last, from_second))
    crew.expect_only_outdated(id)
    expect crew.waits(a1) and crew.waits(a3) and crew.is_safe(a2)

    crew.review(id, "false_alarm")
    expect [a1, a2, a3].all(card => crew.is_safe(card))
  })
}
