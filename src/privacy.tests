// Each test plays a scene with a secret and without it, and fails if an outsider is sent anything
// different by any route. That catches a leak through a count, an order or a refusal.
import server/scenarios { TestClient }
import server/two_worlds
import ./helpers { Crew, entry, picture, Picture, sign_up, with_server }

with scenarios

// A wedding whose lead works alone. Every id in a scene is tried in every route, so these scenes
// make as few as they can.
fn solo_crew(lead: TestClient) -> Crew {
  id = lead.post("/weddings", `{"name":"w"}`).text_at("id")
  Crew { path: "/weddings/{id}", lead, photographer: lead, assistant: lead }
}

fn review_path(crew: Crew) -> Text { "{crew.path}/gaps/{crew.gaps().text_at("gaps.0.id")}/review" }

test "an assistant can't tell which frames are missing, or how the lead settled the gap" {
  set_time_limit(5m)
  two_worlds.run(with_server, worlds => {
    (crew, assistant) = (solo_crew(sign_up("ann")), sign_up("bo"))
    expect crew.set_role("bo", "assistant").status() == 200
    _ = crew.enter([entry("A1", none)])
    files: List<Picture> = [picture(1, 0), picture(200, 600)]
    others = files.map(file => Picture { ..file, camera: "Z9", counter: 3 * file.counter })
    _ = worlds.secretly_either(
      owner: crew.lead,
      outsiders: [assistant],
      () => {
        _ = crew.list_card("A1", files)
        crew.lead.put(review_path(crew), `{"verdict":"lost","note":"dropped"}`)
      },
      () => {
        _ = crew.list_card("A1", others)
        crew.lead.put(review_path(crew), `{"verdict":"false_alarm"}`)
      },
    )

    id = assistant.get("{crew.path}/cards").text_at("cards.0.id")
    _ = assistant.call_with_bytes("PUT", "{crew.path}/cards/{id}/files/0", files[0].contents)
    _ = assistant.put(crew.entry_path(0), `{"verdict":"lost"}`)
    worlds.also_get(["{crew.path}/cameras/R5-001/frames", "{crew.path}/cameras/Z9/frames"])
  })
}

test "another crew can't tell that a wedding has a file, a review or a roll" {
  set_time_limit(5m)
  two_worlds.run(with_server, worlds => {
    (crew, other) = (solo_crew(sign_up("ann")), solo_crew(sign_up("bo")))

    // They have the same pictures, so they'd notice if anything were shared by checksum or by gap.
    files = [picture(1, 0), picture(3, 1)]
    (card, own_card) = (crew.list_card("A1", files), other.list_card("A1", files))

    // A server's first upload is slower than the rest, and an id shows when it was made.
    _ = crew.upload(card, 1, files[1].contents)
    _ = worlds.secretly(owner: crew.lead, outsiders: [other.lead], () => {
      _ = crew.upload(card, 0, files[0].contents)
      _ = crew.enter([entry("B1", none)])
      crew.lead.put(review_path(crew), `{"verdict":"lost"}`)
    })

    lead_id = crew.lead.get("{crew.path}/crew").text_at("crew.0.id")
    _ = other.lead.delete("{crew.path}/crew/{lead_id}")
    _ = other.lead.get(own_card)
    for path in [card, own_card] { _ = other.upload(path, 0, files[0].contents) }
  })
}
