import server/scenarios
import ./helpers { Crew, entry, listing, new_crew, picture, sign_up, with_server }

with scenarios

// README.md's table of routes. `who` is the least role that may use it.
data Route { method: Text, path: Text, body: Text = "", who: Role, status: Int }

// Gives the wedding a card with a gap, and returns a working request for each route under it.
fn set_up_routes(crew: Crew) -> List<Route> {
  files = [picture(1, 0), picture(3, 10)]
  card = crew.store_card("A1", files)
  gap = crew.gaps().text_at("gaps.0.id")
  _ = sign_up("spare")
  spare = crew.set_role("spare", "assistant").text_at("id")
  _ = crew.enter([entry("B1", none)])
  w = crew.path

  rows: List<(Text, Text, Text, Role, Int)> = [
    ("GET", "{w}/crew", "", :assistant, 200),
    ("GET", "{w}/cards", "", :assistant, 200),
    ("GET", card, "", :assistant, 200),
    ("GET", "{card}/files", "", :assistant, 200),
    ("GET", "{w}/roll", "", :assistant, 200),
    ("GET", "{card}/files/0", "", :photographer, 200),
    ("GET", "{w}/cameras", "", :photographer, 200),
    ("GET", "{w}/cameras/R5-001/frames", "", :photographer, 200),
    ("GET", "{w}/gaps", "", :photographer, 200),
    ("PUT", "{card}/files/0", files[0].contents, :photographer, 204),
    ("POST", "{w}/cards", listing("A2", [picture(4, 20)]), :photographer, 201),
    ("PUT", "{w}/gaps/{gap}/review", `{"verdict":"lost"}`, :lead, 200),
    ("PUT", "{w}/cameras/R5-001", `{"last_counter":9999}`, :lead, 204),
    ("POST", "{w}/roll", `{"cards":[{"label":"B2","holder":"Bo"}]}`, :lead, 200),
    ("PUT", crew.entry_path(0), `{"verdict":"lost"}`, :lead, 200),
    ("PUT", "{card}/label", `{"label":"A0"}`, :lead, 204),
    ("POST", "{card}/withdraw", "", :lead, 204),
    ("POST", "{w}/crew", `{"name":"spare","role":"photographer"}`, :lead, 200),
    ("DELETE", "{w}/crew/{spare}", "", :lead, 204),
  ]

  rows.map(((method, path, body, who, status)) => Route { method, path, body, who, status })
}

test "each role may use just the routes that README.md gives it" {
  role = each(Role.all)
  with_server(() => {
    crew = new_crew()
    client = [crew.lead, crew.photographer, crew.assistant][Int(role)]
    for route in set_up_routes(crew) {
      status = client.call(route.method, route.path, route.body).status()
      expect (route.path, status)
        == (route.path, if Int(role) <= Int(route.who) { route.status } else { 403 })
    }
  })
}

test "the lead of another wedding gets 404 from every route" {
  with_server(() => {
    (crew, other) = (new_crew(), new_crew("bo"))
    for route in set_up_routes(crew) {
      status = other.lead.call(route.method, route.path, route.body).status()
      expect (route.path, status) == (route.path, 404)
    }
  })
}

test "a photographer who is made an assistant can no longer see the gaps" {
  with_server(() => {
    crew = new_crew()
    expect crew.photographer.get("{crew.path}/gaps").status() == 200
    expect crew.set_role("ann_photographer", "assistant").status() == 200
    expect crew.photographer.get("{crew.path}/gaps").status() == 403
  })
}
