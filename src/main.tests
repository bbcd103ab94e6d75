// These tests run the real server on a simulated network, disk and clock.
import server/access_test { Customer }
import server/request_search
import server/scenarios { anonymous }
import ./helpers { entry, new_crew, Picture, sign_up, with_server }

with scenarios

test "a wedding needs a name, and someone who is signed in" {
  with_server(() => {
    ann = sign_up("ann")
    expect ann.post("/weddings", `{"name":"Kim and Lee"}`).text_at("name") == "Kim and Lee"
    expect ann.post("/weddings", `{"name":" "}`).status() == 400
    expect anonymous().post("/weddings", `{"name":"Kim and Lee"}`).status() == 401
  })
}

test "the lead adds people to the crew, and removes them" {
  with_server(() => {
    (crew, bo) = (new_crew(), sign_up("bo"))
    expect bo.get("{crew.path}/crew").status() == 404

    id = crew.set_role("bo", "assistant").text_at("id")
    expect bo.get("{crew.path}/crew").int_at("crew.size") == 4
    expect bo.get("/weddings").text_at("weddings.0.role") == "assistant"
    expect bo.post("{crew.path}/crew", `{"name":"bo","role":"photographer"}`).status() == 403

    expect crew.set_role("nobody", "assistant").status() == 422
    expect crew.set_role("bo", "lead").status() == 409
    expect crew.set_role("ann", "assistant").status() == 409

    expect crew.lead.delete("{crew.path}/crew/{id}").status() == 204
    expect bo.get("/weddings").int_at("weddings.size") == 0
  })
}

test "someone who has logged out can log in again" {
  with_server(() => {
    ann = sign_up("ann")
    expect ann.post("/logout", "").status() == 204
    expect ann.get("/weddings").status() == 401
    login = anonymous().post("/login", `{"name":"ann","password":"ann password"}`)
    expect anonymous().with_login(login).get("/weddings").status() == 200
  })
}

fn set_up_customer(name: Str) -> Customer {
  (crew, spare) = (new_crew(name), sign_up("{name}_spare"))
  spare_id = crew.set_role("{name}_spare", "photographer").text_at("id")
  file = Picture {
    name: "{name}.JPG",
    contents: "{name}'s vows",
    camera: name,
    counter: 1,
    second: 0,
  }

  _ = crew.store_card("{name} 1", [file])
  _ = crew.list_card("{name} 2", [
    Picture { ..file, contents: "{name}'s cake", counter: 500, second: 900 },
  ])

  _ = crew.enter([entry("{name} 3", name, holder: name)])

  // These cover the routes that are added later, too.
  under = "/weddings/:wedding"
  card_reads = "{under}/crew {under}/cards {under}/cards/:card {under}/cards/:card/files"
  Customer {
    people: [crew.lead, crew.photographer, crew.assistant],
    refused: [
      (crew.assistant, "GET {under}/* except {card_reads} {under}/roll"),
      (crew.assistant, "POST PUT PATCH DELETE {under}/*"),
    ],
    leavers: [(spare, crew.lead.new_request("DELETE", "{crew.path}/crew/{spare_id}", ""))],
  }
}

test "each route keeps weddings apart" {
  set_time_limit(5m)

  // Photographers work for several leads, so a lead may name any account.
  access_test.run(with_server, set_up_customer, [
    :shared_input("POST /weddings/:wedding/crew", "name"),
  ])
}

test "no sequence of requests breaks a rule" (seed: request_search.Seed) {
  request_search.run(with_server, seed, set_up_customer)
}
