// These tests run the real server on a simulated network, disk and clock.
import server/access_test { Customer }
import server/request_search
import server/scenarios { anonymous }
import ./helpers { log_in, sign_up }

with scenarios

fn with_server(scene: fn()) { scenarios.run(main, scene) }

test "a wedding needs a name, and someone who is signed in" {
  with_server(() => {
    ann = sign_up("ann")
    expect ann.post("/weddings", `{"name":"Kim and Lee"}`).text_at("name") == "Kim and Lee"
    expect ann.post("/weddings", `{"name":" "}`).status() == 400
    expect anonymous().post("/weddings", `{"name":"Kim and Lee"}`).status() == 401
  })
}

fn set_up_customer(name: Str) -> Customer {
  (lead, spare) = (sign_up(name), log_in(name))
  Customer { people: [lead], leavers: [(spare, spare.new_request("POST", "/logout", ""))] }
}

test "each route keeps weddings apart" {
  set_time_limit(5m)
  access_test.run(with_server, set_up_customer)
}

test "no sequence of requests breaks a rule" (seed: request_search.Seed) {
  request_search.run(with_server, seed, set_up_customer)
}
