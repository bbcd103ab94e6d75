// What the tests of the running server share.
import json
import server/scenarios { Reply, TestClient, anonymous, as_user }

pub fn sign_up(name: Str) -> TestClient {
  as_user(name).with_login(anonymous().post("/join", "name={name}&password={name}+password", :form))
}

// A wedding at `path`, with someone in each role.
pub data Crew { path: Text, lead: TestClient, photographer: TestClient, assistant: TestClient }

// The lead is called `name`, and the others' names begin with that.
pub fn new_crew(name: Str = "ann") -> Crew {
  lead = sign_up(name)
  id = lead.post("/weddings", json.object().put("name", "{name}'s wedding").finish()).text_at("id")
  crew = Crew {
    path: "/weddings/{id}",
    lead,
    photographer: sign_up("{name}_photographer"),
    assistant: sign_up("{name}_assistant"),
  }

  for role in ["photographer", "assistant"] {
    expect crew.set_role("{name}_{role}", role).status() == 200
  }

  crew
}

pub fn Crew.set_role(self, name: Str, role: Str) -> Reply {
  @lead.post("{@path}/crew", json.object().put("name", name).put("role", role).finish())
}
