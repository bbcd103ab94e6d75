// The routes for weddings and their crews.
import error
import json { Json }
import server/http { Created, Reply, Request, Response, SignedIn }
import server/private_rows { Private }
import server/verbs { Verbs }
import ./access { Viewer }
import ./paging { PageSize }
import ./state { database, Name, Role, State, Wedding }

pub fn add_routes(edit router: http.Router<Text>) {
  router.write("POST /weddings", create)
  router.read("GET /weddings", list)
  router.read("GET /weddings/:wedding/crew", list_crew)
  router.write("POST /weddings/:wedding/crew", set_role)
  router.write("DELETE /weddings/:wedding/crew/:member", remove_from_crew)
}

data NewWedding is Json { name: Name }
data WeddingView is Json { id: Text, name: Text, role: Role }

fn view(state: State, viewer: Viewer) -> WeddingView {
  row = state.weddings.get(viewer.wedding()) else panic("a crew has a wedding")
  WeddingView { id: viewer.wedding(), name: viewer.open(row).name, role: viewer.role }
}

fn create(caller: SignedIn<Text>, request: Request, new: NewWedding) -> Response {
  database.write(request, caller, (state, tx) => {
    id = tx.new_id()
    state.weddings.insert(id, Private(id, Wedding { name: new.name }))
    state.crew.insert((id, tx.user_id), :lead)
    Created(WeddingView { id, name: new.name, role: :lead }).respond()
  })
}

data Wanted is http.Query { from: Text = "", limit: PageSize = 100 }
data WeddingPage { weddings: List<WeddingView>, next: Text? }
WeddingPage is Json { writes_null = true }

fn list(caller: SignedIn<Text>, request: Request, wanted: Wanted) -> WeddingPage {
  database.read(request, state => {
    rows = state.crew.all_with_key(it => it.member, caller.id)
    page = rows.page(wanted.from, wanted.limit, ((wedding, _), _) => {
      view(state, access.viewer_for(state, caller, wedding, :see_cards))
    })

    WeddingPage { weddings: page.items, next: page.next }
  })
}

data CrewMember is Json { id: Text, name: Text, role: Role }
data Crew is Json { crew: List<CrewMember> }

fn list_crew(caller: SignedIn<Text>, request: Request, wedding: Str) -> Crew {
  roles = database.read(request, state => {
    viewer = access.viewer_for(state, caller, wedding, :see_cards)
    state.crew.all().under(viewer.wedding()).to_list()
  })

  members = database.members()
  crew = roles.map((((_, id), role)) => {
    member = members.get(id) else panic("accounts are never removed")
    CrewMember { id, name: member.name, role }
  })

  Crew { crew }
}

data NewRole is Json { name: Name, role: Role }

fn set_role(caller: SignedIn<Text>, request: Request, wedding: Str, new: NewRole) -> Response {
  database.write(request, caller, (state, tx) => {
    viewer = access.writer_for(state, tx, wedding, :manage)
    member = tx.members.by_name(new.name)
      else fail error.new(422, "nobody has that name", code: "no_such_member")

    if new.role is :lead or state.role(wedding, member.id) == :lead { fail lead_is_fixed() }
    state.crew.put(viewer.key(member.id), new.role)
    http.json_of(200, CrewMember { id: member.id, name: member.name, role: new.role })
  })
}

fn remove_from_crew(
  caller: SignedIn<Text>,
  request: Request,
  wedding: Str,
  member: Str,
) -> Response {
  database.write(request, caller, (state, tx) => {
    viewer = access.writer_for(state, tx, wedding, :manage)
    if error.found(state.role(wedding, member)) is :lead { fail lead_is_fixed() }
    state.crew.remove(viewer.key(member))
    tx.withhold_stored_responses(member)
    http.empty(204)
  })
}

fn lead_is_fixed() -> error.Error {
  error.conflict("a wedding's lead can't be changed", code: "lead_is_fixed")
}
