// Who may do what. Handlers look inside a wedding's rows only through a Viewer, and don't test the
// caller themselves.
import error
import server/http
import server/private_rows { Private, Reader }
import server/saved_state { Tx }
import ./state { Role, State }

pub type Action = see_cards | see_pictures | upload | manage

table may(role: Role, action: Action) -> Bool {
  :lead         | _                        => true
  :photographer | :see_pictures or :upload => true
  _             | :see_cards               => true
  _             | _                        => false
}

// The same rule, as README.md words it.
spec fn is_permitted(role: Role?, action: Action) -> Bool {
  match action {
    :see_cards => role is not none
    :see_pictures | :upload => role is some(:lead | :photographer)
    :manage => role is some(:lead)
  }
}

// Someone on a wedding's crew, who may do what they asked to.
pub check Viewer { reader: Reader, pub readonly role: Role }

pub fn viewer_for(
  state: State,
  caller: http.SignedIn<Text>,
  wedding: Str,
  action: Action,
) -> Viewer {
  claim succeeds == is_permitted(state.role(wedding, caller.id), action)
  claim if succeeds {
    result.wedding() == wedding and state.role(wedding, caller.id) is not none
  }

  role = permitted_role(state, wedding, caller.id, action)
  Viewer { reader: private_rows.read_as(wedding), role }
}

// Use this inside a change, so that a proof of the rules knows who the change is for.
pub fn writer_for(state: State, tx: Tx, wedding: Str, action: Action) -> Viewer {
  claim succeeds == is_permitted(state.role(wedding, tx.user_id), action)
  claim if succeeds {
    result.wedding() == wedding and state.role(wedding, tx.user_id) is not none
  }

  role = permitted_role(state, wedding, tx.user_id, action)
  Viewer { reader: private_rows.read_as(wedding), role }
}

// Anyone who isn't on the crew gets 404, as if the wedding didn't exist.
fn permitted_role(state: State, wedding: Str, member: Str, action: Action) -> Role {
  role = error.found(state.role(wedding, member))
  if not may(role, action) {
    fail error.forbidden("your role can't do that", code: "not_allowed")
  }

  role
}

pub fn Viewer.wedding(self) -> Str { @reader.owner }

// The key of one of the wedding's rows.
pub fn Viewer.key(self, id: Str) -> (Text, Text) { (@wedding(), id) }

// Looks inside a row that was found under the wedding's key.
pub fn Viewer.open<T>(self, row: Private<T>) -> read T {
  row.read(@reader) else panic("a row belongs to the wedding in its key")
}

// A claim's version of `open`.
pub spec fn Viewer.sees<T: Copy>(self, row: Private<T>) -> T? { row.read(@reader) }
