// The stored data, and the rules that every change to it has to follow. Each change is synced to
// disk before its response is sent.
import server/private_rows { Private }
import server/saved_state { Tx }
import server/store

pub type Name = Text where not it.is_blank() and it.size <= 200, "must be 1 to 200 bytes of text"

pub data Wedding { name: Name }

pub type Role = lead | photographer | assistant
pub data CrewIndexes { member: store.Index<Text> }

pub CrewIndexes is store.Indexes<(Text, Text), Role> {
  fn add_keys(edit self, key: (Text, Text), _role: Role) { @member.add(key.1) }
}

// Every key begins with a wedding's id, which is also the owner of every `Private` row.
pub type State {
  pub weddings: store.Table<Text, Private<Wedding>> = store.Table(),

  // By member id.
  pub crew: store.Table<(Text, Text), Role, store.InMemory, CrewIndexes> = store.Table(),
}

pub State is store.Tables

pub fn State.role(self, wedding: Str, member: Str) -> Role? {
  claim result == @crew.row((wedding, member))

  @crew.get((wedding, member))
}

pub const database = saved_state.Database<State>.new()

pub State is saved_state.Stored {
  keeps_members = true

  fn rules(before: State, after: State, edit tx: Tx) {
    State { weddings, crew } = after  // A new table won't compile until it's listed here.

    weddings_stay = weddings.all_old_rows(before.weddings, _ => false)
    kept_weddings_stay = tx.keeps_rule("a wedding is never removed or replaced", weddings_stay)
    proved require kept_weddings_stay

    lead_picks_crew = crew.all_changes(before.crew, ((wedding, member), old_role, new_role) => {
      is_founder = member == tx.user_id and not before.weddings.has(wedding)
      is_lead = before.role(wedding, tx.user_id) == :lead
      is_founder or (is_lead and old_role != :lead and new_role != :lead)
    })

    kept_lead_picks_crew = tx.keeps_rule("a wedding's one lead picks its crew", lead_picks_crew)
    proved require kept_lead_picks_crew

    tx.guard_rule(
      "a crew has at most 200 people",
      crew.all_changes(before.crew, ((wedding, _), _, _) => crew.count_under(wedding) <= 200),
      message: "A crew can have at most 200 people.",
    )
  }
}
