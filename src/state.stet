// The stored data, and the rules that every change to it has to follow. Each change is synced to
// disk before its response is sent.
import server/private_rows { Private }
import server/saved_state { Tx }
import server/store

pub type Name = Text where not it.is_blank() and it.size <= 200, "must be 1 to 200 bytes of text"

pub data Wedding { name: Name }

// The owner of every `Private` row is its wedding's id.
pub type State { pub weddings: store.Table<Text, Private<Wedding>> = store.Table() }
pub State is store.Tables

pub const database = saved_state.Database<State>.new()

pub State is saved_state.Stored {
  keeps_members = true

  fn rules(before: State, after: State, edit tx: Tx) {
    State { weddings } = after  // A new table won't compile until it's listed here.

    weddings_stay = weddings.all_old_rows(before.weddings, _ => false)
    kept_weddings_stay = tx.keeps_rule("a wedding is never removed or replaced", weddings_stay)
    proved require kept_weddings_stay
  }
}
