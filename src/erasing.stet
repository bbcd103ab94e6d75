// Decides whether a card is safe to erase.
import json { Json }
import ./access { Viewer }
import ./state { Card, ListedFile, State }
import ./uploads

// What the crew are told about a card.
pub data CardReport is Json {
  id: Text,
  label: Text,
  listed_by: Text,
  listed_at: Moment,
  files: Int,
  files_to_upload: Int,
  safe_to_erase: Bool,
}

spec fn is_stored(state: State, viewer: Viewer, listed: ListedFile) -> Bool {
  state.files.row(viewer.key(listed.sha256)) is some(row)
    and viewer.sees(row) is some(file)
    and file.blob.size == listed.length
    and file.sha256 == listed.sha256
}

pub fn report(state: State, viewer: Viewer, id: Str, card: Card) -> CardReport {
  claim result.id == id and result.label == card.label
  claim result.safe_to_erase == every listed in card.files { is_stored(state, viewer, listed) }

  files_to_upload = count_unstored(state, viewer, card.files)
  CardReport {
    id,
    label: card.label,
    listed_by: card.listed_by,
    listed_at: card.listed_at,
    files: card.files.size,
    files_to_upload,
    safe_to_erase: files_to_upload == 0,
  }
}

fn count_unstored(state: State, viewer: Viewer, files: [ListedFile]) -> Size {
  claim (result == 0) == every listed in files { is_stored(state, viewer, listed) }

  var count: Size = 0
  for at, listed in files {
    invariant (count == 0) == every earlier in files[..at] { is_stored(state, viewer, earlier) }

    if uploads.stored_copy(state, viewer, listed) is none { count += 1 }
  }

  count
}
