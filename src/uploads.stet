// The routes that store a listed file, and send it back.
//
// A wedding's files are kept by checksum and not by name. So two pictures with one name are two
// rows, and a mirrored card's copy of a file is already stored once the original is.
import error
import tasks
import server/attachments { File }
import server/http { Request, SignedIn }
import server/private_rows { Private }
import server/rules
import server/verbs { Verbs }
import ./access { Viewer }
import ./damage
import ./state { database, ListedFile, max_file_bytes, State }

pub fn add_routes(edit router: http.Router<Text>) {
  router.with(http.Options { max_body: max_file_bytes, stream_body: true }, group => {
    group.write_stream("PUT /weddings/:wedding/cards/:card/files/:number", upload)
  })

  router.stream("GET /weddings/:wedding/cards/:card/files/:number", download)
  router.background(damage.keep_saving)
}

// `state` has to come from `damage.read`.
pub fn is_stored(state: State, viewer: Viewer, listed: ListedFile) -> Bool {
  kept_copy(state, viewer, listed) is not none and not state.damaged.has(viewer.key(listed.sha256))
}

// Returns the upload that had the listed length and checksum, even if it has been damaged since.
fn kept_copy(state: State, viewer: Viewer, listed: ListedFile) -> File? {
  row = try state.files.get(viewer.key(listed.sha256))
  file = viewer.open(row)
  if matches(file, listed) { file } else { none }
}

fn matches(file: File, listed: ListedFile) -> Bool {
  file.blob.size == listed.length and file.sha256 == listed.sha256
}

fn listed_file(state: State, viewer: Viewer, card: Str, number: Int) -> ListedFile {
  row = error.found(state.cards.get(viewer.key(card)))
  error.found(viewer.open(row).files.get(number))
}

fn upload(
  caller: SignedIn<Text>,
  edit out: http.Stream,
  request: Request,
  wedding: Str,
  card: Str,
  number: Int,
) {
  // A listing's files never change, so this is still true when the body has arrived.
  listed = database.read(request, state => {
    listed_file(state, access.viewer_for(state, caller, wedding, :upload), card, number)
  })

  attachments.receive(
    request,
    rules.caller(caller),
    database.upload_folder(),
    listed.length,
    edit out,
    database,
    (state, tx) => access.writer_for(state, tx, wedding, :upload).wedding(),
    (state, tx, file) => {
      viewer = access.writer_for(state, tx, wedding, :upload)
      if not matches(file, listed) {
        fail error.new(
          422,
          "the file doesn't have the listed length and checksum",
          code: "mismatch",
        )
      }

      // This takes the place of any earlier copy, which the disk may have damaged since.
      state.files.put(viewer.key(file.sha256), Private(wedding, file))
      state.damaged.remove(viewer.key(file.sha256))
      http.empty(204)
    },
  )
}

fn download(
  caller: SignedIn<Text>,
  edit out: http.Stream,
  request: Request,
  wedding: Str,
  card: Str,
  number: Int,
) {
  (name, file) = database.read(request, state => {
    viewer = access.viewer_for(state, caller, wedding, :see_pictures)
    listed = listed_file(state, viewer, card, number)
    (copy listed.name, error.found(kept_copy(state, viewer, listed)))
  })

  (folder, base_name) = name.cut_last('/')
  attachments.send(
    request,
    database.upload_folder(),
    file,
    "application/octet-stream",
    base_name else folder,
    edit out,
  ) catch e {
    if is_disk_fault(e) { damage.note(wedding, file) }
    fail e
  }
}

// When in doubt, it's the disk's fault, since that only costs an upload. It isn't if the caller was
// refused or has gone, or if the request was stopped.
fn is_disk_fault(e: error.Error) -> Bool {
  e.cause is :damaged or (e.status >= 500 and e.source is not :listener and not tasks.is_canceled())
}
