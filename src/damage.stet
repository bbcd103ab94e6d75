// Remembers the stored copies that have failed to come back from the disk.
//
// A disk that can't be read may not take a write either. So a failure counts from the moment that
// it's noted in memory, and a background task keeps trying to save it.
import error
import tasks
import server/attachments { File }
import server/http { Request }
import server/private_rows { Private }
import server/rules
import ./state { database, State }

// `file` is the very copy that was read. One that's uploaded later isn't equal to it.
data Failure { wedding: Text, file: File }

const queue_changed = tasks.Notify.new()

// The failures that are still to be saved, oldest first.
pub type Queue { failures: List<Failure> = [] }

pub fn Queue.new() -> Queue { Queue {} }

fn Queue.add(edit self, take failure: Failure) {
  @failures.push_unique(failure)
  queue_changed.wake_all()
}

fn Queue.remove(edit self, saved: [Failure]) {
  @failures.retain(failure => not saved.has(failure))
  queue_changed.wake_all()
}

fn Queue.has(self, failure: Failure) -> Bool { @failures.has(failure) }
fn Queue.all(self) -> List<Failure> { @failures }

// The store's reserve for a full disk only takes small changes.
fn Queue.next_batch(self) -> List<Failure>? {
  if @failures.is_empty() { none } else { copy @failures.first_items(100) }
}

pub locked port Unsaved = Queue { add, remove, has, all, next_batch }

// Waits for the failure to be saved, so that a crash can't undo it once the caller has heard. If
// the disk is too slow for that, it still counts.
pub fn note(wedding: Str, file: File) {
  failure = Failure { wedding, file }
  Unsaved.add(failure)
  _ = queue_changed.wait_until(5s, () => not Unsaved.has(failure))
}

// Like `database.read`, but the state also has the failures that are still to be saved. Use it
// wherever a reply says whether a file is stored.
pub fn read<T: Copy + Owned>(request: Request, f: pure fn(State) -> T fails error.Error) -> T {
  // This comes first, so a failure that's being saved is seen in one place or the other.
  unsaved = Unsaved.all()
  database.read(request, state => {
    if unsaved.is_empty() { f(state) } else { f(with_failures(copy state, unsaved)) }
  })
}

fn with_failures(take state: State, failures: [Failure]) -> State {
  for failure in failures { apply(edit state, failure) }
  state
}

// Runs for as long as the server does.
pub fn keep_saving() {
  while queue_changed.wait_for_item(() => Unsaved.next_batch()) is :ok(batch) {
    database.change(rules.no_caller(), (state, tx) => {
      tx.allow_when_full()
      for failure in batch { apply(edit state, failure) }
    }) catch _ {
      _ = tasks.sleep(1s)  // The store has logged why.
      continue
    }

    Unsaved.remove(batch)
  }
}

fn apply(edit state: State, failure: Failure) {
  key = (failure.wedding, failure.file.sha256)
  if state.files.get(key) == Private(failure.wedding, failure.file) { state.damaged.put(key, ()) }
}
