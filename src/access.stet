// Who may do what: a builder may do anything with their own batches, and nothing with anyone
// else's. Handlers look inside rows only through these functions.

import error
import server/http
import server/private_rows { Private, Reader }
import server/saved_state { Tx }
import ./state { Batch, State }

// Who is asking. The field is private, so that handlers can't read a row themselves.
pub check Viewer { reader: Reader }

pub fn viewer_for(caller: http.SignedIn<Text>) -> Viewer {
  claim result.reader.owner == caller.id

  Viewer { reader: private_rows.read_as(caller.id) }
}

// Who a change is for, which a handler can't set.
pub fn writer_for(tx: Tx) -> Viewer {
  claim result.reader.owner == tx.user_id

  Viewer { reader: private_rows.read_as(tx.user_id) }
}

// The id that the viewer's rows are kept under.
pub fn Viewer.builder(self) -> Str { @reader.owner }

// The key of one of those rows.
pub fn Viewer.key(self, id: Str) -> (Text, Text) { (@builder(), id) }

// Returns none if the viewer may not see this batch.
pub fn read_batch(viewer: Viewer, stored: Private<Batch>) -> read Batch? {
  claim (result is not none) == (stored.owner == viewer.reader.owner)

  stored.read(viewer.reader)
}

// Someone else's batch gets 404, as if it didn't exist.
pub fn batch(state: State, viewer: Viewer, id: Str) -> Batch {
  stored = error.found(state.batches.get(viewer.key(id)))
  read_batch(viewer, stored) else fail error.not_found()
}
