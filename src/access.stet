// Who may do what. Handlers don't test the caller themselves.
import error
import server/http
import server/private_rows { Private, Reader }
import server/saved_state { Tx }
import ./fitting { Fitting, SavedFitting }
import ./state { Listing, State }

pub fn permit_withdrawal(tx: Tx, listing: Listing) {
  if listing.publisher_id != tx.user_id {
    fail error.forbidden("only its publisher can withdraw a pattern")
  }
}

// Who is asking. The field is private, so that handlers can't read a fitting themselves.
pub check Viewer { reader: Reader }

pub fn viewer_for(caller: http.SignedIn<Text>) -> Viewer {
  claim result.reader.owner == caller.id

  Viewer { reader: private_rows.read_as(caller.id) }
}

// Who a change is for, which a handler can't set.
pub fn writer_for(tx: Tx) -> Viewer {
  claim result.reader.owner == tx.user_id

  Viewer { reader: private_rows.read_as(tx.user_id) }
}

pub fn Viewer.id(self) -> Str { @reader.owner }

pub fn Viewer.key(self, fitting_id: Str) -> (Text, Text) { (@id(), fitting_id) }

pub fn read_fitting(viewer: Viewer, stored: Private<SavedFitting>) -> SavedFitting? {
  claim if result is not none { stored.owner == viewer.reader.owner }

  stored.read(viewer.reader)
}

// Someone else's fitting gets 404, as if it didn't exist.
pub fn saved_fitting(state: State, viewer: Viewer, id: Str) -> SavedFitting {
  stored = error.found(state.fittings.get(viewer.key(id)))
  error.found(read_fitting(viewer, stored))
}

pub fn fitting(state: State, viewer: Viewer, id: Str) -> Fitting {
  state.resume(saved_fitting(state, viewer, id))
}

type Lookup = found(Fitting) | refused(error.Error)

fn look_up(state: State, viewer: Viewer, id: Str) -> Lookup {
  :found(fitting(state, viewer, id) catch refusal { return :refused(refusal) })
}

// Whether another member's fitting is added, changed or removed, the viewer gets the same fitting
// or the same refusal. `State.rules` guards the pattern that they share. This is only here to be
// proved.
pub fn hides_other_fittings(
  edit state: State,
  viewer: Viewer,
  id: Str,
  key: (Text, Text),
  take row: Private<SavedFitting>?,
) -> ProofOnly<Bool> fails nothing {
  claim result

  if key.0 == viewer.reader.owner { return proof_only(true) }
  before = look_up(state, viewer, id)
  match take row {
    some(stored) => state.fittings.put(key, stored)
    none => state.fittings.remove(key)
  }

  after = look_up(state, viewer, id)
  proof_only(identical(before, after))
}
