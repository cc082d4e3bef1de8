// Who may do what. Handlers don't test the caller themselves.
import error
import server/saved_state { Tx }
import ./state { Listing }

pub fn permit_withdrawal(tx: Tx, listing: Listing) {
  if listing.publisher_id != tx.user_id {
    fail error.forbidden("only its publisher can withdraw a pattern")
  }
}
