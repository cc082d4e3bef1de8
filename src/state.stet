// The stored data, and the rules that every change to it has to pass.
import server/private_rows { Private }
import server/saved_state { Tx }
import server/store
import ./fitting { Fitting }
import ./pattern { Pattern }

const max_patterns = 500
const max_fittings = 200

// A pattern in the catalog, which every member may read.
pub data Listing { publisher_id: Text, publisher_name: Text, pattern: Frozen<Pattern> }

pub data ListingIndexes { publisher: store.Index<Text> }

pub ListingIndexes is store.Indexes<Text, Listing> {
  fn add_keys(edit self, _id: Text, listing: Listing) { @publisher.add(listing.publisher_id) }
}

pub type State {
  pub catalog: store.Table<Text, Listing, store.InMemory, ListingIndexes> = store.Table(),
  pub fittings: store.Table<(Text, Text), Private<Fitting>> = store.Table(),  // by sewist and id
}

pub State is store.Tables

pub const database = saved_state.Database<State>.new()

// Deletes a removed member's rows. The library calls it as that member.
pub fn State.remove_member(edit self, edit tx: Tx, _member_id: Str) {
  State { catalog: _, fittings: _ } = self  // A new table won't compile until it's listed here.
  for id in @catalog.all_with_key(it => it.publisher, tx.user_id).keys() { @catalog.remove(id) }
  _ = @fittings.remove_range(:under(tx.user_id))
}

pub State is saved_state.Stored {
  keeps_members = true

  fn rules(before: State, after: State, edit tx: Tx) {
    State { catalog, fittings } = after  // A new table won't compile until it's listed here.

    only_own_patterns = catalog.all_old_rows(before.catalog, row => row.publisher_id == tx.user_id)
      and catalog.all_new_values(before.catalog, row => row.publisher_id, id => id == tx.user_id)
    tx.guard_rule("a member can publish and withdraw only their own patterns", only_own_patterns)

    tx.guard_rule(
      "a member's patterns are within the quota",
      catalog.count_by(it => it.publisher, tx.user_id) <= max_patterns,
      message: "You have too many patterns.",
    )

    only_own_fittings = fittings.all_changes(before.fittings, ((id, _), _, _) => id == tx.user_id)
      and fittings.all_new_values(before.fittings, row => row.owner, id => id == tx.user_id)
    kept_own_fittings = tx.keeps_rule("a sewist changes only their own fittings", only_own_fittings)
    proved require kept_own_fittings

    tx.guard_rule(
      "a member's fittings are within the quota",
      fittings.count_under(tx.user_id) <= max_fittings,
      message: "You have too many fittings.",
    )
  }
}
