// The stored data, and the rules that every change to it has to pass.
import server/private_rows { Private }
import server/saved_state { Tx }
import server/store
import ./access
import ./fitting { Fitting, SavedFitting }
import ./pattern { Pattern }

const max_patterns = 500
const max_fittings = 200

// A pattern in the catalog, which every member may read.
pub data Listing { publisher_id: Text, publisher_name: Text, pattern: Frozen<Pattern> }

pub data ListingIndexes { publisher: store.Index<Text> }

pub ListingIndexes is store.Indexes<Text, Listing> {
  fn add_keys(edit self, _id: Text, listing: Listing) { @publisher.add(listing.publisher_id) }
}

pub data FittingIndexes { pattern: store.Index<Text> }

pub FittingIndexes is store.Indexes<(Text, Text), Private<SavedFitting>> {
  fn add_keys(edit self, _key: (Text, Text), stored: Private<SavedFitting>) {
    if stored.read_for_index(@pattern).pattern_id is some(id) { @pattern.add(id) }
  }
}

pub type State {
  pub catalog: store.Table<Text, Listing, store.InMemory, ListingIndexes> = store.Table(),

  // By sewist and id.
  pub fittings: store.Table<(Text, Text), Private<SavedFitting>, store.InMemory, FittingIndexes> =
    store.Table(),

  // One copy of each pattern that has fittings, by its id. Withdrawing the pattern leaves this.
  pub fitted_patterns: store.Table<Text, Frozen<Pattern>> = store.Table(),
}

pub State is store.Tables

pub const database = saved_state.Database<State>.new()

pub fn State.resume(self, saved: SavedFitting) -> Fitting {
  id = saved.pattern_id else return saved.resume(none)
  saved.resume(@fitted_patterns.get(id))
}

// Deletes one of the writer's fittings, and the copy of its pattern if no other fitting needs that.
pub fn State.remove_fitting(edit self, tx: Tx, id: Str) {
  viewer = access.writer_for(tx)
  saved = access.saved_fitting(self, viewer, id)
  @fittings.remove(viewer.key(id))
  if saved.pattern_id is some(pattern_id) and not @is_fitted(pattern_id) {
    @fitted_patterns.remove(pattern_id)
  }
}

fn State.is_fitted(self, pattern_id: Text) -> Bool {
  @fittings.count_by(it => it.pattern, pattern_id) > 0
}

// Deletes a removed member's rows. The library calls it as that member.
pub fn State.remove_member(edit self, edit tx: Tx, _member_id: Str) {
  // A new table won't compile until it's listed here.
  State { catalog: _, fittings: _, fitted_patterns: _ } = self
  for id in @catalog.all_with_key(it => it.publisher, tx.user_id).keys() { @catalog.remove(id) }
  for (_, id) in @fittings.all().under(tx.user_id).keys() { @remove_fitting(tx, id) }
}

fn State.keeps_just_if_fitted(self, pattern_id: Text) -> Bool {
  @fitted_patterns.has(pattern_id) == @is_fitted(pattern_id)
}

fn pattern_id_of(tx: Tx, row: Private<SavedFitting>?) -> Text? {
  access.read_fitting(access.writer_for(tx), try row)?.pattern_id
}

pub State is saved_state.Stored {
  keeps_members = true

  fn rules(before: State, after: State, edit tx: Tx) {
    // A new table won't compile until it's listed here.
    State { catalog, fittings, fitted_patterns } = after

    only_own_patterns = catalog.all_old_rows(before.catalog, row => row.publisher_id == tx.user_id)
      and catalog.all_new_values(before.catalog, row => row.publisher_id, id => id == tx.user_id)
    tx.guard_rule("a member can publish and withdraw only their own patterns", only_own_patterns)

    tx.guard_rule(
      "a member's patterns are within the quota",
      catalog.count_by(it => it.publisher, tx.user_id) <= max_patterns,
      message: "You have too many patterns.",
    )

    // This isn't a claim on Pattern, since those that were published before it have to open.
    sizes_in_order = catalog.all_changes(before.catalog, (_, _, now) => {
      listing = now else return true
      listing.pattern.design.has_sizes_in_order()
    })

    kept_sizes_in_order = tx.keeps_rule("a new pattern's sizes are in order", sizes_in_order)
    proved require kept_sizes_in_order

    only_own_fittings = fittings.all_changes(before.fittings, ((id, _), _, _) => id == tx.user_id)
      and fittings.all_new_values(before.fittings, row => row.owner, id => id == tx.user_id)
    kept_own_fittings = tx.keeps_rule("a sewist changes only their own fittings", only_own_fittings)
    proved require kept_own_fittings

    tx.guard_rule(
      "a member's fittings are within the quota",
      fittings.count_under(tx.user_id) <= max_fittings,
      message: "You have too many fittings.",
    )

    unedited = fitted_patterns.all_changes(before.fitted_patterns, (_, was, now) => {
      was is none or now is none or was == now
    })

    tx.guard_rule("a pattern never changes under its fittings", unedited)

    copies_agree = fitted_patterns.all_changes(before.fitted_patterns, (id, _, _) => {
      after.keeps_just_if_fitted(id)
    })

    fittings_agree = fittings.all_changes(before.fittings, (_, was, now) => {
      [was, now].filter_map(row => pattern_id_of(tx, row)).all(id => after.keeps_just_if_fitted(id))
    })

    tx.guard_rule("a pattern is kept just while it has fittings", copies_agree and fittings_agree)
  }
}
