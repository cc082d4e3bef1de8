// A fitting as it's stored. A pattern can be far larger than the rest, so it's stored apart.
part of fitting

pub type SavedFitting {
  pub readonly pattern_id: Text? = none,
  own_pattern: Frozen<Pattern>?,  // In place of the id, if it began before patterns were shared.
  body: Body,
  size: Size,
  try_on: Int = 1,
  amounts: Amounts = Map(),
  tried: Amounts = Map(),
  outcomes: List<Outcome> = [],
  settled_earlier: Set<Name>? = none,
  fitted_earlier: Set<Name> = Set(),  // In place of that, if it was saved before paper alterations.
  paper: Amounts = Map(),
  cut_leftovers: Needs = Map(),  // A Fitting's `unmade`, under the name that it's stored by.
  kept: Set<Name> = Set(),
}

pub SavedFitting is store.Row { own_pattern as "pattern" }

pub SavedFitting is Equal

pub fn Fitting.to_saved(self, take pattern_id: Text?) -> SavedFitting {
  SavedFitting {
    own_pattern: if pattern_id is none { @pattern } else { none },
    pattern_id,
    body: @body,
    size: @size,
    try_on: @try_on,
    amounts: @amounts,
    tried: @tried,
    outcomes: @outcomes,
    settled_earlier: @settled_earlier,
    fitted_earlier: Set(),
    paper: @paper,
    cut_leftovers: @unmade,
    kept: @kept,
  }
}

// `shared` is the pattern that's stored under its id.
pub fn SavedFitting.resume(self, shared: Frozen<Pattern>?) -> Fitting {
  pattern = @own_pattern else shared else panic("a pattern is kept while it has a fitting")
  if not @suits(pattern.design) {
    panic("a fitting is resumed with the pattern that it began with")
  }

  Fitting {
    pattern,
    body: @body,
    size: @size,
    try_on: @try_on,
    amounts: @amounts,
    tried: @tried,
    outcomes: @outcomes,
    settled_earlier: @settled_earlier else @settled_in_older_row(),
    paper: @paper,
    unmade: @cut_leftovers,
    kept: @kept,
  }
}

// A row from before paper alterations lists only the remedies whose symptoms were absent or
// tolerated. But only a treatment could alter anything then, and each try-on copied every total to
// `tried`, even one that had come back to 0. So `tried` names just the remedies that were treated
// at earlier try-ons. In a newer row it doesn't, since it has paper alterations and corrections
// too.
fn SavedFitting.settled_in_older_row(self) -> Set<Name> {
  @fitted_earlier.union(Set.of(@tried.keys()))
}

// Whether it has all that a Fitting of this design claims.
fn SavedFitting.suits(self, design: Design) -> Bool {
  halted_at: Int? = @outcomes.find_where(outcome => outcome is :waiting | :beyond_limit(_))
  @size < design.sizes.size
    and allows(design, @amounts)
    and allows(design, @tried)
    and allows(design, @paper)
    and @paper.all((_, amount) => amount != 0)
    and @cut_leftovers.all((_, amount) => amount != 0)
    and @amounts.all((name, amount) => @tried.has(name) or amount != 0)
    and @tried.all((name, _) => @amounts.has(name))
    and (halted_at is none or halted_at == @outcomes.size - 1)
}

fn allows(design: Design, amounts: Amounts) -> Bool {
  amounts.all((name, amount) => {
    design.alterations.get(name) is some(limits) and limits.min_mm <= amount <= limits.max_mm
  })
}
