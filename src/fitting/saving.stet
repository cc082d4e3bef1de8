// A fitting as it's stored. A pattern can be far larger than the rest, so it's stored apart.
part of fitting

pub type SavedFitting {
  pub readonly pattern_id: Text? = none,
  own_pattern: Frozen<Pattern>?,  // In place of the id, if it began before patterns were shared.
  body: Body,
  size: Size,
  try_on: Int = 1,
  amounts: Amounts = Map(),
  tried: Amounts = Map(),
  outcomes: List<Outcome> = [],
  settled_earlier: Set<Name>? = none,
  fitted_earlier: Set<Name> = Set(),  // In place of that, if it was saved before paper alterations.
  paper: Amounts = Map(),
  cut_leftovers: Needs = Map(),
  kept: Set<Name> = Set(),
}

pub SavedFitting is store.Row { own_pattern as "pattern" }
pub SavedFitting is Equal

pub fn Fitting.to_saved(self, take pattern_id: Text?) -> SavedFitting {
  SavedFitting {
    own_pattern: if pattern_id is none { @pattern } else { none },
    pattern_id,
    body: @body,
    size: @size,
    try_on: @try_on,
    amounts: @amounts,
    tried: @tried,
    outcomes: @outcomes,
    settled_earlier: @settled_earlier,
    fitted_earlier: Set(),
    paper: @paper,
    cut_leftovers: @cut_leftovers,
    kept: @kept,
  }
}

// `shared` is the pattern that's stored under its id.
pub fn SavedFitting.resume(self, shared: Frozen<Pattern>?) -> Fitting {
  pattern = @own_pattern else shared else panic("a pattern is kept while it has a fitting")
  if not @suits(pattern.design) {
    panic("a fitting is resumed with the pattern that it began with")
  }

  Fitting {
    pattern,
    body: @body,
    size: @size,
    try_on: @try_on,
    amounts: @amounts,
    tried: @tried,
    outcomes: @outcomes,
    // An older row left out what was treated, but that's all that its garment could have had.
    settled_earlier: @settled_earlier else @fitted_earlier.union(Set.of(@tried.keys())),
    paper: @paper,
    cut_leftovers: @cut_leftovers,
    kept: @kept,
  }
}

// Whether it has all that a Fitting of this design claims.
fn SavedFitting.suits(self, design: Design) -> Bool {
  halted_at: Int? = @outcomes.find_where(outcome => outcome is :waiting | :beyond_limit(_))
  @size < design.sizes.size
    and allows(design, @amounts)
    and allows(design, @tried)
    and allows(design, @paper)
    and @paper.all((_, amount) => amount != 0)
    and @cut_leftovers.all((_, leftover) => leftover != 0)
    and @amounts.all((name, amount) => @tried.has(name) or amount != 0)
    and @tried.all((name, _) => @amounts.has(name))
    and (halted_at is none or halted_at == @outcomes.size - 1)
}

fn allows(design: Design, amounts: Amounts) -> Bool {
  amounts.all((name, amount) => {
    design.alterations.get(name) is some(limits) and limits.min_mm <= amount <= limits.max_mm
  })
}
