// Steps that cancel out. Nothing here ever runs: each function is only here to be proved.
part of fitting

// Any answer can be undone, and then leaves no trace.
pub fn undo_restores(fitting: Fitting, name: Str, finding: Finding) -> Bool {
  claim succeeds
  claim if succeeds and fitting.is_true_to_body() { result }

  var changed = copy fitting
  changed.answer(name, finding) catch _ { return true }
  changed.undo(name)
  prove changed.has_answers_of(fitting)
  prove every alteration: Name {
    changed.goes_by_body(alteration) == fitting.goes_by_body(alteration)
  }

  prove every alteration: Name {
    if not fitting.lags_behind_body(alteration) { changed.agrees_on(fitting, alteration) }
  }

  prove if fitting.is_true_to_body() { changed.amounts == fitting.amounts }
  prove if fitting.is_true_to_body() { changed.tried == fitting.tried }
  prove if fitting.is_true_to_body() { changed.unmade == fitting.unmade }
  prove identical(
    (changed.pattern, changed.body, changed.paper, changed.kept),
    (fitting.pattern, fitting.body, fitting.paper, fitting.kept),
  )
  prove if fitting.is_true_to_body() { changed == fitting }
  changed == fitting
}

// Correcting any figures, and putting them straight back, leaves every total as it was.
pub fn putting_back_restores(fitting: Fitting, figures: Body, originals: Body) -> ProofOnly<Bool> {
  claim if succeeds and fitting.is_true_to_body() { result }

  var changed = copy fitting
  changed.correct(figures)
  changed.correct(originals)
  proof_only(
    if changed.body == fitting.body {
      changed.size == fitting.size and are_same_totals(changed.amounts, fitting.amounts)
    }
  )
}

// Saving a fitting loses nothing, and it can always be resumed.
pub fn saving_keeps_all(fitting: Fitting, pattern_id: Text?) -> ProofOnly<Bool> {
  claim result
  claim never panics

  shared: Frozen<Pattern>? = if pattern_id is none { none } else { fitting.pattern }
  proof_only(identical(fitting.to_saved(pattern_id).resume(shared), fitting))
}
