// Which answers count toward a suggested size, through the real server.
import server/scenarios { Reply, TestClient, kill, start }
import ./clients { answer, as_ann, deny, fit, path_of, report, start_afresh_in, try_on, undo }
import ./samples { body }

const size_10 = body(830, 640, 880)

// Widens the shoulders by 10 mm, and says that the rest fits.
fn answer_full_round(ann: TestClient, fitting: Str) {
  _ = report(ann, fitting, "narrow shoulders")
  deny(ann, fitting, ["tight back", "tight bust", "tight sleeve", "short hem"])
}

// From a prompt at the shoulders' limit: what they need, the suggested size, and what that leaves.
fn advice(prompt: Reply) -> (Int, Text, Int) {
  expect prompt.text_at("next.step") == "change_size" and prompt.int_at("next.limit_mm") == 15
  (
    prompt.int_at("next.needed_mm"),
    prompt.text_at("next.suggestion.size"),
    prompt.int_at("next.suggestion.still_beyond_limits_mm"),
  )
}

test "a suggested size allows for what fitted at an earlier try-on" with scenarios {
  as_ann(ann => {
    fitting = path_of(fit(ann, samples.blouse().design, size_10))
    answer_full_round(ann, fitting)
    try_on(ann, fitting)
    if each(true, false) {
      expect advice(report(ann, fitting, "narrow shoulders")) == (20, "12", 2)
    } else {
      expect advice(report(ann, fitting, "narrow shoulders", 14)) == (24, "12", 6)
    }
  })
}

test "a suggested size allows for what fitted two try-ons and a restart ago" with scenarios {
  as_ann(ann => {
    fitting = path_of(fit(ann, samples.blouse().design, size_10))
    answer_full_round(ann, fitting)
    for _ in 0..2 { try_on(ann, fitting) }

    kill()
    start([])
    expect advice(report(ann, fitting, "narrow shoulders")) == (20, "12", 2)
  })
}

test "a suggested size allows for what was tolerated at an earlier try-on" with scenarios {
  as_ann(ann => {
    fitting = path_of(fit(ann, samples.blouse().design, size_10))
    _ = report(ann, fitting, "narrow shoulders")
    deny(ann, fitting, ["tight back"])
    _ = ann.post("{fitting}/answers", `{"symptom":"tight bust","present":true,"tolerate":true}`)
    try_on(ann, fitting)
    expect advice(report(ann, fitting, "narrow shoulders")) == (20, "12", 2)
  })
}

test "a suggested size ignores answers that were undone" with scenarios {
  as_ann(ann => {
    fitting = path_of(fit(ann, samples.blouse().design, size_10))
    answer_full_round(ann, fitting)
    undo(ann, fitting, ["short hem", "tight sleeve", "tight bust"])
    try_on(ann, fitting)
    expect advice(report(ann, fitting, "narrow shoulders")) == (20, "14", 0)
  })
}

test "a suggested size ignores a symptom that only waited" with scenarios {
  as_ann(ann => {
    fitting = path_of(fit(ann, samples.blouse().design, size_10))
    _ = report(ann, fitting, "narrow shoulders")
    expect answer(ann, fitting, "tight back", true).text_at("next.step") == "try_on"
    try_on(ann, fitting)
    expect advice(report(ann, fitting, "narrow shoulders", 14)) == (24, "16", 0)
  })
}

test "a suggested size ignores what was said before a change of size that kept nothing"
    with scenarios {
  as_ann(ann => {
    fitting = path_of(fit(ann, samples.blouse().design, size_10))
    answer_full_round(ann, fitting)
    try_on(ann, fitting)
    expect start_afresh_in(ann, fitting, "12").status() == 200
    expect start_afresh_in(ann, fitting, "10").status() == 200
    expect advice(report(ann, fitting, "narrow shoulders", 20)) == (20, "14", 0)
  })
}

test "a suggested size allows for an earlier answer whose repeat was undone" with scenarios {
  as_ann(ann => {
    fitting = path_of(fit(ann, samples.blouse().design, size_10))
    answer_full_round(ann, fitting)
    try_on(ann, fitting)
    deny(ann, fitting, ["wide shoulders"])
    deny(ann, fitting, ["narrow shoulders", "tight back", "tight bust", "tight sleeve"])
    undo(ann, fitting, ["tight sleeve", "tight bust", "tight back", "narrow shoulders"])
    expect advice(answer(ann, fitting, "narrow shoulders", true)) == (20, "12", 2)
  })
}
