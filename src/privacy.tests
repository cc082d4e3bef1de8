// What one member can tell of another's fittings, through the real server.
import server/scenarios { Reply, TestClient, anonymous }
import server/two_worlds
import ./clients {
  answer, as_ann, blamed, correct, deny, path_of, publish, sign_up, start_fitting, with_server,
}
import ./samples { blouse_json }

test "a fitting starts in the nearest size, and is its sewist's alone" with scenarios {
  as_ann(ann => {
    pat = sign_up("pat")
    blouse = publish(pat, blouse_json())
    refused = ann.post("/patterns/{blouse}/fittings", `{"body_mm": {"bust": 880, "hip": 930}}`)
    expect blamed(refused) == "body_mm.waist"

    fitting = path_of(start_fitting(ann, blouse))
    expect ann.get(fitting).text_at("size") == "12"
    expect ann.get(fitting).json_at("measurements.1")
      == `{"name":"waist","body_mm":700,"chart_mm":670}`
    listed = ann.get("/fittings")
    expect listed.int_at("fittings.size") == 1 and listed.text_at("fittings.0.size") == "12"
    expect listed.text_at("fittings.0.pattern") == "Short-sleeved blouse"
    expect "/fittings/{listed.text_at("fittings.0.id")}" == fitting
    expect pat.get(fitting).status() == 404 and pat.delete(fitting).status() == 404
    expect ann.delete(fitting).status() == 204 and ann.get(fitting).status() == 404
  })
}

// This varies each field of each request in turn, so it uses the smallest pattern.
test "not even the publisher can tell that Ann has a fitting" with scenarios {
  set_time_limit(5m)
  two_worlds.run(with_server, worlds => {
    (pat, ann) = (sign_up("pat"), sign_up("ann"))
    sash = publish(pat, samples.sash_json())
    pats = pat.post("/patterns/{sash}/fittings", `{"body_mm": {"waist": 900}}`).text_at("id")
    _ = answer(pat, "/fittings/{pats}", "short", true)
    _ = pat.post("/fittings/{pats}/undo", `{"symptom":"short"}`)
    _ = pat.post("/fittings/{pats}/size", `{"size":"S"}`)
    _ = correct(pat, "/fittings/{pats}", `{"waist": 800}`)
    _ = worlds.secretly(
      owner: ann,
      outsiders: [pat, anonymous()],
      () => ann.post("/patterns/{sash}/fittings", `{"body_mm": {"waist": 700}}`),
    )
  })
}

// Has a new member named Pat publish the blouse, which Ann then fits this many times. Returns all
// that Pat is told by every kind of write from then on, without the ids.
fn what_pat_is_told(ann: TestClient, fitting_count: Int) -> List<(Int, Text)> {
  pat = sign_up("pat")
  (blouse, spare) = (publish(pat, blouse_json()), publish(pat, blouse_json()))
  for _ in 0..fitting_count {
    for id in [blouse, spare] {
      deny(ann, path_of(start_fitting(ann, id)), ["wide shoulders"])
    }
  }

  published = pat.post("/patterns", blouse_json())
  started = start_fitting(pat, blouse)
  fitting = path_of(started)
  replies: List<Reply> = [
    published,
    started,
    answer(pat, fitting, "wide shoulders", true),
    pat.post("{fitting}/undo", `{"symptom":"wide shoulders"}`),
    pat.post("{fitting}/try-ons", ""),
    pat.post("{fitting}/size", `{"size":"14"}`),
    correct(pat, fitting, `{"hip": 940}`),
    pat.delete("/patterns/{blouse}"),
    start_fitting(pat, blouse),
    pat.delete(fitting),
    pat.delete("/me"),
  ]

  replies.map(reply => {
    (
      reply.status(),
      reply.body.replace(published.text_at("id"), "").replace(started.text_at("id"), ""),
    )
  })
}

// When a write is refused, `two_worlds` may delete the outsider's own rows until it works, and then
// misses that the other world wouldn't have refused it. So this compares each write's first try.
test "no write tells a publisher how many fittings others have" with scenarios {
  as_ann(ann => {
    unfitted = what_pat_is_told(ann, 0)
    expect unfitted.map(told => told.0) == [201, 201, 200, 200, 200, 200, 200, 204, 404, 204, 204]
    for count in 1..=3 { expect what_pat_is_told(ann, count) == unfitted }
  })
}

test "withdrawing a pattern tells nothing of its fittings, and they go on" with scenarios {
  as_ann(ann => {
    pat = sign_up("pat")
    for count in 0..=3 {
      blouse = publish(pat, blouse_json())
      fittings = List.filled_by(count, _ => path_of(start_fitting(ann, blouse)))
      for fitting in fittings {
        expect answer(ann, fitting, "wide shoulders", true).status() == 200
      }

      withdrawn = pat.delete("/patterns/{blouse}")
      expect withdrawn.status() == 204 and withdrawn.body.is_empty()
      for fitting in fittings {
        expect ann.get(fitting).json_at("untried_mm") == `{"shoulder width":-10}`
        deny(ann, fitting, ["narrow shoulders"])
      }
    }
  })
}
