// Requests that arrive at once, or again, or while the server is failing.
import tasks
import server/scenarios
import ./clients {
  answer, as_ann, deny, new_blouse, path_of, publish, report, sign_up, start_fitting, try_on,
}
import ./samples { blouse_json }

test "when two devices send the same answer at once, it's treated once" with scenarios {
  as_ann(ann => {
    fitting = new_blouse(ann)
    statuses = simulate(only: [], () => {
      tasks.map_index(2, _ => answer(ann, fitting, "wide shoulders", true).status())
    })

    expect statuses.has(200) and statuses.has(409)
    expect ann.get(fitting).json_at("untried_mm") == `{"shoulder width":-10}`
  })
}

test "a fitting that starts as the last one is deleted and the pattern is withdrawn still opens"
    with scenarios {
  as_ann(ann => {
    (pat, bo) = (sign_up("pat"), sign_up("bo"))
    blouse = publish(pat, blouse_json())
    anns = path_of(start_fitting(ann, blouse))
    replies = simulate(only: [], () => {
      tasks.map_index(3, n => match n {
        0 => start_fitting(bo, blouse)
        1 => ann.delete(anns)
        else => pat.delete("/patterns/{blouse}")
      })
    })

    expect replies[1].status() == 204 and replies[2].status() == 204
    if replies[0].status() == 201 {
      deny(bo, path_of(replies[0]), ["wide shoulders"])
    } else {
      expect replies[0].status() == 404 and scenarios.stored_rows("fitted_patterns").is_empty()
    }
  })
}

test "whatever fails, an acknowledged answer is kept and a retry doesn't alter twice"
    with scenarios {
  as_ann(ann => {
    fitting = new_blouse(ann)
    retrying = ann.with_header("idempotency-key", "first answer")
    reply = simulate(() => answer(retrying, fitting, "wide shoulders", true))
    if reply.end is :status(200) { expect ann.get(fitting).int_at("answers.size") == 1 }

    expect answer(retrying, fitting, "wide shoulders", true).status() == 200
    expect ann.get(fitting).json_at("untried_mm") == `{"shoulder width":-10}`
  })
}

test "a try-on that's sent again under its key doesn't count later alterations as tried"
    with scenarios {
  as_ann(ann => {
    fitting = new_blouse(ann)
    retrying = ann.with_header("idempotency-key", "first try-on")
    try_on(retrying, fitting)
    _ = report(ann, fitting, "narrow shoulders")
    try_on(retrying, fitting)
    expect answer(ann, fitting, "tight back", true).text_at("next.step") == "try_on"
  })
}
