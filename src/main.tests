// These tests run the real server on a simulated network, disk and clock.
import server/access_test { Customer }
import server/request_search
import server/scenarios { anonymous, day, wait }
import ./clients { log_in, publish_blouse, sign_up }
import ./samples { blouse_json }

fn with_server(scenario: fn()) { scenarios.run(main, scenario) }

test "a member publishes a pattern, and is told where a bad one is wrong" with scenarios {
  with_server(() => {
    pat = sign_up("pat")
    published = pat.post("/patterns", blouse_json())
    expect published.status() == 201 and published.text_at("publisher") == "pat"
    expect anonymous().post("/patterns", blouse_json()).status() == 401

    refused = pat.post("/patterns", blouse_json().replace("[830, 870, ", "["))
    expect refused.status() == 400 and refused.text_at("field") == "measurements.bust.body_mm"
    expect refused.contains("must have one value for each size")

    // A name that's entered twice mustn't silently replace the first.
    expect pat.post("/patterns", blouse_json().replace(`"hip":`, `"waist":`)).status() == 400
  })
}

test "every member can browse the catalog, but only a publisher withdraws a pattern"
    with scenarios {
  with_server(() => {
    (pat, ann) = (sign_up("pat"), sign_up("ann"))
    (first, second) = (publish_blouse(pat), publish_blouse(pat))
    page = ann.get("/patterns?limit=1")
    expect page.text_at("patterns.0.id") == first
    expect ann.get("/patterns?from={page.text_at("next")}").text_at("patterns.0.id") == second
    expect ann.get("/patterns/{first}").int_at("pattern.measurements.bust.body_mm.1") == 870

    expect ann.delete("/patterns/{first}").status() == 403
    expect pat.delete("/patterns/{first}").status() == 204
    expect ann.get("/patterns/{first}").status() == 404
  })
}

// The tests that use this find each route by themselves, and copy the requests that it sends.
fn set_up_customer(name: Str) -> Customer {
  (owner, spare) = (sign_up(name), log_in(name))
  _ = publish_blouse(owner)
  Customer { people: [owner], leavers: [(spare, spare.new_request("POST", "/logout", ""))] }
}

test "each route keeps customers apart" with scenarios {
  set_time_limit(5m)
  access_test.run(with_server, set_up_customer, [
    :shared_reply("GET /patterns"),
    :shared("GET /patterns/:id"),
  ])
}

test "no sequence of requests breaks a rule" (seed: request_search.Seed) with scenarios {
  request_search.run(with_server, seed, set_up_customer)
}

test "an old session needs the password to delete the account" with scenarios {
  with_server(() => {
    ann = sign_up("ann")
    wait(day)
    expect ann.delete("/me").status() == 403
    expect ann.call("DELETE", "/me", `{"password":"ann password"}`).status() == 204
  })
}
