// Tests of the whole server, which find each route by themselves. Like the other scenes, they run
// on a simulated network, disk and clock. clients.tests has the steps that all of them share.
import server/access_test { Customer }
import server/request_search
import server/scenarios
import ./clients { answer, correct, log_in, path_of, publish, sign_up, start_fitting, with_server }
import ./samples { blouse_json }

// The tests below copy the requests that this sends.
fn set_up_customer(name: Str) -> Customer {
  (owner, spare) = (sign_up(name), log_in(name))
  named_blouse = blouse_json()
    .replace("Move the shoulder", "{name} moves the shoulder")
    .replace("Short-sleeved blouse", "{name} blouse")
  fitting = path_of(start_fitting(owner, publish(owner, named_blouse)))
  expect owner.post("/patterns", samples.sampler_json()).status() == 201
  _ = owner.post("{fitting}/size", `{"size":"16","keep":true}`)
  _ = owner.post("{fitting}/size", `{"size":"14","keep":false}`)
  _ = answer(owner, fitting, "wide shoulders", false)
  _ = owner.post("{fitting}/undo", `{"symptom":"wide shoulders"}`)
  _ = answer(owner, fitting, "wide shoulders", true)
  _ = correct(owner, fitting, `{"waist": 710, "hip": 940}`)
  _ = owner.get("{fitting}/fabric?width_mm=1400")
  Customer { people: [owner], leavers: [(spare, spare.new_request("POST", "/logout", ""))] }
}

// The exceptions are for the catalog, which every member may read and fit.
test "each route keeps customers apart" with scenarios {
  set_time_limit(5m)
  access_test.run(with_server, set_up_customer, [
    :shared_reply("GET /patterns"),
    :shared("GET /patterns/:id"),
    :shared_input("POST /patterns/:id/fittings", "id"),
  ])
}

test "no sequence of requests breaks a rule" (seed: request_search.Seed) with scenarios {
  set_time_limit(5m)
  request_search.run(with_server, seed, set_up_customer)
}
