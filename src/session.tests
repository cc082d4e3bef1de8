// Sessions and accounts, through the real server.
import server/scenarios { day, wait }
import ./clients { as_ann, log_in, new_tunic }

test "an old session needs the password to delete the account" with scenarios {
  as_ann(ann => {
    wait(day)
    expect ann.delete("/me").status() == 403
    expect ann.call("DELETE", "/me", `{"password":"ann password"}`).status() == 204
  })
}

test "logging one session out leaves the others" with scenarios {
  as_ann(ann => {
    fitting = new_tunic(ann)
    second = log_in("ann")
    expect second.post("/logout", "").status() == 204
    expect second.get(fitting).status() == 401 and ann.get(fitting).status() == 200
  })
}
