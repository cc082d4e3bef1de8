// The steps that the server's tests share.
import server/scenarios { TestClient, anonymous, as_user }
import ./samples

pub fn sign_up(name: Str) -> TestClient {
  as_user(name).with_login(anonymous().post("/join", "name={name}&password={name}+password", :form))
}

pub fn log_in(name: Str) -> TestClient {
  as_user(name)
    .with_login(anonymous().post("/login", "name={name}&password={name}+password", :form))
}

// Returns the pattern's id.
pub fn publish_blouse(publisher: TestClient) -> Text {
  publisher.post("/patterns", samples.blouse_json()).text_at("id")
}
