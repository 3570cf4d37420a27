// Steps that the scenario tests share. Those run the real server on a simulated network, disk and
// clock.
import json
import server/scenarios { TestClient, as_user }
import ./main

const administrator_token = "a-token-for-tests-only"

pub fn with_server(scene: fn()) {
  scenarios.run(main.main, settings: ["ADMIN_TOKENS=root:{administrator_token}"], scene)
}

pub fn administrator() -> TestClient {
  as_user("root").with_header("authorization", "Bearer {administrator_token}")
}

pub fn named(name: Str) -> Text { json.object().put("name", name).finish() }

pub fn add_staff(name: Str) -> TestClient {
  as_user(name).with_login(administrator().post("/staff", named(name)))
}

pub fn add_device(name: Str) -> TestClient {
  as_user(name).with_login(administrator().post("/devices", named(name)))
}
