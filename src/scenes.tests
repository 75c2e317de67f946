// Steps that the scenes share. A scene runs the real server on a simulated network, disk and clock.
import json
import server/scenarios { TestClient, anonymous, as_user }
import ./main

pub fn with_server(scene: fn()) { scenarios.run(main.main, scene) }

pub fn sign_up(name: Str) -> TestClient {
  as_user(name).with_login(anonymous().post("/join", "name={name}&password={name}+password", :form))
}

// Returns the new station's number.
pub fn register(operator: TestClient, name: Str) -> Int {
  operator.post("/stations", json.object().put("name", name).finish()).int_at("number")
}
