// Runs the real server on a simulated network, disk and clock, and signs people in to it.
import json
import server/scenarios { anonymous, as_user, Reply, TestClient }
import ../../main

pub fn with_server(scenario: fn()) {
  scenarios.run(main.main, settings: ["ADMIN_NAME=root", "ADMIN_PASSWORD=root password"], scenario)
}

pub fn log_in(name: Str) -> TestClient {
  as_user(name)
    .with_login(anonymous().post("/login", "name={name}&password={name}+password", :form))
}

pub fn hire(name: Str, role: Str) -> TestClient {
  person = json.object().put("name", name).put("password", "{name} password").put("role", role)
  expect log_in("root").post("/staff", person.finish()).status() == 201
  log_in(name)
}

pub fn set_policy(client: TestClient, endings: Str, max_nudge: Str) {
  policy = "\{\"endings\":[{endings}],\"max_nudge\":{max_nudge}}"
  expect client.put("/policy", policy).status() == 200
}

pub fn expect_refused(reply: Reply, status: Int, code: Str) {
  expect reply.status() == status and reply.text_at("error") == code
}
