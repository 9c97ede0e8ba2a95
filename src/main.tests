// These tests run the real server on a simulated network, disk and clock.
import json
import server/scenarios { Reply, TestClient, anonymous, as_user, kill, start }

with scenarios

fn with_server(scenario: fn()) {
  scenarios.run(main, settings: ["ADMIN_NAME=root", "ADMIN_PASSWORD=root password"], scenario)
}

fn log_in(name: Str) -> TestClient {
  as_user(name)
    .with_login(anonymous().post("/login", "name={name}&password={name}+password", :form))
}

fn hire(name: Str, role: Str) -> TestClient {
  person = json.object().put("name", name).put("password", "{name} password").put("role", role)
  expect log_in("root").post("/staff", person.finish()).status() == 201
  log_in(name)
}

test "the policy is checked, and survives a crash" {
  with_server(() => {
    root = log_in("root")
    expect anonymous().get("/policy").status() == 401
    expect root.get("/policy").body == `{"endings":[49,99],"max_nudge":5.00}`
    expect root.put("/policy", `{"endings":[],"max_nudge":5}`).status() == 400
    expect root.put("/policy", `{"endings":[100],"max_nudge":5}`).status() == 400
    expect root.put("/policy", `{"endings":[95],"max_nudge":-1}`).status() == 400
    expect root.put("/policy", `{"endings":[95],"max_nudge":2.5}`).status() == 200

    kill()
    start([])
    expect root.get("/policy").body == `{"endings":[95],"max_nudge":2.50}`
  })
}

test "only an admin adds and removes staff, and only a manager sets the policy" {
  with_server(() => {
    (root, mia, ned) = (log_in("root"), hire("mia", "manager"), hire("ned", "merchandiser"))
    policy = `{"endings":[49,99],"max_nudge":1}`
    expect ned.put("/policy", policy).status() == 403
    expect mia.put("/policy", policy).status() == 200
    expect mia.post("/staff", `{"name":"x","password":"x password","role":"admin"}`).status() == 403

    staff = root.get("/staff")
    expect staff.text_at("staff.1.role") == "manager"
    expect mia.delete("/staff/{staff.text_at("staff.2.id")}").status() == 403
    expect root.delete("/staff/{staff.text_at("staff.1.id")}").status() == 204
    expect mia.get("/policy").status() == 401
  })
}

test "a new password replaces the one that the admin chose" {
  with_server(() => {
    ned = hire("ned", "merchandiser")
    reply = ned.post("/password", `{"old_password":"ned password","new_password":"only I know"}`)
    expect as_user("ned").with_login(reply).get("/policy").status() == 200
    expect anonymous().post("/login", "name=ned&password=ned+password", :form).status() == 401
  })
}
