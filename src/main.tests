// These tests run the real server on a simulated network, disk and clock.
import server/scenarios { Reply, TestClient, anonymous, as_user, kill, start }

with scenarios

fn with_server(scenario: fn()) {
  scenarios.run(main, settings: ["ADMIN_NAME=root", "ADMIN_PASSWORD=root password"], scenario)
}

fn log_in(name: Str) -> TestClient {
  as_user(name)
    .with_login(anonymous().post("/login", "name={name}&password={name}+password", :form))
}

test "the policy is checked, and survives a crash" {
  with_server(() => {
    root = log_in("root")
    expect anonymous().get("/policy").status() == 401
    expect root.get("/policy").body == `{"endings":[49,99],"max_nudge":5.00}`
    expect root.put("/policy", `{"endings":[],"max_nudge":5}`).status() == 400
    expect root.put("/policy", `{"endings":[100],"max_nudge":5}`).status() == 400
    expect root.put("/policy", `{"endings":[95],"max_nudge":-1}`).status() == 400
    expect root.put("/policy", `{"endings":[95],"max_nudge":2.5}`).status() == 200

    kill()
    start([])
    expect root.get("/policy").body == `{"endings":[95],"max_nudge":2.50}`
  })
}
