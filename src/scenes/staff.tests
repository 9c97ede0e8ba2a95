// Logging in, and who may add or remove whom.
import json
import server/scenarios { anonymous, as_user, kill, start }
import ../access { Role }
import ./helpers/server { hire, log_in, with_server }

with scenarios

fn staff_path(name: Str) -> Text {
  staff = log_in("root").get("/staff")
  for at in 0..staff.int_at("staff.size") {
    if staff.text_at("staff.{at}.name") == name { return "/staff/{staff.text_at("staff.{at}.id")}" }
  }

  panic("they're on the staff")
}

test "only an admin adds and removes staff, and only a manager sets the policy" {
  with_server(() => {
    (root, mia, ned) = (log_in("root"), hire("mia", "manager"), hire("ned", "merchandiser"))
    policy = `{"endings":[49,99],"max_nudge":1}`
    expect ned.put("/policy", policy).status() == 403
    expect mia.put("/policy", policy).status() == 200
    expect mia.post("/staff", `{"name":"x","password":"x password","role":"admin"}`).status() == 403

    staff = root.get("/staff")
    expect staff.text_at("staff.1.role") == "manager"
    expect mia.delete("/staff/{staff.text_at("staff.2.id")}").status() == 403
    expect root.delete("/staff/{staff.text_at("staff.1.id")}").status() == 204
    expect mia.get("/policy").status() == 401
  })
}

test "the owner removes an admin who leaves, and nobody makes or removes an owner" {
  with_server(() => {
    (root, ann, _) = (log_in("root"), hire("ann", "admin"), hire("bob", "admin"))
    expect ann.delete(staff_path("bob")).status() == 403
    expect ann.delete(staff_path("root")).status() == 403
    for client in [ann, root] {
      expect client.post("/staff", `{"name":"x","password":"x password","role":"owner"}`).status()
        == 400
    }

    expect root.delete(staff_path("ann")).status() == 204
    expect ann.get("/policy").status() == 401
    expect root.delete(staff_path("root")).status() == 403
    expect root.get("/staff").text_at("staff.0.role") == "owner"
  })
}

// This tries every role that there is, so one that's added later has to be removable too.
test "whatever role someone is given, the first account can remove them, and no peer can" {
  with_server(() => {
    (root, asker, given) = (log_in("root"), each(Role.all), each(Role.all))
    client = if asker is :owner { root } else { hire("asker", asker.name) }
    person =
      json.object().put("name", "noor").put("password", "noor password").put("role", given.name)
    added = client.post("/staff", person.finish()).status()
    is_admin = asker is :admin or asker is :owner
    expect added == if not is_admin { 403 } else if given is :owner { 400 } else { 201 }
    if given is :owner { return }

    noor = if added == 201 { log_in("noor") } else { hire("noor", given.name) }
    path = staff_path("noor")
    may_remove = asker is :owner or (asker is :admin and given is not :admin)
    expect client.delete(staff_path("root")).status() == 403
    expect client.delete(path).status() == if may_remove { 204 } else { 403 }
    if not may_remove { expect root.delete(path).status() == 204 }
    expect noor.get("/policy").status() == 401
  })
}

test "a shop that has staff gets an owner from a new ADMIN_NAME, but not from one that's in use" {
  with_server(() => {
    ann = hire("ann", "admin")
    start(["ADMIN_NAME=ann", "ADMIN_PASSWORD=ann password"])
    start(["ADMIN_NAME=olga", "ADMIN_PASSWORD=olga password"])
    staff = ann.get("/staff")
    expect staff.text_at("staff.1.role") == "admin" and staff.text_at("staff.2.role") == "owner"
    expect log_in("olga").delete(staff_path("root")).status() == 403
    expect log_in("olga").delete(staff_path("ann")).status() == 204
  })
}

test "a new password replaces the one that the admin chose" {
  with_server(() => {
    ned = hire("ned", "merchandiser")
    reply = ned.post("/password", `{"old_password":"ned password","new_password":"only I know"}`)
    expect as_user("ned").with_login(reply).get("/policy").status() == 200
    expect anonymous().post("/login", "name=ned&password=ned+password", :form).status() == 401
  })
}

test "logging out ends that session for good, and no other" {
  with_server(() => {
    (ended, other) = (hire("ned", "merchandiser"), log_in("ned"))
    expect ended.post("/logout", "").status() == 204
    for _ in 0..2 {
      expect ended.get("/policy").status() == 401 and other.get("/policy").status() == 200
      kill()
      start([])
    }
  })
}
