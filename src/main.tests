// These two tests find every route by themselves. The server's other tests are in scenes/, by
// subject.
import server/access_test { Customer }
import server/request_search
import server/scenarios
import ./scenes/helpers/families { boxes }
import ./scenes/helpers/proposals { accept, reject, rework, submitted, suggest, undo }
import ./scenes/helpers/server { hire, log_in, with_server }

with scenarios

// Both tests copy these requests. They set up two "customers", which here are two teams in the same
// shop.
fn set_up_team(name: Str) -> Customer {
  (manager, merchandiser) =
    (hire("{name}_manager", "manager"), hire("{name}_buyer", "merchandiser"))
  _ = manager.put("/policy", `{"endings":[49,99],"max_nudge":7}`)
  for id in ["{name}_tea", "{name}_jam", "{name}_oil", "{name}_salt"] {
    _ = manager.put("/families/{id}", boxes(id, 399, 749))
  }

  repricing = submitted(merchandiser, `{"category":"drinks","percent":25}`)
  _ = accept(manager, repricing.proposal("{name}_tea"))
  _ = accept(manager, repricing.proposal("{name}_salt"))
  _ = undo(manager, repricing.proposal("{name}_salt"))
  _ = reject(manager, repricing.proposal("{name}_jam"))
  _ = suggest(merchandiser, repricing.proposal("{name}_oil"))
  _ = rework(
    merchandiser,
    repricing.proposal("{name}_oil"),
    "\{\"sku\":\"{name}_oil-s\",\"price\":549}",
  )
  _ = hire("{name}_spare", "merchandiser").post(
    "/password",
    "\{\"old_password\":\"{name}_spare password\",\"new_password\":\"a new password\"}",
  )
  Customer {
    people: [log_in("root"), manager, merchandiser],
    refused: [
      (manager, "/staff/*"),
      (merchandiser, "/staff/*"),
      (merchandiser, "POST PUT DELETE /policy /families/* /repricings/:id"),
      (merchandiser, "/repricings/:id/families/:family/accept"),
      (merchandiser, "/repricings/:id/families/:family/reject"),
      (merchandiser, "/repricings/:id/families/:family/undo"),
    ],
  }
}

test "a stranger sees nothing, and each role keeps to its routes" {
  set_time_limit(5m)
  access_test.run(with_server, set_up_team, [:shared("/*")])
}

// This sends thousands of generated requests, and fails if one breaks one of `State.rules`,
// causes a panic or gets a 500.
test "no sequence of requests breaks a rule" (seed: request_search.Seed) {
  set_time_limit(5m)
  request_search.run(with_server, seed, set_up_team)
}
