// The routes for the shop's policy.
import server/http { Request, Response }
import server/verbs { Verbs }
import ./access { Manager, Merchandiser }
import ./policy { Policy }
import ./refusals { broken_rule }
import ./state { database }

pub fn add_routes(edit router: http.Router<Text>) {
  router.read("GET /policy", show)

  // allow(mass-assignment): A manager sets every field of the policy.
  router.write("PUT /policy", save)
}

fn show(_: Merchandiser) -> Policy { database.state().policy }

fn save(manager: Manager, request: Request, policy: Policy) -> Response {
  database.write(request, manager.caller, (state, _) => {
    if state.first_fault_under(policy) is some(fault) { return broken_rule(fault) }
    state.policy = policy
    http.json_of(200, policy)
  })
}
