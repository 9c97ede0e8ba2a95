// The routes by which a manager decides on a repricing, one family at a time.
import error
import server/http { Request, Response }
import server/verbs { Verbs }
import ./access { Manager }
import ./family { Name }
import ./proposal { Signature }
import ./refusals { or_refusal }
import ./repricing_routes { saved_proposal }
import ./review
import ./state { database }
import ./undo

pub fn add_routes(edit router: http.Router<Text>) {
  router.write("POST /repricings/:id/families/:family/accept", accept)
  router.write("POST /repricings/:id/families/:family/reject", reject)
  router.write("POST /repricings/:id/families/:family/undo", undo_proposal)
  router.write("DELETE /repricings/:id", delete)
}

// The version of the proposal that the manager read.
data Seen is http.Query { version: Int = 1 }

fn accept(manager: Manager, request: Request, id: Str, family: Name, seen: Seen) -> Response {
  database.write(request, manager.caller, (state, tx) => or_refusal(() => {
    review.accept(edit state, id, family, seen.version, Signature.of(tx), revision: tx.new_id())
    saved_proposal(state, id, family)
  }))
}

fn reject(manager: Manager, request: Request, id: Str, family: Name, seen: Seen) -> Response {
  database.write(request, manager.caller, (state, tx) => or_refusal(() => {
    review.reject(edit state, id, family, seen.version, Signature.of(tx))
    saved_proposal(state, id, family)
  }))
}

fn undo_proposal(
  manager: Manager,
  request: Request,
  id: Str,
  family: Name,
  seen: Seen,
) -> Response {
  database.write(request, manager.caller, (state, tx) => or_refusal(() => {
    undo.undo(edit state, id, family, seen.version, Signature.of(tx), revision: tx.new_id())
    saved_proposal(state, id, family)
  }))
}

// This withdraws the proposals that are pending. Prices that were accepted stay.
fn delete(manager: Manager, request: Request, id: Str) -> Response {
  database.write(request, manager.caller, (state, _) => {
    if not state.repricings.has(id) { fail error.not_found() }
    state.repricings.remove(id)
    _ = state.proposals.remove_range(:under(id))
    http.empty(204)
  })
}
