// The routes by which a manager decides on a repricing, one family at a time.
import error
import json { Json }
import server/http { Request, Response }
import server/verbs { Verbs }
import ./access { Manager }
import ./family { Fault, Name }
import ./proposal { Signature }
import ./refusals { refusal }
import ./review { NoSuchProposal, NotPending, WrongVersion }
import ./state { database, State }
import ./undo { NotUndoable }
import ./views
import ./waiting { WaitingCost }

pub fn add_routes(edit router: http.Router<Text>) {
  router.write("POST /repricings/:id/families/:family/accept", accept)
  router.write("POST /repricings/:id/families/:family/reject", reject)
  router.write("POST /repricings/:id/families/:family/undo", undo_proposal)
  router.write("DELETE /repricings/:id", delete)
}

// The version of the proposal that the manager read.
data Seen is http.Query { version: Int = 1 }

fn accept(manager: Manager, request: Request, id: Str, family: Name, seen: Seen) -> Response {
  database.write(request, manager.caller, (state, tx) => {
    signed = Signature.of(tx)
    review.accept(edit state, id, family, seen.version, signed, revision: tx.new_id()) catch e {
      match e {
        NoSuchProposal(_) => fail error.not_found()
        WrongVersion(wrong) => fail wrong_version(wrong)
        NotPending(refused) => fail conflict(refused)
        Fault(fault) => return refusal(fault)
        WaitingCost(waiting) => return held_up(waiting)
      }
    }

    decided(state, id, family)
  })
}

fn reject(manager: Manager, request: Request, id: Str, family: Name, seen: Seen) -> Response {
  database.write(request, manager.caller, (state, tx) => {
    review.reject(edit state, id, family, seen.version, Signature.of(tx)) catch e {
      match e {
        NoSuchProposal(_) => fail error.not_found()
        WrongVersion(wrong) => fail wrong_version(wrong)
        NotPending(refused) => fail conflict(refused)
      }
    }

    decided(state, id, family)
  })
}

fn undo_proposal(
  manager: Manager,
  request: Request,
  id: Str,
  family: Name,
  seen: Seen,
) -> Response {
  database.write(request, manager.caller, (state, tx) => {
    signed = Signature.of(tx)
    undo.undo(edit state, id, family, seen.version, signed, revision: tx.new_id()) catch e {
      match e {
        NoSuchProposal(_) => fail error.not_found()
        WrongVersion(wrong) => fail wrong_version(wrong)
        NotUndoable(why) => fail not_undoable(why)
        Fault(fault) => return refusal(fault)
        WaitingCost(waiting) => return held_up(waiting)
      }
    }

    decided(state, id, family)
  })
}

fn not_undoable(why: NotUndoable) -> error.Error {
  match why {
    :not_accepted(status) =>
      error.conflict("This proposal is {status}, and not accepted.", code: "{status}")
    :newer_prices =>
      error.conflict("This family's prices have changed since this was accepted.", code: "stale")
  }
}

fn wrong_version(wrong: WrongVersion) -> error.Error {
  error.conflict("This proposal is at version {wrong.current}.", code: "wrong_version")
}

fn conflict(refused: NotPending) -> error.Error {
  error.conflict("This proposal is {refused.status}, and not pending.", code: "{refused.status}")
}

data HeldUp is Json { error: Text, message: Text, sku: Name, cost: Int, repricing: Text }

fn held_up(waiting: WaitingCost) -> Response {
  WaitingCost { sku, cost, repricing } = waiting
  message = "This would cut a price to below its margin floor at a cost that's waiting."
  http.json(409, json.encode(HeldUp { error: "waiting_cost", message, sku, cost, repricing }))
}

fn decided(state: State, id: Str, family: Name) -> Response {
  stored = state.proposals.get((id, family)) else panic("it has just been saved")
  http.json_of(200, views.proposal(state, family, stored))
}

// This withdraws the proposals that are pending. Prices that were accepted stay.
fn delete(manager: Manager, request: Request, id: Str) -> Response {
  database.write(request, manager.caller, (state, _) => {
    if not state.repricings.has(id) { fail error.not_found() }
    state.repricings.remove(id)
    _ = state.proposals.remove_range(:under(id))
    http.empty(204)
  })
}
