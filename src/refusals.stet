// The replies to requests that the shop's rules refuse. Each has the usual `error` and `message`,
// and some name the items at fault too.
import error
import json
import server/http { Response }
import ./changes { Unusable }
import ./family { Fault, Name }
import ./quotas { too_many_repricings }
import ./review { NoSuchProposal, NotPending, WrongVersion }
import ./rework { NotReworkable }
import ./undo { NotUndoable }
import ./waiting { WaitingCost }

// Runs a route's work on one proposal, and turns any way that it can be refused into a reply.
pub fn or_refusal(
  work: fn() -> Response fails NoSuchProposal | WrongVersion | NotPending | NotUndoable | NotReworkable | Unusable | Fault | WaitingCost,
) -> Response {
  work() catch e {
    match e {
      NoSuchProposal(_) => fail error.not_found()
      WrongVersion(wrong) => fail wrong_version(wrong)
      NotPending(refused) => fail not_pending(refused)
      NotUndoable(why) => fail not_undoable(why)
      NotReworkable(why) => fail not_reworkable(why)
      Unusable(why) => unusable(why)
      Fault(fault) => broken_rule(fault)
      WaitingCost(waiting) => held_up(waiting)
    }
  }
}

// These have just a code and a message, so the server library writes them.

fn wrong_version(wrong: WrongVersion) -> error.Error {
  error.conflict("This proposal is at version {wrong.current}.", code: "wrong_version")
}

fn not_pending(refused: NotPending) -> error.Error {
  error.conflict("This proposal is {refused.status}, and not pending.", code: "{refused.status}")
}

fn not_undoable(why: NotUndoable) -> error.Error {
  match why {
    :not_accepted(status) =>
      error.conflict("This proposal is {status}, and not accepted.", code: "{status}")
    :newer_prices =>
      error.conflict("This family's prices have changed since this was accepted.", code: "stale")
  }
}

fn not_reworkable(why: NotReworkable) -> error.Error {
  match why {
    :decided(status) => error.conflict("This proposal has been {status}.", code: "{status}")
    :too_old => error.conflict("Its targets weren't kept. Submit a new repricing.", code: "too_old")
    :no_room => error.conflict(too_many_repricings)
  }
}

// The rest begin with `body`. Most have names that clients sent, which an `error.Error` would log.

pub fn broken_rule(fault: Fault) -> Response {
  Fault { rule, sku, related } = fault
  http.json(422, body(rule.name, rule.sentence).put("sku", sku).put("related", related).finish())
}

fn held_up(waiting: WaitingCost) -> Response {
  WaitingCost { sku, cost, repricing } = waiting
  message = "This would cut a price to below its margin floor at a cost that's waiting."
  fields =
    body("waiting_cost", message).put("sku", sku).put("cost", cost).put("repricing", repricing)
  http.json(409, fields.finish())
}

pub fn costs_needed(skus: List<Name>) -> Response {
  message = "These bundles hold a pack whose cost would rise. Send a cost for each of them too."
  http.json(422, body("bundle_cost", message).put("skus", skus).finish())
}

pub fn unusable(why: Unusable) -> Response {
  (code, message) = match why {
    :empty_scope(:catalog) => ("no_match", "The catalog is empty.")
    :empty_scope(:category(name)) => ("no_match", "No family is in the category {name}.")
    :empty_scope(:family(id)) => ("no_match", "There's no family {id}.")
    :empty_scope(:sku(sku)) => ("no_match", "No item has the SKU {sku}.")
    :not_in_family(sku) => ("no_match", "No item of this family has the SKU {sku}.")
    :forbidden_ending(ending) => ("ending", "The shop doesn't permit the ending {ending}.")
  }

  http.json(422, body(code, message).finish())
}

pub fn no_repair() -> Response {
  message = "No nudge would repair this family. Change its targets."
  http.json(422, body("no_repair", message).finish())
}

fn body(code: Str, message: Str) -> json.Writer {
  json.object().put("error", code).put("message", message)
}
