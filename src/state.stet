// The stored data, and the rules that every change to it follows.
import server/saved_state { Tx }
import server/store
import ./access { Role }
import ./policy { first_policy, Policy }

pub type State { pub policy: Policy = first_policy }
pub State is store.Tables

pub const database = saved_state.Database<State>.new()

pub State is saved_state.Stored {
  keeps_members = true

  // This runs after every change, whichever route made it. If a rule is broken, nothing is saved.
  fn rules(before: State, after: State, edit tx: Tx) {
    // A new table won't compile until it's listed here.
    State { policy } = after

    is_manager = tx.role >= Role.manager.rank
    tx.guard_rule("only a manager changes the policy", is_manager or policy == before.policy)
  }
}
