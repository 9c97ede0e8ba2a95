// A manager's decision on one family's proposal.
import ./family { Family, keeps_later_ladders, Name }
import ./history { Listing, Stamp }
import ./pricing { can_apply, has_prices_of, is_within_nudge }
import ./proposal { Proposal, Review, Signature, Status }
import ./state { State }
import ./waiting { covers_waiting_costs, first_uncovered }

pub data NoSuchProposal {}
pub data WrongVersion { current: Int }
pub data NotPending { status: Status }

// Commits the proposal's prices. It also fails with a Fault if the policy no longer allows them,
// and with a WaitingCost that one of them would be cut too low for.
pub fn accept(
  edit state: State,
  repricing: Str,
  id: Name,
  version: Int,
  signed: Signature,
  revision: Str,
) {
  claim if fails { identical(state, old state) }
  claim if has_other_version(old state, repricing, id, version) { fails WrongVersion }
  claim state.catalog.differs_only_at(old state.catalog, id)

  // The proposal was at that version, was undecided, wasn't blocked, and was made from the family
  // as it stood. The family now has all of its prices.
  claim if succeeds {
    (old state).proposals.row((repricing, id)) is some(proposal)
      and proposal.version == version
      and proposal.review is none
      and proposal.plan is :priced(lines)
      and (old state).catalog.row(id) is some(was)
      and was.revision == proposal.revision
      and state.catalog.row(id) is some(now)
      and has_prices_of(now.family, was.family, lines)
      and keeps_later_ladders(now.family.items)
      and covers_waiting_costs(now.family, (old state).proposals, id, was)
      and now.category == was.category
      and now.revision == revision
      and every line in lines { is_within_nudge(line, state.policy) }
  }

  // If it moves a price, the family says so, and no older proposal's undo can overwrite that.
  claim if succeeds {
    (old state).proposals.row((repricing, id))?.plan is some(:priced(lines))
      and (old state).catalog.row(id) is some(was)
      and state.catalog.row(id) is some(now)
      and now.priced_by
        == if any line in lines { line.price != line.old_price } {
          Stamp(repricing)
        } else {
          was.priced_by
        }
  }

  // Nobody who named a price gets another one.
  claim if succeeds {
    (old state).proposals.row((repricing, id))?.plan is some(:priced(lines))
      and state.catalog.row(id) is some(now)
      and every at, line in lines {
        if line.target is :price(exact) { now.family.items.get(at)?.price == exact }
      }
  }

  claim if succeeds {
    (old state).catalog.row(id) is some(was)
      and is_decided(state, old state, repricing, id, Review {
        is_accepted: true,
        signed,
        priced_before: was.priced_by,
      })
  }

  // It ends the wait of the costs that came with it and of older ones for their items, and no
  // others.
  claim if succeeds {
    (old state).proposals.row((repricing, id)) is some(proposal)
      and (old state).catalog.row(id) is some(was)
      and state.catalog.row(id) is some(now)
      and every sku: Name {
        now.cost_set_by(sku)
          == if proposal.costs.any(sent => sent.0 == sku) {
            Stamp(repricing)
          } else {
            was.cost_set_by(sku)
          }
      }
  }

  // An open proposal's current version is refused only if its prices would break a rule, or a
  // waiting cost forbids one.
  claim if (old state).proposals.row((repricing, id)) is some(proposal)
      and (old state).catalog.row(id) is some(was)
      and proposal.version == version
      and proposal.is_open(was.revision)
      and proposal.plan is :priced(lines)
      and can_apply(was.family, lines, (old state).policy)
      and every repriced: Family {
        if has_prices_of(repriced, was.family, lines) {
          covers_waiting_costs(repriced, (old state).proposals, id, was)
        }
      } {
    succeeds
  }

  var proposal = named_version(state, repricing, id, version)
  listing = state.catalog.get(id)
  status = proposal.status(listing?.revision)
  (:pending, :priced(lines), some(current)) = (status, proposal.plan, listing)
    else fail NotPending { status }

  family = pricing.apply(current.family, lines, state.policy)
  if first_uncovered(family, state.proposals, id, current) is some(waiting) { fail waiting }

  state.catalog.put(id, current.after_accepting(repricing, lines, proposal.costs, family, revision))
  proposal.review = Review { is_accepted: true, signed, priced_before: current.priced_by }
  state.proposals.put((repricing, id), proposal)
}

pub fn reject(edit state: State, repricing: Str, id: Name, version: Int, signed: Signature) {
  claim identical(state.catalog, old state.catalog)
  claim if fails { identical(state, old state) }
  claim if has_other_version(old state, repricing, id, version) { fails WrongVersion }
  claim succeeds
    == ((old state).proposals.row((repricing, id)) is some(proposal)
      and proposal.version == version
      and proposal.is_open((old state).catalog.row(id)?.revision))
  claim if succeeds {
    is_decided(state, old state, repricing, id, Review { is_accepted: false, signed })
  }

  var proposal = named_version(state, repricing, id, version)
  status = state.status(id, proposal)
  if status is not :pending { fail NotPending { status } }
  proposal.review = Review { is_accepted: false, signed }
  state.proposals.put((repricing, id), proposal)
}

// The proposal, if it hasn't been reworked since the manager read that version.
pub fn named_version(state: State, repricing: Str, id: Name, version: Int) -> Proposal {
  proposal = state.proposals.get((repricing, id)) else fail NoSuchProposal {}
  if proposal.version != version { fail WrongVersion { current: proposal.version } }
  proposal
}

pub spec fn has_other_version(state: State, repricing: Str, id: Name, version: Int) -> Bool {
  state.proposals.row((repricing, id)) is some(proposal) and proposal.version != version
}

// The proposal now has this review. The rest of it is as it was, and so are the other proposals,
// the repricings and the policy.
pub spec fn is_decided(now: State, was: State, repricing: Str, id: Name, review: Review) -> Bool {
  was.proposals.row((repricing, id)) is some(open)
    and now.proposals.row((repricing, id)) == Proposal { ..open, review }
    and now.proposals.differs_only_at(was.proposals, (repricing, id))
    and identical(now.repricings, was.repricings)
    and now.policy == was.policy
}
