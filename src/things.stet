// What accounts make with a feature, and the access that it leaves them.
import error
import json { Json }
import ./guarantees
import ./state { ReleaseId, State }

const max_things_of_an_account = 1_000
const max_things_of_a_release = 500_000

pub type Access = full | read_only | no_access
pub Access is Json { no_access as "none" }

pub fn access(state: State, id: ReleaseId, account: Str) -> Access {
  claim (result is :full) == guarantees.holds(state, id, account)
  claim (result is :no_access)
    == (not guarantees.holds(state, id, account)
      and every thing: Text { state.things.row((id, account, thing)) is none })

  if state.testers.has((id, account)) {
    :full
  } else if state.things.count_under((id, account)) > 0 {
    :read_only
  } else {
    :no_access
  }
}

// If this fails, it may have edited the state, so the change has to be discarded.
pub fn add(edit state: State, id: ReleaseId, account: Str, thing: Str) {
  claim if succeeds {
    guarantees.holds(old state, id, account) and state.things.row((id, account, thing)) is not none
  }

  // A tester is only refused at a quota.
  claim if guarantees.holds(old state, id, account)
      and (old state).releases.row(id) is not none
      and (old state).accounts.row((id.graph, account)) is not none
      and (old state).things.count_in(:under((id, account))) < 1_000
      and (old state).things.count_in(:under(id)) < 500_000 {
    succeeds
  }

  _ = state.release(id)
  _ = state.account(id.graph, account)
  if access(state, id, account) is not :full {
    fail error.conflict("That account doesn't have this feature.", code: "not_a_tester")
  }

  state.things.put((id, account, thing), ())
  if state.things.count_under((id, account)) > max_things_of_an_account {
    fail error.conflict(
      "An account can have at most {max_things_of_an_account} things.",
      code: "over_quota",
    )
  }

  if state.things.count_under(id) > max_things_of_a_release {
    fail error.conflict(
      "A release can have at most {max_things_of_a_release} things.",
      code: "over_quota",
    )
  }
}

// People can delete what they made even when their access is read-only.
pub fn remove(edit state: State, id: ReleaseId, account: Str, thing: Str) {
  claim succeeds == ((old state).things.row((id, account, thing)) is not none)
  claim state.things.row((id, account, thing)) is none
  claim state.things.differs_only_at((old state).things, (id, account, thing))

  if not state.things.has((id, account, thing)) { fail error.not_found("There's no such thing.") }
  state.things.remove((id, account, thing))
}
