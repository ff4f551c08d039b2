// Who may be brought into a release.
import ./guarantees { holds, is_set_aside, is_valid, may_join }
import ./state { ReleaseId, State, Tester }

// A case's name is the code that the caller gets, so `in_clashing_trial` has to keep its spelling.
pub table Refusal     | message: Literal {
  unknown             | "There's no such account."
  opted_out           | "They've opted out of early access."
  already_in          | "They already have this feature."
  in_comparison_group | "They're in the comparison group."
  app_too_old         | "Their app is too old for this feature."
  in_clashing_trial   | "They're in the trial of an incompatible feature."
}

// The other trial's testers can't have this feature, so a fair comparison group can't either.
pub fn is_in_incompatible_trial(state: State, id: ReleaseId, account: Str) -> Bool {
  claim result == guarantees.is_in_incompatible_trial(state, id, account)

  for other in state.incompatible_with(id) {
    if other == id { continue }  // No mark says that, but the claim covers any state.
    if state.testers.has((other, account)) or state.comparison.has((other, account)) { return true }
  }

  false
}

// The same for a whole graph, where that's much quicker than asking about each account.
pub fn all_in_incompatible_trials(state: State, id: ReleaseId) -> Set<Text> {
  claim are_all_in_incompatible_trials(state, id, result)

  var accounts = Set<Text>()
  others = state.incompatible_with(id).filter(other => other != id)
  for at, next in others {
    invariant every account: Text {
      accounts.has(account) == any other in others[..at] {
        holds(state, other, account) or is_set_aside(state, other, account)
      }
    }

    accounts.extend(in_trial(state, next))
  }

  accounts
}

fn in_trial(state: State, id: ReleaseId) -> List<Text> {
  claim every account: Text {
    result.has(account) == (holds(state, id, account) or is_set_aside(state, id, account))
  }

  audience = state.testers.all().under(id).keys()
  aside = state.comparison.all().under(id).keys()
  prove every key in aside { key.0 == id and state.comparison.row(key) is not none }
  prove every key in aside { is_set_aside(state, id, key.1) }
  prove every key in audience { holds(state, id, key.1) }
  (audience + aside).map(key => key.1)
}

pub spec fn are_all_in_incompatible_trials(
  state: State,
  id: ReleaseId,
  accounts: Set<Text>,
) -> Bool {
  every account: Text {
    accounts.has(account) == guarantees.is_in_incompatible_trial(state, id, account)
  }
}

// Returns why an account can't join a release, or none if it can.
pub fn refusal(state: State, id: ReleaseId, account: Str, is_in_incompatible: Bool) -> Refusal? {
  proved require is_in_incompatible == guarantees.is_in_incompatible_trial(state, id, account)
  claim (result is none) == may_join(state, id, account)
  claim if result is some(:already_in) { holds(state, id, account) }

  release = state.releases.get(id) else return :unknown
  found = state.accounts.get((id.graph, account)) else return :unknown
  if state.opted_out.has((id.graph, account)) { return :opted_out }
  if state.testers.has((id, account)) { return :already_in }
  if state.comparison.has((id, account)) { return :in_comparison_group }
  if found.app_version < release.terms.min_app_version { return :app_too_old }
  if is_in_incompatible { return :in_clashing_trial }
  none
}

// The only way into an audience. The caller has to know that there's room, and no refusal.
pub fn admit(edit state: State, id: ReleaseId, account: Str, tester: Tester) {
  proved require may_join(state, id, account)
  proved require state.releases.row(id) is some(release)
    and state.testers.count_in(:under(id)) < release.goal.limit
    and (not is_valid(state) or tester.cluster <= release.clusters_made)
  claim if is_valid(old state) { is_valid(state) }
  claim state.testers.row((id, account)) == some(tester)
  claim state.testers.differs_only_at((old state).testers, (id, account))
  claim state.testers.count_in(:under(id)) == (old state).testers.count_in(:under(id)) + 1

  state.testers.insert((id, account), tester)
}
