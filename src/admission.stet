// Who may be brought into a release.
import ./guarantees { is_valid, may_join }
import ./state { ReleaseId, State, Tester }

pub table Refusal     | message: Literal {
  unknown             | "There's no such account."
  already_in          | "They already have this feature."
  in_comparison_group | "They're in the comparison group."
  app_too_old         | "Their app is too old for this feature."
  in_clashing_trial   | "They're in the trial of an incompatible feature."
}

// Returns why an account can't join a release, or none if it can.
pub fn refusal(state: State, id: ReleaseId, account: Str) -> Refusal? {
  claim (result is none) == may_join(state, id, account)
  claim if result is some(:already_in) { guarantees.holds(state, id, account) }

  release = state.releases.get(id) else return :unknown
  found = state.accounts.get((id.graph, account)) else return :unknown
  if state.testers.has((id, account)) { return :already_in }
  if state.comparison.has((id, account)) { return :in_comparison_group }
  if found.app_version < release.terms.min_app_version { return :app_too_old }

  // The other trial's testers can't have this feature, so a fair comparison group can't either.
  for feature in state.incompatible_with(id) {
    key = (ReleaseId { graph: id.graph, feature }, copy account)
    if state.testers.has(key) or state.comparison.has(key) { return :in_clashing_trial }
  }

  none
}

// The only way into an audience. The caller has to know that there's room, and no refusal.
pub fn admit(edit state: State, id: ReleaseId, account: Str, tester: Tester) {
  proved require may_join(state, id, account)
  proved require state.releases.row(id) is some(release)
    and state.testers.count_in(:under(id)) < release.goal.limit
    and (not is_valid(state) or tester.cluster <= release.clusters_made)
  claim if is_valid(old state) { is_valid(state) }
  claim state.testers.row((id, account)) == some(tester)
  claim state.testers.differs_only_at((old state).testers, (id, account))
  claim state.testers.count_in(:under(id)) == (old state).testers.count_in(:under(id)) + 1

  state.testers.insert((id, account), tester)
}
